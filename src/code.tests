import ./matrix

// Returns three layers, whose data columns have these shifts from top to bottom.
fn layers_with(columns: [[Shift; 3]]) -> List<Layer> {
  List.filled_by(3, layer => {
    var blocks = parity_blocks(layer, 3)
    for at, shifts in columns { blocks.push(Block { column: 3 + at, shift: shifts[layer] }) }
    blocks
  })
}

test "a code is refused exactly when its matrix has a four-cycle" (a: [Shift; 3], b: [Shift; 3]) {
  layers = layers_with([a, b])
  if matrix.repeats_a_pair(matrix.checks_of(layers)) {
    expect Code.accept(5, layers) fails :four_cycle
  } else {
    expect Code.accept(5, layers).layers == layers
  }
}

test "shifts that cancel only by wrapping round are a four-cycle too" {
  expect Code.accept(5, layers_with([[60, 2, 20], [0, 6, 40]])) fails :four_cycle
  expect Code.accept(5, layers_with([[60, 2, 20], [0, 7, 40]])).data_words() == 2
}

test "malformed layers are refused" {
  good = layers_with([[0, 5, 20]])
  expect Code.accept(4, good).parity_words() == 3
  expect Code.accept(3, layers_with([])) fails :bad_shape
  expect Code.accept(4, copy good[..2]) fails :bad_shape
  expect Code.accept(4, good.reversed()) fails :bad_shape

  var extra = copy good
  extra[0].push(Block { column: each(3, 4), shift: 9 })  // It's repeated, or off the page.
  expect Code.accept(4, extra) fails :bad_shape
}

test "a syndrome has a bit for each check that fails" (page: [u64; 4], shifts: [Shift; 3]) {
  for layer in layers_with([shifts]) {
    for i, check in matrix.checks_of([layer]) {
      expect matrix.bit_at([syndrome(layer, page)], i) == not matrix.satisfies([check], page)
    }
  }
}

test "the blank page is a codeword, and one stray bit spoils it" {
  code = Code.accept(4, layers_with([[0, 5, 20]]))
  var page = [u64(0); 4]
  expect code.is_codeword(page)
  page[each(0..4)] = u64(1) << each(0, 31, 63)
  expect not code.is_codeword(page)
}
