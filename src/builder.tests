import ./matrix

type Layers = Int where 3 <= it <= 6
type DataWords = Int where 1 <= it <= 6

test "a built code has its shape, and its matrix has no four-cycle" (
  layers: Layers,
  data_words: DataWords,
  is_heavy: Bool,
  seed: u64,
) {
  shape = Shape { words: layers + data_words, layers, weight: if is_heavy { layers } else { 3 } }
  code = build(shape, seed) else panic("a small shape has room")
  expect code.parity_words() == layers and code.data_words() == data_words
  for column in layers..code.words {
    expect code.layers.sum(layer => layer.count(block => block.column == column)) == shape.weight
  }

  expect not matrix.repeats_a_pair(matrix.checks_of(code.layers))
}

test "the seed settles the code" {
  shape = Shape { words: 8, layers: 4, weight: 3 }
  expect build(shape, 1)?.layers == build(shape, 1)?.layers
  expect build(shape, 1)?.layers != build(shape, 2)?.layers
}

// Two layers that share 65 columns have only 64 differences of shifts to give them.
test "a shape with no room is given up" {
  set_time_limit(120s)
  expect build(Shape { words: 68, layers: 3, weight: 3 }, 1) is none
}
