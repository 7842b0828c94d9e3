// Builds a code by progressive edge growth: each block goes where the shortest cycle that it closes
// is as long as possible, and where it closes the fewest of those.
import masks
import random
import ./code { Block, Code, Layer, Shift, min_layers, parity_blocks }
import ./graph { Graph, Group }

// `weight` is the number of checks that cover each bit of data.
pub data Shape { words: Size, layers: Size, weight: Size }
  where min_layers <= layers < words, 1 <= weight <= layers

// The search is greedy, so in a crowded shape it can run out of shifts, and has to start again.
const attempts = 20

// Returns none if every attempt ended with a cycle of length four.
pub fn build(shape: Shape, seed: u64) -> Code? {
  claim if result is some(code) {
    code.words == shape.words and code.parity_words() == shape.layers
  }

  var rng = random.stream(seed, shape.layers)
  for _ in 0..attempts {
    layers = propose(shape, edit rng) else continue
    return Code.accept(shape.words, layers) catch _ { panic("the builder proposed a bad code") }
  }

  none
}

fn propose(shape: Shape, edit rng: random.Rng) -> List<Layer>? {
  var layers = List.filled_by(shape.layers, layer => parity_blocks(layer, shape.layers))
  var graph = Graph.new(shape.layers, shape.words)
  for layer, blocks in layers {
    for block in blocks { graph.add(layer, block) }
  }

  for column in shape.layers..shape.words {
    for _ in 0..shape.weight {
      (layer, shift) = try choose_place(best_checks(layers, edit graph, column), edit rng)
      layers[layer].push(Block { column, shift })
      graph.add(layer, Block { column, shift })
    }
  }

  layers
}

// Returns the checks that the column's bit 0 would best be joined to, in order of their layers.
// There are none if each would close a four-cycle. The column's other bits see the same graph,
// rotated.
fn best_checks(layers: [Layer], edit graph: Graph, column: Size) -> List<Group> {
  // A path to a check that passes at most one other would close a cycle of at most four.
  graph.start_search(column)
  for _ in 0..3 { graph.widen() }

  // Layers are filled evenly before anything else, so that no check is left weak.
  var open = List<Group>(), least_size = Int.max_value()
  for layer, blocks in layers {
    if blocks.size > least_size or blocks.last()?.column == column { continue }
    members = ~graph.reached(layer)
    if members == 0 { continue }
    if blocks.size < least_size { open.clear() }
    least_size = blocks.size
    open.push(Group { node: layer, members })
  }

  // Of those, the farthest are the last to be reached, unless some are never reached at all.
  while not open.is_empty() and not graph.is_exhausted() {
    for _ in 0..2 { graph.widen() }
    if open.all(group => group.members & ~graph.reached(group.node) == 0) {
      return graph.with_fewest_paths(open)  // Each path is a cycle that the block would close.
    }

    for edit group in open { group.members &= ~graph.reached(group.node) }
    open.retain(group => group.members != 0)
  }

  open
}

// Picks one of the checks at random, and returns its layer and the shift that joins it to bit 0.
fn choose_place(checks: [Group], edit rng: random.Rng) -> (Size, Shift)? {
  if checks.is_empty() { return none }

  var to_skip = rng.below(checks.sum(group => group.members.count_ones()))
  for group in checks {
    if to_skip >= group.members.count_ones() {
      to_skip -= group.members.count_ones()
      continue
    }

    // Shift s joins check (64 - s) % 64.
    var shifts = group.members.reverse_bits().rotate_left(1)
    for _ in 0..to_skip { shifts = masks.clear_first_set_bit(shifts) }
    return (group.node, masks.first_set_bit(shifts))
  }

  panic("the draw is below the number of checks")
}
