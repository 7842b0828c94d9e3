// For tests: the builder, with a search that visits the graph's bits and checks one at a time.
import random
import ./builder { Shape }
import ./code { Block, Code, Layer, Shift, parity_blocks, word_bits }

// The search is greedy, so in a crowded shape it can run out of shifts, and has to start again.
const attempts = 20

// Returns none if every attempt ended with a cycle of length four.
pub fn build(shape: Shape, seed: u64) -> Code? {
  var rng = random.stream(seed, shape.layers)
  for _ in 0..attempts {
    layers = propose(shape, edit rng) else continue
    return Code.accept(shape.words, layers) catch _ { panic("the builder proposed a bad code") }
  }

  none
}

fn propose(shape: Shape, edit rng: random.Rng) -> List<Layer>? {
  var graph = Graph.new(shape)
  for layer in 0..shape.layers {
    for block in parity_blocks(layer, shape.layers) { graph.add(layer, block) }
  }

  for column in shape.layers..shape.words {
    for _ in 0..shape.weight {
      (layer, shift) = try graph.best_place(column, edit rng)
      graph.add(layer, Block { column, shift })
    }
  }

  graph.layers
}

// A block, as seen from its column.
data Link { layer: Size, shift: Shift }

// The blocks that have been placed so far, listed both by layer and by column.
type Graph { layers: List<Layer>, columns: List<List<Link>> }

fn Graph.new(shape: Shape) -> Graph {
  Graph { layers: List.filled(shape.layers, Layer()), columns: List.filled(shape.words, []) }
}

fn Graph.add(edit self, layer: Size, block: Block) {
  @layers[layer].push(block)
  @columns[block.column].push(Link { layer, shift: block.shift })
}

// Chooses the layer and the shift of a column's next block, or none if each closes a four-cycle.
fn Graph.best_place(self, column: Size, edit rng: random.Rng) -> (Size, Shift)? {
  routes = @routes_from(column)
  var places = List<(Size, Shift)>()
  var best = (Int.max_value(), 0, 0)
  for layer, blocks in @layers {
    if @columns[column].any(link => link.layer == layer) { continue }
    for shift in 0..word_bits {
      route = routes[layer * word_bits + check_of_bit(0, shift)]
      if route.checks <= 2 { continue }

      // Layers are filled evenly before anything else, so that no check is left weak.
      cost = (blocks.size, -route.checks, route.count)
      if cost < best {
        best = cost
        places.clear()
      }

      if cost == best { places.push((layer, shift)) }
    }
  }

  rng.choice(places)
}

// The shortest paths from a bit to a check: how many checks are on each, and how many there are. A
// block that joined the two would close `count` cycles of length 2 * `checks`.
data Route { checks: Int = Int.max_value(), count: Int = 0 }

// Searches breadth first from a column's bit 0, and returns the route to each check. The column's
// other bits see the same graph, rotated.
fn Graph.routes_from(self, column: Size) -> List<Route> {
  var to_checks = List.filled(@layers.size * word_bits, Route {})
  var to_bits = List.filled(@columns.size * word_bits, Route {})
  var bits: List<Int> = [column * word_bits]
  to_bits[column * word_bits] = Route { checks: 0, count: 1 }
  while not bits.is_empty() {
    var checks = List<Int>()
    for bit in bits {
      route = Route { ..to_bits[bit], checks: to_bits[bit].checks + 1 }
      for link in @columns[bit / word_bits] {
        check = link.layer * word_bits + check_of_bit(bit % word_bits, link.shift)
        if to_checks[check].merge(route) { checks.push(check) }
      }
    }

    bits.clear()
    for check in checks {
      for block in @layers[check / word_bits] {
        bit = block.column * word_bits + (check + block.shift) % word_bits
        if to_bits[bit].merge(to_checks[check]) { bits.push(bit) }
      }
    }
  }

  to_checks
}

// Adds paths that have just arrived, unless they're longer. Returns true if they're the first.
fn Route.merge(edit self, arrived: Route) -> Bool {
  is_first = @count == 0
  if is_first { self = arrived } else if arrived.checks == @checks { @count += arrived.count }
  is_first
}

fn check_of_bit(bit: Int, shift: Shift) -> Int { (bit - shift).floor_mod(word_bits) }
