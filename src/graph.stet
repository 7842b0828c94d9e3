// A code's graph of checks and bits as it's being built, and a breadth-first search of it.
//
// A node stands for a layer's 64 checks or a column's 64 bits, and a mask picks out some of them.
// So a step of the search follows all of a block's 64 edges by one rotation.
import masks
import cpu/simd512
import ./code { Block, Shift, word_bits }

// Some of a node's members. A layer's node is its own number, and the columns' nodes follow.
pub data Group { node: Size, members: u64 }

// Member i of the node that has this link is joined to member (i + turn) % 64 of `node`.
data Link { node: Size, turn: Shift }

pub type Graph {
  layers: Size,
  links: List<List<Link>>,
  reached: List<u64>,
  visits: List<Group>,  // what the search has reached, from the nearest to the farthest
  frontier: Size,       // where the farthest visits start
  arriving: List<u64>,  // all zero between steps
}

pub fn Graph.new(layers: Size, words: Size) -> Graph {
  nodes = layers + words
  Graph {
    layers,
    links: List.filled(nodes, []),
    reached: List.filled(nodes, 0),
    visits: [],
    frontier: 0,
    arriving: List.filled(nodes, 0),
  }
}

pub fn Graph.add(edit self, layer: Size, block: Block) {
  column = @layers + block.column
  @links[layer].push(Link { node: column, turn: block.shift })
  @links[column].push(Link { node: layer, turn: (word_bits - block.shift) % word_bits })
}

// Starts again from the column's bit 0.
pub fn Graph.start_search(edit self, column: Size) {
  start = Group { node: @layers + column, members: 1 }
  @reached.fill(0)
  @reached[start.node] = start.members
  @visits.clear()
  @visits.push(start)
  @frontier = 0
}

pub fn Graph.reached(self, node: Size) -> u64 { @reached[node] }

pub fn Graph.is_exhausted(self) -> Bool { @frontier == @visits.size }

// Takes one more step, from bits to checks or from checks to bits.
pub fn Graph.widen(edit self) {
  (start, end) = (@frontier, @visits.size)
  for group in @visits[start..end] {
    for link in @links[group.node] { @arriving[link.node] |= group.members.rotate_left(link.turn) }
  }

  // A narrow search looks only at its neighbors, and a wide one saves time by looking everywhere.
  if 8 * (end - start) < @links.size {
    for at in start..end {
      for link in 0..@links[@visits[at].node].size { @visit(@links[@visits[at].node][link].node) }
    }
  } else {
    for node in 0..@links.size { @visit(node) }
  }

  @frontier = end
}

inline fn Graph.visit(edit self, node: Size) {
  members = @arriving[node] & ~@reached[node]
  @arriving[node] = 0
  if members != 0 {
    @reached[node] |= members
    @visits.push(Group { node, members })
  }
}

// Returns those of the targets that have the fewest shortest paths. They all have to be reached.
pub fn Graph.with_fewest_paths(self, targets: [Group]) -> List<Group> {
  // Counts that stop at 255 are quick, and they're enough unless every target has that many.
  (best, fewest) = least_of(targets, @capped_paths())
  if fewest < u8.max_value() { best } else { least_of(targets, @exact_paths()).0 }
}

simd fn Graph.capped_paths(self) -> List<[u8; word_bits]> {
  simd512.enable()
  @paths(u8(0), 1, (a, b) => a.saturating_add(b))
}

fn Graph.exact_paths(self) -> List<[Int; word_bits]> { @paths(0, 1, (a, b) => a + b) }

// Counts the shortest paths to every member that's been reached. When a member is visited, its only
// neighbors that have counts are the ones that are a step nearer.
inline fn Graph.paths<T: Plain>(self, zero: T, one: T, add: fn(T, T) -> T) -> List<[T; word_bits]> {
  var paths = List.filled(@links.size, [zero; word_bits])
  paths[@visits[0].node][0] = one
  for visit in @visits[1..] {
    var sums = [zero; word_bits]
    for link in @links[visit.node] {
      nearer = copy paths[link.node]
      for k in 0..word_bits {
        sums[k] = add(sums[k], nearer[(k + link.turn) & (word_bits - 1)])
      }
    }

    var counts = copy paths[visit.node]
    for k in 0..word_bits {
      counts[k] = if (visit.members >> k) & 1 == 1 { sums[k] } else { counts[k] }
    }

    paths[visit.node] = counts
  }

  paths
}

// Returns the targets that have the least count, and that count.
fn least_of<T: Plain + Ordered>(targets: [Group], counts: [[T; word_bits]]) -> (List<Group>, T) {
  var least = counts[targets[0].node][masks.first_set_bit(targets[0].members)]
  for target in targets {
    var left = target.members
    while left != 0 {
      least = min(least, counts[target.node][masks.first_set_bit(left)])
      left = masks.clear_first_set_bit(left)
    }
  }

  best = targets.filter_map(target => {
    members = target.members & masks.bitmask_x64(k => counts[target.node][k] == least)
    if members != 0 { Group { node: target.node, members } } else { none }
  })

  (best, least)
}
