// A code's graph of checks and bits as it's being built, and a breadth-first search of it.
//
// A node stands for a layer's 64 checks or a column's 64 bits, and a mask picks out some of them.
// So a step of the search follows all of a block's 64 edges by one rotation.
import masks
import cpu/simd512
import ./code { Block, Shift, word_bits }

// Some of a node's members. A layer's node is its own number, and the columns' nodes follow.
pub data Group { node: Size, members: u64 }

// Member i of the node that has this link is joined to member (i + turn) % 64 of `node`.
data Link { node: Size, turn: Shift }

pub type Graph {
  layers: Size,
  links: List<List<Link>>,
  start: Size = 0,
  steps: Size = 0,
  reached: List<u64>,
  frontier: List<Group> = [],  // what the latest step reached
  last_frontier: List<Group> = [],
  arriving: List<u64>,  // all zero between steps

  // How many shortest paths lead to each member that's behind the frontier, up to 255.
  paths: List<[u8; word_bits]>,
}

pub fn Graph.new(layers: Size, words: Size) -> Graph {
  nodes = layers + words
  Graph {
    layers,
    links: List.filled(nodes, []),
    reached: List.filled(nodes, 0),
    arriving: List.filled(nodes, 0),
    paths: List.filled(nodes, [0; word_bits]),
  }
}

pub fn Graph.add(edit self, layer: Size, block: Block) {
  column = @layers + block.column
  @links[layer].push(Link { node: column, turn: block.shift })
  @links[column].push(Link { node: layer, turn: (word_bits - block.shift) % word_bits })
}

// Starts again from the column's bit 0.
pub fn Graph.start_search(edit self, column: Size) {
  (@start, @steps) = (@layers + column, 0)
  @frontier.clear()
  @frontier.push(Group { node: @start, members: 1 })
  @reached.fill(0)
  @reached[@start] = 1
  @paths.fill([0; word_bits])
  @paths[@start][0] = 1
}

pub fn Graph.reached(self, node: Size) -> u64 { @reached[node] }

pub fn Graph.is_exhausted(self) -> Bool { @frontier.is_empty() }

// Takes one more step, from bits to checks or from checks to bits.
pub fn Graph.widen(edit self) {
  if @steps > 0 { count_capped(@links, @frontier, edit @paths) }
  @steps += 1

  swap(edit @frontier, edit @last_frontier)
  @frontier.clear()
  for group in @last_frontier {
    for link in @links[group.node] { @arriving[link.node] |= group.members.rotate_left(link.turn) }
  }

  // A narrow search looks only at its neighbors, and a wide one saves time by looking everywhere.
  if 8 * @last_frontier.size < @links.size {
    for group in @last_frontier {
      for link in @links[group.node] {
        visit(link.node, edit @arriving, edit @reached, edit @frontier)
      }
    }
  } else {
    for node in 0..@links.size { visit(node, edit @arriving, edit @reached, edit @frontier) }
  }
}

inline fn visit(node: Size, edit arriving: [u64], edit reached: [u64], edit frontier: List<Group>) {
  members = replace(edit arriving[node], 0) & ~reached[node]
  if members != 0 {
    reached[node] |= members
    frontier.push(Group { node, members })
  }
}

// Returns those of the targets that have the fewest shortest paths, and ends the search. They all
// have to be on the frontier.
pub fn Graph.with_fewest_paths(edit self, targets: [Group]) -> List<Group> {
  count_capped(@links, targets, edit @paths)
  (best, fewest) = least_of(targets, @paths)
  if fewest < u8.max_value() { return best }

  // Every count is at its cap, so search again with counts that have none.
  steps = @steps
  var paths = List.filled(@links.size, [0; word_bits])
  paths[@start][0] = 1
  @start_search(@start - @layers)
  for step in 1..=steps {
    @widen()
    groups = if step == steps { targets } else { @frontier[..] }
    count_paths(@links, groups, edit paths, 0, (a, b) => a + b)
  }

  least_of(targets, paths).0
}

simd fn count_capped(links: [List<Link>], groups: [Group], edit paths: [[u8; word_bits]]) {
  simd512.enable()
  count_paths(links, groups, edit paths, 0, (a, b) => a.saturating_add(b))
}

// Counts the shortest paths to members of the frontier. Their only neighbors that have counts yet
// are the ones that are a step nearer.
inline fn count_paths<T: Plain>(
  links: [List<Link>],
  groups: [Group],
  edit paths: [[T; word_bits]],
  zero: T,
  add: fn(T, T) -> T,
) {
  for group in groups {
    var sums = [zero; word_bits]
    for link in links[group.node] {
      nearer = copy paths[link.node]
      for k in 0..word_bits {
        sums[k] = add(sums[k], nearer[(k + link.turn) & (word_bits - 1)])
      }
    }

    var counts = copy paths[group.node]
    for k in 0..word_bits {
      counts[k] = if (group.members >> k) & 1 == 1 { sums[k] } else { counts[k] }
    }

    paths[group.node] = counts
  }
}

// Returns the targets that have the least count, and that count.
fn least_of<T: Plain + Ordered>(targets: [Group], counts: [[T; word_bits]]) -> (List<Group>, T) {
  var least = counts[targets[0].node][masks.first_set_bit(targets[0].members)]
  for target in targets {
    var left = target.members
    while left != 0 {
      least = min(least, counts[target.node][masks.first_set_bit(left)])
      left = masks.clear_first_set_bit(left)
    }
  }

  best = targets.filter_map(target => {
    members = target.members & masks.bitmask_x64(k => counts[target.node][k] == least)
    if members != 0 { Group { node: target.node, members } } else { none }
  })

  (best, least)
}
