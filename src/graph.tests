// Returns a finished search from column 0, which meets layer 0. That layer shares `first` columns
// with layer 1 and `second` with layer 2, and so that's how many paths each of them has to its
// check 0.
fn search_of_fans(first: Size, second: Size) -> Graph {
  var graph = Graph.new(3, 1 + first + second)
  for column in 0..=first + second {
    graph.add(0, Block { column, shift: 0 })
    if column > 0 {
      graph.add(if column <= first { 1 } else { 2 }, Block { column, shift: 0 })
    }
  }

  graph.start_search(0)
  while not graph.is_exhausted() { graph.widen() }
  graph
}

test "the fewest paths win, even where there are more than a byte can count" {
  (fewer, more) = each((1, 2), (254, 255), (254, 300), (255, 256), (300, 301))
  (one, two) = (Group { node: 1, members: 1 }, Group { node: 2, members: 1 })
  expect search_of_fans(fewer, more).with_fewest_paths([one, two]) == [one]
  expect search_of_fans(more, fewer).with_fewest_paths([one, two]) == [two]
  expect search_of_fans(more, more).with_fewest_paths([one, two]) == [one, two]
}
