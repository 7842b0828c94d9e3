const one = Group { node: 1, members: 1 }
const two = Group { node: 2, members: 1 }

// Column 0 meets layer 0, which shares `first` columns with layer 1 and `second` with layer 2. So
// that's how many paths lead to each of those layers' check 0.
fn with_fewer_paths(first: Size, second: Size) -> List<Group> {
  var graph = Graph.new(3, 1 + first + second)
  for column in 0..=first + second {
    graph.add(0, Block { column, shift: 0 })
    if column > 0 {
      graph.add(if column <= first { 1 } else { 2 }, Block { column, shift: 0 })
    }
  }

  graph.start_search(0)
  for _ in 0..3 { graph.widen() }
  graph.with_fewest_paths([one, two])
}

test "the fewest paths win, even where there are more than a byte can count" {
  (fewer, more) = each((1, 2), (254, 255), (254, 300), (255, 256), (300, 301))
  expect with_fewer_paths(fewer, more) == [one]
  expect with_fewer_paths(more, fewer) == [two]
  expect with_fewer_paths(more, more) == [one, two]
}
