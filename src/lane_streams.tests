import random

fn expect_streams_of_random(seed: u64, first: Int) {
  var streams = LaneStreams.new(seed, first)
  var plain = List.filled_by(lanes, k => random.stream(seed, first + k))
  for _ in 0..40 {
    numbers = streams.next()
    for k in 0..lanes { expect numbers[k] == plain[k].next() }
  }
}

test "each lane gives its own stream's numbers" (seed: u64, first: u32) {
  expect_streams_of_random(seed, first)
}

test "and so do the last streams of the last seed" {
  expect_streams_of_random(u64.max_value(), Int.max_value() - (lanes - 1))
}
