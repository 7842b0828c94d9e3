// Counts each outcome's draws. Within a slot, the outcome changes at most once as the draw's upper
// bits rise, so a binary search finds where.
fn draws_for_each(slots: [u32; outcomes]) -> [Int; outcomes] {
  var counts = [0; outcomes]
  for slot, entry in slots {
    var low = 0, high = slot_weight
    while low < high {
      middle = (low + high) / 2
      if outcome(u32(middle * outcomes + slot), entry) == slot {
        low = middle + 1
      } else {
        high = middle
      }
    }

    counts[slot] += low
    counts[outcome(u32(total_weight - outcomes + slot), entry)] += slot_weight - low
  }

  counts
}

test "each outcome gets exactly its weight" (cuts: [u32; 31]) {
  edges = [0] + cuts.map(cut => Int(cut)).sorted() + [total_weight]
  var weights = [0; outcomes]
  for i in 0..outcomes { weights[i] = edges[i + 1] - edges[i] }
  expect draws_for_each(entries(weights)) == weights
}

test "equal weights, and one outcome that has them all" {
  even = [slot_weight; outcomes]
  expect draws_for_each(entries(even)) == even

  var certain = [0; outcomes]
  certain[each(0, 7, 31)] = total_weight
  expect draws_for_each(entries(certain)) == certain
}
