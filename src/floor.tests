import ./crystal { Decibels }

// Returns a sweep from 5 dB, in steps of 1 dB, with these failures in a million pages.
fn curve_of(failures: [Int]) -> Curve {
  List.filled_by(failures.size, i => Point {
    snr: Decibels.units(500 + 100 * i),
    tally: Tally { pages: 1_000_000, failures: failures[i] },
  })
}

test "a waterfall that levels off has a floor" {
  :seen(floor) = find(curve_of([1_000_000, 500_000, 500, 200, 100])) else panic("no floor")
  expect floor.start.snr == 7 and floor.end.snr == 8
  expect 2.9 < floor.earlier_fall < 3.0 and 0.4 < floor.fall < 0.6
}

// These counts are from a run of rate 1/2 and weight 3.
test "a floor is found from a handful of failures, if the waterfall was steep" {
  counts = [(650, 3857, 100), (675, 151_139, 100), (700, 1_000_000, 19), (750, 1_000_000, 3)]
  curve = counts.map(((units, pages, failures)) => Point {
    snr: Decibels.units(units),
    tally: Tally { pages, failures },
  })

  expect find(curve) is :seen(floor) and floor.start.snr == 7 and floor.end.snr == 7.5
}

test "failures that come back after a clean level are a floor" {
  expect find(curve_of([900_000, 0, 50])) is :seen(_)
}

test "a floor that's too rare to observe gets only an upper bound" {
  :unseen(snr, at_most) = find(curve_of([900_000, 1000, 0, 0])) else panic("a floor")
  expect snr == 8 and 3.68e-6 < at_most < 3.69e-6
}

test "these aren't floors" {
  expect find(curve_of([1_000_000, 1_000_000, 999_000])) is :unseen(_, _)  // It never fell.
  expect find(curve_of([100_000, 10_000, 1000, 100, 10])) is :unseen(_, _)  // It's still falling.
  expect find(curve_of([1_000_000, 10_000, 300])) is :unseen(_, _)  // It has only eased a little.
  expect find(curve_of([1000, 1, 1])) is :unseen(_, _)  // Two pages are too few to tell.
  expect find(curve_of([0, 0, 0])) is :unseen(_, _)
  expect find(curve_of([7])) is :unseen(_, _)
}

// These counts are from a run of rate 1/2 with no blur, in steps of 0.01 dB.
test "a fine sweep's scatter isn't a floor" {
  failures = [
    91, 87, 86, 83, 85, 85, 86, 74, 81, 84, 77, 76, 78, 68, 74, 68, 69, 55, 61, 42, 62, 55, 46, 50,
    54, 43, 40, 44, 39, 37, 37, 31, 27, 27, 26, 25, 20, 23, 17, 14, 11, 15, 14, 10, 12, 12, 8, 5,
    10, 6, 7,
  ]
  curve = List.filled_by(failures.size, i => Point {
    snr: Decibels.units(630 + i),
    tally: Tally { pages: 100, failures: failures[i] },
  })

  expect find(curve) is :unseen(_, _)
}
