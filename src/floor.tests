import random
import ./crystal { Decibels }
import ./trials { Tally }

// Returns a sweep from 5 dB, in steps of 1 dB, with these failures in a million pages.
fn curve_of(failures: [Int]) -> Curve {
  List.filled_by(failures.size, i => Point {
    snr: Decibels.units(500 + 100 * i),
    tally: Tally { pages: 1_000_000, failures: failures[i] },
  })
}

test "a waterfall that levels off has a floor" {
  :seen(floor) = find(curve_of([1_000_000, 500_000, 500, 200, 100])) else panic("no floor")
  expect floor.start.snr == 7 and floor.end.snr == 8
  expect 2.9 < floor.earlier_fall < 3.0 and 0.4 < floor.fall < 0.6
}

// These counts are from a run of rate 1/2 and weight 3.
test "a floor is found from a handful of failures, if the waterfall was steep" {
  counts = [(650, 3857, 100), (675, 151_139, 100), (700, 1_000_000, 19), (750, 1_000_000, 3)]
  curve = counts.map(((units, pages, failures)) => Point {
    snr: Decibels.units(units),
    tally: Tally { pages, failures },
  })

  expect find(curve) is :seen(floor) and floor.start.snr == 7 and floor.end.snr == 7.5
}

test "failures that come back after a clean level are a floor" {
  expect find(curve_of([900_000, 0, 50])) is :seen(_)
}

test "a floor that's too rare to observe gets only an upper bound" {
  :unseen(:only_waterfall, bound) = find(curve_of([900_000, 1000, 0, 0])) else panic("a floor")
  expect bound.snr == 8 and 3.68e-6 < bound.at_most < 3.69e-6
}

test "these aren't floors" {
  // It never fell.
  expect find(curve_of([1_000_000, 1_000_000, 999_000])) is :unseen(:no_waterfall, _)

  // It's still falling.
  expect find(curve_of([100_000, 10_000, 1000, 100, 10])) is :unseen(:only_waterfall, _)

  // It has only eased a little.
  expect find(curve_of([1_000_000, 10_000, 300])) is :unseen(:only_waterfall, _)

  // Two pages are too few to tell.
  expect find(curve_of([1000, 1, 1])) is :unseen(:only_waterfall, _)
  expect find(curve_of([0, 0, 0])) is :unseen(:no_waterfall, _)
  expect find(curve_of([7])) is :unseen(:no_waterfall, _)
}

// These counts are from a run of rate 1/2 with no blur, in steps of 0.01 dB.
test "a fine sweep's scatter isn't a floor" {
  failures = [
    91, 87, 86, 83, 85, 85, 86, 74, 81, 84, 77, 76, 78, 68, 74, 68, 69, 55, 61, 42, 62, 55, 46, 50,
    54, 43, 40, 44, 39, 37, 37, 31, 27, 27, 26, 25, 20, 23, 17, 14, 11, 15, 14, 10, 12, 12, 8, 5,
    10, 6, 7,
  ]
  curve = List.filled_by(failures.size, i => Point {
    snr: Decibels.units(630 + i),
    tally: Tally { pages: 100, failures: failures[i] },
  })

  expect find(curve) is :unseen(:no_waterfall, _)
}

// Draws a sweep in steps of 0.15 dB from these true rates. Each level ends at its 30th failure.
fn drawn_curve(rates: [F64], edit rng: random.Rng) -> Curve {
  List.filled_by(rates.size, i => {
    var pages = 0
    for _ in 0..30 {
      gap = ((1.0 - rng.float()).ln() / (-rates[i]).log1p()).floor()
      pages += 1 + (gap.to_int() else panic("the rate is above zero"))
    }

    Point { snr: Decibels.units(500 + 15 * i), tally: Tally { pages, failures: 30 } }
  })
}

// Draws 40 sweeps, where each level's true rate is `decades` below one half.
fn floors_in_40_sweeps(levels: Size, decades: fn(Int) -> F64) -> Int {
  rates = List.filled_by(levels, level => 0.5 * F64(10).pow(-decades(level)))
  var rng = random.new(1), floors = 0
  for _ in 0..40 {
    floors += Int(find(drawn_curve(rates, edit rng)) is :seen(_))
  }

  floors
}

test "a fall that never eases gets a floor in at most 5% of sweeps, however many levels they have" {
  levels = each(5, 30, 150)
  (slope, steepening) = each((0.0, 0.0), (0.02, 0.0), (0.06, 0.0), (0.0, 0.0004))
  expect floors_in_40_sweeps(levels, level => (slope + steepening * F64(level)) * F64(level)) <= 2
}

test "a real floor is still found among many levels" {
  expect floors_in_40_sweeps(150, level => 0.08 * F64(min(level, 50)) + 0.02 * F64(level)) == 40
}

// These counts are from a run of rate 1/4 with a blur of 0.2, in steps of 0.02 dB.
test "a waterfall that goes on as before after a jump isn't a floor" {
  failures = [1796, 1476, 1225, 398, 320, 283, 233, 179]
  curve = List.filled_by(failures.size, i => Point {
    snr: Decibels.units(366 + 2 * i),
    tally: Tally { pages: 20_000, failures: failures[i] },
  })

  expect find(curve) is :unseen(:no_waterfall, _)
}

test "a waterfall gets no floor from a threefold jump either way, wherever that is" {
  (jump, jump_at, gap) = (each(-0.5, 0.5), each(1, 2, 10, 30, 58, 59), each(1, 2, 5))
  curve = List.filled_by(60, i => {
    decades = 0.05 * F64(gap * i) + if i >= jump_at { jump } else { 0.0 }
    pages = F64(10).pow(3.0 + decades).round().to_int() else panic("it's under 10^19")
    Point { snr: Decibels.units(500 + gap * i), tally: Tally { pages, failures: 300 } }
  })

  expect find(curve) is :unseen(:only_waterfall, _)
}

// Returns a run's sweep, whose first level and step are in hundredths of a dB.
fn run_of(from: Int, step: Int, pages: [Int], failures: [Int]) -> Curve {
  List.filled_by(pages.size, i => Point {
    snr: Decibels.units(from + step * i),
    tally: Tally { pages: pages[i], failures: failures[i] },
  })
}

// These counts are from a run of rate 1/2 and weight 2. With more pages, the pause at 10 dB is
// gone.
test "a few unlucky pages aren't a floor" {
  pages =
    [10_000, 10_000, 10_014, 10_263, 11_899, 18_734, 39_081, 91_841] + List.filled(17, 100_000)
  failures =
    List.filled(8, 10_000) + [3910, 1876, 1021, 571, 301, 186, 83, 39, 34, 10, 8, 3, 2, 1, 0, 0, 0]
  expect find(run_of(600, 25, pages, failures)) is :unseen(:only_waterfall, _)
}

// These counts are from a run of rate 1/6 with a blur of 0.2. The drop is at 2.5 dB.
test "a steady fall after one drop isn't a floor" {
  pages = [
    106, 116, 129, 137, 186, 709, 948, 1505, 1690, 2495, 2789, 3446, 4608, 4534, 7342, 7692, 10_487,
    11_816, 20_231, 25_305, 33_174, 40_873, 42_179, 69_256, 67_393, 97_428,
  ]
  expect find(run_of(200, 10, pages, List.filled(26, 100))) is :unseen(:only_waterfall, _)
}

// These counts are from a run of rate 1/3 and weight 2, with a blur of 0.22.
test "a slow fall that isn't shown to get any slower has no floor" {
  pages = [10_220, 10_537, 11_109, 12_384, 15_827, 18_802, 22_513, 27_132] + List.filled(31, 30_000)
  failures = List.filled(8, 10_000) + [
    8535, 7174, 5934, 4971, 4355, 3705, 3226, 2643, 2226, 2064, 1627, 1343, 1237, 1015, 939, 934,
    690, 551, 454, 383, 329, 280, 232, 205, 183, 164, 133, 111, 114, 104, 83,
  ]
  expect find(run_of(550, 25, pages, failures)) is :unseen(:only_waterfall, _)
}

// Returns a sweep that has had no luck either way: each level's true rate is `decades` below one
// half, and it ends at the given failure.
fn exact_curve(levels: Size, step: Int, failures: Int, decades: fn(F64) -> F64) -> Curve {
  List.filled_by(levels, i => {
    pages = (2.0 * F64(failures) * F64(10).pow(decades(F64(step * i) / 100.0))).round()
    Point {
      snr: Decibels.units(500 + step * i),
      tally: Tally { pages: pages.to_int() else panic("it's under 10^19"), failures },
    }
  })
}

test "a steady fall gets no floor from a threefold drop, however slow the fall is" {
  (slope, step, drop_at) = (each(0.2, 1.0, 3.0), each(5, 10, 50), each(0.05, 0.5, 1.5, 2.5))
  curve =
    exact_curve(1 + 300 / step, step, 300, db => slope * db + if db >= drop_at { 0.5 } else { 0.0 })
  expect find(curve) is not :seen(_)
}

// Failures fall by a decade per dB until 8 dB, and from there on by `slope`.
fn slowing_curve(slope: F64, step: Int, failures: Int) -> Curve {
  exact_curve(1 + 600 / step, step, failures, db => min(db, 3.0) + slope * max(db - 3.0, 0.0))
}

test "a fall that keeps over three quarters of its slope has no floor, however many pages fail" {
  expect find(slowing_curve(each(0.76, 1.0, 2.0), each(25, 50), each(30, 1000)))
    is :unseen(:only_waterfall, _)
}

test "one that slows more has a floor past the bend, with slopes that show the slowing" {
  (slope, failures) = each((0.0, 30), (0.4, 100), (0.4, 1000), (0.7, 5000))
  :seen(floor) = find(slowing_curve(slope, each(25, 50), failures)) else panic("no floor")
  expect floor.end.snr > 8 and slope < floor.fall < 0.75 * floor.earlier_fall < 0.75
}

// Takes each level in hundredths of a dB, with its failures in a million pages.
fn find_in(levels: [(Int, Int)]) -> Finding {
  find(levels.map(((units, failures)) => Point {
    snr: Decibels.units(units),
    tally: Tally { pages: 1_000_000, failures },
  }))
}

test "a waterfall may be as narrow as the sweep's step, but a floor spans half a dB" {
  expect find_in([(500, 900_000), (501, 500), (550, 500)]) is :unseen(:only_waterfall, _)
  expect find_in([(500, 900_000), (501, 500), (551, 500)]) is :seen(_)
}

test "it's the bounds that have to fall a hundredfold, and not the estimates" {
  expect find_in([(500, 100_000), (600, 950), (700, 950)]) is :unseen(:no_waterfall, _)
  expect find_in([(500, 100_000), (600, 900), (700, 900)]) is :seen(_)
}

test "a waterfall after a flat stretch doesn't make a floor of it" {
  expect find(curve_of([5000, 5000, 5000, 0])) is :unseen(:only_waterfall, _)
}

test "the floor with the noisiest start is named, even if another ends sooner" {
  :seen(floor) = find(curve_of([1_000_000, 9000, 5, 5, 5, 5])) else panic("no floor")
  expect floor.start.snr == 6 and floor.end.snr == 9
}
