import random
import ./test_curves { curve_of, levels }

const million = [1_000_000]

test "a waterfall that levels off has a floor" {
  curve = curve_of([5, 6, 7, 8, 9], million, [1_000_000, 500_000, 500, 200, 100])
  :seen(floor) = find(curve) else panic("no floor")
  expect floor.start.snr == 7 and floor.end.snr == 8
  expect 2.9 < floor.earlier_fall < 3.0 and 0.4 < floor.fall < 0.6
}

// These counts are from a run of rate 1/2 and weight 3.
test "a floor is found from a handful of failures, if the waterfall was steep" {
  curve = curve_of([6.5, 6.75, 7, 7.5], [3857, 151_139, 1_000_000, 1_000_000], [100, 100, 19, 3])
  expect find(curve) is :seen(floor) and floor.start.snr == 7 and floor.end.snr == 7.5
}

test "failures that come back after a clean level are a floor" {
  expect find(curve_of([5, 6, 7], million, [900_000, 0, 50])) is :seen(_)
}

test "the floor with the noisiest start is named, even if another ends sooner" {
  curve = curve_of([5, 6, 7, 8, 9, 10], million, [1_000_000, 9000, 5, 5, 5, 5])
  :seen(floor) = find(curve) else panic("no floor")
  expect floor.start.snr == 6 and floor.end.snr == 9
}

test "a floor that's too rare to observe gets only an upper bound" {
  curve = curve_of([5, 6, 7, 8], million, [900_000, 1000, 0, 0])
  :unseen(:only_waterfall, bound) = find(curve) else panic("a floor")
  expect bound.snr == 8 and 3.68e-6 < bound.at_most < 3.69e-6
}

// Returns none if a floor was seen.
fn why_unseen(curve: Curve) -> Reason? {
  if find(curve) is :unseen(reason, _) { reason } else { none }
}

test "a waterfall that's still falling, or has only eased a little, has no floor" {
  still_falling = curve_of([5, 6, 7, 8, 9], million, [100_000, 10_000, 1000, 100, 10])
  expect why_unseen(still_falling) == :only_waterfall
  expect why_unseen(curve_of([5, 6, 7], million, [1_000_000, 10_000, 300])) == :only_waterfall
}

test "two failed pages are too few to show a floor" {
  expect why_unseen(curve_of([5, 6, 7], million, [1000, 1, 1])) == :only_waterfall
}

test "a waterfall after a flat stretch doesn't make a floor of it" {
  expect why_unseen(curve_of([5, 6, 7, 8], million, [5000, 5000, 5000, 0])) == :only_waterfall
}

test "a sweep that never falls has no waterfall" {
  expect why_unseen(curve_of([5, 6, 7], million, [1_000_000, 1_000_000, 999_000])) == :no_waterfall
  expect why_unseen(curve_of([5, 6, 7], million, [0, 0, 0])) == :no_waterfall
  expect why_unseen(curve_of([5], million, [7])) == :no_waterfall
}

test "a waterfall may be as narrow as the sweep's step, but a floor spans half a dB" {
  expect why_unseen(curve_of([5, 5.01, 5.5], million, [900_000, 500, 500])) == :only_waterfall
  expect find(curve_of([5, 5.01, 5.51], million, [900_000, 500, 500])) is :seen(_)
}

test "it's the bounds that have to fall a hundredfold, and not the estimates" {
  expect why_unseen(curve_of([5, 6, 7], million, [100_000, 950, 950])) == :no_waterfall
  expect find(curve_of([5, 6, 7], million, [100_000, 900, 900])) is :seen(_)
}

// These counts are from a run of rate 1/2 with no blur.
test "a fine sweep that falls too little has no waterfall, whatever its scatter" {
  failures = [
    91, 87, 86, 83, 85, 85, 86, 74, 81, 84, 77, 76, 78, 68, 74, 68, 69, 55, 61, 42, 62, 55, 46, 50,
    54, 43, 40, 44, 39, 37, 37, 31, 27, 27, 26, 25, 20, 23, 17, 14, 11, 15, 14, 10, 12, 12, 8, 5,
    10, 6, 7,
  ]
  expect why_unseen(curve_of(levels(6.3, 6.8, 0.01), [100], failures)) == :no_waterfall
}

// These counts are from a run of rate 1/4 with a blur of 0.2.
test "a threefold jump is too small to be a waterfall, however steep it is" {
  failures = [1796, 1476, 1225, 398, 320, 283, 233, 179]
  expect why_unseen(curve_of(levels(3.66, 3.8, 0.02), [20_000], failures)) == :no_waterfall
}

// These counts are from a run of rate 1/2 and weight 2. With more pages, the pause at 10 dB is
// gone.
test "a few unlucky pages aren't a floor" {
  pages =
    [10_000, 10_000, 10_014, 10_263, 11_899, 18_734, 39_081, 91_841] + List.filled(17, 100_000)
  failures =
    List.filled(8, 10_000) + [3910, 1876, 1021, 571, 301, 186, 83, 39, 34, 10, 8, 3, 2, 1, 0, 0, 0]
  expect why_unseen(curve_of(levels(6, 12, 0.25), pages, failures)) == :only_waterfall
}

// These counts are from a run of rate 1/6 with a blur of 0.2. The drop is at 2.5 dB.
test "a steady fall after one drop isn't a floor" {
  pages = [
    106, 116, 129, 137, 186, 709, 948, 1505, 1690, 2495, 2789, 3446, 4608, 4534, 7342, 7692, 10_487,
    11_816, 20_231, 25_305, 33_174, 40_873, 42_179, 69_256, 67_393, 97_428,
  ]
  expect why_unseen(curve_of(levels(2, 4.5, 0.1), pages, [100])) == :only_waterfall
}

// These counts are from a run of rate 1/3 and weight 2, with a blur of 0.22.
test "a slow fall that isn't shown to get any slower has no floor" {
  pages = [10_220, 10_537, 11_109, 12_384, 15_827, 18_802, 22_513, 27_132] + List.filled(31, 30_000)
  failures = List.filled(8, 10_000) + [
    8535, 7174, 5934, 4971, 4355, 3705, 3226, 2643, 2226, 2064, 1627, 1343, 1237, 1015, 939, 934,
    690, 551, 454, 383, 329, 280, 232, 205, 183, 164, 133, 111, 114, 104, 83,
  ]
  expect why_unseen(curve_of(levels(5.5, 15, 0.25), pages, failures)) == :only_waterfall
}

// Returns the pages that a level takes with no luck either way, if it would take `at_top` at a
// failure rate that's `decades` higher.
fn expected_pages(at_top: Int, decades: F64) -> Int {
  (F64(at_top) * F64(10).pow(decades)).round().to_int() else panic("it's under 10^19")
}

fn decibels_past_5(snr: Snr) -> F64 { F64((snr - 5).units) / 100.0 }

test "a waterfall gets no floor from a threefold jump either way, wherever that is" {
  (jump, jump_at) = (each(-0.5, 0.5), each(1, 2, 10, 30, 58, 59))
  step: Decibels = each(0.01, 0.02, 0.05)
  pages = List.filled_by(60, at => {
    expected_pages(1000, 0.05 * F64(step.units * at) + if at >= jump_at { jump } else { 0.0 })
  })

  expect why_unseen(curve_of(levels(5, 5 + step * 59, step), pages, [300])) == :only_waterfall
}

test "a steady fall gets no floor from a threefold drop, however slow the fall is" {
  (slope, drop_at) = (each(0.2, 1.0, 3.0), each(0.05, 0.5, 1.5, 2.5))
  snrs = levels(5, 8, each(0.05, 0.1, 0.5))
  pages = snrs.map(snr => {
    db = decibels_past_5(snr)
    expected_pages(600, slope * db + if db >= drop_at { 0.5 } else { 0.0 })
  })

  expect find(curve_of(snrs, pages, [300])) is not :seen(_)
}

// From one half at 5 dB, the failure rate falls by a decade per dB until 8 dB, and then by `slope`.
fn slowing_curve(slope: F64, step: Decibels, failures: Int) -> Curve {
  snrs = levels(5, 11, step)
  pages = snrs.map(snr => {
    db = decibels_past_5(snr)
    expected_pages(2 * failures, min(db, 3.0) + slope * max(db - 3.0, 0.0))
  })

  curve_of(snrs, pages, [failures])
}

test "a fall that keeps over three quarters of its slope has no floor, however many pages fail" {
  curve = slowing_curve(each(0.76, 1.0, 2.0), each(0.25, 0.5), each(30, 1000))
  expect why_unseen(curve) == :only_waterfall
}

test "one that slows more has a floor past the bend, with slopes that show the slowing" {
  (slope, failures) = each((0.0, 30), (0.4, 100), (0.4, 1000), (0.7, 5000))
  :seen(floor) = find(slowing_curve(slope, each(0.25, 0.5), failures)) else panic("no floor")
  expect floor.end.snr > 8 and slope < floor.fall < 0.75 * floor.earlier_fall < 0.75
}

// Draws the pages that a level takes to reach its failures, at this true rate.
fn drawn_pages(rate: F64, failures: Int, edit rng: random.Rng) -> Int {
  var pages = 0
  for _ in 0..failures {
    gap = ((1.0 - rng.float()).ln() / (-rate).log1p()).floor()
    pages += 1 + (gap.to_int() else panic("the rate is above zero"))
  }

  pages
}

// Draws 40 sweeps of `count` levels, where each level's true rate is `decades` below one half.
fn floors_in_40_sweeps(count: Size, decades: fn(Int) -> F64) -> Int {
  step: Decibels = 0.15
  failures = 30
  snrs = levels(5, 5 + step * (count - 1), step)
  rates = List.filled_by(count, level => 0.5 * F64(10).pow(-decades(level)))
  var rng = random.new(1), floors = 0
  for _ in 0..40 {
    pages = rates.map(rate => drawn_pages(rate, failures, edit rng))
    floors += Int(find(curve_of(snrs, pages, [failures])) is :seen(_))
  }

  floors
}

test "a fall that never eases gets a floor in at most 5% of sweeps, however many levels they have" {
  count = each(5, 30, 150)
  (slope, steepening) = each((0.0, 0.0), (0.02, 0.0), (0.06, 0.0), (0.0, 0.0004))
  expect floors_in_40_sweeps(count, level => (slope + steepening * F64(level)) * F64(level)) <= 2
}

test "a real floor is still found among many levels" {
  expect floors_in_40_sweeps(150, level => 0.08 * F64(min(level, 50)) + 0.02 * F64(level)) == 40
}
