// Looks for an error floor in a code's sweep: a stretch where failures stop falling steeply.
//
// A waterfall is any two levels between which failures are shown to fall a hundredfold. A floor is
// a later stretch on which they're shown to fall much more slowly. Only bounds can show either, and
// never the estimates, so a few unlucky pages seldom pass for a floor. They still can, since the
// bounds hold only 95% of the time.
part proofs/floor

import ./bounds { Bounds, risk_for_each, usual_risk }
import ./crystal { Decibels, Snr }
import ./curve { Curve, Point }
import ./floor_rule { greatest_fall, is_floor, is_steepest_fall, is_waterfall, least_fall }

// Readings are rounded, so failures can jump threefold at the level where one rounds the other way.
// In a smaller fall or over a shorter stretch than these, a jump would pass for a slope.
const min_waterfall_ratio = 100.0
const min_floor_width: Decibels = 0.5

// A floor's slope is under this share of the waterfall's.
const max_slope_share = 0.75

// Between the two points, failures fall by at most `fall` decades per dB. In the steepest waterfall
// before them, they fell by at least `earlier_fall`.
pub data Floor { start: Point, end: Point, fall: F64, earlier_fall: F64 }

// Why no floor was seen. With no waterfall, the whole sweep might lie on one.
pub type Reason = only_waterfall | no_waterfall

// The failure rate at the cleanest level, and so any floor, is no higher than this.
pub data UpperBound { snr: Snr, at_most: F64 }

pub type Finding = seen(Floor) | unseen(Reason, UpperBound)

pub fn find(curve: Curve) -> Finding {
  // A floor is reported exactly when the joint bounds show one.
  claim (result is :seen(_)) == floor_rule.has_floor(curve)

  // It's the first of them, with its own greatest fall and the steepest waterfall's least.
  claim if result is :seen(floor) {
    floor_rule.is_first_floor(curve, floor.start, floor.end)
      and floor.fall == greatest_fall(curve, floor.start, floor.end)
      and is_steepest_fall(curve, floor.start, floor.earlier_fall)
  }

  // Otherwise it gets the cleanest level's upper bound, which is never zero.
  spec cleanest = curve[curve.size - 1]
  claim if result is :unseen(_, UpperBound { snr, at_most }) {
    snr == cleanest.snr and at_most == bounds.of(cleanest.tally, usual_risk).high and at_most > 0.0
  }

  // Only a sweep with a waterfall can tell.
  claim (result is :unseen(:no_waterfall, _)) == not floor_rule.has_waterfall(curve)

  // Each level is another chance to be unlucky, so these bounds hold for all of them at once.
  limits = curve.map(point => bounds.of(point.tally, risk_for_each(curve.size)))
  var steepest: WaterfallSlope? = none
  for at in 0..curve.size {
    invariant if at > 0 { is_steepest_fall(curve, curve[at - 1], steepest) }
    invariant every start in curve[..at] {
      every end in curve { not is_floor(curve, start, end) }
    }

    spec known = steepest
    steepest = steeper_waterfall(curve, limits, at, steepest)
    proof stays_steepest(curve, at, known, steepest)
    proof splits_at(curve, at)
    earlier_fall = steepest else continue
    if first_floor_from(curve, limits, at, earlier_fall) is some(floor) { return :seen(floor) }
  }

  last = curve[curve.size - 1]
  reason: Reason = if steepest is none { :no_waterfall } else { :only_waterfall }
  :unseen(reason, UpperBound { snr: last.snr, at_most: bounds.of(last.tally, usual_risk).high })
}

type WaterfallSlope = F64 where it > 0.0

// Returns the greatest of `known` and the least falls of the waterfalls that end at level `at`.
fn steeper_waterfall(
  curve: Curve,
  limits: [Bounds],
  at: Size,
  known: WaterfallSlope?,
) -> WaterfallSlope? {
  proved require at < curve.size, are_joint_bounds(curve, limits)
  claim is_greatest_of(curve, known, at, at, result)

  var steepest = known
  for before in 0..at {
    invariant is_greatest_of(curve, known, before, at, steepest)

    (low, high) = (limits[before].low, limits[at].high)
    if low < min_waterfall_ratio * high { continue }
    fall: WaterfallSlope = fall_between(curve[before].snr, low, curve[at].snr, high)
    prove is_waterfall(curve, curve[before], curve[at])
    prove fall == least_fall(curve, curve[before], curve[at])
    if steepest is some(most) and most >= fall { continue }
    steepest = fall
  }

  steepest
}

fn first_floor_from(
  curve: Curve,
  limits: [Bounds],
  at: Size,
  earlier_fall: WaterfallSlope,
) -> Floor? {
  proved require at < curve.size, are_joint_bounds(curve, limits)
  proved require is_steepest_fall(curve, curve[at], earlier_fall)
  claim every end in curve {
    if is_floor(curve, curve[at], end) { result is some(floor) and floor.end.snr <= end.snr }
  }

  claim if result is some(floor) {
    floor.start == curve[at]
      and curve.has(floor.end)
      and is_floor(curve, floor.start, floor.end)
      and floor.fall == greatest_fall(curve, floor.start, floor.end)
      and floor.earlier_fall == earlier_fall
  }

  proof splits_at(curve, at)
  start = curve[at]
  for after in at + 1..curve.size {
    invariant every end in curve[..after] { not is_floor(curve, start, end) }

    proof splits_at(curve, after)
    end = curve[after]
    if end.tally.failures == 0 or end.snr - start.snr < min_floor_width { continue }
    fall = fall_between(start.snr, limits[at].high, end.snr, limits[after].low)
    prove identical(fall, greatest_fall(curve, start, end))
    proof only_the_steepest_matters(curve, start, end, earlier_fall)
    if fall < max_slope_share * earlier_fall { return Floor { start, end, fall, earlier_fall } }
  }

  none
}

// In decades per dB.
fn fall_between(noisier: Snr, noisier_rate: F64, cleaner: Snr, cleaner_rate: F64) -> F64 {
  (noisier_rate / cleaner_rate).log10() / (F64((cleaner - noisier).units) / 100.0)
}
