// Looks for an error floor in a code's sweep: a stretch where failures stop falling steeply.
//
// A stretch is a floor if the failures that were seen fell less than half as fast as they're shown
// to have fallen before it. The confidence bounds also have to rule out the earlier slope, so that
// a few unlucky pages can't pass for a floor.
import ./bounds { Bounds, risk_for_each, usual_risk }
import ./crystal { Decibels, Snr }
import ./floor_rule
import ./trials { Tally }

// Readings are rounded, so failures can jump threefold at the level where one rounds the other way.
// Over a shorter stretch than this, a jump would pass for a slope.
const min_stretch: Decibels = 0.25

pub data Point { snr: Snr, tally: Tally } where tally.pages > 0

// From the noisiest level to the cleanest.
pub type Curve = List<Point>
  where it.size > 0 and every i in 1..it.size { it[i - 1].snr < it[i].snr }

// Between the two points, failures fall by at most `fall` decades per dB. On some stretch before
// them, they fell by at least `earlier_fall`.
pub data Floor { start: Point, end: Point, fall: F64, earlier_fall: F64 }

pub type Finding =
  | seen(Floor)
  // The failure rate at the cleanest level is no higher than this.
  | unseen(snr: Snr, at_most: F64)

pub fn find(curve: Curve) -> Finding {
  // A floor is reported exactly when the joint bounds show one.
  claim (result is :seen(_)) == floor_rule.has_floor(curve)

  // It's the first of them, with its own greatest fall and the steepest waterfall's least.
  claim if result is :seen(floor) {
    floor_rule.is_first_floor(curve, floor.start, floor.end)
      and floor.fall == floor_rule.greatest_fall(curve, floor.start, floor.end)
      and floor_rule.is_steepest_fall(curve, floor.start, floor.earlier_fall)
  }

  // A floor is only reported where pages were seen to fail.
  claim if result is :seen(floor) { floor.end.tally.failures > 0 }

  // Otherwise it gets the cleanest level's upper bound, which is never zero.
  spec cleanest = curve[curve.size - 1]
  claim if result is :unseen(snr, at_most) {
    snr == cleanest.snr and at_most == bounds.of(cleanest.tally, usual_risk).high and at_most > 0.0
  }

  // Each level is another chance to be unlucky, so these bounds hold for all of them at once.
  limits = curve.map(point => bounds.of(point.tally, risk_for_each(curve.size)))
  var earlier_fall = 0.0
  for at, start in curve {
    for before in 0..at {
      if start.snr - curve[before].snr < min_stretch { break }
      least_fall = fall_between(curve[before].snr, limits[before].low, start.snr, limits[at].high)
      earlier_fall = max(earlier_fall, least_fall)
    }

    if earlier_fall == 0.0 { continue }
    for after in at + 1..curve.size {
      end = curve[after]
      if end.tally.failures == 0 or end.snr - start.snr < min_stretch { continue }
      fall = fall_between(start.snr, limits[at].high, end.snr, limits[after].low)
      seen_fall = fall_between(start.snr, start.tally.rate(), end.snr, end.tally.rate())
      if seen_fall < earlier_fall / 2.0 and fall < earlier_fall {
        return :seen(Floor { start, end, fall, earlier_fall })
      }
    }
  }

  last = curve[curve.size - 1]
  :unseen(last.snr, bounds.of(last.tally, usual_risk).high)
}

// In decades per dB. A fall from a rate of 0 is minus infinity.
fn fall_between(noisier: Snr, noisier_rate: F64, cleaner: Snr, cleaner_rate: F64) -> F64 {
  (noisier_rate / cleaner_rate).log10() / (F64((cleaner - noisier).units) / 100.0)
}
