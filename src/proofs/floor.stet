// Why one pass over the levels finds just the floors that floor_rule.stet defines.
part of floor

spec fn are_joint_bounds(curve: Curve, limits: [Bounds]) -> Bool {
  limits.size == curve.size
    and every at, point in curve { identical(limits[at], floor_rule.joint_bounds(curve, point)) }
}

// Whether `steepest` is the greatest of `known` and the least falls of the waterfalls from the
// first `tops` levels to level `at`.
spec fn is_greatest_of(curve: Curve, known: F64?, tops: Size, at: Size, steepest: F64?) -> Bool {
  require tops <= at < curve.size

  bottom = curve[at]
  is_reached = steepest == known or any top in curve[..tops] {
    is_waterfall(curve, top, bottom) and least_fall(curve, top, bottom) == steepest
  }

  is_reached
    and (if known is some(fall) { steepest is some(most) and fall <= most } else { true })
    and every top in curve[..tops] {
      if is_waterfall(curve, top, bottom) {
        steepest is some(most) and least_fall(curve, top, bottom) <= most
      }
    }
}

proof fn stays_steepest(curve: Curve, at: Size, known: F64?, steepest: F64?) {
  require at < curve.size, is_greatest_of(curve, known, at, at, steepest)
  require if at == 0 { known is none } else { is_steepest_fall(curve, curve[at - 1], known) }
  claim is_steepest_fall(curve, curve[at], steepest)

  splits_at(curve, at)
  if at > 0 { splits_at(curve, at - 1) }
}

proof fn splits_at(curve: Curve, at: Size) {
  require at < curve.size
  claim every other, point in curve {
    (point.snr < curve[at].snr) == (other < at) and (point.snr > curve[at].snr) == (other > at)
  }
}

proof fn only_the_steepest_matters(curve: Curve, start: Point, end: Point, steepest: F64) {
  require is_steepest_fall(curve, start, steepest)
  require end.snr.units - start.snr.units >= 50, end.tally.failures > 0
  claim is_floor(curve, start, end) == (greatest_fall(curve, start, end) < 0.75 * steepest)

  prove every top in curve {
    every bottom in curve {
      if floor_rule.is_waterfall_before(curve, top, bottom, start) {
        0.75 * least_fall(curve, top, bottom) <= 0.75 * steepest
      }
    }
  } by {
    keeps_order(least_fall(curve, top, bottom), steepest)
  }
}

proof fn keeps_order(a: F64, b: F64) {
  claim if a <= b { 0.75 * a <= 0.75 * b }
  claim if a == b { 0.75 * a == 0.75 * b }
}
