// What counts as a floor, defined over every pair of levels. This is what `floor.find` is proved to
// work out, so it takes no number or formula from there, and none of it is built into the program.
import ./bounds { Bounds }
import ./curve { Curve, Point }

pub spec fn joint_bounds(curve: Curve, point: Point) -> Bounds {
  bounds.of(point.tally, 0.05 / F64(curve.size))
}

spec fn decibels_between(noisier: Point, cleaner: Point) -> F64 {
  F64(cleaner.snr.units - noisier.snr.units) / 100.0
}

pub spec fn least_fall(curve: Curve, top: Point, bottom: Point) -> F64 {
  (joint_bounds(curve, top).low / joint_bounds(curve, bottom).high).log10()
    / decibels_between(top, bottom)
}

pub spec fn greatest_fall(curve: Curve, start: Point, end: Point) -> F64 {
  (joint_bounds(curve, start).high / joint_bounds(curve, end).low).log10()
    / decibels_between(start, end)
}

pub spec fn is_waterfall(curve: Curve, top: Point, bottom: Point) -> Bool {
  top.snr < bottom.snr and joint_bounds(curve, top).low >= 100.0 * joint_bounds(curve, bottom).high
}

pub spec fn has_waterfall(curve: Curve) -> Bool {
  any top in curve {
    any bottom in curve { is_waterfall(curve, top, bottom) }
  }
}

pub spec fn is_waterfall_before(curve: Curve, top: Point, bottom: Point, start: Point) -> Bool {
  is_waterfall(curve, top, bottom) and bottom.snr <= start.snr
}

// Whether `steepest` is the least fall of the steepest waterfall that ends at `start` or before it,
// or none if there's no such waterfall.
pub spec fn is_steepest_fall(curve: Curve, start: Point, steepest: F64?) -> Bool {
  is_reached = steepest is none or any top in curve {
    any bottom in curve {
      is_waterfall_before(curve, top, bottom, start) and least_fall(curve, top, bottom) == steepest
    }
  }

  is_reached and every top in curve {
    every bottom in curve {
      if is_waterfall_before(curve, top, bottom, start) {
        steepest is some(fall) and least_fall(curve, top, bottom) <= fall
      }
    }
  }
}

// A fall is under three quarters of the steepest waterfall's just if it's under that of any one.
pub spec fn is_floor(curve: Curve, start: Point, end: Point) -> Bool {
  end.snr.units - start.snr.units >= 50 and end.tally.failures > 0 and any top in curve {
    any bottom in curve {
      is_waterfall_before(curve, top, bottom, start)
        and greatest_fall(curve, start, end) < 0.75 * least_fall(curve, top, bottom)
    }
  }
}

pub spec fn has_floor(curve: Curve) -> Bool {
  any start in curve {
    any end in curve { is_floor(curve, start, end) }
  }
}

// Of several floors, the first has the noisiest start, and then the noisiest end.
pub spec fn is_first_floor(curve: Curve, start: Point, end: Point) -> Bool {
  curve.has(start)
    and curve.has(end)
    and is_floor(curve, start, end)
    and every other_start in curve {
      every other_end in curve {
        if is_floor(curve, other_start, other_end) {
          start.snr < other_start.snr or (start.snr == other_start.snr and end.snr <= other_end.snr)
        }
      }
    }
}
