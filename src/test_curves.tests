// For tests: a curve from a table of counts.
import ./crystal { Decibels, Snr }
import ./curve { Curve, Point }
import ./trials { Tally }

// `pages` and `failures` each have a count for every level, or else one that all the levels share.
pub fn curve_of(snrs: [Snr], pages: [Int], failures: [Int]) -> Curve {
  require pages.size == snrs.size or pages.size == 1
  require failures.size == snrs.size or failures.size == 1

  List.filled_by(snrs.size, at => Point {
    snr: snrs[at],
    tally: Tally { pages: pages[at % pages.size], failures: failures[at % failures.size] },
  })
}

// Returns evenly spaced levels, with both ends.
pub fn levels(from: Snr, to: Snr, step: Decibels) -> List<Snr> {
  List.filled_by(1 + (to - from).units / step.units, at => from + step * at)
}
