// Measures a code for a search, with higher limits each time that it's still undecided.
import ./bounds { Bounds, Risk }
import ./choice { Target }
import ./code { Code }
import ./crystal { Crystal, Snr }
import ./options { Options }
import ./sweep
import ./trials { Count, Effort, Tally }

// What each round multiplies --pages and --failures by.
const scales = [1, 10, 100]

// The last round at one level.
pub data Measurement { snr: Snr, tally: Tally, bounds: Bounds }
  where tally.pages > 0, bounds.low >= 0.0, bounds.high > 0.0

pub fn Measurement.meets(self, target: Target) -> Bool {
  claim result == (@bounds.high <= target)

  choice.verdict(@bounds, target) is :meets
}

// Whether it has an ordinary run's counts at some round's limits, and the bounds for a search with
// this many candidates. Only the third round's can be undecided.
pub spec fn Measurement.is_of(self, options: Options, code: Code, candidate_count: Size) -> Bool {
  candidate_count > 0
    and identical(@bounds, bounds.of(@tally, 0.05 / F64(3 * candidate_count)))
    and any scale in [1, 10, 100] {
      ordinary = Options {
        ..options,
        pages: min(options.pages * scale, Int.max_value()),
        failures: min(options.failures * scale, Int.max_value()),
      }

      sweep.is_tally_of(ordinary, code, @snr, @tally)
        and (scale == 100 or @bounds.high <= options.target or @bounds.low > options.target)
    }
}

pub fn measure(options: Options, code: Code, snr: Snr, candidate_count: Size) -> Measurement {
  claim result.snr == snr and result.is_of(options, code, candidate_count)

  crystal = Crystal.new(snr, options.blur)
  seed = sweep.seed_for(code, snr, options.seed)
  var round = 0
  loop {
    tally = trials.measure(code, crystal, raised(options.effort(), scales[round]), seed)
    limits = bounds.of(tally, risk(candidate_count))
    round += 1
    if round == scales.size or choice.verdict(limits, options.target) is not :undecided {
      return Measurement { snr, tally, bounds: limits }
    }
  }
}

// Returns the least --pages whose last round meets the target if nothing fails. A tiny target takes
// more pages than can be counted, and gives none.
pub fn least_pages(target: Target, candidate_count: Size) -> Int? {
  needed = try bounds.pages_needed(0, target, risk(candidate_count))
  needed.ceil_div(scales[scales.size - 1])
}

// Each round of each candidate is another chance for a bad code to be lucky.
fn risk(candidate_count: Size) -> Risk { bounds.risk_for_each(scales.size * candidate_count) }

// The largest Int is already too high to reach, so it stands for any higher limit.
fn raised(effort: Effort, scale: Count) -> Effort {
  Effort {
    ..effort,
    pages: effort.pages.saturating_mul(scale),
    failures: effort.failures.saturating_mul(scale),
  }
}
