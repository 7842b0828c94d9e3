// Sweeps a code over the levels of noise.
import parallel
import random
import ./code { Code }
import ./crystal { Crystal, Snr }
import ./curve { Curve, Point }
import ./experiment { Experiment }
import ./trials { Effort, Tally }

// The crystal at one level of noise.
pub data Level { snr: Snr, crystal: Crystal }

pub fn measure(code: Code, levels: [Level], effort: Effort, seed: u64) -> Curve {
  claim result.size == levels.size
  claim every at, level in levels {
    experiment = Experiment {
      code,
      crystal: level.crystal,
      iterations: effort.iterations,
      seed: seed_for(code, level.snr, seed),
    }

    result[at].snr == level.snr and experiment.is_measured(effort, 0, result[at].tally)
  }

  parallel.map(levels, level => Point {
    snr: level.snr,
    tally: trials.measure(code, level.crystal, effort, seed_for(code, level.snr, seed)),
  })
}

pub fn tally_at(curve: Curve, snr: Snr) -> Tally {
  claim any point in curve { point.snr == snr and point.tally == result }

  point = curve.first_where(each => each.snr == snr) else panic("the level was swept")
  point.tally
}

// A point's pages depend on nothing but its rate and its level, so adding rates or levels to a run
// leaves its other counts as they were.
pub fn seed_for(code: Code, snr: Snr, seed: u64) -> u64 {
  var rng = random.stream(seed, (code.parity_words() << 32) + snr.units)
  rng.next()
}
