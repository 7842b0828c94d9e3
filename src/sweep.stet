// The codes and the levels of noise that a sweep tries, and a code's counts at each level.
import parallel
import random
import ./builder { Shape }
import ./code { Code, word_bits }
import ./crystal { Crystal, Snr }
import ./curve { Curve, Point }
import ./experiment { Experiment }
import ./options { Options }
import ./rate { Rate }
import ./trials { Effort, Tally }

const default_rates = [
  Rate { data: 1, total: 2 },
  Rate { data: 2, total: 3 },
  Rate { data: 3, total: 4 },
  Rate { data: 5, total: 6 },
  Rate { data: 8, total: 9 },
]

// The crystal at one level of noise.
pub data Level { snr: Snr, crystal: Crystal }

// Returns the shapes of the sweep's codes, from the most parity to the least, with no repeats.
pub fn shapes(options: Options) -> List<Shape> {
  claim if succeeds {
    every shape in result {
      shape.words * word_bits == options.page_bits and shape.weight == options.sweep_weight()
    }
  }

  // A rate that was dropped here might have been the leanest to meet the target.
  spec asked = if options.rates.is_empty() { default_rates[..] } else { options.rates[..] }
  claim if succeeds {
    every rate in asked {
      any shape in result { rate.rounds_to(shape.layers, shape.words) }
    }
  }

  claim if succeeds {
    every shape in result {
      any rate in asked { rate.rounds_to(shape.layers, shape.words) }
    }
  }

  rates = if options.rates.is_empty() { default_rates[..] } else { options.rates[..] }
  var found = List<Shape>()
  for rate in rates {
    found.push_unique(options.shape_at(rate, options.sweep_weight()))
  }

  found.sorted_by(shape => -shape.layers)
}

// Returns the sweep's levels from the noisiest to the cleanest. The crystal's own is always one.
pub fn levels(options: Options) -> List<Level> {
  claim any level in result { level.snr == options.snr }
  claim every level in result {
    identical(level.crystal, Crystal.new(level.snr, options.blur))
  }

  (from, to, step) = (options.sweep_from(), options.sweep_to(), options.sweep_step())
  var snrs: List<Snr> = [options.snr]
  for steps in 0..=(to - from).units / step.units { snrs.push_unique(from + step * steps) }
  parallel.map(snrs.sorted(), snr => Level { snr, crystal: Crystal.new(snr, options.blur) })
}

pub fn measure(code: Code, levels: [Level], effort: Effort, seed: u64) -> Curve {
  claim result.size == levels.size
  claim every at, level in levels {
    experiment = Experiment {
      code,
      crystal: level.crystal,
      iterations: effort.iterations,
      seed: seed_for(code, level.snr, seed),
    }

    result[at].snr == level.snr and experiment.is_measured(effort, 0, result[at].tally)
  }

  parallel.map(levels, level => Point {
    snr: level.snr,
    tally: trials.measure(code, level.crystal, effort, seed_for(code, level.snr, seed)),
  })
}

// Whether these are the counts that the options call for, for this code at this level.
pub spec fn is_tally_of(options: Options, code: Code, snr: Snr, tally: Tally) -> Bool {
  effort = Effort {
    pages: options.pages,
    failures: options.failures,
    iterations: options.iterations,
  }

  Experiment {
    code,
    crystal: Crystal.new(snr, options.blur),
    iterations: options.iterations,
    seed: seed_for(code, snr, options.seed),
  }.is_measured(effort, 0, tally)
}

pub fn tally_at(curve: Curve, snr: Snr) -> Tally {
  claim any point in curve { point.snr == snr and point.tally == result }

  point = curve.first_where(each => each.snr == snr) else panic("the level was swept")
  point.tally
}

// A point's pages depend on nothing but its rate and its level, so adding rates or levels to a run
// leaves its other counts as they were.
pub fn seed_for(code: Code, snr: Snr, seed: u64) -> u64 {
  var rng = random.stream(seed, (code.parity_words() << 32) + snr.units)
  rng.next()
}
