// Searches for the leanest code that's shown to meet the target.
import parallel
import ./builder { Shape }
import ./candidates { is_candidate }
import ./choice { Target }
import ./code { min_layers }
import ./options { Options }
import ./rounds { Measurement }

// How a candidate did. It has no measurement if no code was found for it.
pub data Attempt { shape: Shape, measurement: Measurement? }

pub fn Attempt.meets(self, target: Target) -> Bool {
  claim result == (@measurement is some(found) and found.bounds.high <= target)

  @measurement is some(found) and found.meets(target)
}

// Whether it measured the code that an ordinary run builds, at the crystal's own level.
pub spec fn Attempt.is_of(self, options: Options, candidate_count: Size) -> Bool {
  match builder.build(@shape, options.seed) {
    none => @measurement is none
    some(code) => @measurement is some(found)
      and found.snr == options.snr
      and found.is_of(options, code, candidate_count)
  }
}

// Whether `best` met the target, and every leaner candidate was tried and didn't. With no best,
// that goes for all the candidates.
pub spec fn supports(options: Options, attempts: [Attempt], best: Shape?) -> Bool {
  is_met = if best is some(chosen) {
    any each in attempts { each.shape == chosen and each.meets(options.target) }
  } else {
    true
  }

  is_met and every shape: Shape {
    is_leaner = if best is some(chosen) { shape.layers < chosen.layers } else { true }
    if is_leaner and is_candidate(options, shape) {
      (any each in attempts { each.shape == shape })
        and every each in attempts { each.shape != shape or not each.meets(options.target) }
    }
  }
}

// Tries a rate at a time, from the leanest, until some weight meets the target.
pub fn try_candidates(options: Options, shapes: [Shape]) -> List<Attempt> {
  require shapes.all(shape => shape.words == options.words())
  claim every each in result { shapes.has(each.shape) and each.is_of(options, shapes.size) }

  // A candidate is left out exactly when a leaner one met the target.
  claim every shape in shapes {
    (any each in result { each.shape == shape }) != any each in result {
      each.meets(options.target) and each.shape.layers < shape.layers
    }
  }

  var attempts = List<Attempt>()
  for layers in min_layers..options.words() {
    invariant every each in attempts {
      each.shape.layers < layers and not each.meets(options.target)
    }

    invariant every shape in shapes {
      if shape.layers < layers {
        any each in attempts { each.shape == shape }
      }
    }

    at_rate = shapes.filter(shape => shape.layers == layers)
    tried = parallel.map(at_rate, shape => try_candidate(options, shape, shapes.size))
    prove every each in tried { each.shape.layers == layers }
    prove every shape in shapes {
      if shape.layers == layers {
        any each in tried { each.shape == shape }
      }
    }

    attempts.append(tried)
    if attempts.any(each => each.meets(options.target)) { break }
  }

  attempts
}

fn try_candidate(options: Options, shape: Shape, candidate_count: Size) -> Attempt {
  claim result.shape == shape and result.is_of(options, candidate_count)

  code = builder.build(shape, options.seed) else return Attempt { shape, measurement: none }
  Attempt { shape, measurement: rounds.measure(options, code, options.snr, candidate_count) }
}

// Of the candidates that met the target, returns the one with the smallest share of failed pages,
// and on a tie the lightest.
pub fn recommended(attempts: [Attempt], target: Target) -> Attempt? {
  claim if result is some(chosen) {
    chosen.meets(target) and any each in attempts { identical(each, chosen) }
  }

  claim every other in attempts {
    if other.meets(target) { result is some(chosen) and not other.beats(chosen) }
  }

  var best: Attempt? = none
  for each in attempts {
    if not each.meets(target) { continue }
    if best is some(known) and not each.beats(known) { continue }
    best = each
  }

  best
}

// Floats could take two shares that differ for a tie, so they're compared as fractions.
fn Attempt.beats(self, other: Attempt) -> Bool {
  (some(ours), some(theirs)) = (@measurement?.tally, other.measurement?.tally) else return false
  (left, right) = (i128(ours.failures) * theirs.pages, i128(theirs.failures) * ours.pages)
  left < right or (left == right and @shape.weight < other.shape.weight)
}
