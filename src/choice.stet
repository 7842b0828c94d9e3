// Recommends the leanest code that's shown to meet the target.
import ./bounds { Bounds, risk_for_each, usual_risk }
import ./trials { Tally }

// The largest share of pages that may fail.
pub type Target = F64 where 0.0 < it < 1.0, "has to be above 0 and below 1"

// How one code did in the designer's own crystal.
pub data Candidate { parity_words: Size, tally: Tally }

// The same, with bounds that hold for all the codes at once.
pub data Evidence { parity_words: Size, tally: Tally, bounds: Bounds }
  where bounds.low >= 0.0, bounds.high > 0.0

// `best` is the words of parity in the code to recommend.
pub data Decision { evidence: List<Evidence>, best: Size? }

pub type Verdict = meets | misses | undecided

// Each candidate is another chance for a bad code to be lucky, so they split the usual risk.
fn weigh(candidates: [Candidate]) -> List<Evidence> {
  claim result.size == candidates.size
  claim every at, each in candidates {
    result[at].parity_words == each.parity_words
      and result[at].tally == each.tally
      and identical(result[at].bounds, bounds.of(each.tally, usual_risk / F64(candidates.size)))
  }

  candidates.map(each => Evidence {
    parity_words: each.parity_words,
    tally: each.tally,
    bounds: bounds.of(each.tally, risk_for_each(candidates.size)),
  })
}

pub fn verdict(limits: Bounds, target: Target) -> Verdict {
  claim (result is :meets) == (limits.high <= target)
  claim if result is :misses { limits.low > target }

  if limits.high <= target { :meets } else if limits.low > target { :misses } else { :undecided }
}

// Returns the position of the candidate to recommend.
fn leanest(candidates: [Evidence], target: Target) -> Int? {
  claim (result is none) == every each in candidates { not (each.bounds.high <= target) }
  claim if result is some(chosen) {
    0 <= chosen < candidates.size and candidates[chosen].bounds.high <= target
  }

  claim if result is some(chosen) {
    every other in candidates {
      if other.bounds.high <= target { candidates[chosen].parity_words <= other.parity_words }
    }
  }

  var best: Int? = none
  for at, candidate in candidates {
    if verdict(candidate.bounds, target) is not :meets { continue }
    if best is some(known) and candidates[known].parity_words <= candidate.parity_words { continue }
    best = at
  }

  best
}

pub fn decide(candidates: [Candidate], target: Target) -> Decision {
  spec risk = usual_risk / F64(candidates.size)
  claim if result.best is some(parity_words) {
    any each in candidates {
      each.parity_words == parity_words and bounds.of(each.tally, risk).high <= target
    }
  }

  claim every each in candidates {
    if bounds.of(each.tally, risk).high <= target {
      result.best is some(parity_words) and parity_words <= each.parity_words
    }
  }

  // Whatever the bounds are, it's never a code that wasn't tried, or that was seen to fail too
  // often.
  claim if result.best is some(parity_words) {
    any each in candidates {
      each.parity_words == parity_words
        and each.tally.pages > 0
        and F64(each.tally.failures) / F64(each.tally.pages) <= target
    }
  }

  evidence = weigh(candidates)
  best = leanest(evidence, target).map(at => evidence[at].parity_words)
  Decision { evidence, best }
}
