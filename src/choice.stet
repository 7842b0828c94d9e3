// Recommends the leanest code that's shown to meet the target.
import ./bounds { Bounds, risk_for_each, usual_risk }
import ./trials { Tally }

// The largest share of pages that may fail.
pub type Target = F64 where 0.0 < it < 1.0, "has to be above 0 and below 1"

// How one code did in the designer's own crystal.
pub data Score { parity_words: Size, tally: Tally }

// The same, with bounds that hold for all the codes at once.
pub data Evidence { parity_words: Size, tally: Tally, bounds: Bounds }
  where bounds.low >= 0.0, bounds.high > 0.0

// `best` is the words of parity in the code to recommend.
pub data Decision { evidence: List<Evidence>, best: Size? }

pub type Verdict = meets | misses | undecided

// Each code is another chance for a bad one to be lucky, so they split the usual risk.
fn weigh(scores: [Score]) -> List<Evidence> {
  claim result.size == scores.size
  claim every at, each in scores {
    result[at].parity_words == each.parity_words
      and result[at].tally == each.tally
      and identical(result[at].bounds, bounds.of(each.tally, usual_risk / F64(scores.size)))
  }

  scores.map(each => Evidence {
    parity_words: each.parity_words,
    tally: each.tally,
    bounds: bounds.of(each.tally, risk_for_each(scores.size)),
  })
}

pub fn verdict(limits: Bounds, target: Target) -> Verdict {
  claim (result is :meets) == (limits.high <= target)
  claim if result is :misses { limits.low > target }

  if limits.high <= target { :meets } else if limits.low > target { :misses } else { :undecided }
}

// Returns the position of the code to recommend.
fn leanest(evidence: [Evidence], target: Target) -> Int? {
  claim (result is none) == every each in evidence { not (each.bounds.high <= target) }
  claim if result is some(chosen) {
    0 <= chosen < evidence.size and evidence[chosen].bounds.high <= target
  }

  claim if result is some(chosen) {
    every other in evidence {
      if other.bounds.high <= target { evidence[chosen].parity_words <= other.parity_words }
    }
  }

  var best: Int? = none
  for at, each in evidence {
    if verdict(each.bounds, target) is not :meets { continue }
    if best is some(known) and evidence[known].parity_words <= each.parity_words { continue }
    best = at
  }

  best
}

pub fn decide(scores: [Score], target: Target) -> Decision {
  spec risk = usual_risk / F64(scores.size)
  claim if result.best is some(parity_words) {
    any each in scores {
      each.parity_words == parity_words and bounds.of(each.tally, risk).high <= target
    }
  }

  claim every each in scores {
    if bounds.of(each.tally, risk).high <= target {
      result.best is some(parity_words) and parity_words <= each.parity_words
    }
  }

  // Whatever the bounds are, it's never a code that wasn't tried, or that was seen to fail too
  // often.
  claim if result.best is some(parity_words) {
    any each in scores {
      each.parity_words == parity_words
        and each.tally.pages > 0
        and F64(each.tally.failures) / F64(each.tally.pages) <= target
    }
  }

  evidence = weigh(scores)
  best = leanest(evidence, target).map(at => evidence[at].parity_words)
  Decision { evidence, best }
}
