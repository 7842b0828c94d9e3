// Recommends the leanest code that's shown to meet the target.
import ./bounds { Bounds, Risk, usual_risk }
import ./trials { Count, Tally }

// The largest share of pages that may fail.
pub type Target = F64 where 0.0 < it < 1.0, "has to be above 0 and below 1"

// How one code did in the designer's own crystal.
pub data Candidate { parity_words: Size, tally: Tally }
pub data Evidence { parity_words: Size, bounds: Bounds }

pub type Verdict = meets | misses | undecided

// Each candidate is another chance for a bad code to be lucky, so they split the usual risk.
pub fn risk_for_each(candidates: Count) -> Risk { usual_risk / F64(candidates) }

pub fn weigh(candidates: [Candidate]) -> List<Evidence> {
  candidates.map(each => Evidence {
    parity_words: each.parity_words,
    bounds: bounds.of(each.tally, risk_for_each(candidates.size)),
  })
}

pub fn verdict(limits: Bounds, target: Target) -> Verdict {
  if limits.high <= target { :meets } else if limits.low > target { :misses } else { :undecided }
}

// Returns the position of the candidate to recommend.
pub fn leanest(candidates: [Evidence], target: Target) -> Int? {
  claim (result is none) == every each in candidates { not (each.bounds.high <= target) }
  claim if result is some(chosen) {
    0 <= chosen < candidates.size and candidates[chosen].bounds.high <= target
  }

  claim if result is some(chosen) {
    every other in candidates {
      if other.bounds.high <= target { candidates[chosen].parity_words <= other.parity_words }
    }
  }

  var best: Int? = none
  for at, candidate in candidates {
    if verdict(candidate.bounds, target) is not :meets { continue }
    if best is some(known) and candidates[known].parity_words <= candidate.parity_words { continue }
    best = at
  }

  best
}
