// Exact (Clopper-Pearson) confidence bounds on the chance that a page fails.
//
// They still hold for a measurement that stops at a set number of failures, as long as it stops on
// that very page. A normal approximation wouldn't do, since the counts that matter are near zero.
import ./trials { Count, Tally }

// The chance that a pair of bounds misses the true rate. Each side gets half of it.
pub type Risk = F64 where 0.0 < it < 1.0
pub const usual_risk: Risk = 0.05

// Splits the usual risk among several pairs of bounds, so that they all hold at once.
pub fn risk_for_each(pairs: Count) -> Risk { usual_risk / F64(pairs) }

pub data Bounds { low: F64, high: F64 }

pub fn of(tally: Tally, risk: Risk) -> Bounds {
  // However many pages came back right, failure is never ruled out.
  claim 0.0 < result.high <= 1.0 and result.low >= 0.0
  claim if tally.failures == tally.pages { result.high == 1.0 }
  claim if tally.failures == 0 { result.low == 0.0 }
  claim if tally.pages > 0 { result.high >= F64(tally.failures) / F64(tally.pages) }

  Bounds {
    low: 1.0 - upper_bound(tally.pages - tally.failures, tally.pages, risk / 2.0),
    high: upper_bound(tally.failures, tally.pages, risk / 2.0),
  }
}

// Returns how many pages it takes, with just these failures among them, to bring the upper bound
// down to `rate`. A tiny rate takes more than an Int can count, and gives none.
pub fn pages_needed(failures: Int, rate: F64, risk: Risk) -> Int? {
  var too_few = failures, enough = Int.max_value()
  if upper_bound(failures, enough, risk / 2.0) > rate { return none }
  while enough - too_few > 1 {
    middle = too_few + (enough - too_few) / 2
    if upper_bound(failures, middle, risk / 2.0) > rate {
      too_few = middle
    } else {
      enough = middle
    }
  }

  enough
}

// Finds the rate at which so few events in n tries have a chance of only `tail`.
fn upper_bound(events: Int, n: Int, tail: F64) -> F64 {
  require 0 <= events <= n
  claim 0.0 < result <= 1.0
  claim if events == n { result == 1.0 }
  claim if n > 0 { result >= F64(events) / F64(n) }

  if events == n { return 1.0 }

  ln_ways = ln_choose(n, events)
  var low = F64(events) / F64(n), high = 1.0
  for _ in 0..100 {
    invariant 0.0 <= low <= 1.0 and 0.0 < high <= 1.0 and F64(events) / F64(n) <= low <= high

    middle = (low + high) / 2.0
    if not low < middle < high { break }  // No float is left between them.
    if chance_of_at_most(events, n, middle, ln_ways) > tail { low = middle } else { high = middle }
  }

  high
}

// Sums the binomial terms from `events` down. At a rate of events / n or more, they only shrink.
fn chance_of_at_most(events: Int, n: Int, rate: F64, ln_ways: F64) -> F64 {
  var term = (ln_ways + F64(events) * rate.ln() + F64(n - events) * (-rate).log1p()).exp()
  var sum = term
  for k in reverse 1..=events {
    if term <= sum * F64.epsilon() { break }
    term *= F64(k) / F64(n - k + 1) * (1.0 - rate) / rate
    sum += term
  }

  sum
}

// A difference of ln_gammas would lose most of its digits when n is huge and k is small.
fn ln_choose(n: Int, k: Int) -> F64 {
  var sum = 0.0
  for i in 0..min(k, n - k) { sum += (F64(n - i) / F64(i + 1)).ln() }
  sum
}
