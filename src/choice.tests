fn evidence(parity_words: Size, failures: Int, pages: Int) -> Evidence {
  tally = Tally { pages, failures }
  Evidence { parity_words, tally, bounds: bounds.of(tally, usual_risk) }
}

test "the leanest code that's shown to meet the target wins, in any order" {
  sturdy = evidence(12, 0, 100_000)
  enough = evidence(9, 1, 100_000)
  lucky = evidence(6, 0, 1000)  // It never failed, but that shows too little.
  poor = evidence(4, 100, 200)
  expect leanest([sturdy, enough, lucky, poor], 1e-4) == 1
  expect leanest([poor, lucky, enough, sturdy], 1e-4) == 2
  expect leanest([lucky, poor], 1e-4) is none
  expect leanest([], 1e-4) is none
}

test "a verdict needs a bound on its side of the target" {
  limits = Bounds { low: 0.01, high: 0.02 }
  expect verdict(limits, 0.02) == :meets
  expect verdict(limits, each(0.019, 0.01)) == :undecided
  expect verdict(limits, 0.009) == :misses
}

test "more codes need more evidence" {
  clean = Score { parity_words: 6, tally: Tally { pages: 40_000 } }
  expect leanest(weigh([clean]), 1e-4) == 0
  expect leanest(weigh([clean; 5]), 1e-4) is none
}

test "a code is recommended by its parity, even in a tie, and never without a page tried" {
  clean = Tally { pages: 100_000 }
  tied = [9, 6, 12, 6].map(parity_words => Score { parity_words, tally: clean })
  untried = Score { parity_words: 3, tally: Tally {} }
  expect decide(tied + [untried], 1e-4).best == 6
  expect decide([untried], 0.999).best is none
  expect decide([], 0.999).best is none
}
