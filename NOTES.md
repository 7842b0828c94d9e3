# Notes

## Open questions
None.

## What must always hold
1. Every page that I write satisfies all of its code's parity checks, and holds my data unchanged.
2. Every page that the decoder calls good satisfies all of the parity checks.
3. A page that comes back as anything but what I wrote counts as a failure, even if the decoder
   calls it good.
4. No code that I'm offered has a cycle of length four.
5. One seed gives me the same counts on any number of threads, in a sweep, a CSV or a search.
6. I'm only recommended a code that's shown to meet my target, and no leaner one was shown to. A
   search tries every leaner candidate first.
7. A rate that's too rare to observe gets an upper bound, and so does any table with no floor
   reported. Neither is ever reported as zero.
8. I can check any measured row of a search: an ordinary run with that rate, weight and level, that
   round's limits and my other options gives the same code and the same counts.
9. The margin never includes or passes over a step that wasn't shown to meet the target.
10. The CSV has one line for each row of the report's tables of levels for the same options, with
    that row's own counts.
11. I'm told of a floor exactly when the table's joint bounds show one, by the rule in README.md.

## Other rules that a user would notice
- A rate is rounded to the nearest whole 64-bit word of parity, and a tie gets more parity. Rates
  that round to the same code are tried once, and the report gives the true rate.
- A code needs at least three words of parity, at least as many as its weight, and one word of data.
- Pages are 256 to 32,768 bits and weights are 2 to 8, so that building a code takes seconds, and
  giving up on one well under a minute. The signal-to-noise ratio is 0 to 30 dB, in hundredths, and
  blur is 0 to 0.25.
- If any code can't be built without four-cycles in 20 attempts, a sweep is refused before anything
  is measured. A search gives such a candidate a row that says "no code", and goes on.
- The crystal's own level is always added to the sweep, even if it's outside `--from` and `--to`.
- A code depends only on the seed and its shape, and a level's counts don't depend on which other
  rates or levels are in the run.
- If the crystal misreads too few bits for its tables to resolve, the report says "under 7.46e-09".
- Bounds are printed to three digits and a floor's slopes to two places, both rounded outward. The
  target is printed exactly. Verdicts and floors use the unrounded numbers, so a floor's printed fall
  can be over three quarters of the printed one before it.
- The pages that are advised for an undecided code are just enough if no more of them fail.
- `--threads` can only lower the number of threads, from one for each core.
- In a search's later rounds, a limit that would pass 2^63 - 1 stays there. That's the most that an
  ordinary run accepts, and can't be reached.
- If a target needs more than 2^63 - 1 clean pages, a search is refused with no `--pages` to name.
- With `--csv`, `--search` or `--shifts` is named as the reason for a refusal before any other pair of
  options that can't go together.
