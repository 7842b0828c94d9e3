# Reviews

## 2027-01-07, at f48ad6b
Two bugs, both in the line about floors. I found none in the counts, bounds, CSV or recommendations.

### Bugs
**1. A floor is reported in the middle of a waterfall that hasn't slowed.**

    holocode --rate 1/6 --blur 0.2 --from 2 --to 4.5 --snr 4.5 --step 0.05 --failures 2000

- The right answer is "No floor was shown". SPEC.md's floor is "where failures stop falling steeply",
  and these never do. They fall 0.8 decades per dB from 2.20 to 2.45 dB, and drop once, 2.7-fold,
  between 2.47 and 2.48. Then they fall faster than before: 1.3 decades per dB to 2.85, and 1.0 from
  there to 4.50, where they're 50 times lower. NOTES.md's rule is met to the letter, but
  src/floor.tests says that "a waterfall that goes on as before after a jump isn't a floor".
- It prints `Floor at 2.85 dB, 5.04e-02 to 5.50e-02`, on the line below a row of 1.01e-03. Only the
  first floor is named, so this would also hide a real one.
- With `--step 0.1` and the default `--failures`, the floor is at 3.30 dB. With `--step 0.5` there's
  none. I saw such floors only at rates of 1/6 and under. Here's one with no blur, which prints
  `Floor at 4.20 dB, 3.28e-03 to 6.02e-03`, though 500,000 pages show a fall to 6e-06 at 5 dB:

      holocode --rate 1/9 --blur 0 --from 3 --to 5 --snr 5 --step 0.05 --pages 10000 --failures 10000

**2. A floor that meets NOTES.md's rule isn't reported.** This is small, and the rule's wording may be
what's wrong.

    holocode --rate 1/4 --blur 0.1 --from 2 --to 14

- The right answer, by NOTES.md, is a floor at 4.50 dB. The failures that were seen fall 5.55 decades
  per dB from 3.50 to 4.00, and then 2.52 to 4.50, which is less than half. The joint bounds rule out
  the earlier slope: it's at least 5.01, and the later one is at most 4.77.
- It prints `No floor was shown. At 14.00 dB, any floor is under 3.69e-05.`

### For the owner to decide
These look deliberate, but could mislead a designer.
- **A sweep that lies wholly on a floor shows none.** `--rate 8/9 --blur 0.25 --from 26 --to 30 --snr 30`
  is flat at about 8e-04, and says "No floor was shown". From 10 dB, the floor is found.
- **A code can miss the target with all of its data right.** `--rate 1/9 --weight 8 --snr 3 --from 3
  --to 3 --target 1e-2` is "missed", by 100 failed pages that had only their parity wrong.
- **"No code" only means that the builder gave up.** A search passes over such a candidate unmeasured,
  so a leaner code than the one that's recommended may exist.
- **A clean level has no page failure rate in the CSV,** so a plot of that column leaves out the best
  levels. This is NOTES.md's open question.

### What I tried
- About 2,600 random sweeps and searches, on 1 to 4 threads, and the CSV with and without AVX-512.
  A separate script checked the CSV against 58,000 rows of reports, the bounds and their rounding,
  weights, four- and six-cycles, recommendations, and a row of each search by an ordinary run.
- A separate simulation of the light and the decoder, in C, from the printed shifts. Its failure rates
  agree within sampling error at six settings, from 6 to 30 dB and with blur up to 0.25.
- Floors in about 400 sweeps, 183 of them against NOTES.md's rule.
- Extreme and malformed options, and a full, closed or cut-off output. A report then exits with 3, but
  `--help` into a full disk exits with 101.
- The largest page at 3,001 levels (5 s), at extreme rates and weights (under 3 s each), and in a
  search that nothing meets (80 s, as README.md warns).
