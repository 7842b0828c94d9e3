# Reviews

## 2027-01-07, at f48ad6b
Two bugs, both in the line about floors. I found none in the counts, bounds, CSV or recommendations.

### Bugs
**1. A floor is reported in the middle of a waterfall that hasn't slowed.**

    holocode --rate 1/6 --blur 0.2 --from 2 --to 4.5 --snr 4.5 --step 0.05 --failures 2000

- The right answer is "No floor was shown". SPEC.md's floor is "where failures stop falling steeply",
  and these never do. They fall 0.8 decades per dB from 2.20 to 2.45 dB, and drop once, 2.7-fold,
  between 2.47 and 2.48. Then they fall faster than before: 1.3 decades per dB to 2.85, and 1.0 from
  there to 4.50, where they're 50 times lower. NOTES.md's rule is met to the letter, but
  src/floor.tests says that "a waterfall that goes on as before after a jump isn't a floor".
- It prints `Floor at 2.85 dB, 5.04e-02 to 5.50e-02`, on the line below a row of 1.01e-03. Only the
  first floor is named, so this would also hide a real one.
- With `--step 0.1` and the default `--failures`, the floor is at 3.30 dB. With `--step 0.5` there's
  none. I saw such floors only at rates of 1/6 and under. Here's one with no blur, which prints
  `Floor at 4.20 dB, 3.28e-03 to 6.02e-03`, though 500,000 pages show a fall to 6e-06 at 5 dB:

      holocode --rate 1/9 --blur 0 --from 3 --to 5 --snr 5 --step 0.05 --pages 10000 --failures 10000

**2. A floor that meets NOTES.md's rule isn't reported.** This is small, and the rule's wording may be
what's wrong.

    holocode --rate 1/4 --blur 0.1 --from 2 --to 14

- The right answer, by NOTES.md, is a floor at 4.50 dB. The failures that were seen fall 5.55 decades
  per dB from 3.50 to 4.00, and then 2.52 to 4.50, which is less than half. The joint bounds rule out
  the earlier slope: it's at least 5.01, and the later one is at most 4.77.
- It prints `No floor was shown. At 14.00 dB, any floor is under 3.69e-05.`

### For the owner to decide
These look deliberate, but could mislead a designer.
- **A sweep that lies wholly on a floor shows none.** `--rate 8/9 --blur 0.25 --from 26 --to 30 --snr 30`
  is flat at about 8e-04, and says "No floor was shown". From 10 dB, the floor is found.
- **A code can miss the target with all of its data right.** `--rate 1/9 --weight 8 --snr 3 --from 3
  --to 3 --target 1e-2` is "missed", by 100 failed pages that had only their parity wrong.
- **"No code" only means that the builder gave up.** A search passes over such a candidate unmeasured,
  so a leaner code than the one that's recommended may exist.
- **A clean level has no page failure rate in the CSV,** so a plot of that column leaves out the best
  levels. This is NOTES.md's open question.

### What I tried
- About 2,600 random sweeps and searches, on 1 to 4 threads, and the CSV with and without AVX-512.
  A separate script checked the CSV against 58,000 rows of reports, the bounds and their rounding,
  weights, four- and six-cycles, recommendations, and a row of each search by an ordinary run.
- A separate simulation of the light and the decoder, in C, from the printed shifts. Its failure rates
  agree within sampling error at six settings, from 6 to 30 dB and with blur up to 0.25.
- Floors in about 400 sweeps, 183 of them against NOTES.md's rule.
- Extreme and malformed options, and a full, closed or cut-off output. A report then exits with 3, but
  `--help` into a full disk exits with 101.
- The largest page at 3,001 levels (5 s), at extreme rates and weights (under 3 s each), and in a
  search that nothing meets (80 s, as README.md warns).

## 2027-01-07, second review, at e886c0d
One new bug, again in the line about floors. The code hasn't changed since the review above.

### Bugs
**1. A few unlucky pages pass for a floor, at an ordinary rate.** Unlike the false floor above, this
curve has no jump in it, and the floor goes away when more pages are tried.

    holocode --rate 1/2 --weight 2 --step 0.25 --failures 10000

- The right answer is "No floor was shown". SPEC.md's floor is "where failures stop falling steeply".
  With `--pages 5000000`, the same code's failures fall 1.0 decades per dB from 8.25 to 9.50 dB, 1.1
  from there to 10.00, and 1.3 from there to 11.50. That's never under half of their steepest, 1.8.
  The program then says `No floor was shown. At 12.00 dB, any floor is under 1.76e-06.`
- It prints `Floor at 10.00 dB, 2.35e-04 to 4.76e-04`, over 100 times that bound. The floor rests on
  83 failures at 9.50 dB and 34 at 10.00, where the longer run's rates would give 96 and 28. NOTES.md's
  rule is met to the letter, but src/floor.stet says that "a few unlucky pages can't pass for a floor".
- It isn't rare. Seeds 1 to 60 give 12 floors, and 11 of them are gone with `--pages 3000000`. With
  `--failures 1000` they give 6. With the default `--step` and `--failures` they give none.
- README.md warns of false floors only "at rates of 1/6 and under". This one is at 1/2, and I saw
  another at 5/9. I confirmed them only at weight 2.

### For the owner to decide
These follow the written rules, or aren't covered by them, but could mislead or hold up a designer.
- **A floor's height isn't a property of the code.** It's just the first level at which the slowing
  was shown. `--page-bits 1536 --rate 5/12 --weight 3 --from 4.5 --snr 6.5 --step 0.25 --failures 10000`
  has a floor of about 1e-03 with `--to 6.5 --pages 30000`, and of about 4e-05 with `--to 8 --pages
  3000000`. The default sweep of that code says that any floor is under 3.69e-05, at 12 dB.
- **A floor's slopes can read as if the fall had sped up,** since they're rounded outward. `--page-bits
  1536 --rate 1/3 --weight 2 --blur 0.22 --from 5.5 --to 15 --snr 15 --step 0.25 --pages 30000
  --failures 10000` says "at most 0.37 decades per dB, after falling by 0.36 or more".
- **A search of the largest page can take minutes even when it finds a code.** README.md warns only
  of one that finds none.
  - `--search --page-bits 32768 --snr 20` takes 384 s on four cores. A first round's 100,000 pages
    can't meet the default target with so many candidates, so each of the margin's 64 steps that
    meet it takes at least a million more.
  - `--search --page-bits 32768 --weight 8 --snr 12 --target 1e-2 --pages 1000` takes 101 s, with three
    of four cores idle. All but 2 s go to 20 rows of "no code". For 14 of those, which take 23 s, no
    code can exist: there are more pairs of blocks than the layers have distinct shifts for.
- **The share of bits that "are misread" leaves out the page's edges,** and only a comment in the code
  says so. `--blur 0.25 --snr 30` prints 3.12e-02 for any page. By my own integration of the model,
  it's 3.38e-02 for a page of 2,304 bits and 4.73e-02 for one of 256. For the default crystal and
  page, the gap is under 1%. The counts do include the edges.

### What I tried
- About 1,250 sweeps with up to 10,000 failures a level, at rates of 1/3 and over and 1 to 50
  iterations, for floors. Five sweeps at weight 2 with 60 seeds each, and the default run with 100.
- About 700 fine sweeps, for a cleaner crystal that fails more often. None did so beyond scatter.
- For panics: every shape of up to 2,560 bits, 600 larger ones, and all 3,001 levels at 251 blurs.
- The share of misread bits at 75 settings, against a separate integration of the light.
- About 1,900 pieces of advice on `--pages`, and 60 searches' least `--pages`. Each was just enough.
- Targets down to 5e-324, odd spellings of numbers, repeated options, which code a refusal names on 1
  to 4 threads, and the time that the largest page's searches take.
