# holocode

holocode helps the designer of a holographic storage crystal decide how much of each page to spend on
parity. It builds error-correcting codes (quasi-cyclic LDPC codes), sends random pages through a
simulated crystal, and counts the pages that don't come back as they were written. It then recommends
the leanest code, the one with the least parity, that's shown to meet your target.

## Running a sweep
Build the program, and give it your crystal's signal-to-noise ratio in dB, and your target. The target
is the largest share of pages that may fail in that crystal.

    stet build -o tmp/holocode
    tmp/holocode --snr 10 --target 1e-4

This is a sweep, which tries each of several codes at each of several levels of noise. By default it
tries five codes at 13 levels, from 6 to 12 dB, with pages of 2,304 bits. A level ends after 100,000
pages (`--pages`) or 100 failures (`--failures`). The run takes about two seconds on four cores with
AVX-512. Without AVX-512 it takes about four times as long, and gives the same counts.

The report has a table for each code, with a row for each level, and it ends like this:

    Target: at most 1.00e-04 of pages fail at 10.00 dB
      rate      joint 95% bounds     target
       1/2        under 5.30e-05        met
       2/3        under 5.30e-05        met
       3/4        under 5.30e-05        met
       5/6  1.07e-05 to 1.42e-04  undecided
       8/9  2.73e-01 to 4.20e-01     missed

    Recommended: rate 3/4: 1,728 bits of data and 576 of parity.
    Rate 5/6 might meet it. To find out, raise --pages to 141494 or more.

The report and the options use these terms:
- A code's **rate** is the share of each page that holds data.
- A code's **weight** is the number of parity checks that cover each bit of data. A sweep uses 4
  unless you give `--weight`.
- A page has **failed** if it decodes to anything but what was written. A failure is **silent** if
  the wrong page passes every parity check, so that the decoder calls it good.
- A row's **95% bounds** give the range that holds its true page failure rate, with 95% confidence.
- **Joint bounds** hold for several measurements at once, so they're wider than a row's own. Those
  above hold for all five codes.
- A code has **met** the target if its joint upper bound is within it, and **missed** it if its joint
  lower bound is above it. Otherwise it's **undecided**.

This run has enough pages to settle rate 5/6, and prints the shifts that define that code:

    tmp/holocode --rate 5/6 --from 10 --to 10 --pages 1000000 --shifts

`--help` lists every option. The exit code is 0 after a full report, whether or not a code was
recommended. It's 2 for options that can't be used, and 3 if the report couldn't be written.

## Limits to know before you design
- **Blur adds light, so a little of it helps.** `--blur` is how much of a lit pixel leaks into each
  neighbor, and the lit pixel loses nothing by it. At rate 3/4, `--blur 0.05` does about 0.5 dB better
  than `--blur 0` at the same `--snr`.
- **The share of bits that "are misread" leaves out the page's edges.** That share is in the report's
  first line. The counts in the tables do include the edges.
- **A page that the decoder gives up on is a failure, even if only its parity is wrong.** So a code
  can miss the target with all of its data right. The bit error rate counts only bits of data, so
  the report then gives none.
- **A search of the largest page can take minutes, even when it finds a code.** For example,
  `--search --page-bits 32768 --snr 20` takes six to eleven minutes on four cores.

## Floors
As the crystal gets cleaner, a code's failures fall steeply, and then they may level off in a floor.
Each table ends by saying whether it shows one. That's judged only by joint bounds, which here hold
for all of the code's levels at once. A fall is measured in decades, or factors of ten, per dB.

- **A waterfall** is any two levels, however close, where the noisier one's lower bound is at least
  100 times the cleaner one's upper bound. Those two bounds give its least fall, in decades per dB.
- **A floor** runs from a start level to an end level that's at least 0.50 dB cleaner and has a
  failure. The start's upper bound and the end's lower bound give its greatest fall. That must be
  under three quarters of the least fall of the steepest waterfall that ends at the start, or at a
  noisier level.

Of several floors, the report names the one with the noisiest start, and then the noisiest end. It
gives the end's own bounds, and those two slopes. This run finds a real floor:

    tmp/holocode --rate 1/2 --weight 3 --snr 7.5 --from 6.5 --to 7.5 --step 0.25 --pages 1000000

Its table ends:

    Floor at 7.50 dB, 6.18e-07 to 8.77e-06. Since 7.00 dB, failures fell by at most
    3.99 decades per dB, after falling by 5.54 or more.

A table with a waterfall and no floor gets its cleanest level's own upper bound:

    No floor was shown. At 12.00 dB, any floor is under 3.69e-05.

So does one with no waterfall, but it might lie wholly on a floor, so it says that it can't tell:

    Failures weren't shown to fall a hundredfold, so this sweep can't show a floor.
    At 30.00 dB, any floor is under 8.62e-04.

No rule can always tell a floor from a pause, and this one has its limits:
- **A real floor can go unreported** for want of pages, when it's above 1e-02, or when the sweep
  starts too clean. Raise `--pages` and `--failures`, or lower `--from`. Above 1e-02, failures have no
  room to fall a hundredfold first, so read the table.
- **Unlucky pages can pass for a floor,** though seldom, since the bounds hold 95% of the time.
- **A floor's height** is only the failure rate at the level that's named. So it varies with the
  sweep, and failures may go on falling beyond it.

## Plotting
`--csv` prints a sweep as comma-separated values, in place of the report.

    tmp/holocode --csv --rate 3/4 --snr 9 --from 8 --to 9.5 > sweep.csv

That writes:

    data_bits,parity_bits,weight,snr_db,pages,failed,silent,page_failure_rate,low_95,high_95,bit_error_rate
    1728,576,4,8.00,113,100,0,8.85e-01,8.11e-01,9.38e-01,3.77e-02
    1728,576,4,8.50,1852,100,0,5.40e-02,4.41e-02,6.53e-02,1.52e-03
    1728,576,4,9.00,100000,2,0,2.00e-05,2.42e-06,7.23e-05,3.18e-07
    1728,576,4,9.50,100000,0,0,,,3.69e-05,

- **Lines** are the rows of the report's tables: codes from the most parity to the least, and each
  code's levels from the noisiest. The first three fields describe the code.
- **Rates** are failed pages over pages tried, and wrong bits of data over bits of data tried, to the
  nearest three digits. `low_95` and `high_95` are that level's own 95% bounds on the page failure
  rate, rounded outward.
- **An empty field** is something that was never observed, which doesn't make it zero. A level with
  no failures has no rates and no `low_95`, so plot its `high_95` as an upper bound. `bit_error_rate`
  is also empty if the failed pages had only their parity wrong.

The CSV has no floors, verdicts or recommendation, so a valid `--target` changes nothing. It has a
sweep's options, refusals and exit codes, and it's also refused with `--search` or `--shifts`.

## Searching
`--search` finds the leanest code for you, in place of the sweep, and says how much noisier your
crystal may get. It says nothing of floors, and gives no advice about undecided codes.

    tmp/holocode --search --snr 10 --target 1e-4

That takes about two seconds, and ends:

    Target: at most 1.00e-04 of pages fail at 10.00 dB
       rate  weight      pages  failed  silent      joint 95% bounds  target
      11/12       3        105     100       0  8.24e-01 to 9.96e-01  missed
        8/9       3        276     100       1  2.58e-01 to 4.77e-01  missed
        8/9       4        291     100       0  2.43e-01 to 4.54e-01  missed
      31/36       3      3,944     100       3  1.69e-02 to 3.62e-02  missed
      31/36       4      9,802     100       0  6.81e-03 to 1.46e-02  missed
      31/36       5      2,573     100       0  2.61e-02 to 5.52e-02  missed
        5/6       3    100,000      49       0  2.69e-04 to 8.10e-04  missed
        5/6       4  1,000,000      39       0  1.97e-05 to 6.83e-05     met
        5/6       5    100,000      25       0  1.04e-04 to 4.97e-04  missed

    Recommended: rate 5/6: 1,920 bits of data and 384 of parity, weight 4.

    Margin: 0.00 dB, down to 10.00 dB
      SNR dB      pages  failed  silent      joint 95% bounds  target
        9.90  1,000,000     184       1  1.37e-04 to 2.41e-04  missed

- **Candidates** are all the rates that the page allows, 64 bits of parity apart, at weights 3, 4 and
  5 where there's parity enough. `--rate` and `--weight` narrow them. They're tried from the leanest
  rate and the lightest weight, and the search stops after the first rate at which one meets the
  target. If none does, all are tried.
- **A round** is one measurement of a code. An undecided code gets a second round with ten times
  `--pages` and `--failures`, and then a third with a hundred times. Its row shows the last round.
- **Bounds** each have a risk of 5% over three times the number of candidates, whether or not
  they're all reached.
- **The recommendation** is the weight that met the target with the smallest share of failed pages,
  or on a tie the lightest. `--shifts` prints only its shifts.
- **The margin** is how far below `--snr` that code still met the target, in steps of `--step`, which
  is 0.10 dB here unless you give it. The steps end at the first level that's missed or undecided,
  and never go under 0 dB.

A search is refused if it's given `--from` or `--to`, if it or one of its `--rate`s has no candidate,
or if even a third round with no failures couldn't meet the target. It then names the least
`--pages` that could.

To check a row, give an ordinary sweep its rate, weight and level, and its round's limits. This gives
the 39 failures above, from the second round:

    tmp/holocode --rate 5/6 --weight 4 --snr 10 --from 10 --to 10 --pages 1000000 --failures 1000

## The model
- **Codes** have 64 by 64 circulants. Parity comes first in the page, in the staircase of IEEE
  802.11n, and the data's shifts are chosen to close as few short cycles as a greedy search can. In
  `--shifts`, a shift s means that the row's check i covers bit (i + s) mod 64 of the column's word.
- **The crystal** holds a page as lit and dark pixels, 64 to a row. Each lit pixel leaks `--blur` of
  its amplitude into its four neighbors, scattered light adds a complex Gaussian, and the detector
  reads the magnitude to 5 bits. `--snr` is a lit pixel's power over the scattered light's. Scatter
  is independent from pixel to pixel, so there are no bursts or defects.
- **The decoder** is layered offset min-sum, in steps of half a nat. Readings saturate at 5 bits,
  messages at 6 and totals at 8.
- **Bounds** on the page failure rate are exact (Clopper-Pearson), and allow for a level's stopping
  early. Bit errors come in clumps, so their rate is only an estimate, but it can't be above the page
  failure rate.

## What is proved
These hold for every input. The proofs take Stet's library on trust, including its parallel loops, and
they rest on the assumptions that open the next section.

- **Codes.** No accepted code has a cycle of length four. An encoded page satisfies all the parity
  checks and holds its data unchanged.
- **Reading and decoding.** Each pixel reads as src/exposure.stet defines, and each page decodes as
  src/min_sum.stet defines from its readings alone, with or without AVX-512. The decoder calls a page
  good exactly when it satisfies all the parity checks.
- **Counts.** Every page that decodes to anything but what was written is a failure, and a level ends
  on the very page that reaches `--pages` or `--failures`. The number of threads can't change that.
- **A sweep** has just the rates that you asked for, each rounded to the nearest 64 bits of parity.
  Each row of a code's table has its own level's counts. The recommended code met the target at your
  crystal's level, no leaner one did, and one is named whenever any met it.
- **Floors.** A table is followed by a floor exactly when the rule above shows one, and the floor
  that's found is the one that the rule names. Any other table gets the right one of the two other
  answers, with its cleanest level's upper bound.
- **Rare failures.** In a sweep or its CSV, a level with no failures gets an upper bound and no page
  failure rate. Every error rate and bound that's printed is above zero before it's rounded.
- **The CSV** is its heading and one line for each code at each level, with the same counts as the
  report.
- **A search** has just the candidates that your options call for, and each measured row has the code
  and the counts of an ordinary sweep at one round's limits. The recommended code met the target, and
  every leaner candidate was tried and didn't. If none is recommended, all were tried and none met
  it. A row of "no code" only means that the builder gave up, so a leaner code may still exist.
- **The margin** that's found is the recommended code's. Each step down to its last level met the
  target, and the next one didn't or is under 0 dB.
- **A refused search or CSV** prints no part of its report.

Apart from the encoder's, the proofs don't show that the program never stops with a panic. Each code
that the builder proposes is checked for its form and for four-cycles as the program runs, and so is
any index or sum that the compiler couldn't prove safe. A failed check stops the program.

## What is only tested
The proofs' assumptions are only tested:
- The bounds have 95% confidence, even when a level stops early. An upper bound is only proved to be
  above zero, and no lower than the share of pages that failed.
- The crystal's tables match the model of the light, and the definitions of a reading, of min-sum and
  of the random numbers are the intended ones. They agree with separate, plain versions.
- Your options are read as you typed them.

Tests alone also cover these:
- The builder finds codes of the weight that you asked for, and the count of six-cycles is right.
- A sweep has each step from `--from` to `--to`, and each level's seed depends on yours.
- The rule for floors picks out the right curves. A steady fall seldom gets a floor from scatter, and
  gets none from one threefold drop. A real bend gets one, given pages enough.
- A search lists its rows in order, ends its rounds at the first verdict, tells "missed" from
  "undecided", chooses among weights as described, and is refused when it should be.
- The rest of what's printed is right. That includes the rates and bounds beside nonzero counts, a
  floor's two lines, a sweep's verdicts and advice, a search's bounds and its "Margin:" line, the
  shifts, the CSV's heading and commas, the rounding, and that each part is printed at all.
- The built program prints the same on 1, 2, 3 and 8 threads.
