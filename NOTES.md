# Notes

## Open questions
- SPEC.md doesn't say at what noise, or for which error rate, the target has to be met. Here it's
  the share of pages that fail, at the one noise level that the designer gives for the crystal.
- It doesn't say how steep "steeply" is. Here a floor is where the failures that were seen fall
  less than half as fast as on some noisier stretch of the sweep, and the confidence bounds rule
  out that earlier slope.

## What must always hold
1. Every page that I write satisfies all of its code's parity checks, and holds my data unchanged.
2. Every page that the decoder calls good satisfies all of the parity checks.
3. A page that comes back as anything but what I wrote counts as a failure, even if the decoder
   calls it good.
4. No code that I'm offered has a cycle of length four.
5. One seed gives me the same counts on any number of threads.
6. I'm only recommended a code that's shown to meet my target, and no leaner one was shown to.
7. A rate or a floor that's too rare to observe gets an upper bound, and is never reported as zero.
