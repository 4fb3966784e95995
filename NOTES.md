# Notes

## Open questions about the spec
- **What is the order limit?** SPEC.md speaks of one and gives no number. It's the caller's `max_order`, which is 32 unless she sets it, and at most 100.
- **Do the ripple and the reduction describe one pass, or the cleaned recording?** Running forward and backward doubles both in decibels. They describe the cleaned recording, so the timing is one of the requirements, and each of two passes is designed for half.
- **What is the order of a band-pass or band-stop filter?** It's the number that the design formula gives, as in SciPy and MATLAB. Such a filter has twice that many poles.
- **Which order is lowest, when several shapes fit?** It's the one with the fewest poles, among those within `max_order`. So a low-pass of order 8 is chosen over a band-stop of order 5, unless the limit rules it out. The alternative is to compare the orders themselves, which would often cost more sections.
- **Must the ripple and the reduction hold at a recording's ends?** They hold only once the filter has settled. With README.md's example, hum that starts at its peak is untouched in the first sample, and is 60 dB down only after 160 samples, or 320 going forward. A shorter recording is all ends, and isn't refused. The alternatives are to refuse it, to report the settling time, or to mirror the ends, which cleans them better and bends a drift.
- **Should a reduction that rounding noise would hide be refused?** Up to 300 dB is accepted, and judged by the coefficients. The samples' own noise can be above that, as README.md says. The alternative is a lower limit, which would also refuse filters that work.
- **Which Chebyshev filter?** Both kinds are offered.
- **May keep and reject bands alternate any number of times?** No. One Butterworth or Chebyshev filter changes between keeping and rejecting at most twice, so more is refused.

## Rules that must always hold
1. The frequencies that I keep change by no more than my ripple, and those that I reject fall by at least my reduction.
2. I get the lowest order that the design formula allows, and a refusal if that's over the limit.
3. Every section that I'm given is stable.
4. I get back exactly as many samples as I put in.
5. If I ask to both keep and reject a frequency, I'm told which two bands overlap.
6. With zero delay, nothing in my recording moves in time.

## Other rules
- A whole order usually does better than was asked. What's spare is shared between the ripple and the reduction, so the coefficients differ from those of tools that meet the ripple exactly.
- If shapes tie for the fewest poles, a low-pass or high-pass comes first, and then a band-pass. A shape that rounding spoils is passed over.
- Keep bands may overlap each other, and so may reject bands.
- If requirements have several mistakes, the first is reported: the sample rate, each keep band, each reject band, an overlap, an empty keep list, an empty reject list, the ripple, the reduction, the transitions, and then the order.
- An empty recording gives an empty result.
- A section whose sums have faded below the smallest normal F64 is set to 0, so a recording on a scale near 1e-300 loses accuracy.
