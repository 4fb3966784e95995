# Notes

## Open questions about the spec
- May the settling count be over three times the least, where one block muffles another's much slower ringing to just under the allowance? The least count drops abruptly there, so only an exact sum of the filter's response could follow it, and that can take billions of samples. For now, the count errs on the safe side. Random chains only met this with a ripple of over 10 dB, and then about one in 10,000 did. A deliberate search also found it at ordinary ripples, with a narrow notch beyond a band-pass block's edge.

## Rules that must always hold
1. However many bands I give, a tone that has gone on for ever changes by no more than my ripple if I keep it, and falls by at least my reduction if I reject it. Kept or rejected, a settled sample may differ from that by the allowance times the tone's height, and by no more.
2. If my bands alternate once or twice, I get the lowest order that the design formula allows, and a refusal if that's over the limit.
3. Every section that I'm given is stable.
4. I get back exactly as many samples as I put in.
5. If I ask to both keep and reject a frequency, I'm told which two bands overlap.
6. With zero delay, nothing in my recording moves in time.
7. In the settled part, it makes no difference beyond the allowance where I started or stopped recording.
8. The settled part always lies inside my recording, and I still get back every sample.
9. When there are several blocks, their shares fit in my ripple, and no other choice within my limit that fits has fewer poles.
10. Bridging never changes a sample that I really recorded, so a recording without dropouts gives the same samples whatever length I allow.
11. A dropout that's longer than I allowed is never bridged.
12. A steady level that I reject falls by at least my reduction, in every family.
13. A refusal never points me to a limit that I can't set without saying that I can't.

## Other rules
- The order limit is the caller's `max_order`, which is 32 unless she sets it, and at most 100. It applies to each block, and not to their total.
- The ripple and the reduction describe the cleaned recording. So with zero delay, each of the two passes is designed for half.
- A band-pass or band-stop filter's order is the design formula's, and it has twice that many poles.
- Between shapes, the fewest poles win, among those within `max_order`. So a low-pass of order 8 is chosen over a band-stop of order 5, unless the limit rules it out.
- A reduction of up to 300 dB is accepted, and judged by the coefficients. README.md warns that the samples' own noise can be above that.
- Both Chebyshev kinds are offered.
- Bands that alternate more than twice get a block for each group of reject bands. Those that alternate once or twice get one block, even where two would have fewer poles.
- A block's share allows its order the same billionth for rounding that a single filter's gets. So shares that fit the ripple exactly don't cost another pole.
- Among the choices of blocks with the fewest poles, the one whose shares add up to least wins. The ripple that they leave is split evenly among the blocks.
- If rounding spoils the chosen blocks, they're refused, and no other choice is tried.
- When no choice of blocks is within the limit, the refusal gives the lowest limit that would do, even if that's over 100. It names the group that needs the greatest share at the caller's limit, and the lowest of them if several tie.
- The settling count depends on the filter alone. It's the time that the sections take to settle, plus `max_dropout`. With zero delay, that many samples at each end are unsettled. Going forward, that many at the start are, and so are the last `max_dropout`.
- The settled part depends on the filter and the recording's size alone, whether or not there's a dropout at an end.
- The allowance is a tenth of the smaller of 10^(-reduction/20) and 1 - 10^(-ripple/20), for the figures that were asked for. It's multiplied by how far the samples stray from a level.
- Before `max_dropout` is added, the settling count may be more than the least that would do, but shouldn't be over three times that, for any filter of up to 1,000 blocks. The open question has the one exception. Beyond 10^16 samples, rounding blurs the poles, and it can be anything up to the greatest Int.
- A recording that's too short to settle isn't refused. Its settled part is empty, and starts and ends at 0.
- A whole order usually does better than was asked. What's spare in each block is shared between the ripple and the reduction, so the coefficients differ from those of tools that meet the ripple exactly.
- If a single filter's shapes tie for the fewest poles, a low-pass or high-pass comes first, and then a band-pass. A shape that rounding spoils is passed over.
- Keep bands may overlap each other, and so may reject bands.
- If requirements have several mistakes, the first is reported: the sample rate, each keep band, each reject band, an overlap, an empty keep list, an empty reject list, the ripple, the reduction, and then the order.
- An empty recording gives an empty result.
- A dropout is a whole run of NaN samples. The longest to bridge is the caller's `max_dropout`, which is 0 unless she sets it, and has no upper limit. It doesn't change the filter's sections or response.
- A bridge is the straight line between the real samples on either side, or at a recording's end, the value of the one that there is. The ripple and the reduction describe what the filter does to the bridged recording.
- A recording is refused as `not_finite` for its earliest fault: an infinity, the first sample of a dropout that's too long, or index 0 if it has only NaN. A dropout that's short enough is no fault, even beside an infinity.
- A section whose sums have faded below the smallest normal F64 is set to 0, so a recording on a scale near 1e-300 loses accuracy.
