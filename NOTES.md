# Notes

## Rules that must always hold
1. However many bands I give, a tone that has gone on for ever changes by no more than my ripple if I keep it, and falls by at least my reduction if I reject it. A steady level is such a tone, in every family. Kept or rejected, a settled sample may differ from that by the allowance times the tone's height, and by no more.
2. If my bands alternate once or twice, I get the lowest order that the design formula allows, and a refusal if that's over the limit. If they alternate more often, my blocks' shares fit in my ripple, and no other choice within my limit that fits has fewer poles.
3. Every section that I'm given is stable.
4. I get back exactly as many samples as I put in, and the settled part always lies inside them.
5. If I ask to both keep and reject a frequency, I'm told which two bands overlap.
6. With zero delay, nothing in my recording moves in time.
7. In the settled part, it makes no difference beyond the allowance where I started or stopped recording.
8. Bridging never changes a sample that I really recorded, and never fills a dropout that's longer than I allowed.
9. A refusal never points me to a limit that I can't set without saying that I can't.

## Other rules
These are the ones that neither SPEC.md nor README.md gives.

- Keep bands may overlap each other, and so may reject bands.
- If requirements have several mistakes, the first is reported: the sample rate, each keep band, each reject band, an overlap, an empty keep list, an empty reject list, the ripple, the reduction, and then the order.
- With zero delay, each of the two passes is designed for half of the ripple and half of the reduction.
- An order may fall short of the design formula by a billionth, for rounding, in one block or in a chain. So figures that an order meets exactly don't cost another pole.
- If one block's shapes tie for the fewest poles, a low-pass or high-pass comes first, and then a band-pass.
- The ripple that a chain's shares leave is split evenly among its blocks. What a whole order leaves spare in each block is split between the ripple and the reduction, so the coefficients differ from those of tools that meet the ripple exactly.
- If rounding spoils the blocks that were chosen for a chain, they're refused, and no other choice is tried. So stricter figures can succeed where looser ones were refused.
- If several groups tie for the greatest share, a refusal names the lowest. But the shares are compared as they were rounded, so rounding decides between two groups that mirror each other about a quarter of the sample rate.
- README.md's comparisons of the settling count with the least that would do are for the count before `max_dropout` is added. Beyond 10^16 samples, rounding blurs the poles, and the count can be anything up to the greatest Int.
- An empty settled part starts and ends at 0.
- A section whose sums have faded below the smallest normal F64 is set to 0, so a recording on a scale near 1e-300 loses accuracy.
