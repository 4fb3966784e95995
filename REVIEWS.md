# Reviews

## 2027-01-07, at 196238d
I found one bug, which is minor and errs on the safe side. No other answer was wrong, apart from the gaps listed for the owner.

### What I tried
All of it went through a caller that isn't committed, and was compared with separate models in higher precision.
- 10,000 random requests of two to nine bands, in every family and timing. Each filter met its figures on a fine sweep, and its response agreed. The 5,000 that were quick enough to run had a settling count that covered the worst recording.
- 1,500 chains against a separate search. The poles, the limit that would do and the group that's named all matched.
- 1,200 recordings with dropouts, of one sample and up. The samples matched to within 4e-12, on a level of up to 1013. I also tried dropouts at both ends, beside an infinity and between huge samples.
- 24,000 extreme requests, with rates from 1e-300 to 1e300 and edges that all but touch. None panicked, missed its figures or gave a false `overflow`. A few samples were visibly off, but only with absurd bands or ripples, such as keeping nothing but the last 1e-12 of the rate at each end.
- Hum with up to 1,919 harmonics, and the time to clean five million samples of silence, steps, knocks and dropouts.

### Bug: a very long chain's settling count is over three times the least that would do
- **Input.** The rate is 96,000 Hz. Reject within 1 Hz of each of the 959 multiples of 50 Hz up to 47,950 Hz, and keep everything that's 5 Hz or more from all of them. Ask for 6 dB of ripple and 6.1 dB of reduction, with Chebyshev 1, going forward.
- **The right answer** is a count of at most 187,080. NOTES.md says that it shouldn't be over three times the least that would do, and 62,360 is enough. Past that, the magnitudes of the response that `apply` gives to one knock add up to under half of the allowance, so no recording can break it. A search for the worst recording put the least near 55,700.
- **What it did.** `settling_count` is 193,897, so two seconds of recording have no settled part, though two thirds of them have settled. The samples are right. README.md's "nearly triple" doesn't cover this either.
- Only these very loose figures showed it. With 0.5 dB and 40 dB, the count was about 1.7 times what's enough.

### For the owner to decide
Each follows from a rule or a gap that README.md or NOTES.md gives, but could hurt a user. The rate is 500 Hz and the family Butterworth, unless it says otherwise.
1. **Leaving out a band can cost many poles, or get a refusal.** Reject 49 to 51 Hz and 99 to 101 Hz, with 0.5 dB and 40 dB, going forward. Keeping below 45 Hz, 55 to 95 Hz and above 105 Hz takes 16 poles. Leave out 55 to 95 Hz, which asks for less, and it's refused as needing order 46. The message doesn't say that adding a keep band would help.
2. **A bridge lets rejected hum into the settled part.** Keep below 5 Hz and reject above 20 Hz, with 0.1 dB, 60 dB and zero delay, and allow 3. Take 2,000 samples of a 50 Hz sine of height 1. Losing indexes 1001 to 1003 leaves 0.058 in the settled part, where 60 dB is 0.001. Nothing in the result says which samples were near a bridge.
3. **A generous `max_dropout` empties the settled part.** With that filter and a limit of 700, none of 2,000 samples has settled, even if none was lost. This is the open question in NOTES.md.
4. **A settled tone can be a little louder than rule 1 allows.** At 8,000 Hz, keep below 1,270 Hz and reject above 1,540 Hz, with 0.1 dB, 40 dB and Chebyshev 2, going forward. A sine of height 1 at 1,540 Hz has settled from index 133, and is 0.01005 in size at index 135, against 0.01. That's within rule 7's allowance, which rule 1 doesn't mention.
5. **`beyond_precision` can refuse a chain, and accept a stricter one.** At 96,000 Hz, keep 0.01 to 45 Hz and 55 to 100 Hz, and reject below 0.001 Hz, 49 to 51 Hz and above 150 Hz, with 60 dB, Chebyshev 2 and zero delay. A ripple of 0.5 dB is refused with advice to ask for more, but 0.3 dB works. So does 0.5 dB, if you reject below 0.005 Hz.
6. **A refusal can name a limit that can't be set.** Keeping below 45 Hz and rejecting above 46 Hz, with 0.1 dB and 60 dB, going forward, says "need order 379, but max_order is 32". It doesn't say that 100 is the most, and setting `max_order` above that at run time panics.
7. **Hum across a fast recording is slow to design.** The bug's bands, continued to 1,919 harmonics at 192,000 Hz, took 83 s with 0.5 dB, 40 dB and zero delay.

## 2027-01-07, at 5f8ec9c
I found no new bug. The one above is still open, since the code hasn't changed.

### What I tried
I looked where the review above didn't, through two programs that aren't committed.
- **Using it from another project,** by `stet add`. README.md's three examples print what they say. `stet prove deps` passes there, and so does a release under `must only panic explicitly`. Sixteen tasks that shared one filter got the same samples as one at a time.
- **Changing one thing** in each of 20,000 requests with round figures, at rates from one a day to 20 MHz. Splitting, repeating and shuffling the bands, changing the unit, and mirroring the bands about a quarter of the rate never changed the count of poles. More ripple, less reduction, a higher limit or zero delay never cost a pole or got a refusal. None got `beyond_precision`.
- **Following a refusal's advice.** All 774 that named a limit of up to 100 were designed at that limit, and refused at one less.
- **Steep filters,** against a model with 113-bit floats. With 900 filters of 30 poles or more, the samples were within 2e-13, on noise of height 1. With 300 very wide band filters, they were within 2e-8, on a level of 1013. With zero delay, those gave the same samples backward, to within 3e-11.
- **Small filters' settling counts,** for 34,000 requests, many with very loose or very tight figures. None was too short for the tail of its response to a knock. Going forward, none was over twice the least.
- **Time,** for 96 filters on knocks, steps, ramps and a sensor that goes flat. No kind of recording was much slower than another. Splitting a low-pass's two bands into 20,000 took 0.7 s to design, and into 100,000 took 15 s.

### For the owner to decide
These go on from the list above, and each follows from a rule or a gap that README.md or NOTES.md gives. The rate is 500 Hz and the family Butterworth, unless it says otherwise.

8. **Chebyshev 2 can leave an offset that's larger than the signal.** Take README.md's ECG requirements with Chebyshev 2, and 30,000 samples of 1013 plus a 10 Hz sine of height 1. The settled samples run from 6.29 to 8.29. With either other family, or going forward, they're centered on 0. It's within the 40 dB that was asked for, but README.md says that zero delay "removes an offset and a drift if 0 Hz is rejected".
9. **Chebyshev 1 can move a steady level, and a small change turns that on or off.** Keep below 5 Hz and reject above 20 Hz, with 0.5 dB, going forward. A steady 1013 comes out as 985.6 with 50 dB of reduction, and as 1013 with 60 dB. README.md warns that a level can lose the ripple, but not that Butterworth would keep it.
10. **README.md's `clean_ecg` returns no samples for a ten-second ECG,** which is the usual length, and gives no refusal. Its settling count is 6,514, so nothing has settled until a recording has 13,029 samples, or 26 s. The example doesn't test `is_empty()`, or say how long a recording it needs.
11. **A chain can be refused although blocks within the limit would meet the figures.** At 1,000 Hz, reject within 1 Hz of each of 50, 100 and so on up to 450 Hz, and keep everything that's 1.2 Hz or more from all of them. Ask for 0.5 dB and 40 dB, going forward. It's refused as needing order 38. Designed one group at a time, the nine band-stops have order 32, and together they measure 0.47 dB and 40.3 dB. The ticket asked for shares that add up, though notches this far apart hardly add to each other's ripple.
12. **Moving a keep edge can take a sensor's level away.** Reject above 20 Hz, with 0.1 dB, 60 dB and zero delay. If you keep 3 to 5 Hz, a steady 9.81 stays 9.81. If you keep 4 to 5 Hz, it becomes 0, since a band-pass is then cheaper. Nothing is promised about 0 Hz, but README.md's warning only shows an unstated frequency getting through, and not one being lost.
13. **Regular dropouts turn rejected hum into a false signal in the keep band.** This is item 2 at its most misleading. With its filter, allow 1, and lose every tenth of 5,000 samples, from index 5 on. A 48 Hz cosine of height 1 leaves a slow wave of height 0.018 all through the settled part, and a 50 Hz one leaves a steady 0.019. With nothing lost, each leaves under 0.000003.
14. **Zero delay on a very slow filter took eight or nine times as long,** where README.md says "up to about six". With 0.1 dB and 60 dB, ten million samples took 1.1 to 1.3 s for edges at 5 and 6 Hz, and 9.3 to 10.2 s for edges at 0.001 and 0.0012 Hz. Both have order 32. The ratio may depend on the machine.
