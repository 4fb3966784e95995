# Reviews

## 2027-01-07, at 196238d
I found one bug, which is minor and errs on the safe side. No other answer was wrong, apart from the gaps listed for the owner.

### What I tried
All of it went through a caller that isn't committed, and was compared with separate models in higher precision.
- 10,000 random requests of two to nine bands, in every family and timing. Each filter met its figures on a fine sweep, and its response agreed. The 5,000 that were quick enough to run had a settling count that covered the worst recording.
- 1,500 chains against a separate search. The poles, the limit that would do and the group that's named all matched.
- 1,200 recordings with dropouts, of one sample and up. The samples matched to within 4e-12, on a level of up to 1013. I also tried dropouts at both ends, beside an infinity and between huge samples.
- 24,000 extreme requests, with rates from 1e-300 to 1e300 and edges that all but touch. None panicked, missed its figures or gave a false `overflow`. A few samples were visibly off, but only with absurd bands or ripples, such as keeping nothing but the last 1e-12 of the rate at each end.
- Hum with up to 1,919 harmonics, and the time to clean five million samples of silence, steps, knocks and dropouts.

### Bug: a very long chain's settling count is over three times the least that would do
- **Input.** The rate is 96,000 Hz. Reject within 1 Hz of each of the 959 multiples of 50 Hz up to 47,950 Hz, and keep everything that's 5 Hz or more from all of them. Ask for 6 dB of ripple and 6.1 dB of reduction, with Chebyshev 1, going forward.
- **The right answer** is a count of at most 187,080. NOTES.md says that it shouldn't be over three times the least that would do, and 62,360 is enough. Past that, the magnitudes of the response that `apply` gives to one knock add up to under half of the allowance, so no recording can break it. A search for the worst recording put the least near 55,700.
- **What it did.** `settling_count` is 193,897, so two seconds of recording have no settled part, though two thirds of them have settled. The samples are right. README.md's "nearly triple" doesn't cover this either.
- Only these very loose figures showed it. With 0.5 dB and 40 dB, the count was about 1.7 times what's enough.

### For the owner to decide
Each follows from a rule or a gap that README.md or NOTES.md gives, but could hurt a user. The rate is 500 Hz and the family Butterworth, unless it says otherwise.
1. **Leaving out a band can cost many poles, or get a refusal.** Reject 49 to 51 Hz and 99 to 101 Hz, with 0.5 dB and 40 dB, going forward. Keeping below 45 Hz, 55 to 95 Hz and above 105 Hz takes 16 poles. Leave out 55 to 95 Hz, which asks for less, and it's refused as needing order 46. The message doesn't say that adding a keep band would help.
2. **A bridge lets rejected hum into the settled part.** Keep below 5 Hz and reject above 20 Hz, with 0.1 dB, 60 dB and zero delay, and allow 3. Take 2,000 samples of a 50 Hz sine of height 1. Losing indexes 1001 to 1003 leaves 0.058 in the settled part, where 60 dB is 0.001. Nothing in the result says which samples were near a bridge.
3. **A generous `max_dropout` empties the settled part.** With that filter and a limit of 700, none of 2,000 samples has settled, even if none was lost. This is the open question in NOTES.md.
4. **A settled tone can be a little louder than rule 1 allows.** At 8,000 Hz, keep below 1,270 Hz and reject above 1,540 Hz, with 0.1 dB, 40 dB and Chebyshev 2, going forward. A sine of height 1 at 1,540 Hz has settled from index 133, and is 0.01005 in size at index 135, against 0.01. That's within rule 7's allowance, which rule 1 doesn't mention.
5. **`beyond_precision` can refuse a chain, and accept a stricter one.** At 96,000 Hz, keep 0.01 to 45 Hz and 55 to 100 Hz, and reject below 0.001 Hz, 49 to 51 Hz and above 150 Hz, with 60 dB, Chebyshev 2 and zero delay. A ripple of 0.5 dB is refused with advice to ask for more, but 0.3 dB works. So does 0.5 dB, if you reject below 0.005 Hz.
6. **A refusal can name a limit that can't be set.** Keeping below 45 Hz and rejecting above 46 Hz, with 0.1 dB and 60 dB, going forward, says "need order 379, but max_order is 32". It doesn't say that 100 is the most, and setting `max_order` above that at run time panics.
7. **Hum across a fast recording is slow to design.** The bug's bands, continued to 1,919 harmonics at 192,000 Hz, took 83 s with 0.5 dB, 40 dB and zero delay.
