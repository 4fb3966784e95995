# passband
A Stet package that designs a Butterworth or Chebyshev filter from the frequencies that you want to keep and reject, and cleans whole recordings with it. You needn't know any filter theory: it works out the shape and the lowest order that will do.

Add it to your program with `stet add DIR signal/passband`, where DIR is this folder.

```stet
import math { tau }
import signal/passband { Band, Requirements }

fn main() {
  // A slow sway at 2 Hz, with 50 Hz hum on top.
  recording = List.filled_by(2000, n => {
    seconds = F64(n) / 500.0
    (tau * 2.0 * seconds).sin() + 0.3 * (tau * 50.0 * seconds).sin()
  })

  wanted = Requirements {
    sample_rate: 500.0,
    keep: [Band.below(5.0)],
    reject: [Band.above(20.0)],
    ripple_db: 0.1,      // What's kept may change by about 1%.
    reduction_db: 60.0,  // What's rejected must fall to a thousandth.
    timing: :zero_delay,
  }

  cleaned = passband.clean(wanted, recording)
  Console.print("order {cleaned.filter.order}")                           // order 5
  Console.print("{cleaned.filter.response.reduction_db.to_fixed(1)} dB")  // 71.1 dB
  Console.print("{cleaned.samples.size} samples")                         // 2000 samples

  // Near its ends, the filter had to guess what lay beyond the recording.
  settled = cleaned.settled_part()
  if settled.is_empty() {
    Console.print("too short: it needs {2 * cleaned.filter.settling_count + 1} samples")
    return
  }

  trusted = cleaned.samples[settled.start..settled.end]

  // 1356 settled, from index 322
  Console.print("{trusted.size} settled, from index {settled.start}")
}
```
demo/main.stet is a longer program, which compares the two timings and prints the sections.

## Requirements
| Field | Meaning |
|-|-|
| `sample_rate` | Samples per second. |
| `keep`, `reject` | Lists of `Band.below(hz)`, `Band.between(from, to)` or `Band.above(hz)`, in any order. Nothing is promised about a frequency that's in neither. |
| `ripple_db` | The most that a kept frequency may change, for a tone that has gone on for ever. Even a steady level can lose this much. |
| `reduction_db` | The least that a rejected frequency must lose, for such a tone. Each 20 dB divides it by ten. |
| `family` | `:butterworth`, the default, is smooth. `:chebyshev_1` and `:chebyshev_2` need a lower order, and ripple in the keep bands and the reject bands respectively. `:chebyshev_2` can leave some of an offset that you reject, as explained below. |
| `timing` | `:forward`, the default, delays the recording. `:zero_delay` runs forward and backward, so that nothing moves in time. The ripple and the reduction describe the result either way. |
| `max_order` | The limit on each block's order, from 1 to 100. The default is 32. |
| `max_dropout` | The longest run of NaN samples to bridge. It can't be negative, and has no upper limit. The default is 0. |

**A steady level,** such as a sensor's offset, is multiplied by the filter's gain at 0 Hz, with either timing. If you reject 0 Hz, the level goes altogether, rounding noise aside, unless the family is `:chebyshev_2` and the lowest block's order, `filter.blocks[0].order`, is even. Then you can only count on your reduction: with the ECG's 40 dB below, a steady 1013 comes out as 7.29. So if your offset is far larger than your signal, choose another family.

From low frequencies to high, keep then reject makes a low-pass, and reject then keep a high-pass. Reject, keep, reject makes a band-pass, and keep, reject, keep a band-stop. So to remove only the hum, keep `[Band.below(45.0), Band.above(55.0)]` and reject `[Band.between(49.0, 51.0)]`.

If your bands stop short of 0 Hz or of half the sample rate, a band-pass or a band-stop may do the same job with fewer poles, and then you get that. So state every band that you care about: `Band.above(49.0)` rejects everything from 49 Hz up, and `Band.between(49.0, 51.0)` may let 60 Hz through.

## Blocks
Your bands may alternate any number of times. This takes the drift, the hum and the hiss out of an ECG in one call:

```stet
type TooShort { needed: Int }

TooShort is Shown {
  fn text(self) -> Text {
    "nothing has settled: the recording needs at least {@needed} samples"
  }
}

fn clean_ecg(recording: [F64]) -> List<F64> {
  wanted = Requirements {
    sample_rate: 500.0,
    keep: [Band.between(0.7, 45.0), Band.between(55.0, 100.0)],
    reject: [Band.below(0.1), Band.between(49.0, 51.0), Band.above(150.0)],  // Drift, hum and hiss.
    ripple_db: 0.5,
    reduction_db: 40.0,
    timing: :zero_delay,
  }

  cleaned = passband.clean(wanted, recording)

  // several_blocks, 15 poles
  Console.print("{cleaned.filter.shape}, {cleaned.filter.poles()} poles")
  for block in cleaned.filter.blocks {
    Console.print("{block.shape} {block.order}")  // high_pass 3, band_stop 3 and low_pass 6
  }

  settled = cleaned.settled_part()
  if settled.is_empty() {
    fail TooShort { needed: 2 * cleaned.filter.settling_count + 1 }
  }

  copy cleaned.samples[settled.start..settled.end]
}
```

**This needs at least 12,379 samples, which is 24.8 seconds,** so it refuses a ten-second ECG. Drift is slow to tell from a heartbeat, and with zero delay, `settling_count` samples at each end are unsettled.

Reject bands with no keep band between them are one *group*. If your bands alternate more than twice, the filter is a chain of *blocks*, one for each group, from low frequencies to high. A block has one of the four shapes above. It keeps all of your keep bands, and rejects its own group by your whole reduction. The chain is one filter, whose sections, response, gain and settled part are those of the whole.

The blocks' ripples add up, so they have to share yours. A block's *share* is the least ripple for which the design formula allows its shape and order. Of all the choices whose shares fit in your ripple, you get the one with the fewest poles, and among those, the one whose shares add up to least. The ECG's add up to 0.469 dB, and even thirds would have cost another pole.

Bands that alternate once or twice always get one block, even where two would have fewer poles.

## Dropouts
If your logger writes NaN for each sample that it lost, say how many in a row you'll put up with:

```stet
fn clean_wireless(recording: [F64]) -> List<F64> {
  wanted = Requirements {
    sample_rate: 500.0,
    keep: [Band.below(5.0)],
    reject: [Band.above(20.0)],
    ripple_db: 0.1,
    reduction_db: 60.0,
    timing: :zero_delay,
    max_dropout: 3,  // 1, 2, NaN, NaN, NaN, 10, 7 is cleaned as 1, 2, 4, 6, 8, 10, 7.
  }

  passband.clean(wanted, recording).samples
}
```

A *dropout* is a whole run of NaN samples. One of up to `max_dropout` samples is *bridged* by the straight line between the real samples on either side. At the start or the end of a recording, it takes the value of its one neighbor. The bridged recording is then filtered like any other, by `clean` or by `apply`, and with the same sections. A longer dropout is refused, and so is an infinity.

**A bridge is only a guess at what was lost.** Whatever happened during the dropout is gone, and the filter spreads the guess's error over the samples around it, even in the settled part. The ripple and the reduction only describe what the filter does to the bridged recording.

Allow no more than you need. The settled part is `max_dropout` samples shorter at each end, with either timing, whether or not any were lost there.

## Calls
| Call | What it returns |
|-|-|
| `clean(wanted, recording)` | The `filter`, and the cleaned `samples`. |
| `cleaned.settled_part()` | The `start` and `end` of the settled samples. `end` is one past the last, as in a slice. |
| `design(wanted)` | Just the filter. |
| `filter.apply(recording)` | The cleaned samples. Each call starts afresh, so pass a whole recording. |
| `filter.settled_part(size)` | The settled part of any recording of that many samples. |
| `filter.settling_count` | How many samples are unsettled at the start, and with zero delay, at the end too. It includes `max_dropout`. Going forward, the last `max_dropout` are unsettled as well. |
| `filter.shape`, `filter.order` | What was chosen. For a chain, the `Shape` is `:several_blocks`, and the order is the highest of theirs. |
| `filter.blocks` | Each block's `shape`, which is a `BlockShape`, and its `order`. A filter of a plain shape is its own one block. |
| `filter.poles()` | How many poles the sections have. A band-pass or band-stop has two for each order. |
| `filter.sections` | The chain, each with `b0`, `b1`, `b2`, `a1` and `a2` (`a0` is 1). For zero delay, this is one of the two passes. |
| `filter.response` | The measured `ripple_db` and `reduction_db`, and `points` to plot, each with `hz` and `gain_db`. |
| `filter.gain_db(hz)` | The gain at one frequency. It's minus infinity where nothing gets through. |

## The settled part
The ripple and the reduction can't hold at a recording's ends, where the first sample of a hum may come through untouched. A sample has *settled* when it hardly matters where you started or stopped recording.

To be exact, take a long recording whose samples all lie within A of some level, and cut any stretch out of it. Clean both. Each settled sample of the stretch differs from the same sample of the long one by at most A times the *allowance*, rounding noise aside. The allowance is a tenth of the smaller of these:
- the part of a tone that your reduction leaves, 10^(-`reduction_db`/20)
- the part that your ripple may take away, 1 - 10^(-`ripple_db`/20)

So 0.1 dB and 60 dB allow 0.0001. The count errs on the safe side. It measured about a fifth more than the least that would do, and up to about double for the loosest figures. For a chain of up to 1,000 blocks, it's at most three times the least, and the worst that was measured at that length was 2.5. The excess grows slowly with the number of blocks, so a longer chain's count is still enough, but may be over triple. There's one rare exception at any length: if one block muffles another's much slower ringing to just under the allowance, the count may wait for that ringing, though it needn't. It can then be over three times the least, but it's still enough.

The allowance holds even if you cut through a dropout. What's left of it is then bridged by a level in place of a line, so the count has `max_dropout` added to it, and a forward run's last `max_dropout` samples haven't settled either.

**The ripple and the reduction describe a tone that has gone on for ever.** Whether it's kept or rejected, a settled sample may differ from that by the allowance times the tone's height, and by no more. So with 0.1 dB and 40 dB, a rejected tone of height 1 ends up at 0.01 or less, but its settled samples may be up to 0.011.

A recording that's too short isn't refused, and you still get all of its samples. Its settled part `is_empty()`, and slicing by it gives no samples.

## Refusals
Each prints as a message, such as "the keep band 0 to 40 Hz overlaps the reject band 35.5 Hz and up".

| `DesignError` | Why |
|-|-|
| `overlap` | A keep band and a reject band share a frequency, even just an end. It holds both bands. |
| `order_too_high` | No shape, or no choice of blocks, will do within `max_order`. It holds the lowest limit that's `needed`. If that's over 100, or unlimited, you can't set it, and the message says "but max_order can't be over 100". With several blocks, it also holds the `group` to loosen: the one that needs the greatest share at your limit, as a band from its lowest frequency to its highest. |
| `beyond_precision` | Rounding would make the filter unstable, make it miss the requirements, or hide whether it meets them. That takes a tiny ripple, or an edge extremely near another, 0 Hz or half the sample rate. |
| `bad_band`, `band_too_high` | A band must have some width, and lie between 0 Hz and half the sample rate. |
| `bad_sample_rate`, `bad_ripple`, `bad_reduction` | Each must be finite and above 0. The reduction must be above the ripple, and at most 300 dB. |
| `nothing_to_keep`, `nothing_to_reject` | A list is empty. |

A `RecordingError` is `overflow`, for samples near the largest F64, or `not_finite`, with the index of the earliest *fault*. That's an infinity, the first sample of a dropout that's longer than `max_dropout`, or index 0 if the recording has samples but only NaN. A dropout that's short enough is no fault, even beside an infinity.

## What to expect
- **The ends are a guess,** for `settling_count` samples. A forward run assumes that the first sample had always been there. Zero delay continues the recording by turning it about each end sample, so a low-pass leaves those two samples with their noise.
- **Rounding adds a little noise,** which the response doesn't show. At moderate orders, it measured about 300 dB below the input with edges at a thousandth of the sample rate, and 280 dB at a hundred-thousandth. It's more at the highest orders. A reduction beyond the noise isn't delivered in full.
- **Speed.** Ten million samples took about 0.25 s at order 9, and 1.9 s at order 91, for each pass. Zero delay takes up to about six times as long if the filter is slow to settle for the recording's length. Bridging them added under 0.1 s, whether they had one long dropout or five million short ones, and it takes one more copy of the recording.
- **The time to design a chain** grows with the square of its poles. Forty harmonics with 306 poles took 0.04 s, and 479 with 4,358 poles took 5 s.

## What's proved, checked and tested
The proofs cover which filter is chosen, what's refused, and which samples go in and come out. They leave two gaps, which all of the rules below share:
- **The arithmetic is only tested.** That's the design formula, a block's share, the band edges that go into those, the count of poles, the coefficients, `gain_db`, and the filtering itself. So it isn't proved that the cleaned samples have your ripple, your reduction or zero delay.
- **No proof says that you'll get a result.** It's only tested that ordinary requirements don't get `beyond_precision`, and that ordinary recordings don't get `overflow`.

**Proved,** given what the standard library claims of itself.

Recordings:
- A cleaned recording has exactly as many samples as its input. An empty one is never refused.
- A recording gets `not_finite` exactly when it has a fault, and the index is that of the earliest. So none is cleaned if it has an infinity, or more NaN in a row than you allowed.
- A recording gets `overflow` only if filtering it gave a sample that isn't finite.
- Bridging never changes a real sample, so a recording without dropouts is filtered just as it is.
- A dropout at an end takes its neighbor's value, and any other is filled in from its own two neighbors. That the bridge is a straight line is only tested.
- The settled part lies inside the recording, so it's always safe to slice. It leaves out just the first `settling_count` samples, and the last `settling_count` with zero delay, or the last `max_dropout` going forward.
- `settling_count` depends on the filter alone, and is at least 1 and at least `max_dropout`. That it's enough to keep within the allowance is only tested.
- `clean` returns and refuses just what `design` and then `apply` do, so every rule here holds for it too.

Refused requirements:
- Requirements with mistakes are refused for the first, in the order that NOTES.md gives. A `max_order` or `max_dropout` that's out of range never gets that far: it panics where you build the `Requirements`.
- No filter is returned if a keep band and a reject band share a frequency. If the sample rate and each band are valid, the refusal is `overlap`, and it names two bands that do share one.
- Valid requirements can only get `order_too_high` or `beyond_precision`. They get `order_too_high` exactly when the design formula allows no shape, or no choice of blocks, within your limit.
- That refusal holds your own limit, and any limit that it says is `needed` is higher. For one block, that's enough for the formula. For a chain, the `group` is one of yours. The rest is only tested: that a chain's `needed` is enough, that no lower limit would do, and that the group needs the greatest share.

The filter:
- The shape is `:several_blocks` exactly when the bands alternate more than twice. Otherwise there's one block, whose shape fits your bands.
- That one block has the lowest order that the design formula allows for its shape, once a billionth is taken off for rounding.
- No other shape has fewer poles, apart from any that's over your limit or that rounding spoils. Such bands get `beyond_precision` only if that leaves no shape. How a tie is settled is only tested.
- A chain has one block for each group, from low to high. Each is within your limit, and their shares fit in your ripple. No other such choice has fewer poles, or as many poles and shares that add up to less.
- A filter holds the requirements that you gave, and has as many sections as its blocks call for. Its order is the highest of theirs.
- The response is that of the filter's own sections: each point's gain is what `gain_db` gives there. Both ends of every band are among the points, and no point in a band is worse than the response's two figures.

**Checked on every call,** with a proof that nothing is returned unchecked:
- Every section is stable: its rounded coefficients are finite, and put both poles inside the unit circle.
- The measured ripple and reduction meet the requirements, to within a millionth of each figure, and so does the gain at each measured point in a band. The frequencies between those points are only tested.
- Every cleaned sample is finite.

**Only tested:**
- The orders match well-known values, every order up to 100 can be had, and a separate search finds that one less wouldn't do.
- A refusal's message says that `max_order` can't be over 100 exactly when no limit that you can set would do.
- Leaving out one of a band-pass's or a band-stop's two outer bands doesn't cost more poles. Leaving a band out of a chain can, and may even get a refusal, since one block may then have to do the work of two.
- A chain's poles, its shares' total and its refusal match a plain model, which searches for each block's best center.
- The gain meets the requirements all across each band, with one block or many, also when it's worked out from the coefficients without the package's help. It follows the curve of the family that was asked for.
- The measuring finds a peak that rounding or another block has moved, and `beyond_precision` isn't given for ordinary requirements.
- A forward run follows the sections' equations. Tones come out as loud as the response says, and the right way up.
- Zero delay shifts nothing, in long and short recordings. Its samples match a plain model that has no passes and no padding, however slow the filter is. If 0 Hz is rejected, a straight drift falls by at least the reduction.
- A steady level is multiplied by the gain at 0 Hz, with either timing. If that's rejected, it falls by at least the reduction in every family, and goes altogether unless the lowest block is a Chebyshev 2 of even order.
- Rounding noise stays small at the highest orders, and with edges near 0 Hz or half the sample rate.
- A wild sample is forgotten once its ringing has died away, even if it's the first or the last.
- Bridges and their refusals match a plain model, for every pattern of numbers, NaN and infinities up to seven samples, and for longer dropouts. A bridge stays between its ends, however large they are. `max_dropout` doesn't change the sections or the response.
- A kept or rejected tone's settled samples are within the allowance of one that has gone on for ever.
- Starting or stopping in a dropout keeps the settled samples within the allowance.
- Settled samples keep within the allowance, even in the recording that a plain model finds to be the worst, and under a third of the count wouldn't do. That's tried for every shape, family and timing, at the highest orders, and for chains of up to eighty blocks. A script checks a known count for 959 blocks, and slow/thousand_blocks.stet, which is run by hand, checks eight chains of 1,000. A filter that's too slow to run to its end is only compared with a quicker one, or with a known count.
