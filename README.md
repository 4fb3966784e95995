# passband
This Stet package takes the hum, drift or noise out of a recording, such as one from a sensor. You say which frequencies to keep, which to reject, and how strictly. It designs a Butterworth or Chebyshev filter of the lowest order that will do, and cleans the whole recording with it. You needn't know any filter theory.

## Cleaning a recording
Add the package to your program with `stet add DIR signal/passband`, where DIR is this folder. Then state your requirements, call `clean`, and use the part of the result that has settled. This program runs as it stands, and its comments show what it prints.

```stet
import math { tau }
import signal/passband { Band, Requirements }

fn main() {
  // A slow sway at 2 Hz, with 50 Hz hum on top.
  recording = List.filled_by(2000, n => {
    seconds = F64(n) / 500.0
    (tau * 2.0 * seconds).sin() + 0.3 * (tau * 50.0 * seconds).sin()
  })

  wanted = Requirements {
    sample_rate: 500.0,
    keep: [Band.below(5.0)],
    reject: [Band.above(20.0)],
    ripple_db: 0.1,      // What's kept may change by about 1%.
    reduction_db: 60.0,  // What's rejected must fall to a thousandth.
    timing: :zero_delay,
  }

  cleaned = passband.clean(wanted, recording)
  Console.print("order {cleaned.filter.order}")                           // order 5
  Console.print("{cleaned.filter.response.reduction_db.to_fixed(1)} dB")  // 71.1 dB
  Console.print("{cleaned.samples.size} samples")                         // 2000 samples

  // Near its ends, the filter had to guess what lay beyond the recording.
  settled = cleaned.settled_part()
  if settled.is_empty() {
    Console.print("too short: it needs {2 * cleaned.filter.settling_count + 1} samples")
    return
  }

  trusted = cleaned.samples[settled.start..settled.end]

  // 1356 settled, from index 322
  Console.print("{trusted.size} settled, from index {settled.start}")
}
```

You get back as many samples as you put in, but those near the ends depend on a guess, so only trust [the settled part](#the-settled-part). If the requirements can't be met or the recording can't be cleaned, `clean` fails with a [refusal](#refusals) that says why.

demo/main.stet is a longer program, which compares the two timings and prints the sections.

## Requirements
| Field | Meaning |
|-|-|
| `sample_rate` | This is the number of samples in a second. |
| `keep`, `reject` | Each is a list of `Band.below(hz)`, `Band.between(from, to)` or `Band.above(hz)`, in any order. |
| `ripple_db` | A kept frequency may change by at most this much, for a tone that has gone on for ever. Even a steady level can lose this much. |
| `reduction_db` | A rejected frequency must lose at least this much, for such a tone. Each 20 dB divides it by ten. |
| `family` | `:butterworth`, the default, is smooth. `:chebyshev_1` and `:chebyshev_2` need a lower order, but their gain ripples, in the keep bands and the reject bands respectively. `:chebyshev_1` may scale a level that you keep, and `:chebyshev_2` may leave some of one that you reject, as [explained below](#a-steady-level). |
| `timing` | `:forward`, the default, delays the recording. `:zero_delay` runs forward and backward, so that nothing moves in time. The ripple and the reduction describe the result either way. |
| `max_order` | This limits the order, which is how steep the filter is. It's from 1 to 100, and the default is 32. In a chain, it applies to each block. |
| `max_dropout` | This is the longest run of NaN samples to bridge. It can't be negative, and has no upper limit. The default is 0. |

A `max_order` or `max_dropout` that's out of range isn't refused. It panics where you build the `Requirements`.

### Choosing the bands
From low frequencies to high, keep then reject makes a low-pass, and reject then keep a high-pass. Reject, keep, reject makes a band-pass, and keep, reject, keep a band-stop. So to remove only the hum, keep `[Band.below(45.0), Band.above(55.0)]` and reject `[Band.between(49.0, 51.0)]`.

If your bands stop short of 0 Hz or of half the sample rate, several of these shapes may fit. You get the one with the fewest *poles*, which measure a filter's size, leaving out any shape that's over your limit or that rounding spoils. So leaving out one of a band-pass's or a band-stop's two outer bands never costs more poles.

**A frequency that's in neither list may be let through, or it may be lost.** So state every band that you care about. Rejecting `Band.between(49.0, 51.0)` may let 60 Hz through, where `Band.above(49.0)` wouldn't. The same goes for your sensor's level, which is at 0 Hz. If the first example keeps only 3 to 5 Hz, it gets a low-pass, and a steady 9.81 stays 9.81. If it keeps 4 to 5 Hz, a band-pass has fewer poles, and 9.81 becomes 0. To be sure of keeping a level, keep a `Band.below`.

### A steady level
A steady level, such as a sensor's offset, is multiplied by the filter's gain at 0 Hz, with either timing.

**Chebyshev 1 may scale a level that Butterworth keeps,** by up to your ripple, and a small change to your figures can turn that on or off. Say that you keep below 5 Hz and reject above 20 Hz, at 500 samples a second, with 0.5 dB of ripple, going forward. With 50 dB of reduction, Chebyshev 1 has order 4, and a steady 1013 comes out as 985.6. With 60 dB, its order is odd, and 1013 stays 1013, as it does with Butterworth. So if the level is what you're measuring, choose Butterworth.

**Chebyshev 2 may leave some of a level that you reject.** If you reject 0 Hz, the level goes altogether, rounding noise aside, unless the family is `:chebyshev_2` and the lowest block's order, `filter.blocks[0].order`, is even. Then you can only count on your reduction: with the ECG's 40 dB below, a steady 1013 comes out as 7.29. So if your offset is far larger than your signal, choose another family.

With zero delay, rejecting 0 Hz also makes a straight drift fall by at least your reduction.

## Several bands at once
Your bands may alternate any number of times. This takes the drift, the hum and the hiss out of an ECG in one call:

```stet
type TooShort { needed: Int }

TooShort is Shown {
  fn text(self) -> Text {
    "nothing has settled: the recording needs at least {@needed} samples"
  }
}

fn clean_ecg(recording: [F64]) -> List<F64> {
  wanted = Requirements {
    sample_rate: 500.0,
    keep: [Band.between(0.7, 45.0), Band.between(55.0, 100.0)],
    reject: [Band.below(0.1), Band.between(49.0, 51.0), Band.above(150.0)],  // Drift, hum and hiss.
    ripple_db: 0.5,
    reduction_db: 40.0,
    timing: :zero_delay,
  }

  cleaned = passband.clean(wanted, recording)

  // several_blocks, 15 poles
  Console.print("{cleaned.filter.shape}, {cleaned.filter.poles()} poles")
  for block in cleaned.filter.blocks {
    Console.print("{block.shape} {block.order}")  // high_pass 3, band_stop 3 and low_pass 6
  }

  settled = cleaned.settled_part()
  if settled.is_empty() {
    fail TooShort { needed: 2 * cleaned.filter.settling_count + 1 }
  }

  copy cleaned.samples[settled.start..settled.end]
}
```

**This needs at least 12,379 samples, which is 24.8 seconds,** so it refuses a ten-second ECG. Drift is slow to tell from a heartbeat, and with zero delay, `settling_count` samples at each end are unsettled.

Reject bands with no keep band between them are one *group*. If your bands alternate more than twice, the filter is a chain of *blocks*, one for each group, from low frequencies to high. A block has one of the four shapes above. It keeps all of your keep bands, and rejects its own group by your whole reduction. The chain is one filter, whose sections, response, gain and settled part are those of the whole.

The blocks' ripples add up, so they have to share yours. A block's *share* is the least ripple for which the design formula allows its shape and order. Of all the choices whose shares fit in your ripple, you get the one with the fewest poles, and among those, the one whose shares add up to least. The ECG's add up to 0.469 dB, and even thirds would have cost another pole.

Bands that alternate once or twice always get one block, even where two would have fewer poles.

**A keep band between two notches can save many poles, or a refusal.** Without it, the two are one group, and one block has to reject everything between them. Say that you reject 49 to 51 Hz and 99 to 101 Hz, with the ECG's rate and figures, going forward. Keeping below 45 Hz, 55 to 95 Hz and above 105 Hz takes two band-stops of order 4. If you leave out 55 to 95 Hz, you're refused as needing order 46, and the message doesn't suggest the missing band.

**Shares add up even for notches that are far apart,** so a chain can be refused although each notch alone is designed. At 1,000 samples a second, take notches within 1 Hz of 50 Hz, 100 Hz and so on up to 450 Hz, and keep everything that's 1.2 Hz or more from them, with 0.5 dB and 40 dB, going forward. Any one of them is within the default limit of 32, but the nine together need a `max_order` of 38.

## Dropouts
If your logger writes NaN for each sample that it lost, say how many in a row you'll put up with:

```stet
fn clean_wireless(recording: [F64]) -> List<F64> {
  wanted = Requirements {
    sample_rate: 500.0,
    keep: [Band.below(5.0)],
    reject: [Band.above(20.0)],
    ripple_db: 0.1,
    reduction_db: 60.0,
    timing: :zero_delay,
    max_dropout: 3,  // 1, 2, NaN, NaN, NaN, 10, 7 is cleaned as 1, 2, 4, 6, 8, 10, 7.
  }

  passband.clean(wanted, recording).samples
}
```

A *dropout* is a whole run of NaN samples. One of up to `max_dropout` samples is *bridged* by the straight line between the real samples on either side. At the start or the end of a recording, it takes the value of its one neighbor. The bridged recording is then filtered like any other, by `clean` or by `apply`. A longer dropout is refused, and so is an infinity. Allowing dropouts changes neither the sections nor the response.

**A bridge is only a guess at what was lost.** Whatever happened during the dropout is gone, and the filter spreads the guess's error over the samples around it, even in the settled part. The ripple and the reduction only describe what the filter does to the bridged recording.

**Regular dropouts can turn rejected hum into a false slow signal,** which no filter can tell from a real one. With the requirements above, a 50 Hz cosine of height 1 leaves under 0.00001 in the settled part. But if every tenth sample is lost, at the bottom of each cycle, it leaves a steady 0.019.

Allow no more than you need. The settled part is `max_dropout` samples shorter at each end, with either timing, whether or not any were lost there.

## The settled part
The ripple and the reduction can't hold at a recording's ends, where the first sample of a hum may come through untouched. A sample has *settled* when it hardly matters where you started or stopped recording.

To be exact, take a long recording whose samples all lie within A of some level, and cut any stretch out of it. Clean both. Each settled sample of the stretch differs from the same sample of the long one by at most A times the *allowance*, rounding noise aside. The allowance is a tenth of the smaller of these:
- the part of a tone that your reduction leaves, 10^(-`reduction_db`/20)
- the part that your ripple may take away, 1 - 10^(-`ripple_db`/20)

So 0.1 dB and 60 dB allow 0.0001.

The filter's `settling_count` is how many samples it waits for that, at the start, and with zero delay, at the end too. The count errs on the safe side. It measured about a fifth more than the least that would do, and up to about double for the loosest figures. For a chain of up to 1,000 blocks, it's at most three times the least, and the worst that was measured at that length was 2.5. The excess grows slowly with the number of blocks, so a longer chain's count is still enough, but may be over triple. There's one rare exception at any length: if one block muffles another's much slower ringing to just under the allowance, the count may wait for that ringing, though it needn't. It can then be over three times the least, but it's still enough.

The allowance holds even if you cut through a dropout. What's left of it is then bridged by a level in place of a line, so the count has `max_dropout` added to it, and a forward run's last `max_dropout` samples haven't settled either.

**The ripple and the reduction describe a tone that has gone on for ever.** Whether it's kept or rejected, a settled sample may differ from that by the allowance times the tone's height, and by no more. So with 0.1 dB and 40 dB, a rejected tone of height 1 ends up at 0.01 or less, but its settled samples may be up to 0.011.

A recording that's too short isn't refused, even if it's empty, and you still get all of its samples. Its settled part `is_empty()`, and slicing by it gives no samples.

## Refusals
Each refusal prints as a message, such as "the keep band 0 to 40 Hz overlaps the reject band 35.5 Hz and up". If your requirements have several mistakes, you're told of the first, in the order that NOTES.md gives.

| `DesignError` | Why |
|-|-|
| `overlap` | A keep band and a reject band have a frequency in common, even just an end. It holds both bands. |
| `order_too_high` | No shape, or no choice of blocks, will do within `max_order`. It holds the lowest limit that's `needed`. If that's over 100, or unlimited, you can't set it, and the message says "but max_order can't be over 100". With several blocks, it also holds the `group` to loosen: the one that needs the greatest share at your limit, as a band from its lowest frequency to its highest. |
| `beyond_precision` | Rounding would make the filter unstable, make it miss the requirements, or hide whether it meets them. That takes a tiny ripple, or an edge extremely near another, 0 Hz or half the sample rate. |
| `bad_band`, `band_too_high` | A band must have some width, and lie between 0 Hz and half the sample rate. |
| `bad_sample_rate`, `bad_ripple`, `bad_reduction` | Each must be finite and above 0. The reduction must be above the ripple, and at most 300 dB. |
| `nothing_to_keep`, `nothing_to_reject` | A list is empty. |

A `RecordingError` is `overflow`, for samples near the largest F64, or `not_finite`, with the index of the earliest *fault*. That's an infinity, the first sample of a dropout that's longer than `max_dropout`, or index 0 if the recording has samples but only NaN. A dropout that's short enough is no fault, even beside an infinity.

## Calls
| Call | What it does |
|-|-|
| `clean(wanted, recording)` | It returns the `filter`, and the cleaned `samples`. |
| `cleaned.settled_part()` | It returns the `start` and `end` of the settled samples. `end` is one past the last, as in a slice. |
| `design(wanted)` | It returns just the filter, which you can apply to many recordings. |
| `filter.apply(recording)` | It returns the cleaned samples. Each call starts afresh, so pass a whole recording. |
| `filter.settled_part(size)` | It returns the settled part of any recording of that many samples. |
| `filter.settling_count` | This many samples are unsettled at the start, and with zero delay, at the end too. It depends on the filter alone, and includes `max_dropout`. Going forward, the last `max_dropout` are unsettled as well. |
| `filter.shape`, `filter.order` | These say what was chosen. For a chain, the `Shape` is `:several_blocks`, and the order is the highest of the blocks'. |
| `filter.blocks` | Each has a `shape`, which is a `BlockShape`, and an `order`. A filter of a plain shape is its own one block. |
| `filter.poles()` | It counts the sections' poles. A band-pass or band-stop has two for each order, and the other shapes have one. |
| `filter.sections` | Samples go through these in turn. Each has `b0`, `b1`, `b2`, `a1` and `a2`, and `a0` is 1. For zero delay, they're one of the two passes. |
| `filter.response` | It holds the measured `ripple_db` and `reduction_db`, and `points` to plot, each with `hz` and `gain_db`. Both ends of every band are among the points. |
| `filter.gain_db(hz)` | It returns the gain at one frequency, which is minus infinity where nothing gets through. |

## What to expect
- **The ends are a guess,** for `settling_count` samples. A forward run assumes that the first sample had always been there. Zero delay continues the recording by turning it about each end sample, so a low-pass leaves those two samples with their noise.
- **A wild sample is forgotten** once its ringing has died away, even if it's the first or the last.
- **Rounding adds a little noise,** which the response doesn't show. At moderate orders, it measured about 300 dB below the input with edges at a thousandth of the sample rate, and 280 dB at a hundred-thousandth. It's more at the highest orders. A reduction beyond the noise isn't delivered in full.
- **Cleaning is quick.** Ten million samples took about 0.25 s at order 9, and 1.9 s at order 91, for each pass. Bridging them added under 0.1 s, whether they had one long dropout or five million short ones, and it takes one more copy of the recording.
- **Zero delay takes longer if the filter is slow to settle** for the recording's length. On ten million samples at order 32, edges at 0.001 and 0.0012 Hz took eight to nine times as long as edges at 5 and 6 Hz.
- **The time to design a chain** grows with the square of its poles. Forty harmonics with 306 poles took 0.04 s, and 479 with 4,358 poles took 5 s.

## What's proved, and what's only tested
In short, the proofs cover which filter is chosen, what's refused, and which samples go in and come out. They don't cover the arithmetic, so it's only tested that the cleaned samples have your ripple, your reduction and zero delay.

**These are proved for every input,** given what the standard library claims of itself:
- You get back as many samples as you put in, and the settled part lies inside them.
- Requirements with a mistake are always refused. If the sample rate and each band are valid, but a keep band overlaps a reject band, the refusal names two that do.
- A single block has the lowest order that the design formula allows, apart from a billionth for rounding. No other shape has fewer poles, unless it's over your limit or rounding spoils it.
- A chain has the fewest poles of any choice within your limit whose shares fit in your ripple.
- Valid requirements get `order_too_high` exactly when the formula allows nothing within your limit.
- A recording gets `not_finite` exactly when it has a fault, and you're told the earliest. Bridging never changes a sample that you really recorded.

**These are checked on every call,** and it's proved that nothing is returned unchecked:
- Every section is stable, and every cleaned sample is finite.
- The sections meet your ripple and your reduction, to within a millionth of each, at every frequency where they were measured.

**These are only tested,** mostly against slow, plain models that use none of the package's arithmetic:
- The design formula, the shares, the count of poles and the gains are worked out correctly. The proofs and checks above rely on those.
- The filter meets your figures between the measured frequencies too, and the cleaned samples are what its response says. Zero delay moves nothing, and a bridge is a straight line.
- The settling count is enough for the allowance, and isn't far more than that. A filter that's too slow to run to its end is only compared with a quicker one, or with a known count.
- A refusal names the lowest limit that would do, and the group that needs the greatest share.
- Ordinary requirements and recordings get a result, and not `beyond_precision` or `overflow`.

To check all of this, run `stet prove --thorough` and then `stet test --thorough --scripts`. slow/thousand_blocks.stet checks the settling counts of chains of 1,000 blocks. It takes about ten minutes, so it's run by hand.
