// README.md's examples, which callers copy as they stand.
import math { tau }
import passband { Band, Requirements, SettledPart }
import system { FakeStdout }
import ./cases { ecg, sway }

const readme: Str = embed "../README.md"
const this_file: Str = embed "readme.tests"

with Console = FakeStdout.new()

test "each example here is README.md's, word for word" {
  examples = readme.split_text("```").filter_map(part => part.strip_prefix("stet\n"))
  expect examples.size == 3

  // A program imports the package by the name that it was added under.
  for code in examples {
    expect this_file.contains(
      code.trim_prefix("import math \{ tau }\nimport signal/passband \{ Band, Requirements }\n")
    )
  }
}

fn main() {
  // A slow sway at 2 Hz, with 50 Hz hum on top.
  recording = List.filled_by(2000, n => {
    seconds = F64(n) / 500.0
    (tau * 2.0 * seconds).sin() + 0.3 * (tau * 50.0 * seconds).sin()
  })

  wanted = Requirements {
    sample_rate: 500.0,
    keep: [Band.below(5.0)],
    reject: [Band.above(20.0)],
    ripple_db: 0.1,      // What's kept may change by about 1%.
    reduction_db: 60.0,  // What's rejected must fall to a thousandth.
    timing: :zero_delay,
  }

  cleaned = passband.clean(wanted, recording)
  Console.print("order {cleaned.filter.order}")                           // order 5
  Console.print("{cleaned.filter.response.reduction_db.to_fixed(1)} dB")  // 71.1 dB
  Console.print("{cleaned.samples.size} samples")                         // 2000 samples

  // Near its ends, the filter had to guess what lay beyond the recording.
  settled = cleaned.settled_part()
  if settled.is_empty() {
    Console.print("too short: it needs {2 * cleaned.filter.settling_count + 1} samples")
    return
  }

  trusted = cleaned.samples[settled.start..settled.end]

  // 1356 settled, from index 322
  Console.print("{trusted.size} settled, from index {settled.start}")
}

test "the first example prints what its comments say" {
  expect main() == 0
  expect Console.out.utf8_lossy()
    == "order 5\n71.1 dB\n2000 samples\n1356 settled, from index 322\n"
}

test "the first example's filter settles one of 645 samples, and none of 644" {
  expect passband.clean(sway(), List.filled(645, 1.0)).settled_part()
    == SettledPart { start: 322, end: 323 }
  expect passband.clean(sway(), List.filled(644, 1.0)).settled_part().is_empty()
}

type TooShort { needed: Int }

TooShort is Shown {
  fn text(self) -> Text {
    "nothing has settled: the recording needs at least {@needed} samples"
  }
}

fn clean_ecg(recording: [F64]) -> List<F64> {
  wanted = Requirements {
    sample_rate: 500.0,
    keep: [Band.between(0.7, 45.0), Band.between(55.0, 100.0)],
    reject: [Band.below(0.1), Band.between(49.0, 51.0), Band.above(150.0)],  // Drift, hum and hiss.
    ripple_db: 0.5,
    reduction_db: 40.0,
    timing: :zero_delay,
  }

  cleaned = passband.clean(wanted, recording)

  // several_blocks, 15 poles
  Console.print("{cleaned.filter.shape}, {cleaned.filter.poles()} poles")
  for block in cleaned.filter.blocks {
    Console.print("{block.shape} {block.order}")  // high_pass 3, band_stop 3 and low_pass 6
  }

  settled = cleaned.settled_part()
  if settled.is_empty() {
    fail TooShort { needed: 2 * cleaned.filter.settling_count + 1 }
  }

  copy cleaned.samples[settled.start..settled.end]
}

test "a ten-second ECG is refused, and so is an empty one" {
  recording = List.filled(each(0, 5000), 1013.0)
  expect clean_ecg(recording) fails TooShort { needed: least_size() }

  // It's only the example that refuses them.
  cleaned = passband.clean(Requirements { ..ecg(), timing: :zero_delay }, recording)
  expect cleaned.samples.size == recording.size
}

fn least_size() -> Int {
  2 * passband.design(Requirements { ..ecg(), timing: :zero_delay }).settling_count + 1
}

fn expect_samples_or_refusal(size: Size) {
  least = least_size()
  samples = clean_ecg(List.filled(size, 1013.0)) catch refusal {
    expect size < least and "{refusal}".contains(" {least} samples")
    return
  }

  expect size >= least and samples.size == size - least + 1
}

test "a recording of any length gives some samples, or I'm told how many it needs" (size: u16) {
  expect_samples_or_refusal(size)
}

test "the length that I'm told gives one sample, and one fewer is refused" {
  expect_samples_or_refusal(least_size() - each(0, 1))
}

test "README.md gives the least length of an ECG, in samples and in seconds" {
  (samples, seconds) = (least_size().with_commas(), (F64(least_size()) / 500.0).to_fixed(1))
  expect readme.contains("at least {samples} samples, which is {seconds} seconds")
}

fn clean_wireless(recording: [F64]) -> List<F64> {
  wanted = Requirements {
    sample_rate: 500.0,
    keep: [Band.below(5.0)],
    reject: [Band.above(20.0)],
    ripple_db: 0.1,
    reduction_db: 60.0,
    timing: :zero_delay,
    max_dropout: 3,  // 1, 2, NaN, NaN, NaN, 10, 7 is cleaned as 1, 2, 4, 6, 8, 10, 7.
  }

  passband.clean(wanted, recording).samples
}

test "the wireless example bridges the dropout that its comment shows" {
  nan = F64.nan()
  expect clean_wireless([1.0, 2.0, nan, nan, nan, 10.0, 7.0])
    == clean_wireless([1.0, 2.0, 4.0, 6.0, 8.0, 10.0, 7.0])
}
