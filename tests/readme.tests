// README.md's ECG example, which callers copy as it stands.
import passband { Band, Requirements }
import system { FakeStdout }
import ./cases { ecg }

const readme: Str = embed "../README.md"
const this_file: Str = embed "readme.tests"

with Console = FakeStdout.new()

type TooShort { needed: Int }

TooShort is Shown {
  fn text(self) -> Text {
    "nothing has settled: the recording needs at least {@needed} samples"
  }
}

fn clean_ecg(recording: [F64]) -> List<F64> {
  wanted = Requirements {
    sample_rate: 500.0,
    keep: [Band.between(0.7, 45.0), Band.between(55.0, 100.0)],
    reject: [Band.below(0.1), Band.between(49.0, 51.0), Band.above(150.0)],  // Drift, hum and hiss.
    ripple_db: 0.5,
    reduction_db: 40.0,
    timing: :zero_delay,
  }

  cleaned = passband.clean(wanted, recording)

  // several_blocks, 15 poles
  Console.print("{cleaned.filter.shape}, {cleaned.filter.poles()} poles")
  for block in cleaned.filter.blocks {
    Console.print("{block.shape} {block.order}")  // high_pass 3, band_stop 3 and low_pass 6
  }

  settled = cleaned.settled_part()
  if settled.is_empty() {
    fail TooShort { needed: 2 * cleaned.filter.settling_count + 1 }
  }

  copy cleaned.samples[settled.start..settled.end]
}

test "a ten-second ECG is refused, and so is an empty one" {
  recording = List.filled(each(0, 5000), 1013.0)
  expect clean_ecg(recording) fails TooShort { needed: least_size() }

  // It's only the example that refuses them.
  cleaned = passband.clean(Requirements { ..ecg(), timing: :zero_delay }, recording)
  expect cleaned.samples.size == recording.size
}

test "the example here is README.md's, word for word" {
  example = readme.split_text("```").first_where(part => part.contains("fn clean_ecg("))
  expect example is some(code) and this_file.contains(code.trim_prefix("stet\n"))
}

fn least_size() -> Int {
  2 * passband.design(Requirements { ..ecg(), timing: :zero_delay }).settling_count + 1
}

fn expect_samples_or_refusal(size: Size) {
  least = least_size()
  samples = clean_ecg(List.filled(size, 1013.0)) catch refusal {
    expect size < least and "{refusal}".contains(" {least} samples")
    return
  }

  expect size >= least and samples.size == size - least + 1
}

test "a recording of any length gives some samples, or I'm told how many it needs" (size: u16) {
  expect_samples_or_refusal(size)
}

test "the length that I'm told gives one sample, and one fewer is refused" {
  expect_samples_or_refusal(least_size() - each(0, 1))
}

test "README.md gives that length, in samples and in seconds" {
  (samples, seconds) = (least_size().with_commas(), (F64(least_size()) / 500.0).to_fixed(1))
  expect readme.contains("at least {samples} samples, which is {seconds} seconds")
}
