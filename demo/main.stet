// Recovers a slow sway from a sensor that also picks up a motor's shaking and mains hum.
import math { tau }
import passband { Band, Cleaned, Requirements, SettledPart, Timing }

const sample_rate = 500.0

type TooShort {}

TooShort is Shown {
  fn text(self) -> LogLine { "the recording is too short for any of it to settle" }
}

fn wave(hz: F64, index: Int) -> F64 { (tau * hz * F64(index) / sample_rate).sin() }

fn main() {
  sway = List.filled_by(2000, n => 9.81 + wave(2.0, n))
  recording = List.filled_by(sway.size, n => sway[n] + 0.8 * wave(23.0, n) + 0.3 * wave(50.0, n))
  forward = passband.clean(requirements(:forward), recording)
  zero_delay = passband.clean(requirements(:zero_delay), recording)

  // For comparison, this is over the same samples as the zero-delay result's error.
  before = worst_error(recording, sway, zero_delay.settled_part())
  Console.print("Away from its ends, the recording is off by up to {before.to_fixed(3)}.")

  for cleaned in [forward, zero_delay] {
    describe(cleaned)

    // The forward run removes the shaking too. Its error is that the sway comes out late.
    after = worst_error(cleaned.samples, sway, cleaned.settled_part())
    Console.print("  The result is off by up to {after.to_fixed(3)}.")
  }
}

fn requirements(timing: Timing) -> Requirements {
  Requirements {
    sample_rate,
    keep: [Band.below(5.0)],
    reject: [Band.above(20.0)],
    ripple_db: 0.1,
    reduction_db: 60.0,
    timing,
  }
}

fn describe(cleaned: Cleaned) {
  filter = cleaned.filter
  Console.print("\n{filter.requirements.timing}: a {filter.shape} of order {filter.order}")
  for section in filter.sections {
    b = [section.b0, section.b1, section.b2].map(it => it.to_fixed(6)).join(" ")
    Console.print("  b = {b}, a = 1 {section.a1.to_fixed(6)} {section.a2.to_fixed(6)}")
  }

  (ripple, reduction) = (filter.response.ripple_db, filter.response.reduction_db)
  Console.print(
    "  Its ripple is {ripple.to_fixed(3)} dB, and its reduction {reduction.to_fixed(1)} dB."
  )
}

// Outside the settled part, a filter has to guess what lay beyond the recording.
fn worst_error(samples: [F64], truth: [F64], settled: SettledPart) -> F64 {
  if settled.is_empty() { fail TooShort {} }

  var worst = 0.0
  for n in settled.start..settled.end { worst = max(worst, (samples[n] - truth[n]).abs()) }
  worst
}
