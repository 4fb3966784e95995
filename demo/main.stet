// Recovers a slow sway from a sensor that also picks up a motor's shaking and mains hum.
import math { tau }
import passband { Band, Cleaned, Requirements, Timing }

const sample_rate = 500.0

fn wave(hz: F64, index: Int) -> F64 { (tau * hz * F64(index) / sample_rate).sin() }

fn main() {
  sway = List.filled_by(2000, n => 9.81 + wave(2.0, n))
  recording = List.filled_by(sway.size, n => sway[n] + 0.8 * wave(23.0, n) + 0.3 * wave(50.0, n))
  Console.print(
    "Away from its ends, the recording is off by up to {worst_error(recording, sway).to_fixed(3)}."
  )

  for timing in Timing.all {
    wanted = Requirements {
      sample_rate,
      keep: [Band.below(5.0)],
      reject: [Band.above(20.0)],
      ripple_db: 0.1,
      reduction_db: 60.0,
      timing,
    }

    cleaned = passband.clean(wanted, recording)
    describe(cleaned)

    // The forward run removes the shaking too. Its error is that the sway comes out late.
    Console.print("  The result is off by up to {worst_error(cleaned.samples, sway).to_fixed(3)}.")
  }
}

fn describe(cleaned: Cleaned) {
  filter = cleaned.filter
  Console.print("\n{filter.requirements.timing}: a {filter.shape} of order {filter.order}")
  for section in filter.sections {
    b = [section.b0, section.b1, section.b2].map(it => it.to_fixed(6)).join(" ")
    Console.print("  b = {b}, a = 1 {section.a1.to_fixed(6)} {section.a2.to_fixed(6)}")
  }

  (ripple, reduction) = (filter.response.ripple_db, filter.response.reduction_db)
  Console.print(
    "  Its ripple is {ripple.to_fixed(3)} dB, and its reduction {reduction.to_fixed(1)} dB."
  )
}

// It leaves out the ends, where a filter has to guess what lay beyond the recording.
fn worst_error(samples: [F64], truth: [F64]) -> F64 {
  var worst = 0.0
  for n in 250..samples.size - 250 { worst = max(worst, (samples[n] - truth[n]).abs()) }
  worst
}
