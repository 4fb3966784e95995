// Recordings for the tests to clean.
import math { tau }
import random

// Returns a sine wave of height 1, which starts at the angle `phase`. Whole cycles are taken off
// before the angle is worked out, so that a long tone is as exact at its end as at its start.
pub fn tone(hz: F64, sample_rate: F64, size: Size, phase: F64 = 0.0) -> List<F64> {
  List.filled_by(size, n => (tau * (hz * F64(n) % sample_rate) / sample_rate + phase).sin())
}

// Returns a 50 Hz cosine at 500 samples a second. It starts at its peak of 1.
pub fn hum(size: Size) -> List<F64> { tone(50.0, 500.0, size, tau / 4.0) }

// Returns a steady level with tones on top, at 500 samples a second. Each is a frequency and a
// height.
pub fn mixture(level: F64, tones: [(F64, F64)], size: Size) -> List<F64> {
  var samples = List.filled(size, level)
  for (hz, height) in tones {
    for n, x in tone(hz, 500.0, size) { samples[n] += height * x }
  }

  samples
}

// Returns samples that are spread evenly between -1 and 1.
pub fn noise(seed: u64, size: Size) -> List<F64> {
  var rng = random.new(seed), samples = List<F64>()
  for _ in 0..size { samples.push(2.0 * rng.float() - 1.0) }
  samples
}
