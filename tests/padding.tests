// A narrow band-pass takes long to swell up to a tone at its center. So that tone's loudness shows
// whether the run-up was long enough.
import math { pi }
import passband { Band, Filter, Requirements, design }

// Returns a single resonance at 250 Hz, whose ringing fades by a factor of e in about this many
// samples.
fn resonator(samples: F64) -> Filter {
  half_width = 1000.0 / (2.0 * pi * samples)
  design(Requirements {
    sample_rate: 1000.0,
    keep: [Band.between(250.0 - half_width / 2.0, 250.0 + half_width / 2.0)],
    reject: [Band.below(250.0 - 2.0 * half_width), Band.above(250.0 + 2.0 * half_width)],
    ripple_db: 3.0,
    reduction_db: 10.0,
    timing: :zero_delay,
  })
}

// Returns the amplitude at the last peak of a cleaned 250 Hz tone, whose own is 1.
fn final_loudness(filter: Filter, cycles: Size) -> F64 {
  wave = [0.0, 1.0, 0.0, -1.0]
  recording = List.filled_by(4 * cycles + 1, n => wave[n % 4])
  -filter.apply(recording)[recording.size - 2]
}

test "a filter that settles within a million samples is exact on a short recording" {
  set_time_limit(120s)
  filter = resonator(65_000.0)
  expect filter.sections.size == 1
  expect final_loudness(filter, 2).is_near(1.0, 1e-5)
}

test "so is a slower one, on a short recording or a long one" {
  set_time_limit(120s)
  filter = resonator(1_000_000.0)
  expect filter.sections.size == 1
  expect final_loudness(filter, each(2, 275_000)).is_near(1.0, 1e-5)
}
