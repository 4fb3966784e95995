import math { pi }
import passband { Band, Family, Filter, Requirements, BlockShape, design }
import ./cases { drawn_evenly, drawn_with_many_bands, everyday, steepest, with_edges }
import ./model { largest_difference }
import ./signals { noise, tone }

fn zero_delay(shape: BlockShape, family: Family) -> Filter {
  design(Requirements { ..everyday(shape, family), timing: :zero_delay })
}

fn expect_like_model(filter: Filter, recording: [F64], tolerance: F64) {
  expected = model.without_delay(filter.sections, recording)
  expect largest_difference(filter.apply(recording), expected) < tolerance
}

// A recording that outlasts its filter's ringing is padded, and a shorter one is solved as a cycle.
// The model is too slow for a long one, so this continues a short one by turning it about its end,
// which leaves the answer as it was.
fn expect_like_model_when_long(filter: Filter, recording: [F64], turns: Size) {
  var long = copy recording
  for _ in 0..turns {
    last = long.size - 1
    for back in 1..recording.size { long.push(2.0 * long[last] - long[last - back]) }
  }

  cleaned = filter.apply(long)
  size = recording.size
  for start in [0, long.size - size] {
    expected = model.without_delay(filter.sections, long[start..start + size])
    expect largest_difference(cleaned[start..start + size], expected) < 1e-8
  }
}

// An even order of Chebyshev filter scales a steady level by something other than 0 or 1.
test "the samples are the plain model's, at odd and even orders and any length" {
  wanted = Requirements {
    ..everyday(each(BlockShape.all), each(Family.all)),
    reduction_db: each(1.0, 10.0, 30.0, 50.0),
    timing: :zero_delay,
  }

  filter = design(wanted)
  for size in [0, 1, 2, 3, 4, 65] {
    var recording = noise(1, size)
    for n, edit x in recording { x += 1013.25 - 3.0 * F64(n) }
    expect_like_model(filter, recording, 1e-9)
    if size == 65 { expect_like_model_when_long(filter, recording, 100) }
  }
}

test "any recording's samples are the plain model's" (
  shape: BlockShape,
  family: Family,
  readings: List<i8>,
) {
  expect_like_model(zero_delay(shape, family), readings.map(reading => F64(reading) / 128.0), 1e-9)
}

test "the run-up is long enough for the highest orders" {
  set_time_limit(120s)
  filter =
    steepest(each(BlockShape.low_pass, :band_stop), each(Family.all), :zero_delay, 200.0, 350.0)
  expect filter.order >= 98
  expect_like_model(filter, noise(1, 41), 1e-9)
  expect_like_model_when_long(filter, noise(1, 41), 10_000)
}

test "a sensor's offset and drift fall by my reduction if 0 Hz is rejected, and stay if it's kept" {
  drift = List.filled_by(500, n => 1013.25 + F64(n) / 10.0)
  family = each(Family.all)
  for shape in [BlockShape.high_pass, :band_pass] {
    // 50 dB is a factor of 316.
    for n, x in zero_delay(shape, family).apply(drift) { expect x.abs() < drift[n] / 316.0 }
  }

  for shape in [BlockShape.low_pass, :band_stop] {
    for n, x in zero_delay(shape, family).apply(drift) {
      expect (20.0 * (x / drift[n]).log10()).abs() <= 0.5
    }
  }
}

// Each tone starts and ends at a zero crossing, so the padding continues it exactly.
test "a tone is scaled as the response says, and isn't shifted, right up to its ends" {
  filter = zero_delay(each(BlockShape.all), each(Family.all))
  for hz in [10.0, 30.0, 60.0, 80.0, 100.0, 150.0] {
    recording = tone(hz, 1000.0, 3001)
    gain = F64(10).pow(filter.gain_db(hz) / 20.0)
    expect largest_difference(filter.apply(recording), recording.map(x => gain * x)) < 1e-9
  }
}

test "a knock spreads evenly to both sides of where it was" {
  var recording = List.filled(4001, 0.0)
  recording[2000] = 1.0
  cleaned = zero_delay(each(BlockShape.all), each(Family.all)).apply(recording)
  expect cleaned.find_max_by(x => x) == 2000
  expect largest_difference(cleaned, cleaned.reversed()) < 1e-12
}

test "a forward run delays a knock" {
  var recording = List.filled(100, 0.0)
  recording[50] = 1.0
  cleaned = design(everyday(:low_pass, each(Family.all))).apply(recording)
  expect cleaned[..50].all(x => x == 0.0)
  expect cleaned.find_max_by(x => x) is some(peak) and peak > 55
}

test "a steady climb isn't bent at its ends" {
  climb = List.filled_by(each(2, 3, 20, 500), n => 20.0 + F64(n) / 100.0)
  expect largest_difference(zero_delay(:low_pass, :butterworth).apply(climb), climb) < 1e-6
}

test "a recording of one or two samples keeps its level" {
  recording = List.filled(each(1, 2), 9.81)
  expect largest_difference(zero_delay(:low_pass, :butterworth).apply(recording), recording) < 1e-12
}

test "two passes split the work, so the order is lower" {
  expect design(everyday(:low_pass, :butterworth)).order == 13
  expect zero_delay(:low_pass, :butterworth).order == 9
}

test "time has no direction, however short the recording" (
  shape: BlockShape,
  family: Family,
  readings: List<i8>,
) {
  filter = zero_delay(shape, family)
  recording = readings.map(reading => F64(reading))
  mirrored = filter.apply(recording.reversed()).reversed()
  expect largest_difference(filter.apply(recording), mirrored) < 0.001
}

test "a filter that's far slower than the recording is long leaves just its trend" {
  slow = with_edges(:low_pass, :butterworth, [0.0, 0.0005, 0.002, 0.0])
  cleaned = design(Requirements { ..slow, timing: :zero_delay }).apply([0.0, 5.0, -3.0, 7.0, 4.0])
  expect largest_difference(cleaned, [0.0, 1.0, 2.0, 3.0, 4.0]) < 0.001
}

test "a narrow notch takes the hum out of ten seconds of sound" {
  set_time_limit(120s)
  filter = design(Requirements {
    sample_rate: 48_000.0,
    keep: [Band.below(49.9), Band.above(50.1)],
    reject: [Band.between(49.95, 50.05)],
    ripple_db: 0.1,
    reduction_db: 60.0,
    timing: :zero_delay,
  })

  hum = tone(50.0, 48_000.0, 480_001)
  expect largest_difference(filter.apply(hum), List.filled(hum.size, 0.0)) <= 0.001
}

// The band's edge is on one of the waves that make up the recording, which takes the filter up to
// billions of samples to tell from its neighbors.
test "the samples are the plain model's, however slowly the filter settles" {
  (shape, family) = (each(BlockShape.band_pass, :band_stop), each(Family.all))
  (hz, width) = (each(50.0, 250.0, 400.0), F64(10).powi(-each(0..7)))
  edges = [hz - width, hz, hz + width, hz + 2.0 * width]
  filter = design(Requirements { ..with_edges(shape, family, edges), timing: :zero_delay })
  for size in [11, 41] { expect_like_model(filter, noise(1, size), 1e-5) }
}

test "the samples are the plain model's for any requirements" (seed: u64, size: u8) {
  wanted = Requirements { ..drawn_evenly(seed).requirements(), timing: :zero_delay }
  expect_like_model(design(wanted) catch _ { return }, noise(seed, size), 1e-5)
}

test "the samples are the plain model's for any chain of blocks" (seed: u64, size: u8) {
  set_time_limit(120s)
  wanted = Requirements { ..drawn_with_many_bands(seed), timing: :zero_delay }
  filter = design(wanted) catch :order_too_high(_) { return }
  expect_like_model(filter, noise(seed, size), 1e-8)
}

test "the samples are the plain model's at every length, up to one that's padded" {
  set_time_limit(120s)
  filter = design(Requirements {
    ..everyday(:low_pass, :butterworth),
    reduction_db: 6.0,
    timing: :zero_delay,
  })

  for size in 0..200 { expect_like_model(filter, noise(1, size), 1e-12) }
}

// Returns a single resonance at 250 Hz, whose ringing fades by a factor of e in about this many
// samples.
fn resonator(samples: F64) -> Filter {
  half_width = 1000.0 / (2.0 * pi * samples)
  design(Requirements {
    sample_rate: 1000.0,
    keep: [Band.between(250.0 - half_width / 2.0, 250.0 + half_width / 2.0)],
    reject: [Band.below(250.0 - 2.0 * half_width), Band.above(250.0 + 2.0 * half_width)],
    ripple_db: 3.0,
    reduction_db: 10.0,
    timing: :zero_delay,
  })
}

// Returns the amplitude at the last peak of a cleaned 250 Hz tone, whose own is 1.
fn final_loudness(filter: Filter, cycles: Size) -> F64 {
  wave = [0.0, 1.0, 0.0, -1.0]
  recording = List.filled_by(4 * cycles + 1, n => wave[n % 4])
  -filter.apply(recording)[recording.size - 2]
}

// A narrow band-pass takes long to swell up to a tone at its center, so that tone's loudness shows
// whether the run-up was long enough. These recordings are too short to pad, and are solved as
// cycles.
test "a slow resonance is at its full loudness in a recording of a few samples" {
  set_time_limit(120s)
  filter = resonator(65_000.0)
  expect filter.sections.size == 1
  expect final_loudness(filter, 2).is_near(1.0, 1e-5)
}

test "a resonance that outlasts even a long recording is at its full loudness at either length" {
  set_time_limit(120s)
  filter = resonator(1_000_000.0)
  expect filter.sections.size == 1
  expect final_loudness(filter, each(2, 275_000)).is_near(1.0, 1e-5)
}
