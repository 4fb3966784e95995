import math { pi }
import passband { Band, Family, Filter, Requirements, BlockShape, Timing, design }
import ./cases { drawn_evenly, everyday }
import ./model { largest_difference }
import ./signals { noise, tone }

test "the output is that of the difference equations, once they've settled on the first sample" (
  shape: BlockShape,
  family: Family,
  readings: List<i16>,
) {
  filter = design(Requirements { ..everyday(shape, family), reduction_db: 20.0 })
  recording = readings.map(reading => F64(reading))
  lead = List.filled(3000, recording.first() else 0.0)
  expected = model.from_silence(filter.sections, lead + recording)
  expect largest_difference(filter.apply(recording), expected[lead.size..]) < 1e-6
}

fn power(samples: [F64]) -> F64 { samples.sum(x => x * x) / F64(samples.size) }

test "a tone comes out as loud as the response says" {
  filter = design(everyday(each(BlockShape.all), each(Family.all)))
  for hz in [10.0, 30.0, 60.0, 80.0, 100.0, 150.0] {
    steady = filter.apply(tone(hz, 1000.0, 6000))[5000..]
    expect (2.0 * power(steady)).sqrt().is_near(F64(10).pow(filter.gain_db(hz) / 20.0), 1e-7)
  }
}

// A gain in decibels has no sign, so the response would look the same if the output were negated.
test "a forward run doesn't turn the recording upside down" {
  shape = each(BlockShape.all)
  wanted = everyday(shape, each(Family.all))
  filter = design(Requirements { ..wanted, reduction_db: each(1.0, 6.0, 20.0, 30.0, 40.0) })

  // These are the tones that each shape doesn't shift, in radians per sample.
  angles: List<F64> = match shape {
    :low_pass => [0.0]
    :high_pass => [pi]
    :band_pass => [2.0 * ((0.06 * pi).tan() * (0.1 * pi).tan()).sqrt().atan()]
    :band_stop => [0.0, pi]
  }

  for angle in angles {
    recording = List.filled_by(3000, n => (angle * F64(n)).cos())
    gain = model.power_gain(filter.sections, angle / (2.0 * pi)).sqrt()
    expected = recording[2900..].map(x => gain * x)
    expect largest_difference(filter.apply(recording)[2900..], expected) < 1e-9
  }
}

test "a sensor's offset doesn't ring" {
  flat = List.filled(200, 1013.25)
  (low, high) =
    (design(everyday(:low_pass, :butterworth)), design(everyday(:high_pass, :butterworth)))
  expect largest_difference(low.apply(flat), flat) < 1e-9
  expect high.apply(flat) == List.filled(200, 0.0)
}

test "a recording of any length keeps it" {
  filter = design(Requirements {
    ..everyday(each(BlockShape.all), :chebyshev_1),
    timing: each(Timing.all),
  })

  for size in [0, 1, 2, 3, 63, 64, 65, 5000] {
    expect filter.apply(tone(70.0, 1000.0, size)).size == size
  }
}

test "silence after a knock ends in zeros, and not in slow subnormal numbers" {
  var recording = List.filled(30_000, 0.0)
  recording[1] = 1.0
  cleaned = design(everyday(:low_pass, :butterworth)).apply(recording)
  expect cleaned[29_000..].all(x => x == 0.0)
}

test "a sample that isn't a number is named" {
  filter = design(Requirements { ..everyday(:low_pass, :butterworth), timing: each(Timing.all) })
  bad = each(F64.nan(), F64.infinity(), -F64.infinity())
  expect filter.apply([1.0, 2.0, bad, bad]) fails :not_finite(2)
  expect "{passband.RecordingError.not_finite(2)}" == "the sample at index 2 isn't a finite number"
}

test "samples that overflow are refused" {
  filter = design(Requirements { ..everyday(:low_pass, :butterworth), timing: each(Timing.all) })
  expect filter.apply([F64.max_value(), -F64.max_value(), 0.0]) fails :overflow
}

// Scaling by a power of two is exact, apart from what underflows.
test "samples as large as 1e290 or as small as 1e-200 are cleaned like any others" (seed: u64) {
  wanted = Requirements { ..drawn_evenly(seed).requirements(), timing: :forward }
  expect_any_scale(design(wanted) catch _ { return }, noise(seed, 300))
}

test "huge and tiny samples are cleaned like any others with zero delay" {
  wanted = Requirements { ..everyday(each(BlockShape.all), each(Family.all)), timing: :zero_delay }
  expect_any_scale(design(wanted), noise(1, 300))
}

fn expect_any_scale(filter: Filter, recording: [F64]) {
  cleaned = filter.apply(recording)
  for exponent in [964, -665] {
    scaled = filter.apply(recording.map(x => x.ldexp(exponent)))
    expect largest_difference(scaled.map(x => x.ldexp(-exponent)), cleaned) < 1e-50
  }
}

test "clean holds to the caller's order limit, and reports a bad design before a bad sample" {
  wanted = everyday(:low_pass, :butterworth)
  expect passband.clean(Requirements { ..wanted, max_order: 13 }, [1.0]).filter.order == 13

  expect passband.clean(Requirements { ..wanted, max_order: 12 }, [
    each(1.0, F64.nan()),
  ]) fails passband.DesignError.order_too_high(passband.OrderTooHigh {
    needed: 13,
    max_order: 12,
    group: none,
  })
}

test "clean designs and applies in one call, and passes on either kind of refusal" {
  wanted = Requirements { ..everyday(:band_stop, :chebyshev_2), timing: each(Timing.all) }
  recording = tone(70.0, 1000.0, 100)
  cleaned = passband.clean(wanted, recording)
  expect cleaned.filter.requirements == wanted
  expect cleaned.filter.response == design(wanted).response
  expect cleaned.samples == design(wanted).apply(recording)

  overlapping = Requirements { ..wanted, keep: [Band.below(70.0)] }
  expect passband.clean(overlapping, recording) fails passband.DesignError.overlap(_)
  expect passband.clean(wanted, [F64.nan()]) fails passband.RecordingError.not_finite(0)
}

// Many meters write 9.9e37 for a reading that's out of range.
test "an overload in the first sample doesn't spoil the rest of the recording" {
  filter = design(Requirements { ..everyday(:low_pass, :butterworth), timing: each(Timing.all) })
  var recording = List.filled(10_000, 20.5)
  recording[0] = 9.9e37
  expect filter.apply(recording)[5000].is_near(20.5, 1e-9)
}

test "a sample of any size is forgotten once its ringing has died away, wherever it is" {
  set_time_limit(120s)
  wanted = Requirements {
    ..everyday(each(BlockShape.all), each(Family.all)),
    timing: each(Timing.all),
  }

  filter = design(wanted)
  recording = noise(1, 40_000)
  expected = filter.apply(recording)
  for index in [0, 1, 500, 39_998, 39_999] {
    for size in [1e9, -1e20, 3.4e38] {
      var spiked = copy recording
      spiked[index] = size
      cleaned = filter.apply(spiked)
      expect largest_difference(cleaned[19_000..21_000], expected[19_000..21_000]) < 1e-12
    }
  }
}
