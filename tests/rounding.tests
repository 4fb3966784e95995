import passband { Band, Family, Filter, Requirements, BlockShape, design }
import random
import ./cases { steepest, with_edges }
import ./model { largest_difference }
import ./notches { harmonics }
import ./signals { noise, tone }

// In exact arithmetic, tripling the input would triple the output, so any difference is rounding.
fn rounding_noise(filter: Filter, recording: [F64]) -> F64 {
  tripled = filter.apply(recording.map(x => 3.0 * x))
  largest_difference(filter.apply(recording), tripled.map(x => x / 3.0))
}

test "rounding adds less than a billionth, even at the highest orders" {
  (low, high) = each((100.0, 200.0), (1.0, 300.0))
  filter = steepest(each(BlockShape.all), each(Family.all), :forward, low, high)
  expect filter.order >= 98

  var rng = random.new(1), recording = List<F64>()
  for _ in 0..10_000 { recording.push(rng.normal()) }
  expect rounding_noise(filter, recording) < 1e-9
}

test "rounding adds less than a billionth in a chain of forty blocks" {
  set_time_limit(120s)
  filter =
    design(Requirements { ..harmonics(40, 8000.0), family: each(Family.all), timing: :forward })
  expect rounding_noise(filter, noise(1, 10_000)) < 1e-9
}

test "hum in a fast recording falls by the whole reduction, and isn't replaced by rounding noise" {
  set_time_limit(120s)
  filter = design(Requirements {
    sample_rate: 1e6,
    keep: [Band.below(10.0), Band.above(250.0)],
    reject: [Band.between(49.0, 51.0)],
    ripple_db: 0.1,
    reduction_db: 240.0,
  })

  hum = tone(50.0, 1e6, 2_000_000)
  left = largest_difference(filter.apply(hum).last_items(20_000), List.filled(20_000, 0.0))
  expect 20.0 * left.log10() <= -240.0
}

// The edges come as near as a millionth of the sample rate to either end. The tone is at one of
// them, where the sections resonate.
test "rounding adds less than a trillionth, however near the edges are to 0 Hz or the top" {
  set_time_limit(120s)
  (shape, family, decade) = (each(BlockShape.all), each(Family.all), each(0..5))
  hz = [0.6, 1.0, 1.7, 3.0].map(it => it * 10.0 / F64(10).powi(decade))
  at = if each(false, true) { hz.reversed().map(it => 500.0 - it) } else { hz }
  filter = design(with_edges(shape, family, [at[0], at[1], at[2], at[3]]))

  expect rounding_noise(filter, tone(at[1], 1000.0, 200_000)) < 1e-12
}
