import passband { Family, Filter, Requirements, Shape, design }
import random
import ./cases { with_edges }
import ./model { largest_difference }

// Widens the gaps between the bands until the highest order is enough.
fn steepest(shape: Shape, family: Family, low: F64, high: F64) -> Filter {
  var ratio = 1.001
  loop {
    ratio = ratio.pow(1.02)
    edges = match shape {
      :low_pass | :high_pass => [0.0, low, low * ratio, 0.0]
      :band_pass | :band_stop => [low / ratio, low, high, high * ratio]
    }

    wanted = Requirements {
      ..with_edges(shape, family, edges),
      reduction_db: 100.0,
      max_order: 100,
    }

    return design(wanted) catch :order_too_high(_) { continue }
  }
}

// In exact arithmetic, tripling the input would triple the output, so any difference is rounding.
test "rounding adds less than a billionth, even at the highest orders" {
  (low, high) = each((100.0, 200.0), (1.0, 300.0))
  filter = steepest(each(Shape.all), each(Family.all), low, high)
  expect filter.order >= 98

  var rng = random.new(1), noise = List<F64>()
  for _ in 0..10_000 { noise.push(rng.normal()) }
  tripled = filter.apply(noise.map(x => 3.0 * x))
  expect largest_difference(filter.apply(noise), tripled.map(x => x / 3.0)) < 1e-9
}
