import passband { Family, Shape }
import random
import ./cases { steepest }
import ./model { largest_difference }

// In exact arithmetic, tripling the input would triple the output, so any difference is rounding.
test "rounding adds less than a billionth, even at the highest orders" {
  (low, high) = each((100.0, 200.0), (1.0, 300.0))
  filter = steepest(each(Shape.all), each(Family.all), :forward, low, high)
  expect filter.order >= 98

  var rng = random.new(1), noise = List<F64>()
  for _ in 0..10_000 { noise.push(rng.normal()) }
  tripled = filter.apply(noise.map(x => 3.0 * x))
  expect largest_difference(filter.apply(noise), tripled.map(x => x / 3.0)) < 1e-9
}
