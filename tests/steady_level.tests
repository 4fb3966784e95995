// What becomes of a sensor's offset.
import passband { Band, BlockShape, Family, Filter, Requirements, Shape, Timing, design }
import ./cases { Drawn, drawn_evenly, drawn_with_many_bands, ecg, sway }

const level = 1013.0

fn expect_level(filter: Filter, size: Size, expected: F64, tolerance: F64) {
  expect filter.apply(List.filled(size, level)).all(x => x.is_near(expected, tolerance))
}

test "an ECG's offset goes altogether, unless its lowest block is an even Chebyshev 2" {
  (family, reduction_db, timing, order, left) = each(
    (Family.chebyshev_2, 40.0, Timing.zero_delay, 2, 7.29035),
    (:butterworth, 40.0, :zero_delay, 3, 0.0),
    (:chebyshev_1, 40.0, :zero_delay, 2, 0.0),
    (:chebyshev_2, 60.0, :zero_delay, 3, 0.0),
    (:chebyshev_2, 60.0, :forward, 4, 0.63134),
  )

  filter = design(Requirements { ..ecg(), family, reduction_db, timing })
  expect filter.blocks[0].order == order
  expect_level(filter, 30_000, left, if left == 0.0 { 1e-9 } else { 5e-6 })
}

test "a level that's in neither list stays or goes, by which shape has fewer poles" {
  (from, shape, order, left) = each((3.0, Shape.low_pass, 5, 9.81), (4.0, :band_pass, 2, 0.0))
  filter = design(Requirements { ..sway(), keep: [Band.between(from, 5.0)] })
  expect (filter.shape, filter.order) == (shape, order)
  expect filter.apply(List.filled(5000, 9.81)).all(x => x.is_near(left, 1e-9))
}

test "Chebyshev 1 of even order scales a level that Butterworth keeps" {
  (family, reduction_db, order, left) = each(
    (Family.chebyshev_1, 50.0, 4, 985.6169),
    (:chebyshev_1, 60.0, 5, level),
    (:butterworth, 50.0, 5, level),
  )

  filter = design(Requirements { ..sway(), ripple_db: 0.5, reduction_db, family, timing: :forward })
  expect filter.order == order
  expect_level(filter, 3000, left, if left == level { 1e-9 } else { 5e-5 })
}

fn expect_rule(filter: Filter, size: Size) {
  wanted = filter.requirements

  // As in rounding.tests, the noise may be a billionth of the input.
  expect_level(filter, size, level * F64(10).pow(filter.gain_db(0.0) / 20.0), level * 1e-9)
  if not wanted.reject.any(band => band.has(0.0)) { return }

  most = if wanted.family is :chebyshev_2 and filter.blocks[0].order % 2 == 0 {
    level * F64(10).pow(-wanted.reduction_db / 20.0)
  } else {
    0.0
  }

  expect_level(filter, size, 0.0, most + 1e-9)
}

test "a level is multiplied by the gain at 0 Hz, and falls by my reduction if I reject it" (
  seed: u64,
  size: u8,
) {
  drawn = Drawn { ..drawn_evenly(seed), family: each(Family.all) }
  expect_rule(design(drawn.requirements()) catch _ { return }, size)
}

test "any chain multiplies a level by its gain at 0 Hz, and reduces one that I reject" (
  seed: u64,
  size: u8,
) {
  wanted = Requirements { ..drawn_with_many_bands(seed), family: each(Family.all) }
  expect_rule(design(wanted) catch :order_too_high(_) { return }, size)
}

// Zero delay pads a recording that outlasts its filter's ringing, and solves a shorter one as a
// cycle.
test "every shape multiplies a level by its gain at 0 Hz, at odd and even orders and any length" {
  filter = design(Requirements {
    ..cases.everyday(each(BlockShape.all), each(Family.all)),
    reduction_db: each(1.0, 10.0, 30.0, 50.0),
    timing: each(Timing.all),
  })

  for size in [1, 100, 5000] { expect_rule(filter, size) }
}
