import passband { Band, Family, Filter, Requirements, Shape, design }
import ./cases { Drawn, everyday }
import ./model

fn expect_sound(filter: Filter) {
  wanted = filter.requirements
  var lowest = 0.0, highest = 0.0
  for hz in model.sweep(wanted.keep, wanted.sample_rate, 200) {
    (lowest, highest) = (min(lowest, filter.gain_db(hz)), max(highest, filter.gain_db(hz)))
  }

  // Rounded coefficients can lift a peak a hair above 0 dB, and that counts as ripple too.
  expect highest - lowest <= wanted.ripple_db

  for hz in model.sweep(wanted.reject, wanted.sample_rate, 200) {
    expect filter.gain_db(hz) <= -wanted.reduction_db
  }

  expect filter.sections.all(section => model.pole_radius(section) < 1.0)
  expect model.is_possible(wanted, filter.order)
  expect not model.is_possible(wanted, filter.order - 1)

  poles =
    filter.sections.sum(section => if section.a2 == 0.0 and section.b2 == 0.0 { 1 } else { 2 })
  expect poles == filter.order * if filter.shape is :band_pass | :band_stop { 2 } else { 1 }
}

test "every shape and family meets its requirements, at odd and even orders" {
  shape = each(Shape.all)
  wanted = everyday(shape, each(Family.all))
  filter = design(Requirements { ..wanted, reduction_db: each(1.0, 6.0, 20.0, 30.0, 40.0, 50.0) })
  expect filter.shape == shape
  expect_sound(filter)
}

test "any requirements get a sound filter of the lowest order, or need too high a one" (
  drawn: Drawn,
) {
  wanted = drawn.requirements()
  if model.is_possible(wanted, wanted.max_order) {
    expect_sound(design(wanted))
  } else {
    expect design(wanted) fails :order_too_high(_)
  }
}

test "the order is limited to 32 unless the caller says otherwise" {
  wanted = Requirements { ..everyday(:low_pass, :butterworth), reject: [Band.above(70.0)] }
  expect design(wanted) fails :order_too_high(passband.OrderTooHigh { needed: 43, max_order: 32 })
  expect design(Requirements { ..wanted, max_order: 43 }).order == 43
}
