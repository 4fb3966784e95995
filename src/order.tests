import ./planning { single_blocks }
import ./requirements { Band, DesignError, Timing }

// Frequencies are fractions of half the sample rate, as textbooks give them.
fn textbook(keep: List<Band>, reject: List<Band>, reduction_db: F64) -> Requirements {
  Requirements { sample_rate: 2.0, keep, reject, ripple_db: 3.0, reduction_db }
}

fn order_for(wanted: Requirements) -> Int {
  single_blocks(wanted, mapping.choices(wanted)[..1])[0].order
}

fn orders(wanted: Requirements) -> List<Int> {
  Family.all.map(family => order_for(Requirements { ..wanted, family }))
}

test "the orders are the well-known ones" {
  expect orders(textbook([Band.below(0.08)], [Band.above(0.3)], 60.0)) == [5, 4, 4]
  expect orders(textbook([Band.below(0.2)], [Band.above(0.3)], 60.0)) == [16, 8, 8]
  expect orders(textbook([Band.above(0.3)], [Band.below(0.2)], 70.0)) == [18, 9, 9]

  inner: List<Band> = [Band.between(0.2, 0.5)]
  outer: List<Band> = [Band.below(0.1), Band.above(0.6)]
  expect orders(textbook(inner, outer, 80.0)) == [18, 9, 9]
  expect orders(textbook(outer, inner, 90.0)) == [20, 10, 10]
}

test "requirements that an order meets exactly get that order" {
  // The selectivity is 3, and a loss of 1 is half the power.
  order = each(1..25)
  wanted = Requirements {
    ..textbook([Band.below(1.0 / 3.0)], [Band.above(2.0 / 3.0)], 0.0),
    ripple_db: 10.0 * F64(2).log10(),
    reduction_db: 10.0 * (1.0 + F64(9).powi(order)).log10(),
  }

  expect order_for(wanted) == order
  expect order_for(Requirements { ..wanted, reduction_db: wanted.reduction_db + 1e-5 }) == order + 1
}

test "the limit itself is allowed, and a refusal says what would be needed" {
  wanted = textbook([Band.below(0.2)], [Band.above(0.3)], 60.0)
  expect order_for(Requirements { ..wanted, max_order: 16 }) == 16

  error = DesignError.order_too_high(OrderTooHigh { needed: 16, max_order: 15 })
  expect order_for(Requirements { ..wanted, max_order: 15 }) fails error
  expect "{error}"
    == "the requirements need order 16, but max_order is 15: leave more room between the bands, or "
      + "ask for more ripple or less reduction"
}

test "a refusal names the order that a higher limit would get, even for an exact fit" {
  (order, fraction) = (each(2..101), each(-0.5, 0.0, 5e-10))
  needed = F64(order) + fraction
  expect lowest_order(needed, 100) == order
  expect lowest_order(needed, order - 1) is none
  expect over_limit(needed, order - 1)
    == OrderTooHigh { needed: order, max_order: order - 1, group: none }
}

test "edges that are one float apart are refused" {
  edge = F64(each(1..100)) / 100.0
  wanted = textbook([Band.below(edge)], [Band.above(edge.nextafter(1.0))], 60.0)
  expect order_for(Requirements { ..wanted, family: each(Family.all) }) fails :order_too_high(_)
}

test "edges that warping has swapped need an unlimited order" {
  wanted = textbook([Band.below(0.2)], [Band.above(0.3)], 60.0)
  swapped = Mapping { ..mapping.choices(wanted)[0], selectivity: F64(1).nextafter(0.0) }
  expect formula_order(Requirements { ..wanted, family: each(Family.all) }, swapped)
    == F64.infinity()
}

test "an order's least ripple is just enough for the formula to allow it" {
  (family, timing, order) = (each(Family.all), each(Timing.all), each(1, 2, 7, 32, 99))
  wanted = Requirements {
    ..textbook([Band.below(0.2)], [Band.above(0.3)], 60.0),
    family,
    timing,
    max_order: 100,
  }

  least = least_ripple_db(wanted, mapping.choices(wanted)[0], order)
  expect order_for(Requirements { ..wanted, ripple_db: least * (1.0 + 1e-11) }) == order
  expect order_for(Requirements { ..wanted, ripple_db: least * (1.0 - 1e-11) }) == order + 1
}

test "a huge order needs no ripple, unless warping has left the edges no room" {
  wanted = Requirements {
    ..textbook([Band.below(0.2)], [Band.above(0.3)], 60.0),
    family: each(Family.all),
  }

  apart = mapping.choices(wanted)[0]
  expect least_ripple_db(wanted, apart, Int.max_value()) == 0.0

  cramped = Mapping { ..apart, selectivity: each(1.0, F64(1).nextafter(0.0), F64.nan()) }
  expect least_ripple_db(wanted, cramped, Int.max_value()) == F64.infinity()
}
