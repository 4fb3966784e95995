import ../tests/cases { ecg }

test "each block gets its share, and an even part of the ripple that's left" {
  (wanted, total) = each(
    (Requirements { ..ecg(), timing: :zero_delay }, 0.469),
    (Requirements { ..ecg(), family: :chebyshev_2 }, 0.301),
  )

  plans = chain(wanted)
  expect plans.map(it => it.order) == [3, 3, 6]
  expect plans.sum(it => it.ripple_db).is_near(0.5, 1e-15)
  for it in plans {
    spare_db = it.ripple_db - least_ripple_db(wanted, it.mapping, it.order)
    expect (0.5 - 3.0 * spare_db).is_near(total, 0.0005)
  }
}

test "a refusal gives the lowest limit that would do, and the group that needs the most" {
  error =
    DesignError.order_too_high(OrderTooHigh { needed: 9, max_order: 8, group: Band.above(150.0) })

  expect chain(Requirements { ..ecg(), max_order: 8 }) fails error
  expect "{error}"
    == "the requirements need order 9, but max_order is 8: leave more room around the reject group "
      + "150 Hz and up, or ask for more ripple or less reduction"
}
