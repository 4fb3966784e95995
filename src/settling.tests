import ./running { Running }

fn figures(ripple_db: F64, reduction_db: F64) -> Requirements {
  Requirements { sample_rate: 1.0, keep: [], reject: [], ripple_db, reduction_db }
}

expect allowance(figures(0.1, 60.0)).is_near(0.0001, 1e-18)
expect allowance(figures(0.0001, 20.0)).is_near(0.00000115, 2e-9)

// Rounding can give a narrow band's sections the same poles, and a wide band's one a double pole.
test "the terms bound the weights, even where poles coincide" {
  a = each([1.0, 0.0, 0.0], [1.0, -0.5, 0.0], [1.0, -1.75, 0.765625], [1.0, 1.0, 0.9])
  section = Section(each([1.0, 2.0, 1.0], [0.1, 0.0, -0.1]), a)
  (sections, timing) = (List.filled(each(1, 2, 3), section), each(Timing.all))

  var weights = List.filled_by(2001, n => if n == 1000 { 1.0 } else { 0.0 })
  for _ in 0..if timing is :zero_delay { 2 } else { 1 } {
    for _ in sections {
      var link = Running(section)
      for edit weight in weights { weight = link.step(weight) }
    }

    weights.reverse()
  }

  terms = tail_terms(sections, timing)
  for n in 1..200 {
    tail = weights[..1000 - n]
    expect tail.sum(weight => weight.abs()) <= tail_magnitudes(terms, F64(n))
    expect tail.sum().abs() <= terms.sum(term => term.signed_tail(F64(n)))
  }
}

test "a pole that's within rounding of the unit circle never settles" {
  section = Section([1.0, 0.0, 0.0], [1.0, 0.0, 1.0 - F64.epsilon()])
  expect count([section], Requirements { ..figures(3.0, 6.0), timing: each(Timing.all) })
    == Int.max_value()
}
