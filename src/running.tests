test "each step follows the section's equation, wherever its poles are" {
  (a1, a2) = (F64(each(-19..20)) / 10.0, F64(each(-9..10)) / 9.5)
  section = Section([0.3, -0.2, 0.7], [1.0, a1, a2]) catch :beyond_precision { return }

  x = [0.0, 0.0, 1.0, -2.0, 0.5, 0.0, 3.0, 0.0, 0.0, 0.0]
  var link = Running(section), y: List<F64> = [0.0, 0.0]
  for n in 2..x.size {
    y.push(0.3 * x[n] - 0.2 * x[n - 1] + 0.7 * x[n - 2] - a1 * y[n - 1] - a2 * y[n - 2])
    expect link.step(x[n]).is_near(y[n], 1e-12)
  }
}

test "repeating a cycle forever gives what many repeats come to" {
  (a1, a2) = (F64(each(-9..10)) / 5.0, F64(each(-4..5)) / 5.0 + 0.05)
  section = Section([0.3, -0.2, 0.7], [1.0, a1, a2]) catch :beyond_precision { return }

  for half_cycle in [1, 2, 3, 11] {
    cycle = List.filled_by(2 * half_cycle, n => F64(n * n).cos())
    var solved = Running(section), repeated = Running(section)
    for x in cycle { _ = solved.step(x) }
    solved.repeat_forever(half_cycle)
    for n in 0..1000 * cycle.size { _ = repeated.step(cycle[n % cycle.size]) }
    for x in cycle { expect solved.step(x).is_near(repeated.step(x), 1e-12) }
  }
}
