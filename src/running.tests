test "each step follows the section's equation, wherever its poles are" {
  (a1, a2) = (F64(each(-19..20)) / 10.0, F64(each(-9..10)) / 9.5)
  section = Section([0.3, -0.2, 0.7], [1.0, a1, a2]) catch :beyond_precision { return }

  x = [0.0, 0.0, 1.0, -2.0, 0.5, 0.0, 3.0, 0.0, 0.0, 0.0]
  var link = Running(section), y: List<F64> = [0.0, 0.0]
  for n in 2..x.size {
    y.push(0.3 * x[n] - 0.2 * x[n - 1] + 0.7 * x[n - 2] - a1 * y[n - 1] - a2 * y[n - 2])
    expect link.step(x[n]).is_near(y[n], 1e-12)
  }
}
