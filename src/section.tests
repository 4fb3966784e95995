test "a section is scaled so that a0 is 1" {
  section = Section([1.0, 2.0, 3.0], [4.0, -2.0, 1.0])
  expect section == Section { b0: 0.25, b1: 0.5, b2: 0.75, a1: -0.5, a2: 0.25 }
}

test "real poles are accepted exactly when both are inside the unit circle" {
  (p, q) = (F64(each(-6..7)) / 4.0, F64(each(-6..7)) / 4.0)
  if p.abs() < 1.0 and q.abs() < 1.0 {
    expect Section([1.0, 0.0, 0.0], [1.0, -(p + q), p * q]) succeeds
  } else {
    expect Section([1.0, 0.0, 0.0], [1.0, -(p + q), p * q]) fails :beyond_precision
  }
}

test "complex poles are accepted exactly when they're inside the unit circle" {
  (x, y) = (F64(each(-6..7)) / 5.0, F64(each(1..7)) / 4.0)
  square = x * x + y * y
  if square < 1.0 {
    expect Section([1.0, 0.0, 0.0], [1.0, -2.0 * x, square]) succeeds
  } else {
    expect Section([1.0, 0.0, 0.0], [1.0, -2.0 * x, square]) fails :beyond_precision
  }
}

test "a coefficient that isn't finite is refused" {
  var b = [1.0, 0.0, 0.0]
  b[each(0..3)] = each(F64.nan(), F64.infinity())
  expect Section(b, [1.0, 0.0, 0.0]) fails :beyond_precision
  expect Section([1.0, 0.0, 0.0], b) fails :beyond_precision
}

fn plain_power(c: [F64; 3], angle: F64) -> F64 {
  real = c[0] + c[1] * angle.cos() + c[2] * (2.0 * angle).cos()
  imaginary = c[1] * angle.sin() + c[2] * (2.0 * angle).sin()
  real * real + imaginary * imaginary
}

test "the gain is that of the transfer function, and several sections' gains add up" {
  (b, a) = ([0.3, -0.2, 0.7], [1.0, -0.9, 0.5])
  frequency = F64(each(0..11)) / 20.0
  angle = 2.0 * pi * frequency
  expected = 10.0 * (plain_power(b, angle) / plain_power(a, angle)).log10()
  expect pass_gain_db([Section(b, a)], frequency).is_near(expected, 1e-12)
  expect pass_gain_db([Section(b, a), Section(b, a)], frequency).is_near(2.0 * expected, 1e-12)
}

test "the gain keeps its digits next to 0 and half the sample rate" {
  tiny = F64(1).ldexp(-30)
  expected = 40.0 * (2.0 * pi * tiny).log10()
  (rising, falling) =
    (Section([1.0, -2.0, 1.0], [1.0, 0.0, 0.0]), Section([1.0, 2.0, 1.0], [1.0, 0.0, 0.0]))
  expect pass_gain_db([rising], tiny).is_near(expected, 1e-9)
  expect pass_gain_db([falling], 0.5 - tiny).is_near(expected, 1e-9)
  expect pass_gain_db([rising], 0.0) == -F64.infinity()
  expect pass_gain_db([falling], 0.5) == -F64.infinity()
}

test "the time constant is that of the slower pole" {
  slower = each(0.99, -0.99, 0.6)
  expected = -1.0 / slower.abs().ln()
  for other in [0.0, 0.5, -0.5] {
    section = Section([1.0, 0.0, 0.0], [1.0, -(slower + other), slower * other])
    expect section.time_constant().is_near(expected, 1e-9)
  }

  complex = Section([1.0, 0.0, 0.0], [1.0, -slower, slower * slower])
  expect complex.time_constant().is_near(expected, 1e-9)
}

test "a pole that's all but on the unit circle is very slow, however its radius rounds" {
  a2 = F64(each(-9..10)) / 10.0
  expect Section([1.0, 0.0, 0.0], [1.0, (1.0 + a2).nextafter(0.0), a2]).time_constant() > 1e14
}
