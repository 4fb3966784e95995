import math { tau }
import ./section { pass_gain_db }

test "distances to the roots give the section's gain, forward or backward" {
  (a1, a2) = (F64(each(-9..10)) / 5.0, F64(each(-4..5)) / 5.0)
  b = each([0.3, -0.2, 0.7], [0.3, 0.9, -0.1], [0.5, 0.5, 0.0])
  section = Section(b, [1.0, a1, a2]) catch :beyond_precision { return }

  for frequency in [0.03, 0.2, 0.45] {
    point = Root { real: (tau * frequency).cos(), imaginary: (tau * frequency).sin() }
    var forward = section.b0, backward = section.b0
    for index, pole in poles(section) {
      zero = zeros(section)[index]
      forward *= point.distance(zero) / point.distance(pole)
      backward *= point.mirrored_distance(zero) / point.mirrored_distance(pole)
    }

    for gain in [forward, backward] {
      expect (20.0 * gain.log10()).is_near(pass_gain_db([section], frequency), 1e-9)
    }
  }
}

test "poles that are a few billionths apart are told apart" {
  (slow, fast) = (1.0 - F64(2).ldexp(-27), 1.0 - F64(3).ldexp(-27))
  found = poles(Section([1.0, 0.0, 0.0], [1.0, -(slow + fast), slow * fast]))
  expect found.map(pole => pole.radius()) == [slow, fast]
}

test "the rough poles are near the exact ones, with the slower last" {
  (a1, a2) = (F64(each(-9..10)) / 5.0, F64(each(-4..5)) / 5.0)
  section = Section([1.0, 0.0, 0.0], [1.0, a1, a2]) catch :beyond_precision { return }
  [faster, slower] = rough_poles(section)
  expect faster.radius() <= slower.radius()
  for pole in poles(section) {
    expect min(pole.distance(faster), pole.distance(slower)) < 1e-7
  }
}
