const nan = F64.nan()
const infinity = F64.infinity()

test find_fault {
  [1.0, nan, nan, 4.0], 2               => none
  [1.0, nan, nan, 4.0], 1               => 1
  [1.0, nan, nan, 4.0], Int.max_value() => none
  [nan, 2.0, nan, 4.0, nan], 1          => none
  [nan, nan, 3.0], 1                    => 0
  [1.0, nan, nan], 1                    => 1
  [1.0, -infinity, nan, nan], 1         => 1
  [nan, infinity], 1                    => 1
  [nan], 1                              => 0
  [], 0                                 => none
}

test "a dropout is put on the line between its neighbors" {
  expect bridged([1.0, 2.0, nan, nan, nan, 10.0, 7.0]) == [1.0, 2.0, 4.0, 6.0, 8.0, 10.0, 7.0]
  expect bridged([0.0, nan, 4.0, nan, 0.0]) == [0.0, 2.0, 4.0, 2.0, 0.0]
}

test "a dropout at an end takes the value of its one neighbor" {
  expect bridged([nan, nan, 3.0, 5.0, nan, nan]) == [3.0, 3.0, 3.0, 5.0, 5.0, 5.0]
  expect bridged([nan, 3.0, nan]) == [3.0, 3.0, 3.0]
}

expect bridged([]).is_empty()

test "a bridge stays between its ends, however large or small they are" {
  sizes = [0.0, 5e-324, 0.1, 9.81, 1e300, F64.max_value()]
  for from in sizes {
    for to in sizes + sizes.map(size => -size) {
      for length in [1, 2, 6, 1000] {
        samples = bridged([from] + List.filled(length, nan) + [to])
        expect samples.all(sample => min(from, to) <= sample <= max(from, to))
      }
    }
  }
}

test "the line is straight even where its rise is too large for an F64" {
  huge = F64(1).ldexp(1023)
  expect bridged([huge, nan, nan, nan, -huge]) == [huge, huge / 2.0, 0.0, -huge / 2.0, -huge]
}
