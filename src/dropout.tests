const nan = F64.nan()
const infinity = F64.infinity()

test find_fault {
  [1.0, nan, nan, 4.0], 2               => none
  [1.0, nan, nan, 4.0], 1               => 1
  [1.0, nan, nan, 4.0], Int.max_value() => none
  [nan, 2.0, nan, 4.0, nan], 1          => none
  [nan, nan, 3.0], 1                    => 0
  [1.0, nan, nan], 1                    => 1
  [1.0, -infinity, nan, nan], 1         => 1
  [nan, infinity], 1                    => 1
  [nan], 1                              => 0
  [], 0                                 => none
}
