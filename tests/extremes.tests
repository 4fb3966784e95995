// Requirements at the edge of what an F64 can do, which once got a filter that broke a rule.
import passband { Band, Requirements, design }

// Its sum 1 + a1 + a2 rounded to 0, so that it refused every recording as an overflow.
test "a filter whose gain for a steady level is lost to rounding is refused" {
  wanted = Requirements {
    sample_rate: 147_474_089_836_648_060.0,
    keep: [
      Band.between(40.34086981409325, 44.823188682325835),
      Band.between(73_710_579_420_361_810.0, 73_710_586_791_419_760.0),
    ],
    reject: [Band.between(47.076989164149985, 55_981_597_145_971_890.0)],
    ripple_db: 77.5599792208733,
    reduction_db: 77.56903768143293,
    family: :chebyshev_2,
  }

  expect design(wanted) fails :beyond_precision
}
