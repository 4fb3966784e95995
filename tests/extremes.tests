// Requirements at the edge of what an F64 can do, which once got a filter that broke a rule.
import passband { Band, Family, Requirements, Response, BlockShape, design }
import ./cases { with_edges }
import ./model

// Its sum 1 + a1 + a2 rounded to 0, so that it refused every recording as an overflow.
test "a filter whose gain for a steady level is lost to rounding is refused" {
  wanted = Requirements {
    sample_rate: 147_474_089_836_648_060.0,
    keep: [
      Band.between(40.34086981409325, 44.823188682325835),
      Band.between(73_710_579_420_361_810.0, 73_710_586_791_419_760.0),
    ],
    reject: [Band.between(47.076989164149985, 55_981_597_145_971_890.0)],
    ripple_db: 77.5599792208733,
    reduction_db: 77.56903768143293,
    family: :chebyshev_2,
  }

  expect design(wanted) fails :beyond_precision
}

// Each passed its measurement, whose own rounding was larger than what it had to spare.
test "a resonance that's too sharp to measure is refused" {
  wanted = each(
    Requirements {
      sample_rate: 1.0,
      keep: [Band.between(0.4191866658682081, 0.41918666586977515)],
      reject: [Band.below(0.41918666586752057), Band.above(0.419186665873676)],
      ripple_db: 0.005688731635637008,
      reduction_db: 29.961747171721157,
      timing: :zero_delay,
    },
    Requirements {
      sample_rate: 1.0,
      keep: [Band.below(0.3439055818081997), Band.above(0.3439055818083415)],
      reject: [Band.between(0.34390558180830566, 0.3439055818083241)],
      ripple_db: 0.1611209218466329,
      reduction_db: 72.6003397468579,
      family: :chebyshev_2,
      timing: :zero_delay,
    },
  )

  expect design(wanted) fails :beyond_precision
}

test "a band that's a billionth of the sample rate wide is still within reach" {
  edges = [250.0, 250.000001, 250.000002, 250.000003]
  expect design(
    with_edges(each(BlockShape.band_pass, :band_stop), each(Family.all), edges)
  ) succeeds
}

test "with little to spare, the response holds the worst gains that a fine sweep finds" {
  loose = with_edges(:low_pass, each(Family.chebyshev_1, :chebyshev_2), [0.0, 0.0001, 0.0002, 0.0])
  spare = design(loose).response
  wanted = Requirements {
    ..loose,
    ripple_db: spare.ripple_db * 1.01,
    reduction_db: spare.reduction_db - 0.05,
  }

  filter = design(wanted)
  Response { ripple_db, reduction_db, points } = filter.response
  for i in 1..points.size { expect points[i - 1].hz < points[i].hz }

  kept = model.sweep(wanted.keep, 1000.0, 5000).map(hz => filter.gain_db(hz)) + [0.0]
  expect (kept.max() else 0.0) - (kept.min() else 0.0) <= ripple_db * 1.000001
  for hz in model.sweep([Band.between(0.0002, 0.002)], 1000.0, 5000) {
    expect filter.gain_db(hz) <= -reduction_db + 1e-6
  }
}
