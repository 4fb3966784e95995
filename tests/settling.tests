import passband { Band, Filter, Requirements, design }
import ./model { allowance }

fn sway() -> Requirements {
  Requirements {
    sample_rate: 500.0,
    keep: [Band.below(5.0)],
    reject: [Band.above(20.0)],
    ripple_db: 0.1,
    reduction_db: 60.0,
    timing: :zero_delay,
  }
}

fn drift() -> Requirements {
  Requirements { ..sway(), keep: [Band.above(1.0)], reject: [Band.below(0.2)], reduction_db: 40.0 }
}

// Returns requirements, their order, and the least count that keeps the promise. The owner worked
// these out.
fn known_case() -> (Requirements, Int, Int) {
  hum = Requirements {
    ..sway(),
    keep: [Band.below(45.0), Band.above(55.0)],
    reject: [Band.between(49.0, 51.0)],
  }

  steep = Requirements {
    ..sway(),
    keep: [Band.below(45.0)],
    reject: [Band.above(50.0)],
    timing: :forward,
    max_order: 100,
  }

  each(
    (sway(), 5, 273),
    (Requirements { ..sway(), timing: :forward }, 7, 512),
    (drift(), 3, 2605),
    (hum, 4, 774),
    (Requirements { ..sway(), ripple_db: 0.0001, reduction_db: 20.0 }, 5, 223),
    (steep, 79, 1031),
    (Requirements { ..steep, family: :chebyshev_1 }, 20, 1724),
  )
}

// Cleans the worst long recording, and a stretch of it that has these many samples before and after
// its middle one. Returns how much the two differ there.
fn worst_difference(filter: Filter, weights: [F64], before: Int, after: Int) -> F64 {
  middle = weights.size / 2
  (first, last) = (middle - before, middle + after)
  long = model.worst_recording(weights, filter.requirements.timing, first, last)
  (filter.apply(long)[middle] - filter.apply(long[first..=last])[before]).abs()
}

// The known counts are for a cut at one end. With zero delay, a second cut nearby needs more.
test "the model's worst recordings need just the counts that are known" {
  (wanted, order, least) = known_case()
  filter = design(wanted)
  expect filter.order == order

  weights = model.weights(filter.sections, wanted.timing, 4 * least)
  expect worst_difference(filter, weights, least, 4 * least) <= allowance(wanted)
  expect worst_difference(filter, weights, least - 1, 4 * least) > allowance(wanted)
}
