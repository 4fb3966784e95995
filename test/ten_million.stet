// Bridges ten million samples, with as many dropouts as will fit, and then with one that's nearly
// all of them. Work that grew with the square of either would never finish.
import passband { Band, Requirements }

const size = 10_000_001

fn main() -> u8 {
  filter = passband.design(Requirements {
    sample_rate: 500.0,
    keep: [Band.below(5.0)],
    reject: [Band.above(20.0)],
    ripple_db: 0.1,
    reduction_db: 60.0,
    max_dropout: size - 2,
  })

  // Every bridge of a ramp lies on the ramp.
  expected = filter.apply(List.filled_by(size, n => F64(n)))
  for period in [2, size - 1] {
    cleaned =
      filter.apply(List.filled_by(size, n => if n % period == 0 { F64(n) } else { F64.nan() }))
    for index, sample in cleaned {
      if not sample.is_near(expected[index], 1e-6) {
        Log.line("with one real sample in {period}, sample {index} is off the ramp")
        return 1
      }
    }
  }

  0
}
