// Checks the settling counts of chains of 1,000 blocks, in the arrangement whose ringing cancels
// most. It takes about ten minutes, if it's optimized: `stet build slow/thousand_blocks.stet`.
import passband { Family, Filter, Requirements, Timing }
import ../tests/notches { comb }

// A tenth of what 6.1 dB of reduction leaves.
const allowance = F64(10).pow(-6.1 / 20.0) / 10.0

// Returns the least count that's enough for one cut, from the response to a knock. Each sample
// beyond the cut loses its weight to the guess: the end sample going forward, and with zero delay,
// twice that less the sample's mirror image.
fn least_count(filter: Filter) -> Int {
  // Zero delay is several times as slow on a recording that doesn't outlast its ringing.
  reach = 4 * filter.settling_count
  knock = List.filled_by(2 * reach + 1, n => if n == reach { 1.0 } else { 0.0 })
  weights = filter.apply(knock)[reach..]
  var magnitudes = 0.0, total = 0.0
  for distance, weight in reverse weights {
    (magnitudes, total) = (magnitudes + weight.abs(), total + weight)
    if filter.requirements.timing.passes * (magnitudes + total.abs()) > allowance {
      return distance
    }
  }

  0
}

fn main() -> u8 {
  var code: u8 = 0
  for timing in Timing.all {
    // The last has blocks of order 1.
    for (width, gap, family) in [
      (1.0, 5.0, Family.chebyshev_1),
      (1.0, 5.0, :chebyshev_2),
      (1.0, 2.5, :butterworth),
      (0.3, 20.0, :butterworth),
    ] {
      filter = passband.design(Requirements { ..comb(1000, width, gap), family, timing })
      (count, least) = (filter.settling_count, least_count(filter))
      Console.print("{timing}, {family} of order {filter.order}: {count}, where {least} would do")
      if not (least <= count <= 3 * least) { code = 1 }
    }
  }

  code
}
