// Measures what a chain of sections really does, from its rounded coefficients.

import math { pi }
import ./mapping { Mapping }
import ./requirements { Order, Requirements }
import ./section { Section, chain_gain_db }

// The gain is minus infinity where nothing gets through.
pub data Point { hz: F64, gain_db: F64 }

pub data Response {
  // The spread of the gains in the keep bands, with 0 dB counted as one of them.
  ripple_db: F64,
  // The least loss in the reject bands.
  reduction_db: F64,
  // Every measurement, from 0 Hz up to half the sample rate. They crowd where the gain changes.
  points: List<Point>,
}

const even_steps = 256
const steps_per_order = 8
const transition_steps = 32

// A measurement has rounding errors of its own, so it can't vouch for a ripple as fine as this.
const least_error_db = 1e-12

// Next to a resonance, a section's gain comes from a difference of near-equal numbers, and so its
// error grows with its sharpness. This allows about four roundings.
const error_db_per_sharpness = 8e-15

pub fn measure(
  sections: [Section],
  wanted: Requirements,
  mapping: Mapping,
  order: Order,
) -> Response {
  var points = List<Point>()
  var lowest_kept = 0.0, highest_kept = 0.0, highest_rejected = -F64.infinity()
  for hz in frequencies(wanted, mapping, order) {
    gain_db = total_gain_db(sections, wanted, hz)
    points.push(Point { hz, gain_db })
    if wanted.keep.any(band => band.has(hz)) {
      (lowest_kept, highest_kept) = (min(lowest_kept, gain_db), max(highest_kept, gain_db))
    }

    if wanted.reject.any(band => band.has(hz)) { highest_rejected = max(highest_rejected, gain_db) }
  }

  Response { ripple_db: highest_kept - lowest_kept, reduction_db: -highest_rejected, points }
}

// Returns the gain of all the passes together.
pub fn total_gain_db(sections: [Section], wanted: Requirements, hz: F64) -> F64 {
  wanted.timing.passes * chain_gain_db(sections, hz / wanted.sample_rate)
}

// The worst gain in a band is at one of its ends or at the peak of a ripple. An even grid would
// miss the peaks, which crowd toward the edges, so this includes where the design put each of them.
fn frequencies(wanted: Requirements, mapping: Mapping, order: Order) -> List<F64> {
  rate = wanted.sample_rate
  var all = List.filled_by(even_steps + 1, step => rate / 2.0 * (F64(step) / F64(even_steps)))
  for band in wanted.keep + wanted.reject { all.extend([band.from, min(band.to, rate / 2.0)]) }

  // A Chebyshev polynomial's peaks and zeros are the sines of multiples of pi / (2 order).
  steps = order * steps_per_order
  for step in 0..=steps {
    position = (pi / 2.0 * F64(step) / F64(steps)).sin()
    all.append(mapping.frequencies(position, rate))
    all.append(mapping.frequencies(mapping.selectivity / position, rate))
  }

  for step in 1..transition_steps {
    position = mapping.selectivity.pow(F64(step) / F64(transition_steps))
    all.append(mapping.frequencies(position, rate))
  }

  all.sort_by(hz => hz)
  all.dedup()
  all
}

// It allows a millionth of each figure, for requirements that leave nothing spare for rounding.
pub fn Response.meets(self, wanted: Requirements, sections: [Section]) -> Bool {
  claim if result { @ripple_db <= wanted.ripple_db * 1.000001 }
  claim if result { @reduction_db >= wanted.reduction_db * 0.999999 }

  sharpness = wanted.timing.passes * sections.sum(section => section.sharpness())
  error_db = max(least_error_db, error_db_per_sharpness * sharpness)
  @ripple_db + error_db <= wanted.ripple_db * 1.000001
    and @reduction_db - error_db >= wanted.reduction_db * 0.999999
}
