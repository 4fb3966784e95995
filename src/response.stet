// Measures what a filter's sections really do, from their rounded coefficients.

import math { pi }
import ./block { Plan }
import ./mapping { Mapping }
import ./requirements { Band, Order, Requirements }
import ./section { Section, pass_gain_db }

// The gain is minus infinity where nothing gets through.
pub data Point { hz: F64, gain_db: F64 }

pub data Response {
  // The spread of the gains in the keep bands, with 0 dB counted as one of them.
  ripple_db: F64,
  // The least loss in the reject bands.
  reduction_db: F64,
  // Every measurement, from 0 Hz up to half the sample rate. They crowd where the gain changes.
  points: List<Point>,
}

const even_steps = 256
const steps_per_order = 8
const transition_steps = 32

// Each step leaves a quarter as much of a peak hidden, so these take a hundredth below a millionth.
const climbing_steps = 8

// A measurement has rounding errors of its own, so it can't vouch for a ripple as fine as this.
const least_error_db = 1e-12

// Next to a resonance, a section's gain comes from a difference of near-equal numbers, and so its
// error grows with its sharpness. This allows about four roundings.
const error_db_per_sharpness = 8e-15

pub fn measure(sections: [Section], wanted: Requirements, plans: [Plan]) -> Response {
  claim are_gains_of(result.points, sections, wanted)
  claim covers_its_points(result, wanted)
  claim has_band_ends(result.points, wanted)

  grid = band_ends(wanted) + frequencies(wanted, plans)
  first = measure_at(sections, wanted, grid)

  // Several blocks move each other's peaks off the grid, by far more than rounding does.
  if plans.size == 1 and first.has_room(wanted) { return first }

  peaks = moved_peaks(sections, wanted, first.points).map(hz => point_at(sections, wanted, hz))
  summarize(merged(first.points, peaks), wanted)
}

// Returns the points in order, with one for each frequency.
fn merged(points: [Point], more: [Point]) -> List<Point> {
  claim every point in result {
    any given in points + more { identical(point, given) }
  }

  claim every point in points { has_point(result, point.hz) }

  var all = (copy points + copy more).sorted_by(point => point.hz)
  all.dedup_by(point => point.hz)
  all
}

fn measure_at(sections: [Section], wanted: Requirements, grid: [F64]) -> Response {
  claim are_gains_of(result.points, sections, wanted)
  claim covers_its_points(result, wanted)
  claim every hz in grid { has_point(result.points, hz) }

  summarize(in_order(grid).map(hz => point_at(sections, wanted, hz)), wanted)
}

fn in_order(grid: [F64]) -> List<F64> {
  claim every hz in grid { hz.is_nan() or result.has(hz) }

  var all = grid.sorted_by(hz => hz)
  all.dedup()
  all
}

fn point_at(sections: [Section], wanted: Requirements, hz: F64) -> Point {
  Point { hz, gain_db: total_gain_db(sections, wanted, hz) }
}

fn summarize(take points: List<Point>, wanted: Requirements) -> Response {
  claim identical(result.points, old points)
  claim covers_its_points(result, wanted)

  var lowest_kept = 0.0, highest_kept = 0.0, highest_rejected = -F64.infinity()
  for index, Point { hz, gain_db } in points {
    invariant not (lowest_kept > 0.0) and not (highest_kept < 0.0)
    invariant every point in points[..index] {
      if is_in(wanted.keep, point.hz) {
        (lowest_kept.is_nan() or lowest_kept <= point.gain_db)
          and (highest_kept.is_nan() or point.gain_db <= highest_kept)
      }
    }

    invariant every point in points[..index] {
      if is_in(wanted.reject, point.hz) {
        highest_rejected.is_nan() or point.gain_db <= highest_rejected
      }
    }

    if wanted.keep.any(band => band.has(hz)) {
      (lowest_kept, highest_kept) = (min(lowest_kept, gain_db), max(highest_kept, gain_db))
    }

    if wanted.reject.any(band => band.has(hz)) { highest_rejected = max(highest_rejected, gain_db) }
  }

  Response { ripple_db: highest_kept - lowest_kept, reduction_db: -highest_rejected, points }
}

// A peak between two points of the grid hides at most about 1% of the ripple, or 0.1 dB of the
// reduction. With more than that to spare, there's no need to look for one.
fn Response.has_room(self, wanted: Requirements) -> Bool {
  @ripple_db <= 0.95 * wanted.ripple_db and @reduction_db >= wanted.reduction_db + 0.25
}

// Rounding, and any other blocks, move each peak and trough from where the design put it. This
// returns the frequencies of those that aren't on the grid.
fn moved_peaks(sections: [Section], wanted: Requirements, grid: [Point]) -> List<F64> {
  var peaks = List<F64>()
  for index in 1..grid.size - 1 {
    (before, start, after) = (grid[index - 1], grid[index], grid[index + 1])
    (rise, fall) = (start.gain_db - before.gain_db, start.gain_db - after.gain_db)

    // A flat band's last digits go up and down too, and those aren't worth following.
    is_turn = rise * fall >= 0.0 and (rise + fall).abs() > wanted.ripple_db * 1e-7
    if not is_turn { continue }

    reach = max(start.hz - before.hz, after.hz - start.hz)
    peak = climb(sections, wanted, start, reach, rise + fall > 0.0)
    if peak.hz != start.hz { peaks.push(peak.hz) }
  }

  peaks
}

// Returns the highest or the lowest point that's within `reach` hertz of `start`.
fn climb(
  sections: [Section],
  wanted: Requirements,
  start: Point,
  reach: F64,
  is_upward: Bool,
) -> Point {
  var best = start, step = reach
  for _ in 0..climbing_steps {
    step /= 2.0
    for hz in [max(best.hz - step, 0.0), min(best.hz + step, wanted.sample_rate / 2.0)] {
      point = point_at(sections, wanted, hz)
      is_past = if is_upward { point.gain_db > best.gain_db } else { point.gain_db < best.gain_db }
      if is_past { best = point }
    }
  }

  best
}

// Returns the gain of all the passes together.
pub fn total_gain_db(sections: [Section], wanted: Requirements, hz: F64) -> F64 {
  wanted.timing.passes * pass_gain_db(sections, (hz % wanted.sample_rate) / wanted.sample_rate)
}

// The worst gain in a band is at one of its ends or at the peak of a ripple.
fn band_ends(wanted: Requirements) -> List<F64> {
  claim result.size == 2 * (wanted.keep + wanted.reject).size
  claim every index, band in wanted.keep + wanted.reject {
    identical(result[2 * index], band.from) and identical(result[2 * index + 1], top(band, wanted))
  }

  var ends = List<F64>()
  for band in wanted.keep + wanted.reject {
    ends.extend([band.from, min(band.to, wanted.sample_rate / 2.0)])
  }

  ends
}

// An even grid would miss the peaks, which crowd toward the edges, so this includes where the
// design put each of them.
fn frequencies(wanted: Requirements, plans: [Plan]) -> List<F64> {
  rate = wanted.sample_rate
  List.filled_by(even_steps + 1, step => rate / 2.0 * (F64(step) / F64(even_steps)))
    + plans.flat_map(plan => block_frequencies(plan.mapping, plan.order, rate))
}

fn block_frequencies(mapping: Mapping, order: Order, rate: F64) -> List<F64> {
  var all = List<F64>()

  // A Chebyshev polynomial's peaks and zeros are the sines of multiples of pi / (2 order).
  steps = order * steps_per_order
  for step in 0..=steps {
    position = (pi / 2.0 * F64(step) / F64(steps)).sin()
    all.append(mapping.frequencies(position, rate))
    all.append(mapping.frequencies(mapping.selectivity / position, rate))
  }

  for step in 1..transition_steps {
    position = mapping.selectivity.pow(F64(step) / F64(transition_steps))
    all.append(mapping.frequencies(position, rate))
  }

  all
}

// It allows a millionth of each figure, for requirements that leave nothing spare for rounding.
pub fn Response.meets(self, wanted: Requirements, sections: [Section]) -> Bool {
  claim if result { @ripple_db <= wanted.ripple_db * 1.000001 }
  claim if result { @reduction_db >= wanted.reduction_db * 0.999999 }

  sharpness = wanted.timing.passes * sections.sum(section => section.sharpness())
  error_db = max(least_error_db, error_db_per_sharpness * sharpness)
  @ripple_db + error_db <= wanted.ripple_db * 1.000001
    and @reduction_db - error_db >= wanted.reduction_db * 0.999999
}

// The claims about a response are written in terms of these definitions.

pub spec fn are_gains_of(points: [Point], sections: [Section], wanted: Requirements) -> Bool {
  every point in points { is_gain_of(point, sections, wanted) }
}

spec fn is_gain_of(point: Point, sections: [Section], wanted: Requirements) -> Bool {
  identical(point.gain_db, total_gain_db(sections, wanted, point.hz))
}

// No point is worse than the two figures say. A figure that's NaN says nothing.
pub spec fn covers_its_points(response: Response, wanted: Requirements) -> Bool {
  every point in response.points {
    (if is_in(wanted.keep, point.hz) and not response.ripple_db.is_nan() {
      point.gain_db.abs() <= response.ripple_db
    })
      and if is_in(wanted.reject, point.hz) and not response.reduction_db.is_nan() {
        -point.gain_db >= response.reduction_db
      }
  }
}

pub spec fn is_in(bands: [Band], hz: F64) -> Bool {
  any band in bands { band.from <= hz <= band.to }
}

pub spec fn top(band: Band, wanted: Requirements) -> F64 { min(band.to, wanted.sample_rate / 2.0) }

pub spec fn has_point(points: [Point], hz: F64) -> Bool {
  hz.is_nan() or any point in points { point.hz == hz }
}

pub spec fn has_band_ends(points: [Point], wanted: Requirements) -> Bool {
  every band in wanted.keep + wanted.reject {
    has_point(points, band.from) and has_point(points, top(band, wanted))
  }
}
