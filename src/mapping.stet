// Works out a filter's shape from where its bands lie, and restates any shape as one problem: an
// analog low-pass "prototype" that keeps the frequencies up to 1, and rejects those from some
// higher number on. That number is the selectivity, and the nearer it is to 1, the harder the job.

import math { pi }
import ./requirements { Band, DesignError, Requirements, is_valid }

pub type Shape = low_pass | high_pass | band_pass | band_stop

// `center` and `width` are warped frequencies. A low-pass or high-pass has its center at 0, so its
// width is just the edge of its keep band.
pub data Mapping { shape: Shape, center: F64, width: F64, selectivity: F64 }

// Returns the analog frequency that the bilinear transform will move to `hz`.
fn warp(hz: F64, sample_rate: F64) -> F64 { (pi * (hz / sample_rate)).tan() }

fn unwarp(warped: F64, sample_rate: F64) -> F64 { warped.atan() / pi * sample_rate }

// The requirements must have passed their check.
pub fn Mapping.new(wanted: Requirements) -> Mapping fails DesignError {
  claim if fails { fails :too_many_transitions }
  claim if is_valid(wanted) { fails == alternates_too_often(wanted) }
  claim if is_valid(wanted) and succeeds { has_shape(wanted, result.shape) }

  rate = wanted.sample_rate
  keep = span(wanted.keep)
  reject = span(wanted.reject)
  if keep.to < reject.from {
    width = warp(keep.to, rate)
    selectivity = warp(reject.from, rate) / width
    return Mapping { shape: :low_pass, center: 0.0, width, selectivity }
  }

  if reject.to < keep.from {
    width = warp(keep.from, rate)
    selectivity = width / warp(reject.to, rate)
    return Mapping { shape: :high_pass, center: 0.0, width, selectivity }
  }

  if gap_around(keep, wanted.reject) is some(gap) {
    (center, inner, outer) = nested_widths(keep, gap, rate)
    return Mapping { shape: :band_pass, center, width: inner, selectivity: outer / inner }
  }

  gap = gap_around(reject, wanted.keep) else fail :too_many_transitions
  (center, inner, outer) = nested_widths(reject, gap, rate)
  Mapping { shape: :band_stop, center, width: outer, selectivity: outer / inner }
}

// Returns the one or two frequencies, in hertz, at which the filter does what the prototype does at
// `position`.
pub fn Mapping.frequencies(self, position: F64, sample_rate: F64) -> List<F64> {
  distance = match @shape {
    :low_pass | :band_pass => @width * position
    :high_pass | :band_stop => @width / position
  }

  match @shape {
    :low_pass | :high_pass => [unwarp(distance, sample_rate)]
    :band_pass | :band_stop => {
      above = (distance + distance.hypot(2.0 * @center)) / 2.0
      [unwarp(@center * @center / above, sample_rate), unwarp(above, sample_rate)]
    }
  }
}

// Returns the narrowest band that holds all of these.
fn span(bands: [Band]) -> Band {
  claim if are_ranges(bands) {
    every band in bands { result.from <= band.from and band.to <= result.to }
  }

  claim if are_ranges(bands) and not bands.is_empty() {
    (any band in bands { band.from == result.from }) and any band in bands { band.to == result.to }
  }

  var whole = Band { from: F64.infinity(), to: 0.0 }
  for band in bands {
    whole = Band { from: min(whole.from, band.from), to: max(whole.to, band.to) }
  }

  whole
}

// Returns the room that `others` leave around `inner`, or none if one of them reaches into it.
fn gap_around(inner: Band, others: [Band]) -> Band? {
  claim (result is not none)
    == every band in others { band.to < inner.from or inner.to < band.from }

  var gap = Band.above(0.0)
  for band in others {
    if band.to < inner.from {
      gap.from = max(gap.from, band.to)
    } else if inner.to < band.from {
      gap.to = min(gap.to, band.from)
    } else {
      return none
    }
  }

  gap
}

// A band filter is geometrically symmetric about its center. Returns that center, the width of
// `inner`, and the width of the widest symmetric band that fits in `outer`.
//
// Centering on the inner band gives the greatest ratio of the widths, and so the lowest order. For
// a band-stop, centering on the keep edges instead can cost several orders.
fn nested_widths(inner: Band, outer: Band, sample_rate: F64) -> (F64, F64, F64) {
  (low, high) = (warp(inner.from, sample_rate), warp(inner.to, sample_rate))
  (below, above) = (warp(outer.from, sample_rate), warp(outer.to, sample_rate))
  square = low * high
  (square.sqrt(), high - low, min(square / below - below, above - square / above))
}

// The claims about shapes are written in terms of these definitions.

pub spec fn has_shape(wanted: Requirements, shape: Shape) -> Bool {
  match shape {
    :low_pass => is_below(wanted.keep, wanted.reject)
    :high_pass => is_below(wanted.reject, wanted.keep)
    :band_pass => splits(wanted.keep, wanted.reject) and not splits(wanted.reject, wanted.keep)
    :band_stop => splits(wanted.reject, wanted.keep) and not splits(wanted.keep, wanted.reject)
  }
}

// Keep, reject, keep and reject, or the other way around.
pub spec fn alternates_too_often(wanted: Requirements) -> Bool {
  splits(wanted.keep, wanted.reject) and splits(wanted.reject, wanted.keep)
}

spec fn is_below(lower: [Band], upper: [Band]) -> Bool {
  every a in lower {
    every b in upper { a.to < b.from }
  }
}

// Says that one of `inner` has one of `outer` on each side of it.
spec fn splits(inner: [Band], outer: [Band]) -> Bool {
  any band in inner {
    (any below in outer { below.to < band.from }) and any above in outer { band.to < above.from }
  }
}

spec fn are_ranges(bands: [Band]) -> Bool {
  every band in bands { 0.0 <= band.from < band.to }
}
