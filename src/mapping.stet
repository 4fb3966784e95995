// Works out which shapes fit a filter's bands, and restates any shape as one problem: an analog
// low-pass "prototype" that keeps the frequencies up to 1, and rejects those from some higher
// number on. That number is the selectivity, and the nearer it is to 1, the harder the job.

import math { pi }
import ./requirements { Band, Requirements, is_valid }

pub table BlockShape | poles_per_order: Int {
  low_pass           | 1
  high_pass          | 1
  band_pass          | 2
  band_stop          | 2
}

// `center` and `width` are warped frequencies. A low-pass or high-pass has its center at 0, so its
// width is just the edge of its keep band.
pub data Mapping { shape: BlockShape, center: F64, width: F64, selectivity: F64 }

// Returns the analog frequency that the bilinear transform will move to `hz`.
fn warp(hz: F64, sample_rate: F64) -> F64 { (pi * (hz / sample_rate)).tan() }

fn unwarp(warped: F64, sample_rate: F64) -> F64 { warped.atan() / pi * sample_rate }

// Returns a mapping for each shape that fits. Nothing is asked of a frequency that's in no band, so
// a band filter can often do the job of a low-pass or a high-pass.
pub fn choices(wanted: Requirements) -> List<Mapping> {
  claim every mapping in result {
    Mapping.of(wanted, mapping.shape) is some(it) and identical(it, mapping)
  }

  claim every shape: BlockShape {
    if Mapping.of(wanted, shape) is some(it) {
      any mapping in result { identical(it, mapping) }
    }
  }

  claim if is_valid(wanted) { result.is_empty() == alternates_too_often(wanted) }
  claim if is_valid(wanted) {
    every mapping in result { has_shape(wanted, mapping.shape) }
  }

  claim if is_valid(wanted) {
    every shape: BlockShape {
      if has_shape(wanted, shape) {
        any mapping in result { mapping.shape == shape }
      }
    }
  }

  proof some_shape_fits(wanted)
  BlockShape.all.filter_map(shape => Mapping.of(wanted, shape))
}

// Returns none if the shape doesn't fit. The requirements must have passed their check.
pub fn Mapping.of(wanted: Requirements, shape: BlockShape) -> Mapping? {
  claim if result is some(mapping) { mapping.shape == shape }
  claim if is_valid(wanted) { (result is not none) == has_shape(wanted, shape) }

  rate = wanted.sample_rate
  keep = span(wanted.keep)
  reject = span(wanted.reject)
  match shape {
    :low_pass => {
      if not (keep.to < reject.from) { return none }
      width = warp(keep.to, rate)
      Mapping { shape, center: 0.0, width, selectivity: warp(reject.from, rate) / width }
    }
    :high_pass => {
      if not (reject.to < keep.from) { return none }
      width = warp(keep.from, rate)
      Mapping { shape, center: 0.0, width, selectivity: width / warp(reject.to, rate) }
    }
    :band_pass => {
      (center, inner, outer) = nested_widths(keep, try gap_around(keep, wanted.reject, rate), rate)
      Mapping { shape, center, width: inner, selectivity: outer / inner }
    }
    :band_stop => {
      (center, inner, outer) =
        nested_widths(reject, try gap_around(reject, wanted.keep, rate), rate)
      Mapping { shape, center, width: outer, selectivity: outer / inner }
    }
  }
}

// Returns the one or two frequencies, in hertz, at which the filter does what the prototype does at
// `position`.
pub fn Mapping.frequencies(self, position: F64, sample_rate: F64) -> List<F64> {
  distance = match @shape {
    :low_pass | :band_pass => @width * position
    :high_pass | :band_stop => @width / position
  }

  match @shape {
    :low_pass | :high_pass => [unwarp(distance, sample_rate)]
    :band_pass | :band_stop => {
      above = (distance + distance.hypot(2.0 * @center)) / 2.0
      [unwarp(@center * @center / above, sample_rate), unwarp(above, sample_rate)]
    }
  }
}

// Returns the narrowest band that holds all of these.
fn span(bands: [Band]) -> Band {
  claim if are_ranges(bands) {
    every band in bands { result.from <= band.from and band.to <= result.to }
  }

  claim if are_ranges(bands) and not bands.is_empty() {
    (any band in bands { band.from == result.from }) and any band in bands { band.to == result.to }
  }

  var whole = Band { from: F64.infinity(), to: 0.0 }
  for band in bands {
    whole = Band { from: min(whole.from, band.from), to: max(whole.to, band.to) }
  }

  whole
}

// Returns the room that `others` leave around `inner`, or none if there isn't some on each side.
fn gap_around(inner: Band, others: [Band], sample_rate: F64) -> Band? {
  claim (result is not none)
    == (is_inside(inner, sample_rate)
      and every band in others { band.to < inner.from or inner.to < band.from })

  var gap = Band.below(sample_rate / 2.0)
  if not (gap.from < inner.from and inner.to < gap.to) { return none }

  for band in others {
    if band.to < inner.from {
      gap.from = max(gap.from, band.to)
    } else if inner.to < band.from {
      gap.to = min(gap.to, band.from)
    } else {
      return none
    }
  }

  gap
}

// A band filter is geometrically symmetric about its center. Returns that center, the width of
// `inner`, and the width of the widest symmetric band that fits in `outer`.
//
// Centering on the inner band gives the greatest ratio of the widths, and so the lowest order. For
// a band-stop, centering on the keep edges instead can cost several orders.
fn nested_widths(inner: Band, outer: Band, sample_rate: F64) -> (F64, F64, F64) {
  (low, high) = (warp(inner.from, sample_rate), warp(inner.to, sample_rate))
  (below, above) = (warp(outer.from, sample_rate), warp(outer.to, sample_rate))
  square = low * high
  (square.sqrt(), high - low, min(square / below - below, above - square / above))
}

// The claims about shapes are written in terms of these definitions.

pub spec fn has_shape(wanted: Requirements, shape: BlockShape) -> Bool {
  match shape {
    :low_pass => is_below(wanted.keep, wanted.reject)
    :high_pass => is_below(wanted.reject, wanted.keep)
    :band_pass => can_surround(wanted.keep, wanted.reject, wanted.sample_rate)
    :band_stop => can_surround(wanted.reject, wanted.keep, wanted.sample_rate)
  }
}

spec fn can_surround(inner: [Band], others: [Band], sample_rate: F64) -> Bool {
  not splits(others, inner) and every band in inner { is_inside(band, sample_rate) }
}

spec fn is_inside(band: Band, sample_rate: F64) -> Bool {
  0.0 < band.from and band.to < sample_rate / 2.0
}

// Keep, reject, keep and reject, or the other way around.
pub spec fn alternates_too_often(wanted: Requirements) -> Bool {
  splits(wanted.keep, wanted.reject) and splits(wanted.reject, wanted.keep)
}

spec fn is_below(lower: [Band], upper: [Band]) -> Bool {
  every a in lower {
    every b in upper { a.to < b.from }
  }
}

// Says that one of `inner` has one of `outer` on each side of it.
spec fn splits(inner: [Band], outer: [Band]) -> Bool {
  any band in inner {
    (any below in outer { below.to < band.from }) and any above in outer { band.to < above.from }
  }
}

spec fn are_ranges(bands: [Band]) -> Bool {
  every band in bands { 0.0 <= band.from < band.to }
}

proof fn some_shape_fits(wanted: Requirements) {
  claim if is_valid(wanted) and not alternates_too_often(wanted) {
    has_shape(wanted, :low_pass)
      or has_shape(wanted, :high_pass)
      or has_shape(wanted, :band_pass)
      or has_shape(wanted, :band_stop)
  }

  if is_valid(wanted) {
    (keep, reject) = (wanted.keep, wanted.reject)
    prove every a in keep {
      every b in reject { a.to < b.from or b.to < a.from }
    }

    prove if splits(keep, reject) and not splits(reject, keep) { has_shape(wanted, :band_pass) }
    prove if splits(reject, keep) and not splits(keep, reject) { has_shape(wanted, :band_stop) }
  }
}
