// What a caller asks for, and the reasons why that can be refused.

// A range of frequencies in hertz, which includes both of its ends.
pub data Band { from: F64, to: F64 }

pub fn Band.between(from: F64, to: F64) -> Band { Band { from, to } }

pub fn Band.below(hz: F64) -> Band { Band { from: 0.0, to: hz } }

// The band ends at half the sample rate, whatever that turns out to be.
pub fn Band.above(hz: F64) -> Band { Band { from: hz, to: F64.infinity() } }

pub fn Band.has(self, hz: F64) -> Bool { @from <= hz and hz <= @to }

pub Band is Shown {
  fn text(self) -> Text {
    if @to == F64.infinity() { "{@from} Hz and up" } else { "{@from} to {@to} Hz" }
  }
}

// An F64 has about 16 digits, which is some 320 dB. Beyond this limit, a filter's response would
// promise a reduction that the rounding of the samples takes away again.
pub const greatest_reduction_db = 300.0

// Butterworth is smooth everywhere, and rings least. The Chebyshev filters need a lower order, and
// pay for it with a gain that ripples: type 1 in the keep bands, and type 2 in the reject bands.
// So at an even order, type 2 only reduces a steady level that the others would remove.
pub type Family = butterworth | chebyshev_1 | chebyshev_2

// A forward run only looks at the past, and so it delays the recording. Zero delay runs backward
// too, which cancels the delay, and filters everything twice.
pub table Timing | passes: F64 {
  forward        | 1.0
  zero_delay     | 2.0
}

// Rounding errors grow with the order, and this is as far as they've been measured.
pub const highest_order = 100

pub type Order = Int where 1 <= it <= highest_order

// A number of samples that were lost in a row.
pub type DropoutLength = Int where it >= 0

pub data Requirements {
  // Samples per second.
  sample_rate: F64,
  keep: List<Band>,
  reject: List<Band>,
  // The most that a kept frequency may change. 0.1 dB is about 1% of its amplitude.
  ripple_db: F64,
  // The least that a rejected frequency must lose. Each 20 dB divides its amplitude by ten.
  reduction_db: F64,
  family: Family = :butterworth,
  // The ripple and the reduction describe the cleaned recording, however many passes it takes.
  timing: Timing = :forward,
  // Requirements that need a higher order than this are refused.
  max_order: Order = 32,
  // The longest run of NaN samples to bridge. A recording with a longer one is refused.
  max_dropout: DropoutLength = 0,
}

pub type DesignError =
  | bad_sample_rate
  | bad_ripple
  | bad_reduction
  | nothing_to_keep
  | nothing_to_reject
  | bad_band(Band)
  | band_too_high(Band)
  | overlap(Overlap)
  | order_too_high(OrderTooHigh)
  | beyond_precision

pub data Overlap { keep: Band, reject: Band }

pub data OrderTooHigh {
  // The lowest limit that would do. It's none if that's too large for an Int, as when two edges are
  // all but equal.
  needed: Int?,
  max_order: Order,
  // With several blocks, this spans the group of reject bands that needs the most of the ripple.
  group: Band? = none,
}

pub DesignError is Shown {
  fn text(self) -> Text {
    match self {
      :bad_sample_rate => "sample_rate must be a finite number above 0"
      :bad_ripple => "ripple_db must be a finite number above 0"
      :bad_reduction => "reduction_db must be above ripple_db, and at most {greatest_reduction_db}"
      :nothing_to_keep => "there's no band to keep"
      :nothing_to_reject => "there's no band to reject"
      :bad_band(band) => "the band {band} must start at 0 Hz or more, and end above its start"
      :band_too_high(band) =>
        "the band {band} doesn't fit below half the sample rate, which is all that samples can hold"
      :overlap(bands) => "the keep band {bands.keep} overlaps the reject band {bands.reject}"
      :order_too_high(order) => {
        needed = if order.needed is some(n) { "order {n}" } else { "an unlimited order" }
        limit = if order.needed is some(n) and n <= highest_order {
          "is {order.max_order}"
        } else {
          "can't be over {highest_order}"
        }

        place = if order.group is some(group) {
          "around the reject group {group}"
        } else {
          "between the bands"
        }

        "the requirements need {needed}, but max_order {limit}: leave more room "
          + "{place}, or ask for more ripple or less reduction"
      }
      :beyond_precision =>
        "an F64 has too few digits for this filter: widen its narrowest band, move its edges away "
          + "from 0 Hz and half the sample rate, or ask for more ripple"
    }
  }
}

// Fails with the first mistake that it finds. The comparisons are written so that NaN fails them.
pub fn check(wanted: Requirements) fails DesignError {
  claim if succeeds { not has_conflict(wanted) }
  claim if has_sound_bands(wanted) and has_conflict(wanted) { fails :overlap(_) }
  claim if fails :overlap(named) { is_conflict(wanted, named) }
  claim succeeds == is_valid(wanted)
  claim if fails error { is_first_mistake(wanted, error) }

  if not (0.0 < wanted.sample_rate < F64.infinity()) { fail :bad_sample_rate }
  for band in wanted.keep { check_band(band, wanted.sample_rate) }
  for band in wanted.reject { check_band(band, wanted.sample_rate) }
  if find_overlap(wanted.keep, wanted.reject) is some(bands) { fail :overlap(bands) }
  if wanted.keep.is_empty() { fail :nothing_to_keep }
  if wanted.reject.is_empty() { fail :nothing_to_reject }
  if not (0.0 < wanted.ripple_db < F64.infinity()) { fail :bad_ripple }

  // If the two figures were swapped by mistake, a filter that did next to nothing would meet them.
  if not (wanted.ripple_db < wanted.reduction_db <= greatest_reduction_db) { fail :bad_reduction }
}

fn check_band(band: Band, sample_rate: F64) fails DesignError {
  if not (0.0 <= band.from < band.to) { fail :bad_band(band) }

  // A band that's too high usually means that the sample rate or the unit is wrong.
  highest = sample_rate / 2.0
  if band.from >= highest or highest < band.to < F64.infinity() { fail :band_too_high(band) }
}

// Bands that only touch overlap too, since no filter can both keep and reject their common end.
fn find_overlap(keep: [Band], reject: [Band]) -> Overlap? {
  claim if result is some(found) {
    keep.has(found.keep)
      and reject.has(found.reject)
      and found.keep.from <= found.reject.to
      and found.reject.from <= found.keep.to
  }

  claim if result is none {
    every kept in keep {
      every rejected in reject { not have_common_frequency(kept, rejected) }
    }
  }

  for kept in keep {
    for rejected in reject {
      if kept.from <= rejected.to and rejected.from <= kept.to {
        return Overlap { keep: kept, reject: rejected }
      }
    }
  }

  none
}

// The claims about refusals are written in terms of these definitions.

pub spec fn is_valid(wanted: Requirements) -> Bool {
  has_usable_bands(wanted)
    and is_positive(wanted.ripple_db)
    and wanted.ripple_db < wanted.reduction_db <= 300.0
}

// Says that the mistake is real, and that there's none of the kinds listed above it.
pub spec fn is_first_mistake(wanted: Requirements, error: DesignError) -> Bool {
  match error {
    :bad_sample_rate => not is_positive(wanted.sample_rate)
    :bad_band(band) => is_first_unsound(wanted, band) and not (0.0 <= band.from < band.to)
    :band_too_high(band) => is_first_unsound(wanted, band) and 0.0 <= band.from < band.to
    :overlap(named) => has_sound_bands(wanted) and is_conflict(wanted, named)
    :nothing_to_keep => has_sound_bands(wanted) and wanted.keep.is_empty()
    :nothing_to_reject =>
      has_sound_bands(wanted) and not wanted.keep.is_empty() and wanted.reject.is_empty()
    :bad_ripple => has_usable_bands(wanted) and not is_positive(wanted.ripple_db)
    :bad_reduction =>
      has_usable_bands(wanted) and is_positive(wanted.ripple_db) and not is_valid(wanted)
    :order_too_high(_) | :beyond_precision => false
  }
}

spec fn is_first_unsound(wanted: Requirements, named: Band) -> Bool {
  (bands, highest) = (wanted.keep + wanted.reject, wanted.sample_rate / 2.0)
  is_positive(wanted.sample_rate)
    and bands.first_where(band => not is_sound(band, highest)) is some(first)
    and identical(first, named)
}

spec fn has_usable_bands(wanted: Requirements) -> Bool {
  has_sound_bands(wanted)
    and not has_conflict(wanted)
    and not wanted.keep.is_empty()
    and not wanted.reject.is_empty()
}

spec fn is_positive(figure: F64) -> Bool { 0.0 < figure < F64.infinity() }

spec fn have_common_frequency(a: Band, b: Band) -> Bool {
  any hz: F64 { a.from <= hz <= a.to and b.from <= hz <= b.to }
}

pub spec fn has_conflict(wanted: Requirements) -> Bool {
  any kept in wanted.keep {
    any rejected in wanted.reject { have_common_frequency(kept, rejected) }
  }
}

pub spec fn is_conflict(wanted: Requirements, named: Overlap) -> Bool {
  wanted.keep.has(named.keep)
    and wanted.reject.has(named.reject)
    and have_common_frequency(named.keep, named.reject)
}

pub spec fn has_sound_bands(wanted: Requirements) -> Bool {
  is_positive(wanted.sample_rate)
    and (every band in wanted.keep { is_sound(band, wanted.sample_rate / 2.0) })
    and every band in wanted.reject { is_sound(band, wanted.sample_rate / 2.0) }
}

spec fn is_sound(band: Band, highest: F64) -> Bool {
  0.0 <= band.from < band.to
    and band.from < highest
    and (band.to <= highest or band.to == F64.infinity())
}
