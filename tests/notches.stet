// Rows of notches. This isn't a .tests file, so that the scripts can import it too.
import passband { Band, Requirements }

// Rejects within 1 Hz of the first multiples of 50 Hz, and keeps what's `gap` or more from them.
pub fn harmonics(count: Size, sample_rate: F64, gap: F64 = 5.0) -> Requirements {
  (keep, reject) = row(50.0, count, 1.0, gap)
  Requirements {
    sample_rate,
    keep,
    reject,
    ripple_db: 0.5,
    reduction_db: 40.0,
    timing: :zero_delay,
  }
}

// Rejects within `width` of each odd multiple of 25 Hz, right up to half the sample rate. With no
// notch missing from the row, their ringing cancels as completely as it can. The figures allow the
// most, so the least count is at its shortest.
pub fn comb(count: Size, width: F64, gap: F64 = 5.0) -> Requirements {
  (keep, reject) = row(25.0, count, width, gap)
  Requirements { sample_rate: 100.0 * F64(count), keep, reject, ripple_db: 6.0, reduction_db: 6.1 }
}

// Returns the bands to keep and to reject, for notches that are 50 Hz apart.
fn row(first_hz: F64, count: Size, width: F64, gap: F64) -> (List<Band>, List<Band>) {
  hums = List.filled_by(count, index => first_hz + 50.0 * F64(index))
  var keep = [Band.below(first_hz - gap)] + hums.map(hz => Band.between(hz + gap, hz + 50.0 - gap))
  keep[count].to = F64.infinity()
  (keep, hums.map(hz => Band.between(hz - width, hz + width)))
}
