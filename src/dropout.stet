// Bridges dropouts. A dropout is a whole run of NaN samples, which a logger wrote in place of those
// that were lost.

import ./requirements { DropoutLength }

// Returns the index of the first thing that can't be bridged: an infinity, a dropout that's too
// long, or one that's the whole recording.
pub fn find_fault(recording: [F64], max_dropout: DropoutLength) -> Int? {
  var start = 0
  for index, sample in recording {
    if sample.is_finite() {
      start = index + 1
    } else if not sample.is_nan() {
      return index
    } else if index - start >= max_dropout {
      return start
    }
  }

  if start == 0 and not recording.is_empty() { 0 } else { none }
}
