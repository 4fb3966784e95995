// Bridges dropouts. A dropout is a whole run of NaN samples, which a logger wrote in place of those
// that were lost.

import ./requirements { DropoutLength }

// Returns the index of the first thing that can't be bridged: an infinity, a dropout that's too
// long, or one that's the whole recording.
pub fn find_fault(recording: [F64], max_dropout: DropoutLength) -> Int? {
  var start = 0
  for index, sample in recording {
    if sample.is_finite() {
      start = index + 1
    } else if not sample.is_nan() {
      return index
    } else if index - start >= max_dropout {
      return start
    }
  }

  if start == 0 and not recording.is_empty() { 0 } else { none }
}

// Returns the recording with a guess in place of each NaN. That's only of use if it has no fault.
pub fn bridged(recording: [F64]) -> List<F64> {
  claim result.size == recording.size

  var samples = copy recording, start = 0
  for end in 0..recording.size + 1 {
    if end < recording.size and recording[end].is_nan() { continue }
    for index in start..end { samples[index] = guess(recording, start, end, index) }
    start = end + 1
  }

  samples
}

// Returns what stands in for one sample of the dropout `recording[start..end]`.
fn guess(recording: [F64], start: Int, end: Int, index: Int) -> F64 {
  if start == 0 { return recording[end] }
  if end == recording.size { return recording[start - 1] }
  on_line(recording[start - 1], recording[end], F64(index - start + 1) / F64(end - start + 1))
}

// Returns the point that's `part` of the way from one sample to another.
fn on_line(from: F64, to: F64, part: F64) -> F64 {
  // The first form keeps a level exactly, but its rise overflows between huge samples of each sign.
  rise = to - from
  if rise.is_finite() { from + rise * part } else { from * (1.0 - part) + to * part }
}

// The claims about refusals are written in terms of these definitions.

pub spec fn has_fault(recording: [F64], max_dropout: Int) -> Bool {
  any index in 0..recording.size { is_fault(recording, max_dropout, index) }
}

pub spec fn is_first_fault(recording: [F64], max_dropout: Int, index: Int) -> Bool {
  is_fault(recording, max_dropout, index)
    and every earlier in 0..index { not is_fault(recording, max_dropout, earlier) }
}

// Says that there's an infinity here, or the start of too many NaN, or of nothing but NaN.
spec fn is_fault(recording: [F64], max_dropout: Int, index: Int) -> Bool {
  0 <= index < recording.size
    and (recording[index].abs() == F64.infinity()
      or is_lost(recording, index, index + max_dropout + 1)
      or (index == 0 and is_lost(recording, 0, recording.size)))
}

// Says that `recording[start..end]` lies inside the recording, and is all NaN.
pub spec fn is_lost(recording: [F64], start: Int, end: Int) -> Bool {
  0 <= start and end <= recording.size and every index in start..end { recording[index].is_nan() }
}
