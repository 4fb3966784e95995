// Bridges dropouts. A dropout is a whole run of NaN samples, which a logger wrote in place of those
// that were lost.

import ./requirements { DropoutLength }

// Returns the index of the first thing that can't be bridged: an infinity, a dropout that's too
// long, or one that's the whole recording.
pub fn find_fault(recording: [F64], max_dropout: DropoutLength) -> Int? {
  claim (result is not none) == has_fault(recording, max_dropout)
  claim if result is some(index) { is_first_fault(recording, max_dropout, index) }

  var start = 0
  for index, sample in recording {
    invariant is_lost(recording, start, index) and 0 <= index - start <= max_dropout
    invariant every earlier in 0..start { not is_fault(recording, max_dropout, earlier) }

    if sample.is_finite() {
      start = index + 1
    } else if not sample.is_nan() {
      return index
    } else if index - start >= max_dropout {
      return start
    }
  }

  if start == 0 and not recording.is_empty() { 0 } else { none }
}

// Returns the recording with a guess in place of each NaN. It's for one that has no fault.
pub fn bridged(recording: [F64]) -> List<F64> {
  proved require recording.is_empty() or recording.any(x => not x.is_nan())
  claim result.size == recording.size

  // What was really recorded is never changed.
  claim every index, sample in recording {
    if not sample.is_nan() { identical(result[index], sample) }
  }

  claim are_bridged_before(recording.size + 1, recording, result)

  var samples = copy recording, start = 0
  for end in 0..recording.size + 1 {
    invariant samples.size == recording.size and 0 <= start <= end
    invariant start == end or is_lost(recording, start, end)
    invariant start == 0 or start > recording.size or not recording[start - 1].is_nan()

    // A dropout is filled in only once its end has been found.
    invariant are_bridged_before(end, recording, samples)

    if end < recording.size and recording[end].is_nan() { continue }
    for index in start..end { samples[index] = guess(recording, start, end, index) }
    start = end + 1
  }

  samples
}

// Returns what stands in for one sample of the dropout `recording[start..end]`.
fn guess(recording: [F64], start: Int, end: Int, index: Int) -> F64 {
  require 0 <= start <= index < end <= recording.size, end - start < recording.size

  if start == 0 { return recording[end] }
  if end == recording.size { return recording[start - 1] }
  on_line(recording[start - 1], recording[end], F64(index - start + 1) / F64(end - start + 1))
}

// Returns the point that's `part` of the way from one sample to another.
fn on_line(from: F64, to: F64, part: F64) -> F64 {
  // The first form keeps a level exactly, but its rise overflows between huge samples of each sign.
  rise = to - from
  if rise.is_finite() { from + rise * part } else { from * (1.0 - part) + to * part }
}

// The claims are written in terms of these definitions.

pub spec fn has_fault(recording: [F64], max_dropout: Int) -> Bool {
  any index in 0..recording.size { is_fault(recording, max_dropout, index) }
}

pub spec fn is_first_fault(recording: [F64], max_dropout: Int, index: Int) -> Bool {
  is_fault(recording, max_dropout, index)
    and every earlier in 0..index { not is_fault(recording, max_dropout, earlier) }
}

// Says that there's an infinity here, or the start of too many NaN, or of nothing but NaN.
spec fn is_fault(recording: [F64], max_dropout: Int, index: Int) -> Bool {
  0 <= index < recording.size
    and (recording[index].abs() == F64.infinity()
      or is_lost(recording, index, index + max_dropout + 1)
      or (index == 0 and is_lost(recording, 0, recording.size)))
}

// Says that `recording[start..end]` lies inside the recording, and is all NaN.
pub spec fn is_lost(recording: [F64], start: Int, end: Int) -> Bool {
  0 <= start and end <= recording.size and every index in start..end { recording[index].is_nan() }
}

spec fn is_dropout(recording: [F64], start: Int, end: Int) -> Bool {
  start < end
    and is_lost(recording, start, end)
    and (start == 0 or not recording[start - 1].is_nan())
    and (end == recording.size or not recording[end].is_nan())
}

// Says that `samples` has a bridge for each dropout that ends before `limit`.
spec fn are_bridged_before(limit: Int, recording: [F64], samples: [F64]) -> Bool {
  every end in 0..limit {
    every start in 0..end {
      if is_dropout(recording, start, end) {
        every index in start..end { is_on_bridge(recording, samples, start - 1, index, end) }
      }
    }
  }
}

// The dropout's neighbors are at `before` and `after`, and one may be outside the recording.
spec fn is_on_bridge(
  recording: [F64],
  samples: [F64],
  before: Int,
  index: Int,
  after: Int,
) -> Bool {
  sample = samples.get(index) else return false
  match (recording.get(before), recording.get(after)) {
    (some(from), some(to)) =>
      identical(sample, on_line(from, to, F64(index - before) / F64(after - before)))
    (some(only), none) | (none, some(only)) => identical(sample, only)
    (none, none) => false
  }
}
