// A slow and plain answer for dropouts, which looks outward from each sample in turn. Nothing here
// calls the package.

// Returns the indexes of the nearest samples on each side that aren't NaN.
fn neighbors(recording: [F64], index: Int) -> (Int?, Int?) {
  before = recording[..index].find_last_where(x => not x.is_nan())
  after = recording[index..].find_where(x => not x.is_nan()).map(offset => index + offset)
  (before, after)
}

pub fn is_fault(recording: [F64], max_dropout: Int, index: Int) -> Bool {
  if not recording[index].is_nan() { return not recording[index].is_finite() }
  (before, after) = neighbors(recording, index)
  length = (after else recording.size) - (before else -1) - 1
  length > max_dropout or length == recording.size
}

pub fn bridged_sample(recording: [F64], index: Int) -> F64 {
  if not recording[index].is_nan() { return recording[index] }
  match neighbors(recording, index) {
    (some(a), some(b)) =>
      (recording[a] * F64(b - index) + recording[b] * F64(index - a)) / F64(b - a)
    (some(only), none) | (none, some(only)) => recording[only]
    (none, none) => panic("a recording of only NaN is refused")
  }
}
