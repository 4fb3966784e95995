// Compares bridging with a plain model, which looks outward from each sample in turn.
import passband { Filter, Requirements, Timing, design }
import ./cases { sway }
import ./model { largest_difference }

// Returns the indexes of the nearest samples on each side that aren't NaN.
fn neighbors(recording: [F64], index: Int) -> (Int?, Int?) {
  before = recording[..index].find_last_where(x => not x.is_nan())
  after = recording[index..].find_where(x => not x.is_nan()).map(offset => index + offset)
  (before, after)
}

fn is_fault(recording: [F64], max_dropout: Int, index: Int) -> Bool {
  if not recording[index].is_nan() { return not recording[index].is_finite() }
  (before, after) = neighbors(recording, index)
  length = (after else recording.size) - (before else -1) - 1
  length > max_dropout or length == recording.size
}

fn bridged_sample(recording: [F64], index: Int) -> F64 {
  if not recording[index].is_nan() { return recording[index] }
  match neighbors(recording, index) {
    (some(a), some(b)) =>
      (recording[a] * F64(b - index) + recording[b] * F64(index - a)) / F64(b - a)
    (some(only), none) | (none, some(only)) => recording[only]
    (none, none) => panic("a recording of only NaN is refused")
  }
}

fn expect_as_model(filter: Filter, recording: [F64]) {
  indexes = List.filled_by(recording.size, index => index)
  max_dropout = filter.requirements.max_dropout
  if indexes.find_where(index => is_fault(recording, max_dropout, index)) is some(first) {
    expect filter.apply(recording) fails passband.RecordingError.not_finite(first)
  } else {
    expected = filter.apply(indexes.map(index => bridged_sample(recording, index)))
    expect largest_difference(filter.apply(recording), expected) < 1e-9
  }
}

// A high-pass lets a wrong guess through at once, where a low-pass would smooth it away.
fn high_pass(timing: Timing, max_dropout: Size) -> Filter {
  design(Requirements { ..sway(), keep: sway().reject, reject: sway().keep, timing, max_dropout })
}

test "every recording of up to seven numbers, NaN and infinities matches the model" {
  filter = high_pass(each(Timing.all), each(0, 1, 2, 3, 7))
  for size in 0..=7 {
    for digits in 0..3.pow(size) {
      expect_as_model(filter, List.filled_by(size, index => {
        [F64(index * index + 1), F64.nan(), F64.infinity()][digits / 3.pow(index) % 3]
      }))
    }
  }
}

test "so do recordings with longer dropouts" (
  timing: Timing,
  max_dropout: u8,
  readings: List<(u8, i16)>,
  lost_at_end: u8,
) {
  recording = readings.flat_map(((lost, reading)) => List.filled(lost, F64.nan()) + [F64(reading)])
    + List.filled(lost_at_end, F64.nan())
  expect_as_model(high_pass(timing, max_dropout), recording)
  expect_as_model(high_pass(timing, 255), recording)
}
