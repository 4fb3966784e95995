// Recordings that have lost some samples. settling.tests has what that does to the settled part.
import passband { DropoutLength, Filter, RecordingError, Requirements, Timing, clean, design }
import ./cases { drawn_evenly, ecg, sway }
import ./dropout_model { bridged_sample, is_fault }
import ./model { largest_difference }
import ./signals { hum, mixture, noise }

const nan = F64.nan()
const infinity = F64.infinity()

fn allowing(max_dropout: DropoutLength) -> Requirements { Requirements { ..sway(), max_dropout } }

test "a short dropout is bridged with either timing, in one call or two" {
  wanted = Requirements { ..allowing(each(3, Int.max_value())), timing: each(Timing.all) }
  recording = [1.0, 2.0, nan, nan, nan, 10.0, 7.0]
  expected = clean(wanted, [1.0, 2.0, 4.0, 6.0, 8.0, 10.0, 7.0]).samples
  expect clean(wanted, recording).samples == expected
  expect design(wanted).apply(recording) == expected
}

test "a dropout that's longer than I allowed is refused, and I allow none unless I say so" {
  recording = [1.0, 2.0, nan, nan, nan, 10.0, 7.0]
  expect clean(each(allowing(2), sway()), recording) fails RecordingError.not_finite(2)
  expect sway().max_dropout == 0
}

expect DropoutLength.of(-1) is none

test "the limit is on each dropout, and not on their total" {
  filter = design(allowing(1))
  expect filter.apply([0.0, nan, 4.0, nan, 0.0]) == filter.apply([0.0, 2.0, 4.0, 2.0, 0.0])
  expect filter.apply([0.0, nan, 4.0, nan, nan, 1.0]) fails :not_finite(3)
}

test "the earliest fault is named, and a short dropout beside an infinity isn't one" {
  filter = design(allowing(2))
  expect filter.apply([5.0, nan, infinity, 5.0]) fails :not_finite(2)
  expect filter.apply([5.0, nan, nan, nan, infinity, 5.0]) fails :not_finite(1)
  expect filter.apply([5.0, -infinity, nan, nan, nan, 5.0]) fails :not_finite(1)
}

test "a recording of only NaN is refused, and an empty one isn't" {
  expect clean(allowing(5), [nan, nan]) fails RecordingError.not_finite(0)
  expect clean(allowing(5), []).samples.is_empty()
}

test "three lost samples hardly dent a recording, and allowing them doesn't change the filter" {
  whole = mixture(9.81, [(2.0, 1.0), (50.0, 0.3)], 2000)
  var recording = copy whole
  for index in 700..=702 { recording[index] = nan }

  (cleaned, expected) = (clean(allowing(3), recording), clean(sway(), whole))
  expect largest_difference(cleaned.samples, expected.samples) <= 0.011
  expect cleaned.filter.order == 5
  expect cleaned.filter.sections == expected.filter.sections
  expect cleaned.filter.response == expected.filter.response
}

test "an ECG that loses one sample in a thousand is cleaned by its three blocks" {
  whole = mixture(1013.0, [(10.0, 1.0), (50.0, 1.0)], 100_000)
  var recording = copy whole
  for index in 502..recording.size by 1000 { recording[index] = nan }

  wanted = Requirements { ..ecg(), timing: :zero_delay }
  cleaned = clean(Requirements { ..wanted, max_dropout: 1 }, recording)
  expect cleaned.filter.blocks.size == 3 and cleaned.filter.poles() == 15
  expect largest_difference(cleaned.samples, clean(wanted, whole).samples) <= 0.09
}

test "regular dropouts turn rejected hum into a false level, all through the settled part" {
  filter = design(allowing(1))
  var recording = hum(5000)
  settled = filter.settled_part(recording.size)
  expect not settled.is_empty()
  expect filter.apply(recording)[settled.start..settled.end].all(x => x.abs() < 0.00001)

  for index in 5..recording.size by 10 { recording[index] = nan }
  expect filter.apply(recording)[settled.start..settled.end].all(x => x.is_near(0.0191, 0.0001))
}

test "allowing dropouts changes neither the filter nor a recording that has none" (
  seed: u64,
  max_dropout: DropoutLength,
) {
  wanted = each(drawn_evenly(seed).requirements(), ecg())
  plain = design(wanted) catch _ { return }
  bridging = design(Requirements { ..wanted, max_dropout })
  expect bridging.sections == plain.sections and bridging.response == plain.response
  expect bridging.apply(noise(seed, 100)) == plain.apply(noise(seed, 100))
}

fn expect_as_model(filter: Filter, recording: [F64]) {
  indexes = List.filled_by(recording.size, index => index)
  max_dropout = filter.requirements.max_dropout
  if indexes.find_where(index => is_fault(recording, max_dropout, index)) is some(first) {
    expect filter.apply(recording) fails passband.RecordingError.not_finite(first)
  } else {
    expected = filter.apply(indexes.map(index => bridged_sample(recording, index)))
    expect largest_difference(filter.apply(recording), expected) < 1e-9
  }
}

// A high-pass lets a wrong guess through at once, where a low-pass would smooth it away.
fn high_pass(timing: Timing, max_dropout: Size) -> Filter {
  design(Requirements { ..sway(), keep: sway().reject, reject: sway().keep, timing, max_dropout })
}

test "every recording of up to seven numbers, NaN and infinities matches the model" {
  filter = high_pass(each(Timing.all), each(0, 1, 2, 3, 7))
  for size in 0..=7 {
    for digits in 0..3.pow(size) {
      expect_as_model(filter, List.filled_by(size, index => {
        [F64(index * index + 1), F64.nan(), F64.infinity()][digits / 3.pow(index) % 3]
      }))
    }
  }
}

test "recordings with long dropouts are bridged or refused as the model says" (
  timing: Timing,
  max_dropout: u8,
  readings: List<(u8, i16)>,
  lost_at_end: u8,
) {
  recording = readings.flat_map(((lost, reading)) => List.filled(lost, F64.nan()) + [F64(reading)])
    + List.filled(lost_at_end, F64.nan())
  expect_as_model(high_pass(timing, max_dropout), recording)
  expect_as_model(high_pass(timing, 255), recording)
}
