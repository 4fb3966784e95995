// Filters a recording forward and then backward, so that the two delays cancel.
//
// To give each pass a run-up, the recording is continued past its ends. It's turned half a circle
// about each end sample, again and again, which keeps both its level and its slope there.
// A recording that outlasts the run-up is padded, and any other is solved as a cycle.

import ./forward { run, step }
import ./running { Running }
import ./section { Section }

pub fn filtered(sections: [Section], recording: [F64]) -> List<F64> {
  claim result.size == recording.size

  if recording.is_empty() { return [] }

  if padding_length(sections).to_int(0, recording.size - 1) is some(padding) {
    with_padding(sections, recording, padding)
  } else {
    as_cycle(sections, recording)
  }
}

fn with_padding(sections: [Section], recording: [F64], padding: Size) -> List<F64> {
  require padding < recording.size
  claim result.size == recording.size

  size = recording.size + 2 * padding
  var samples = List.filled_by(size, index => continued(recording, index - padding))
  for _ in 0..2 {
    run(sections, edit samples)
    samples.reverse()
  }

  samples.truncate(padding + recording.size)
  samples.remove_range(0, padding)
  samples
}

// Returns a sample of the recording, or of the first turn past either end.
fn continued(recording: [F64], index: Int) -> F64 {
  require -recording.size < index < 2 * recording.size - 1

  last = recording.size - 1
  if index < 0 { return recording[0] + (recording[0] - recording[-index]) }
  if index > last {
    return recording[last] + (recording[last] - recording[2 * last - index])
  }

  recording[index]
}

// A filter can take billions of samples to settle. But the continued recording is a straight line,
// which the two passes only scale, plus a part that repeats. One cycle of that part can stand for
// an endless run-up, at several times the work for each sample.
fn as_cycle(sections: [Section], recording: [F64]) -> List<F64> {
  require recording.size > 0
  claim result.size == recording.size

  half_cycle = max(recording.size - 1, 1)
  var cycle = List.filled_by(2 * half_cycle, index => deviation(recording, index))
  for _ in 0..2 {
    for section in sections {
      var link = [Running(section)]
      for index, sample in cycle { _ = step(edit link, index, sample) }
      link[0].repeat_forever(half_cycle)
      for index, edit sample in cycle { sample = step(edit link, index, sample) }
    }

    cycle.reverse()
  }

  cycle.truncate(recording.size)

  gain = steady_gain(sections).powi(2)
  for index, edit sample in cycle { sample += gain * trend(recording, index) }
  cycle
}

// Returns a point on the straight line from the first sample to the last.
fn trend(recording: [F64], index: Int) -> F64 {
  require recording.size > 0

  last = recording.size - 1
  if last == 0 { return recording[0] }
  recording[0] + (recording[last] - recording[0]) * (F64(index) / F64(last))
}

// Returns how far the continued recording is above its trend.
fn deviation(recording: [F64], index: Int) -> F64 {
  last = recording.size - 1
  if last <= 0 { return 0.0 }
  at = index.floor_mod(2 * last)
  if at <= last { return recording[at] - trend(recording, at) }
  trend(recording, 2 * last - at) - recording[2 * last - at]
}

fn steady_gain(sections: [Section]) -> F64 {
  var gain = 1.0
  for section in sections { gain *= section.steady_gain() }
  gain
}

// Returns the number of samples in which the sections forget how they were started. That's 37 time
// constants for all of an F64's digits, and two samples for each section's own delays.
fn padding_length(sections: [Section]) -> F64 {
  var slowest = 0.0
  for section in sections { slowest = max(slowest, section.time_constant()) }
  37.0 * slowest + 2.0 * F64(sections.size)
}
