// Runs recordings through a chain of sections.

import ./dropout { bridged, find_fault, has_fault, is_first_fault }
import ./requirements { DropoutLength, Timing }
import ./running { Running }
import ./section { Section }

pub type RecordingError = not_finite(Int) | overflow

pub RecordingError is Shown {
  fn text(self) -> Text {
    match self {
      :not_finite(index) => "the sample at index {index} isn't a finite number"
      :overflow => "the samples are so large that filtering them overflows an F64"
    }
  }
}

// How many samples go by between looks for a section that has faded out.
const fade_interval = 64

// Returns the cleaned recording, or refuses it.
pub fn apply(
  sections: [Section],
  timing: Timing,
  max_dropout: DropoutLength,
  recording: [F64],
) -> List<F64> fails RecordingError {
  claim if succeeds { result.size == recording.size and is_all_finite(result) }
  claim if succeeds {
    identical(result, filtered(sections, timing, bridged(recording)))
  }

  claim (fails :not_finite(_)) == has_fault(recording, max_dropout)
  claim if fails :not_finite(index) { is_first_fault(recording, max_dropout, index) }
  claim if fails :overflow {
    not is_all_finite(filtered(sections, timing, bridged(recording)))
  }

  // One sample that isn't finite would spoil every sample after it. Most recordings have none, and
  // needn't be copied for bridging.
  samples = if recording.all(x => x.is_finite()) {
    filtered(sections, timing, recording)
  } else {
    if find_fault(recording, max_dropout) is some(index) { fail :not_finite(index) }
    filtered(sections, timing, bridged(recording))
  }

  if samples.any(x => not x.is_finite()) { fail :overflow }
  samples
}

// Does the arithmetic, whatever the samples are.
pub fn filtered(sections: [Section], timing: Timing, recording: [F64]) -> List<F64> {
  claim result.size == recording.size

  match timing {
    :forward => forward(sections, recording)
    :zero_delay => forward_and_backward(sections, recording)
  }
}

fn forward(sections: [Section], recording: [F64]) -> List<F64> {
  claim result.size == recording.size

  var samples = copy recording
  run(sections, edit samples)
  samples
}

// To give each pass a run-up, the recording is continued past its ends. It's turned half a circle
// about each end sample, again and again, which keeps both its level and its slope there.
fn forward_and_backward(sections: [Section], recording: [F64]) -> List<F64> {
  claim result.size == recording.size

  if recording.is_empty() { return [] }

  if settling_time(sections).to_int(0, recording.size - 1) is some(padding) {
    with_padding(sections, recording, padding)
  } else {
    as_cycle(sections, recording)
  }
}

fn with_padding(sections: [Section], recording: [F64], padding: Size) -> List<F64> {
  require padding < recording.size
  claim result.size == recording.size

  size = recording.size + 2 * padding
  var samples = List.filled_by(size, index => continued(recording, index - padding))
  for _ in 0..2 {
    run(sections, edit samples)
    samples.reverse()
  }

  samples.truncate(padding + recording.size)
  samples.remove_range(0, padding)
  samples
}

// Returns a sample of the recording, or of the first turn past either end.
fn continued(recording: [F64], index: Int) -> F64 {
  require -recording.size < index < 2 * recording.size - 1

  last = recording.size - 1
  if index < 0 { return recording[0] + (recording[0] - recording[-index]) }
  if index > last {
    return recording[last] + (recording[last] - recording[2 * last - index])
  }

  recording[index]
}

// A filter can take billions of samples to settle. But the continued recording is a straight line,
// which the two passes only scale, plus a part that repeats. One cycle of that part can stand for
// an endless run-up, at several times the work for each sample.
fn as_cycle(sections: [Section], recording: [F64]) -> List<F64> {
  require recording.size > 0
  claim result.size == recording.size

  half_cycle = max(recording.size - 1, 1)
  var cycle = List.filled_by(2 * half_cycle, index => deviation(recording, index))
  for _ in 0..2 {
    for section in sections {
      var link = [Running(section)]
      for index, sample in cycle { _ = step(edit link, index, sample) }
      link[0].repeat_forever(half_cycle)
      for index, edit sample in cycle { sample = step(edit link, index, sample) }
    }

    cycle.reverse()
  }

  cycle.truncate(recording.size)

  gain = steady_gain(sections).powi(2)
  for index, edit sample in cycle { sample += gain * trend(recording, index) }
  cycle
}

// Returns a point on the straight line from the first sample to the last.
fn trend(recording: [F64], index: Int) -> F64 {
  require recording.size > 0

  last = recording.size - 1
  if last == 0 { return recording[0] }
  recording[0] + (recording[last] - recording[0]) * (F64(index) / F64(last))
}

// Returns how far the continued recording is above its trend.
fn deviation(recording: [F64], index: Int) -> F64 {
  last = recording.size - 1
  if last <= 0 { return 0.0 }
  at = index.floor_mod(2 * last)
  if at <= last { return recording[at] - trend(recording, at) }
  trend(recording, 2 * last - at) - recording[2 * last - at]
}

fn steady_gain(sections: [Section]) -> F64 {
  var gain = 1.0
  for section in sections { gain *= section.steady_gain() }
  gain
}

// Returns the number of samples in which the chain forgets how it was started. That's 37 time
// constants for all of an F64's digits, and two samples for each section's own delays.
fn settling_time(sections: [Section]) -> F64 {
  var slowest = 0.0
  for section in sections { slowest = max(slowest, section.time_constant()) }
  37.0 * slowest + 2.0 * F64(sections.size)
}

// Filters the samples in place, as if the first had always been there. Starting from silence would
// make a sensor's offset ring like a step.
fn run(sections: [Section], edit samples: [F64]) {
  var level = samples.first() else return
  var chain = List<Running>()
  for section in sections {
    chain.push(Running.settled_on(section, level))
    level *= section.steady_gain()
  }

  for index, edit sample in samples { sample = step(edit chain, index, sample) }
}

fn step(edit chain: [Running], index: Size, sample: F64) -> F64 {
  var value = sample
  for edit link in chain { value = link.step(value) }
  if index % fade_interval == 0 {
    for edit link in chain { link.stop_if_faded() }
  }

  value
}

// The claims about refusals are written in terms of these definitions.

pub spec fn is_all_finite(samples: [F64]) -> Bool {
  every x in samples { x.is_finite() }
}

pub spec fn is_first_bad(samples: [F64], index: Int) -> Bool {
  0 <= index < samples.size and not samples[index].is_finite() and is_all_finite(samples[..index])
}
