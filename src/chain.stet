// Runs recordings through a chain of sections.

import ./section { Section }

pub type RecordingError = not_finite(Int) | overflow

pub RecordingError is Shown {
  fn text(self) -> Text {
    match self {
      :not_finite(index) => "the sample at index {index} isn't a finite number"
      :overflow => "the samples are so large that filtering them overflows an F64"
    }
  }
}

// How many samples go by between looks for a section that has faded out.
const fade_interval = 64

// A filter can take billions of samples to settle. So that it can't fill the memory, the padding at
// each end is at most this long, or as long as the recording.
const padding_allowance = 1_000_000

pub fn forward(sections: [Section], recording: [F64]) -> List<F64> fails RecordingError {
  claim if succeeds { result.size == recording.size }

  check_input(recording)
  var samples = copy recording
  run(sections, edit samples)
  check_output(samples)
  samples
}

// Each pass needs a run-up, so the recording is first continued past both ends.
pub fn forward_and_backward(sections: [Section], recording: [F64]) -> List<F64>
    fails RecordingError {
  claim if succeeds { result.size == recording.size }

  check_input(recording)
  if recording.is_empty() { return [] }

  padding = settling_time(sections).to_int_clamped(0, max(recording.size, padding_allowance))
  var samples = List.filled_by(padding, i => continued(recording, i - padding))
  samples.extend(recording)
  for i in 0..padding { samples.push(continued(recording, recording.size + i)) }

  for _ in 0..2 {
    run(sections, edit samples)
    samples.reverse()
  }

  samples.truncate(padding + recording.size)
  samples.remove_range(0, padding)
  check_output(samples)
  samples
}

// Returns the sample at any index, in a recording that's turned half a circle about each of its end
// samples, again and again. That keeps both its level and its slope at each end.
fn continued(recording: [F64], index: Int) -> F64 {
  require recording.size > 0

  last = recording.size - 1
  if last == 0 { return recording[0] }
  (turns, at) = (index.floor_div(2 * last), index.floor_mod(2 * last))
  sample = if at <= last { recording[at] } else { 2.0 * recording[last] - recording[2 * last - at] }
  sample + F64(turns) * 2.0 * (recording[last] - recording[0])
}

// Returns the number of samples in which the chain forgets how it was started. That's about 14 time
// constants for a millionth, and two samples for each section's own delays.
fn settling_time(sections: [Section]) -> F64 {
  var slowest = 0.0
  for section in sections { slowest = max(slowest, section.time_constant()) }
  14.0 * slowest + 2.0 * F64(sections.size)
}

// One such sample would spoil every sample after it.
fn check_input(recording: [F64]) fails RecordingError {
  if recording.find_where(x => not x.is_finite()) is some(index) { fail :not_finite(index) }
}

fn check_output(samples: [F64]) fails RecordingError {
  if samples.any(x => not x.is_finite()) { fail :overflow }
}

// A section, and the two sums that it carries to later samples in the transposed direct form II.
type Running { section: Section, next: F64 = 0.0, after_next: F64 = 0.0 }

// Filters the samples in place, as if the first had always been there. Starting from silence would
// make a sensor's offset ring like a step. So the chain only sees the changes from that level.
fn run(sections: [Section], edit samples: [F64]) {
  level = samples.first() else return
  var settled = level
  for section in sections { settled *= section.steady_gain() }

  var chain = sections.map(section => Running { section })
  for index, edit sample in samples {
    var value = sample - level
    for edit link in chain { value = link.step(value) }
    sample = value + settled
    if index % fade_interval == 0 {
      for edit link in chain { link.stop_if_faded() }
    }
  }
}

fn Running.step(edit self, input: F64) -> F64 {
  output = @section.b0 * input + @next
  @next = @section.b1 * input + @after_next - @section.a1 * output
  @after_next = @section.b2 * input - @section.a2 * output
  output
}

// In silence, rounding can keep the sums subnormal forever, and processors are very slow on those.
fn Running.stop_if_faded(edit self) {
  if @next.abs() < F64.smallest_normal() and @after_next.abs() < F64.smallest_normal() {
    (@next, @after_next) = (0.0, 0.0)
  }
}
