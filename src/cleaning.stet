// Cleans a recording with either timing, or says why it's refused.

import ./dropout { bridged, find_fault, has_fault, is_first_fault }
import ./forward
import ./requirements { DropoutLength, Timing }
import ./section { Section }
import ./zero_delay

pub type RecordingError = not_finite(Int) | overflow

pub RecordingError is Shown {
  fn text(self) -> Text {
    match self {
      :not_finite(index) => "the sample at index {index} isn't a finite number"
      :overflow => "the samples are so large that filtering them overflows an F64"
    }
  }
}

// Returns the cleaned recording, or refuses it.
pub fn apply(
  sections: [Section],
  timing: Timing,
  max_dropout: DropoutLength,
  recording: [F64],
) -> List<F64> fails RecordingError {
  claim if succeeds { result.size == recording.size and is_all_finite(result) }
  claim if succeeds {
    identical(result, filtered(sections, timing, bridged(recording)))
  }

  claim (fails :not_finite(_)) == has_fault(recording, max_dropout)
  claim if fails :not_finite(index) { is_first_fault(recording, max_dropout, index) }
  claim if fails :overflow {
    not is_all_finite(filtered(sections, timing, bridged(recording)))
  }

  // One sample that isn't finite would spoil every sample after it. Most recordings have none, and
  // needn't be copied for bridging.
  samples = if recording.all(x => x.is_finite()) {
    filtered(sections, timing, recording)
  } else {
    if find_fault(recording, max_dropout) is some(index) { fail :not_finite(index) }
    filtered(sections, timing, bridged(recording))
  }

  if samples.any(x => not x.is_finite()) { fail :overflow }
  samples
}

// Does the arithmetic, whatever the samples are.
pub fn filtered(sections: [Section], timing: Timing, recording: [F64]) -> List<F64> {
  claim result.size == recording.size

  match timing {
    :forward => forward.filtered(sections, recording)
    :zero_delay => zero_delay.filtered(sections, recording)
  }
}

// The claims about refusals are written in terms of this definition.

pub spec fn is_all_finite(samples: [F64]) -> Bool {
  every x in samples { x.is_finite() }
}
