// A section while samples go through it.
//
// This is the transposed direct form II, with each pole split into the nearest whole number and
// what's left. In the plain form, poles near 1 or -1 make large terms cancel at every step, and
// then amplify the rounding errors until they're louder than what the filter rejects.

import ./section { Section }

pub type Running { b0: F64, next: Sum, after_next: Sum }

// What a section carries to a later sample, and the weights that it's made with at each step.
type Sum { value: F64 = 0.0, of_self: F64, of_input: F64, of_output: F64 }

// It starts from silence.
pub fn Running.new(section: Section) -> Running {
  Section { b0, b1, b2, a1, a2 } = section

  // Any p and q give the same transfer function. With both at 0, this is the plain form.
  (p, q) = rounded_poles(section)
  Running {
    b0,
    next: Sum { of_self: p, of_input: (p + q) * b0 + b1, of_output: -(p + q + a1) },
    after_next: Sum {
      of_self: q,
      of_input: (b0 * q + b1) * q + b2,
      of_output: -((q + a1) * q + a2),
    },
  }
}

// Returns whichever of -1, 0 and 1 is nearest to each pole, with the slower pole's last.
fn rounded_poles(section: Section) -> (F64, F64) {
  middle = -section.a1 / 2.0
  offset = max(middle * middle - section.a2, 0.0).sqrt().copysign(middle)
  ((middle - offset).round(), (middle + offset).round())
}

pub fn Running.step(edit self, input: F64) -> F64 {
  output = @b0 * input + @next.value
  @next.advance(input, output, @after_next.value)
  @after_next.advance(input, output, 0.0)
  output
}

// The small terms are added up first, so that they're rounded into the large one only once.
fn Sum.advance(edit self, input: F64, output: F64, carried: F64) {
  @value = @of_self * @value + (@of_input * input + carried + @of_output * output)
}

// In silence, rounding can keep the sums subnormal forever, and processors are very slow on those.
pub fn Running.stop_if_faded(edit self) {
  if max(@next.value.abs(), @after_next.value.abs()) < F64.smallest_normal() {
    (@next.value, @after_next.value) = (0.0, 0.0)
  }
}
