// A section while samples go through it.
//
// This is the transposed direct form II, with each pole split into the nearest whole number and
// what's left. In the plain form, poles near 1 or -1 make large terms cancel at every step, and
// then amplify the rounding errors until they're louder than what the filter rejects.

import ./root { rough_poles }
import ./section { Section }

pub type Running { b0: F64, next: Sum, after_next: Sum }

// What a section carries to a later sample, and the weights that it's made with at each step.
type Sum { value: F64 = 0.0, of_self: F64, of_input: F64, of_output: F64 }

// It starts from silence.
pub fn Running.new(section: Section) -> Running {
  Section { b0, b1, b2, a1, a2 } = section

  // Any p and q give the same transfer function. With both at 0, this is the plain form.
  (p, q) = rounded_poles(section)
  Running {
    b0,
    next: Sum { of_self: p, of_input: (p + q) * b0 + b1, of_output: -(p + q + a1) },
    after_next: Sum {
      of_self: q,
      of_input: (b0 * q + b1) * q + b2,
      of_output: -((q + a1) * q + a2),
    },
  }
}

// It starts as if its input had always been `level`.
pub fn Running.settled_on(section: Section, level: F64) -> Running {
  var link = Running(section)
  Sum { of_self, of_input, of_output, .. } = link.next
  output = level * section.steady_gain()
  next = output - section.b0 * level
  link.next.value = next
  link.after_next.value = (1.0 - of_self) * next - (of_input * level + of_output * output)
  link
}

// Returns whichever of -1, 0 and 1 is nearest to each pole, with the slower pole's last.
fn rounded_poles(section: Section) -> (F64, F64) {
  [faster, slower] = rough_poles(section)
  (faster.real.round(), slower.real.round())
}

pub fn Running.step(edit self, input: F64) -> F64 {
  output = @b0 * input + @next.value
  @next.advance(input, output, @after_next.value)
  @after_next.advance(input, output, 0.0)
  output
}

// The small terms are added up first, so that they're rounded into the large one only once.
fn Sum.advance(edit self, input: F64, output: F64, carried: F64) {
  @value = @of_self * @value + (@of_input * input + carried + @of_output * output)
}

// In silence, rounding can keep the sums subnormal forever, and processors are very slow on those.
pub fn Running.stop_if_faded(edit self) {
  if max(@next.value.abs(), @after_next.value.abs()) < F64.smallest_normal() {
    (@next.value, @after_next.value) = (0.0, 0.0)
  }
}

// The section has had 2 * half_cycle samples since silence. This leaves it as if they had been
// repeated forever.
pub fn Running.repeat_forever(edit self, half_cycle: Size) {
  var cycle = Change {}, doubled = @change_in_two_steps(), left = half_cycle
  while left > 0 {
    if left % 2 == 1 { cycle = cycle.then(doubled) }
    doubled = doubled.then(doubled)
    left /= 2
  }

  // Solve for the sums that lose, in one cycle, just what its samples add.
  Change { a, b, c, d } = cycle
  (x, y, determinant) = (@next.value, @after_next.value, a * d - b * c)
  @next.value = (b * y - d * x) / determinant
  @after_next.value = (c * x - a * y) / determinant
}

// What some steps of silence do to the sums x and y: they add a x + b y, and c x + d y. Holding
// only what's added keeps the digits of a slow section, which changes them very little.
type Change { a: F64 = 0.0, b: F64 = 0.0, c: F64 = 0.0, d: F64 = 0.0 }

fn Running.change_in_two_steps(self) -> Change {
  (p, q) = (@next.of_self, @after_next.of_self)
  (first, second) = (@next.of_output, @after_next.of_output)
  b = p + q + first
  Change {
    a: (p - 1.0 + first) * (p + 1.0 + first) + second,
    b,
    c: b * second,
    d: q * q - 1.0 + second,
  }
}

fn Change.then(self, later: Change) -> Change {
  Change {
    a: @a + later.a + (later.a * @a + later.b * @c),
    b: @b + later.b + (later.a * @b + later.b * @d),
    c: @c + later.c + (later.c * @a + later.d * @c),
    d: @d + later.d + (later.c * @b + later.d * @d),
  }
}
