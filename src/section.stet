// Second-order sections. Only this module can make one, and it makes only stable ones.

import math { pi }
import ./requirements { DesignError }
import ./root { rough_poles }

// Computes y[n] = b0 x[n] + b1 x[n-1] + b2 x[n-2] - a1 y[n-1] - a2 y[n-2].
// In a first-order section, b2 and a2 are 0.
pub type Section {
  pub readonly b0: F64,
  pub readonly b1: F64,
  pub readonly b2: F64,
  pub readonly a1: F64,
  pub readonly a2: F64,
}
  // Both poles are strictly inside the unit circle. Rounding the sum can't let an unstable section
  // through, since it never carries a number past another float.
  claim -1.0 < @a2 < 1.0 and -(1.0 + @a2) < @a1 < 1.0 + @a2
  claim @b0.is_finite() and @b1.is_finite() and @b2.is_finite()

  // Its gain for a steady level isn't a division by 0.
  claim 1.0 + @a1 + @a2 > 0.0

// Divides each coefficient by a[0]. A design's poles are always stable in exact arithmetic, so one
// that isn't here was too near the unit circle to survive rounding.
pub fn Section.new(b: [F64; 3], a: [F64; 3]) -> Section fails DesignError {
  (b0, b1, b2) = (b[0] / a[0], b[1] / a[0], b[2] / a[0])
  (a1, a2) = (a[1] / a[0], a[2] / a[0])
  is_stable = a2 < 1.0 and a1.abs() < 1.0 + a2
  is_finite = a[0].is_finite() and b0.is_finite() and b1.is_finite() and b2.is_finite()
  if not (is_stable and is_finite) { fail :beyond_precision }

  // Stability implies this in exact arithmetic, but `steady_gain` rounds its sum in another order.
  if not (1.0 + a1 + a2 > 0.0) { fail :beyond_precision }
  Section { b0, b1, b2, a1, a2 }
}

// Returns the factor by which the section multiplies a constant.
pub fn Section.steady_gain(self) -> F64 { (@b0 + @b1 + @b2) / (1.0 + @a1 + @a2) }

// Returns the number of samples in which the slower pole's ringing falls by a factor of e.
pub fn Section.time_constant(self) -> F64 {
  [_, slower] = rough_poles(self)

  // The poles multiply to a2, which gives a complex pair's radius with only one rounding.
  radius = if slower.imaginary == 0.0 { slower.real.abs() } else { @a2.sqrt() }

  // A pole just inside the unit circle can round to 1, or past it.
  if radius < 1.0 { -1.0 / radius.ln() } else { F64.infinity() }
}

// Returns the poles' Q, which is their frequency divided by the width of their resonance.
pub fn Section.sharpness(self) -> F64 {
  ((1.0 + @a1 + @a2) * (1.0 - @a1 + @a2)).abs().sqrt() / (2.0 * (1.0 - @a2))
}

// Returns the gain of one pass through the sections, at a frequency in cycles per sample. It's
// minus infinity where nothing gets through.
pub fn pass_gain_db(sections: [Section], frequency: F64) -> F64 {
  (sine, cosine) = ((pi * frequency).sin(), (pi * (0.5 - frequency)).sin())
  var total = 0.0
  for section in sections {
    numerator = magnitude(section.b0, section.b1, section.b2, sine, cosine)
    total += (numerator / magnitude(1.0, section.a1, section.a2, sine, cosine)).log10()
  }

  20.0 * total
}

// Returns |c0 + c1 / z + c2 / z^2| on the unit circle, given the sine and cosine of half z's angle.
// The cosine of the whole angle would lose the digits that matter near 0 and half the sample rate.
fn magnitude(c0: F64, c1: F64, c2: F64, sine: F64, cosine: F64) -> F64 {
  real = (c0 + c1 + c2) * cosine * cosine - (c0 - c1 + c2) * sine * sine
  real.hypot(2.0 * (c0 - c2) * sine * cosine)
}
