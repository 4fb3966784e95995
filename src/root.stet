// The poles and zeros of a section, as points in the complex plane.

import ./section { Section }

pub data Root { real: F64, imaginary: F64 }

// A first-order section has a second pole and a second zero at 0, which cancel.
pub fn poles(section: Section) -> [Root; 2] { solve(1.0, section.a1, section.a2) }

// Returns the poles by the plain formula, with the slower one last. It rounds once more than
// `solve` does, so it blurs poles that nearly coincide. That's enough to size the padding and to
// split a pole for running. But both of those decide how the samples round, so `poles` in its place
// would change their last digits.
pub fn rough_poles(section: Section) -> [Root; 2] {
  middle = -section.a1 / 2.0
  discriminant = middle * middle - section.a2
  offset = max(discriminant, 0.0).sqrt().copysign(middle)
  imaginary = max(-discriminant, 0.0).sqrt()
  [Root { real: middle - offset, imaginary: -imaginary }, Root { real: middle + offset, imaginary }]
}

pub fn zeros(section: Section) -> [Root; 2] { solve(section.b0, section.b1, section.b2) }

// Solves a z^2 + b z + c = 0.
fn solve(a: F64, b: F64, c: F64) -> [Root; 2] {
  // A slow section's roots are so close together that the products' last digits decide them.
  (half, product) = (-b / 2.0, a * c)
  discriminant = half.mul_add(half, -product) - a.mul_add(c, -product)
  middle = half / a
  offset = discriminant.abs().sqrt() / a
  if discriminant < 0.0 {
    [Root { real: middle, imaginary: offset }, Root { real: middle, imaginary: -offset }]
  } else {
    [Root { real: middle + offset, imaginary: 0.0 }, Root { real: middle - offset, imaginary: 0.0 }]
  }
}

pub fn Root.radius(self) -> F64 { length(@real, @imaginary) }

pub fn Root.distance(self, other: Root) -> F64 {
  length(@real - other.real, @imaginary - other.imaginary)
}

// Returns |1 - self other|, which is to a backward pass what the distance is to a forward one.
pub fn Root.mirrored_distance(self, other: Root) -> F64 {
  length(
    1.0 - (@real * other.real - @imaginary * other.imaginary),
    @real * other.imaginary + @imaginary * other.real,
  )
}

// Roots are in or near the unit circle, so this doesn't need the care that makes `hypot` slow.
fn length(x: F64, y: F64) -> F64 { (x * x + y * y).sqrt() }
