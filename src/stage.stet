// The stages of an analog filter, and the substitutions that turn a prototype's stages into the
// sections of a digital filter of any shape.

import ./mapping { Mapping }
import ./requirements { DesignError }
import ./section { Section }

pub type Stage = single(Single) | pair(Pair)

// One pole. With x = s / corner, the transfer function is (high x + low) / (x + 1), so `low` is the
// gain at 0 and `high` is the gain at infinity.
pub data Single { corner: F64, low: F64, high: F64 }

// Two poles: (high x^2 + low) / (x^2 + damping x + 1).
// The damping is 1 / Q, so a pair with little of it resonates at its corner.
pub data Pair { corner: F64, damping: F64, low: F64, high: F64 }

pub spec fn Stage.poles(self) -> Int {
  if self is :single(_) { 1 } else { 2 }
}

// Returns the sections that do to a recording's bands what `prototype` does to its own.
pub fn to_sections(prototype: [Stage], mapping: Mapping) -> List<Section> fails DesignError {
  claim if fails { fails :beyond_precision }
  claim if succeeds {
    result.size == match mapping.shape {
      :low_pass | :high_pass => prototype.size
      :band_pass | :band_stop => prototype.sum(stage => stage.poles())
    }
  }

  var sections = List<Section>()
  for stage in prototype {
    match mapping.shape {
      :low_pass => sections.push(stage.to_section(mapping.width))
      :high_pass => sections.push(stage.inverted().to_section(mapping.width))
      :band_pass => sections.append(stage.to_band_sections(mapping))
      :band_stop => sections.append(stage.inverted().to_band_sections(mapping))
    }
  }

  sections
}

// Puts 1 / s for s, which swaps low frequencies with high ones.
fn Stage.inverted(self) -> Stage {
  match self {
    :single(it) => :single(Single { corner: 1.0 / it.corner, low: it.high, high: it.low })
    :pair(it) => :pair(Pair { ..it, corner: 1.0 / it.corner, low: it.high, high: it.low })
  }
}

// Puts (s + center^2 / s) / width for s, which moves what happened around 0 to a band around the
// center, and makes two poles of each.
fn Stage.to_band_sections(self, mapping: Mapping) -> List<Section> fails DesignError {
  Mapping { center, width, .. } = mapping
  match self {
    :single(Single { corner, low, high }) => {
      (span, square) = (corner * width, center * center)
      [Section(bilinear(high, low * span, high * square), bilinear(1.0, span, square))]
    }
    :pair(pair) => {
      upper = Stage.pair(pair.upper_half(width / center))
      [upper.to_section(center), upper.inverted().to_section(center)]
    }
  }
}

// In a band around 1, a pair becomes two that are each other's inverse. This is the one above 1,
// and it gets the zeros above 1, so that neither has to undo a large gain of the other's.
fn Pair.upper_half(self, width: F64) -> Pair {
  // A pole p becomes the roots q of q + 1 / q = width p. If `spread` is (|q| - 1 / |q|)^2, then
  // spread^2 - 2 offset spread - product = 0. Each branch avoids subtracting near-equal numbers.
  radius = @corner * width
  offset = radius * radius / 2.0 - 2.0
  product = radius * radius * (2.0 - @damping) * (2.0 + @damping)
  root = (offset * offset + product).sqrt()
  spread = if offset >= 0.0 { root + offset } else { product / (root - offset) }
  corner = (spread.sqrt() + (spread + 4.0).sqrt()) / 2.0

  // The numerator factors as (high / zero s^2 + zero) (zero s^2 + high / zero).
  reach = radius * @low.sqrt()
  zero = (reach + (reach * reach + 4.0 * @high).sqrt()) / 2.0
  Pair {
    corner,
    damping: radius * @damping / (spread + 4.0).sqrt(),
    low: zero / corner,
    high: @high / zero * corner,
  }
}

// Multiplies every frequency by `scale`, and applies the bilinear transform, which puts
// (z - 1) / (z + 1) for s.
fn Stage.to_section(self, scale: F64) -> Section fails DesignError {
  match self {
    :single(Single { corner, low, high }) => {
      k = corner * scale
      Section([low * k + high, low * k - high, 0.0], [k + 1.0, k - 1.0, 0.0])
    }
    :pair(Pair { corner, damping, low, high }) => {
      k = corner * scale
      Section(bilinear(high, 0.0, low * k * k), bilinear(1.0, damping * k, k * k))
    }
  }
}

// Transforms the polynomial c2 s^2 + c1 s + c0.
fn bilinear(c2: F64, c1: F64, c0: F64) -> [F64; 3] { [c2 + c1 + c0, 2.0 * (c0 - c2), c2 - c1 + c0] }
