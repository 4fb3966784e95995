// Works out how many samples a filter takes to settle.
//
// A cleaned sample is a weighted sum of the recording's. Cutting the recording puts guesses in
// place of the samples past the cut, so the harm is bounded by the weights that lie that far off.
// There can be billions of them. So they aren't added up, but bounded by a fading term for each
// pole.

import ./requirements { Requirements, Timing }
import ./root { Root }
import ./section { Section }

// The settled samples are `samples[start..end]`, so `end` is one past the last of them.
pub data SettledPart { start: Size, end: Size }

// It's empty if the recording is too short for any sample to settle.
pub fn SettledPart.is_empty(self) -> Bool { @end <= @start }

// A pole's disc slows its term's fading by up to this share. A smaller one would make the terms
// start higher where poles coincide.
const disc_share = 1.0 / 32.0

// A cut through a dropout changes how the rest of it is bridged, so the guesses can reach that far
// into the recording. The greatest Int stands for any count that no recording could outlast.
pub fn count(sections: [Section], wanted: Requirements) -> Int {
  claim result >= 1 and result >= wanted.max_dropout

  ringing_count(sections, wanted).saturating_add(wanted.max_dropout)
}

// Returns the first count at which the bound is within the allowance. If rounding can't tell a pole
// from the unit circle there's none, and it returns the greatest Int.
fn ringing_count(sections: [Section], wanted: Requirements) -> Int {
  claim result >= 1

  terms = tail_terms(sections, wanted.timing)
  if terms.any(term => term.log_fade >= 0.0) { return Int.max_value() }

  limit = allowance(wanted)
  1 + (Int.max_value() - 1).partition_point(below => {
    not (worst_change(terms, wanted.timing, F64(below + 1)) <= limit)
  })
}

fn allowance(wanted: Requirements) -> F64 {
  per_db = F64(10).ln() / 20.0
  min((-wanted.reduction_db * per_db).exp(), -(-wanted.ripple_db * per_db).expm1()) / 10.0
}

// Bounds what cutting a recording does to a sample that's `count` or more from each cut, if the
// recording stays within 1 of some level.
fn worst_change(terms: [Term], timing: Timing, count: F64) -> F64 {
  terms.sum(term => {
    tail = (term.log_size + count * term.log_fade).exp()
    match timing {
      // The guess is the first sample, which is within 2 of any other.
      :forward => 2.0 * tail

      // Turned about an end, the stretch stays within 3 of the level. So does the long recording,
      // which may end just after it. That's 6 for each end, and each further turn, at least
      // 2 * count samples on, adds less than that again.
      :zero_delay => 12.0 * tail / -(2.0 * count * term.log_fade).expm1()
    }
  })
}

// Together, the terms size * fade^n bound the sum of the weights' magnitudes past the nth, on one
// side. At high orders the sizes are huge and the powers tiny, so these are their logarithms.
type Term { log_size: F64, log_fade: F64 }

// The kth weight is the integral of H(z) z^(k-1) / (2 pi i) around the poles, where H is the
// transfer function of all the passes. The path here is the outline of a small disc around each
// pole. Unlike partial fractions, that needs no special case for poles that coincide.
fn tail_terms(sections: [Section], timing: Timing) -> List<Term> {
  factors = sections.map(section => Factor {
    scale: section.b0.abs(),
    zeros: root.zeros(section),
    poles: root.poles(section).map(pole => Disc.around(pole)),
  })

  factors.flat_map(owner => owner.poles.map(disc => {
    fade = disc.center.radius() + disc.reach
    log_gain = factors.sum(factor => factor.greatest_gain(disc, timing).ln())
    Term { log_size: log_gain + (disc.reach / (1.0 - fade)).ln(), log_fade: fade.ln() }
  }))
}

type Disc { center: Root, reach: F64 }

// It's always wide enough to hold the pole, wherever rounding has put the center.
fn Disc.around(pole: Root) -> Disc {
  radius = pole.radius()
  Disc { center: pole, reach: max(disc_share * radius * (1.0 - radius), 2.0 * F64.epsilon()) }
}

// A section's transfer function, in factored form.
type Factor { scale: F64, zeros: [Root; 2], poles: List<Disc> }

// Bounds the section's gain on the part of the disc's edge that's outside every other disc.
fn Factor.greatest_gain(self, disc: Disc, timing: Timing) -> F64 {
  Disc { center, reach } = disc
  var gain = @scale
  for zero in @zeros { gain *= center.distance(zero) + reach }
  for pole in @poles {
    gain /= max(center.distance(pole.center) - reach, pole.reach)
  }

  if timing is :zero_delay {
    gain *= @scale
    for zero in @zeros {
      gain *= center.mirrored_distance(zero) + reach * zero.radius()
    }

    for pole in @poles { gain /= center.mirrored_distance(pole.center) - reach }
  }

  gain
}
