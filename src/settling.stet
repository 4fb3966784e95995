// Works out how many samples a filter takes to settle, and which part of a recording that leaves.
//
// A cleaned sample is a weighted sum of the recording's. Cutting the recording puts guesses in
// place of the samples past the cut, so the harm is bounded by the weights that lie that far off.
// There can be billions of them. So they aren't added up, but bounded by a fading term for each
// pole.

import ./requirements { Requirements, Timing }
import ./root { Root }
import ./section { Section }

// The settled samples are `samples[start..end]`, so `end` is one past the last of them.
pub data SettledPart { start: Size, end: Size }

// It's empty if the recording is too short for any sample to settle.
pub fn SettledPart.is_empty(self) -> Bool { @end <= @start }

// A pole's disc slows its term's fading by up to this fraction. A smaller one would make the terms
// start higher where poles coincide.
const disc_slowing = 1.0 / 32.0

// Returns how many samples are unsettled at a recording's start.
pub fn count(sections: [Section], wanted: Requirements) -> Int {
  claim result >= 1 and result >= wanted.max_dropout

  with_dropout_room(ringing_count(sections, wanted), wanted)
}

// Returns which of `size` samples have settled, given the filter's count.
pub fn settled_part(settling_count: Int, wanted: Requirements, size: Size) -> SettledPart {
  proved require settling_count >= 0

  at_end = match wanted.timing {
    :forward => with_dropout_room(0, wanted)  // No ringing reaches back from the end.
    :zero_delay => settling_count
  }

  if size - at_end <= settling_count { return SettledPart { start: 0, end: 0 } }
  SettledPart { start: settling_count, end: size - at_end }
}

// A cut through a dropout changes how the rest of it is bridged, so at either end, the guesses can
// reach that much farther in. The greatest Int stands for any count that no recording could
// outlast.
fn with_dropout_room(ringing: Int, wanted: Requirements) -> Int {
  ringing.saturating_add(wanted.max_dropout)
}

// Returns the first count at which the bound is within the allowance. If rounding can't tell a pole
// from the unit circle there's none, and it returns the greatest Int.
fn ringing_count(sections: [Section], wanted: Requirements) -> Int {
  claim result >= 1

  terms = tail_terms(sections, wanted.timing)
  if terms.any(term => term.log_fade >= 0.0) { return Int.max_value() }

  limit = allowance(wanted)
  1 + (Int.max_value() - 1).partition_point(below => {
    not (worst_change(terms, wanted.timing, F64(below + 1)) <= limit)
  })
}

// Returns the most that a settled sample may differ by, in a recording that stays within 1 of some
// level.
fn allowance(wanted: Requirements) -> F64 {
  per_db = F64(10).ln() / 20.0
  min((-wanted.reduction_db * per_db).exp(), -(-wanted.ripple_db * per_db).expm1()) / 10.0
}

// Bounds what cutting a recording does to a sample that's `count` or more from each cut, if the
// recording stays within 1 of some level.
fn worst_change(terms: [Term], timing: Timing, count: F64) -> F64 {
  magnitudes = tail_magnitudes(terms, count)
  match timing {
    // The samples past the cut can do anything, but the guess for them is one level.
    :forward => magnitudes + terms.sum(term => term.signed_tail(count))

    // Turned about its ends, the stretch is its own samples or their opposites, plus a step of up
    // to 2 at each turn. So is the long recording, which may end just after it. That's two of each
    // for each end, and the turns are at least 2 * count samples apart.
    :zero_delay => {
      steps = terms.sum(term => term.signed_tail(count) / -(2.0 * count * term.log_fade).expm1())
      4.0 * magnitudes + 8.0 * steps
    }
  }
}

// Bounds the sum of the weights' magnitudes past the nth, on one side.
//
// Adding up the terms' tails is enough for a few. But poles that ring at different frequencies
// can't stay in step, so a long chain's tails add up like the sides of a right triangle.
fn tail_magnitudes(terms: [Term], n: F64) -> F64 {
  var total = 0.0, squares = 0.0
  for term in terms {
    tail = term.tail(n)
    total += tail
    squares += term.crowding * tail * tail
  }

  min(total, squares.sqrt())
}

// One pole's part in the weights. At high orders the sizes are huge and the powers tiny, so these
// are their logarithms.
type Term {
  log_size: F64,
  log_fade: F64,
  // The part of its tail that's left if the weights keep their signs. Ringing mostly cancels.
  signed_fraction: F64,
  // How many times its tail's square counts. It's 1 for a slowest pole with no other near it.
  crowding: F64,
}

// Bounds the sum of its part's magnitudes past the nth weight, on one side.
fn Term.tail(self, n: F64) -> F64 { (@log_size + n * @log_fade).exp() }

// Bounds the magnitude of its part's sum, past the nth weight or any later one.
fn Term.signed_tail(self, n: F64) -> F64 { @signed_fraction * @tail(n) }

// The kth weight is the integral of H(z) z^(k-1) / (2 pi i) around the poles, where H is the
// transfer function of all the passes. The path here is the outline of a small disc around each
// pole. Unlike partial fractions, that needs no special case for poles that coincide.
fn tail_terms(sections: [Section], timing: Timing) -> List<Term> {
  factors = sections.map(section => Factor {
    scale: section.b0.abs(),
    zeros: root.zeros(section),
    poles: root.poles(section).map(pole => Disc.around(pole)),
  })

  discs = factors.flat_map(factor => copy factor.poles)
  slowest = discs.map(disc => disc.fade).max() else return []
  discs.map(disc => {
    Disc { center, reach, fade } = disc
    log_gain = factors.sum(factor => factor.greatest_gain(disc, timing).ln())
    Term {
      log_size: log_gain + (reach / (1.0 - fade)).ln(),
      log_fade: fade.ln(),
      signed_fraction: (1.0 - fade) / (center.distance(Root { real: 1.0, imaginary: 0.0 }) - reach),
      crowding: disc.crowding(discs, slowest),
    }
  })
}

// No point of a disc is farther from 0 than its `fade`.
type Disc { center: Root, reach: F64, fade: F64 }

// It's always wide enough to hold the pole, wherever rounding has put the center.
fn Disc.around(pole: Root) -> Disc {
  radius = pole.radius()
  reach = max(disc_slowing * radius * (1.0 - radius), 2.0 * F64.epsilon())
  Disc { center: pole, reach, fade: radius + reach }
}

// By Cauchy-Schwarz, (sum of |w[k]|)^2 is at most (sum of w[k]^2 / slowest^k) / (1 - slowest). Each
// pair of points y and z on the path adds a geometric series to that sum, which comes to
// 1 / (1 - y z / slowest). That's only large if they're slow and nearly conjugate. The pair's two
// sizes multiply to no more than the mean of their squares, so each disc is charged for its own
// square, once for every pair that it's in.
fn Disc.crowding(self, discs: [Disc], slowest: F64) -> F64 {
  scaled = Root { real: @center.real / slowest, imaginary: @center.imaginary / slowest }
  series = discs.sum(other => {
    apart = scaled.mirrored_distance(other.center) - (@reach + other.reach) / slowest
    1.0 / max(apart, 1.0 - @fade / slowest * other.fade)
  })

  series * (1.0 - @fade).powi(2) / (1.0 - slowest)
}

// A section's transfer function, in factored form.
type Factor { scale: F64, zeros: [Root; 2], poles: List<Disc> }

// Bounds the section's gain on the part of the disc's edge that's outside every other disc.
fn Factor.greatest_gain(self, disc: Disc, timing: Timing) -> F64 {
  Disc { center, reach, .. } = disc
  var gain = @scale
  for zero in @zeros { gain *= center.distance(zero) + reach }
  for pole in @poles {
    gain /= max(center.distance(pole.center) - reach, pole.reach)
  }

  if timing is :zero_delay {
    gain *= @scale
    for zero in @zeros {
      gain *= center.mirrored_distance(zero) + reach * zero.radius()
    }

    for pole in @poles { gain /= center.mirrored_distance(pole.center) - reach }
  }

  gain
}
