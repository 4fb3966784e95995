// Requirements for the tests to try.
import passband { Band, Family, Filter, Requirements, BlockShape, Timing, design }
import random

// The four edges must rise. A low-pass or a high-pass uses only the middle two.
pub fn with_edges(shape: BlockShape, family: Family, edges: [F64; 4]) -> Requirements {
  below: List<Band> = [Band.below(edges[1])]
  above: List<Band> = [Band.above(edges[2])]
  inner: List<Band> = [Band.between(edges[1], edges[2])]
  outer: List<Band> = [Band.below(edges[0]), Band.above(edges[3])]
  (keep, reject) = match shape {
    :low_pass => (below, above)
    :high_pass => (above, below)
    :band_pass => (inner, outer)
    :band_stop => (outer, inner)
  }

  Requirements { sample_rate: 1000.0, keep, reject, ripple_db: 0.5, reduction_db: 50.0, family }
}

pub fn everyday(shape: BlockShape, family: Family) -> Requirements {
  with_edges(shape, family, [30.0, 60.0, 100.0, 150.0])
}

pub fn sway() -> Requirements {
  Requirements {
    sample_rate: 500.0,
    keep: [Band.below(5.0)],
    reject: [Band.above(20.0)],
    ripple_db: 0.1,
    reduction_db: 60.0,
    timing: :zero_delay,
  }
}

pub fn ecg() -> Requirements {
  Requirements {
    sample_rate: 500.0,
    keep: [Band.between(0.7, 45.0), Band.between(55.0, 100.0)],
    reject: [Band.below(0.1), Band.between(49.0, 51.0), Band.above(150.0)],
    ripple_db: 0.5,
    reduction_db: 40.0,
  }
}

// Widens the gaps between the bands until the highest order is enough.
pub fn steepest(shape: BlockShape, family: Family, timing: Timing, low: F64, high: F64) -> Filter {
  var ratio = 1.001
  loop {
    ratio = ratio.pow(1.02)
    edges = match shape {
      :low_pass | :high_pass => [0.0, low, low * ratio, 0.0]
      :band_pass | :band_stop => [low / ratio, low, high, high * ratio]
    }

    wanted = Requirements {
      ..with_edges(shape, family, edges),
      reduction_db: 100.0,
      timing,
      max_order: 100,
    }

    return design(wanted) catch :order_too_high(_) { continue }
  }
}

type Gap = Int where 1 <= it <= 1000
type Decade = Int where 0 <= it <= 3

// The gaps divide the frequencies into five parts, each of 1 to a million units.
pub data Drawn {
  shape: BlockShape,
  family: Family,
  timing: Timing = :forward,
  gaps: [(Gap, Decade); 5],
  ripple: Int where 0 <= it <= 40,
  reduction: Int where 0 <= it <= 150,
}

// Generated values lean toward the ends of their ranges, and these are spread evenly.
pub fn drawn_evenly(seed: u64) -> Drawn {
  var rng = random.new(seed), gaps: [(Gap, Decade); 5] = [(1, 0); 5]
  for edit gap in gaps { gap = (rng.between(1, 1000), rng.below(4)) }
  Drawn {
    shape: BlockShape.all[rng.below(4)],
    family: Family.all[rng.below(3)],
    timing: Timing.all[rng.below(2)],
    gaps,
    ripple: rng.below(41),
    reduction: rng.below(151),
  }
}

// The ripple is from 0.001 to 10 dB, and the reduction is from 11 to 161 dB.
pub fn Drawn.requirements(self) -> Requirements {
  var ends = [0.0; 5], total = 0.0
  for i, (gap, decade) in @gaps {
    total += F64(gap) * F64(10).powi(decade)
    ends[i] = total
  }

  Requirements {
    ..with_edges(@shape, @family, [ends[0], ends[1], ends[2], ends[3]]),
    sample_rate: 2.0 * total,
    ripple_db: F64(10).pow(F64(@ripple) / 10.0 - 3.0),
    reduction_db: 11.0 + F64(@reduction),
    timing: @timing,
    max_order: 100,
  }
}

// Says whether an edge is within a ten-thousandth of the sample rate from another, or from an end.
pub fn Drawn.is_cramped(self) -> Bool {
  rate = @requirements().sample_rate
  @gaps.any(((gap, decade)) => F64(gap) * F64(10).powi(decade) < rate / 10_000.0)
}

// Returns bands that alternate 3 to 8 times, in no order. Some come in runs, and the outer ones may
// stop short of the ends. No edge is within a ten-thousandth of the sample rate from another.
pub fn drawn_with_many_bands(seed: u64) -> Requirements {
  var rng = random.new(seed), keep = List<Band>(), reject = List<Band>()
  var is_kept = rng.below(2) == 0, hz = if rng.below(2) == 0 { 0.0 } else { step(edit rng) }
  runs = rng.between(4, 9)
  for run in 1..=runs {
    edit bands = if is_kept { keep } else { reject }
    for _ in 0..rng.between(1, 2) {
      to = hz + step(edit rng)
      bands.push(Band.between(hz, to))
      hz = to + step(edit rng)
    }

    if run == runs and rng.below(2) == 0 { bands[bands.size - 1].to = F64.infinity() }
    is_kept = not is_kept
  }

  rng.shuffle(edit keep)
  rng.shuffle(edit reject)
  Requirements {
    sample_rate: 2.0 * hz,
    keep,
    reject,
    ripple_db: F64(10).pow(4.0 * rng.float() - 3.0),
    reduction_db: 10.01 + 110.0 * rng.float().powi(2),
    family: Family.all[rng.below(3)],
    timing: Timing.all[rng.below(2)],
    max_order: [8, 32, 32, 100][rng.below(4)],
  }
}

fn step(edit rng: random.Rng) -> F64 { F64(100).pow(rng.float()) }
