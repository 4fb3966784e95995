// The ripple and the reduction describe a tone that has gone on for ever, and a settled sample is
// within the allowance of that.
import math { tau }
import passband {
  Band, BlockShape, Family, Filter, Requirements, SettledPart, Timing, clean, design,
}
import ./cases { drawn_evenly, drawn_with_many_bands, everyday }
import ./model { allowance }
import ./signals { tone }

test "a rejected tone can be a little over my reduction just after it has settled" {
  wanted = Requirements {
    sample_rate: 8000.0,
    keep: [Band.below(1270.0)],
    reject: [Band.above(1540.0)],
    ripple_db: 0.1,
    reduction_db: 40.0,
    family: :chebyshev_2,
  }

  cleaned = clean(wanted, tone(1540.0, 8000.0, 1000))
  SettledPart { start, end } = cleaned.settled_part()
  expect start <= 135 and cleaned.samples[135].is_near(-0.010052, 5e-7)
  expect cleaned.samples[start..end].all(x => x.abs() <= 0.011)
  expect cleaned.samples[400..].all(x => x.abs() <= 0.01)
}

// Returns the endless tone's gain in decibels, once the settled samples are found to follow it.
fn settled_gain_db(filter: Filter, hz: F64, phase: F64) -> F64 {
  (wanted, height) = (filter.requirements, 3.0)
  (gain, shift) = model.endless_tone(filter.sections, wanted.timing, hz / wanted.sample_rate)

  size = 2 * filter.settling_count + 20
  cleaned = filter.apply(tone(hz, wanted.sample_rate, size, phase).map(x => height * x))
  shifted = tone(hz, wanted.sample_rate, size, phase + shift)
  SettledPart { start, end } = filter.settled_part(size)
  expect start < end
  for n in start..end {
    expect cleaned[n].is_near(gain * height * shifted[n], height * allowance(wanted))
  }

  20.0 * gain.log10()
}

// Tries each band's middle and both of its ends, where a tone takes longest to settle.
fn expect_settled_tones(filter: Filter, phase: F64) {
  wanted = filter.requirements
  for hz in model.sweep(wanted.keep, wanted.sample_rate, 2) {
    expect settled_gain_db(filter, hz, phase).abs() <= wanted.ripple_db
  }

  for hz in model.sweep(wanted.reject, wanted.sample_rate, 2) {
    expect settled_gain_db(filter, hz, phase) <= -wanted.reduction_db
  }
}

test "a settled tone is within the allowance of what my ripple and reduction permit" {
  wanted = everyday(each(BlockShape.all), each(Family.all))
  expect_settled_tones(design(Requirements { ..wanted, timing: each(Timing.all) }), each(0.0, 1.5))
}

test "a settled tone is within the allowance for any filter or chain that's quick enough to run" (
  seed: u64,
  turn: u8,
) {
  set_time_limit(120s)
  wanted = each(drawn_evenly(seed).requirements(), drawn_with_many_bands(seed))
  filter = design(wanted) catch _ { return }
  if filter.settling_count <= 50_000 / filter.sections.size {
    expect_settled_tones(filter, tau * F64(turn) / 256.0)
  }
}
