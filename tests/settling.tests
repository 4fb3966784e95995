import passband {
  Band, Family, Filter, Requirements, SettledPart, BlockShape, Timing, clean, design,
}
import random
import ./cases { drawn_evenly, drawn_with_many_bands, ecg, everyday, steepest, sway, with_edges }
import ./model { allowance, largest_difference }
import ./notches { comb, harmonics }
import ./signals { hum, noise }

fn drift() -> Requirements {
  Requirements { ..sway(), keep: [Band.above(1.0)], reject: [Band.below(0.2)], reduction_db: 40.0 }
}

// Returns requirements, their order, and the least count that keeps the promise. The owner worked
// these out.
fn known_case() -> (Requirements, Int, Int) {
  hum = Requirements {
    ..sway(),
    keep: [Band.below(45.0), Band.above(55.0)],
    reject: [Band.between(49.0, 51.0)],
  }

  steep = Requirements {
    ..sway(),
    keep: [Band.below(45.0)],
    reject: [Band.above(50.0)],
    timing: :forward,
    max_order: 100,
  }

  each(
    (sway(), 5, 273),
    (Requirements { ..sway(), timing: :forward }, 7, 512),
    (drift(), 3, 2605),
    (hum, 4, 774),
    (Requirements { ..sway(), ripple_db: 0.0001, reduction_db: 20.0 }, 5, 223),
    (steep, 79, 1031),
    (Requirements { ..steep, family: :chebyshev_1 }, 20, 1724),
  )
}

// Cleans the worst long recording, and a stretch of it that has these many samples before and after
// its middle one. Returns how much the two differ there.
fn worst_difference(filter: Filter, weights: [F64], before: Int, after: Int) -> F64 {
  middle = weights.size / 2
  (first, last) = (middle - before, middle + after)
  long = model.worst_recording(weights, filter.requirements.timing, first, last)
  (filter.apply(long)[middle] - filter.apply(long[first..=last])[before]).abs()
}

// The known counts are for a cut at one end. With zero delay, a second cut nearby needs more.
test "the model's worst recordings need just the counts that are known" {
  (wanted, order, least) = known_case()
  filter = design(wanted)
  expect filter.order == order

  weights = model.weights(filter.sections, wanted.timing, 4 * least)
  expect worst_difference(filter, weights, least, 4 * least) <= allowance(wanted)
  expect worst_difference(filter, weights, least - 1, 4 * least) > allowance(wanted)
}

test "the count is from the least that would do to three times that" {
  (wanted, _, least) = known_case()
  count = design(wanted).settling_count
  expect least <= count <= 3 * least
}

test "the count is fair for a filter that takes hundreds of millions of samples" {
  filter = design(Requirements {
    ..sway(),
    sample_rate: 1e6,
    keep: [Band.below(0.05)],
    reject: [Band.above(0.2)],
    timing: :forward,
  })

  expect filter.order == 7
  expect 102_000_000 <= filter.settling_count <= 308_000_000
}

// A fair count is enough with one cut or two, and anything under a third of it is too few.
fn expect_fair_count(filter: Filter) {
  (wanted, count) = (filter.requirements, filter.settling_count)
  reach = 2 * count
  weights = model.weights(filter.sections, wanted.timing, reach)
  for after in [count, reach] {
    expect worst_difference(filter, weights, count, after) <= allowance(wanted)
  }

  expect worst_difference(filter, weights, (count - 1) / 3, reach) > allowance(wanted)
}

test "the known cases' counts are enough with a cut at both ends too" {
  expect_fair_count(design(known_case().0))
}

// No figures allow more than 6 dB and 6.1 dB do.
test "the count is fair for every shape, family and timing, whichever figure sets the allowance" {
  set_time_limit(120s)
  (ripple_db, reduction_db) = each((6.0, 6.1), (0.5, 50.0), (1e-5, 20.0), (3.0, 160.0))
  expect_fair_count(design(Requirements {
    ..everyday(each(BlockShape.all), each(Family.all)),
    ripple_db,
    reduction_db,
    timing: each(Timing.all),
    max_order: 100,
  }))
}

test "the count is fair at the highest orders" {
  set_time_limit(120s)
  (shape, family) = each((BlockShape.band_stop, Family.butterworth), (:low_pass, :chebyshev_2))
  filter = steepest(shape, family, each(Timing.all), 200.0, 350.0)
  expect filter.order >= 98
  expect_fair_count(filter)
}

test "the count is fair for a filter that hardly rings, with poles at or near 0" {
  (shape, family) = (each(BlockShape.all), each(Family.all))
  edges = match shape {
    :low_pass | :high_pass => [0.0, 10.0, each(400.0, 490.0), 0.0]
    :band_pass | :band_stop => [10.0, 240.0, 260.0, 490.0]
  }

  expect_fair_count(design(Requirements {
    ..with_edges(shape, family, edges),
    ripple_db: 3.0103,
    reduction_db: 3.0104,
    timing: each(Timing.all),
  }))
}

test "the count is fair for any filter that's quick enough to run to its end" (seed: u64) {
  set_time_limit(120s)
  filter = design(drawn_evenly(seed).requirements()) catch _ { return }
  if filter.settling_count <= 100_000 / filter.sections.size { expect_fair_count(filter) }
}

test "the count is fair for a whole chain of blocks" {
  set_time_limit(120s)
  (ripple_db, reduction_db) = each((6.0, 6.1), (0.5, 40.0))
  expect_fair_count(design(Requirements {
    ..each(ecg(), harmonics(9, 1000.0)),
    ripple_db,
    reduction_db,
    family: each(Family.all),
    timing: each(Timing.all),
  }))
}

// Their ringing mostly cancels.
test "the count is fair for forty harmonics, with the figures that allow the most" {
  set_time_limit(120s)
  wanted = Requirements { ..harmonics(40, 4100.0), ripple_db: 6.0, reduction_db: 6.1 }
  expect_fair_count(design(Requirements { ..wanted, timing: each(Timing.all) }))
}

test "the count is fair for a long row of notches, of any family and timing" {
  set_time_limit(120s)
  wanted = Requirements { ..comb(80, 2.0), family: each(Family.all), timing: each(Timing.all) }
  expect_fair_count(design(wanted))
}

type Notches = Int where 2 <= it <= 24

test "the count is fair for any row of notches, evenly spaced or not" (
  notches: Notches,
  seed: u64,
) {
  set_time_limit(120s)
  var rng = random.new(seed)
  var wanted = comb(notches, 0.5 + 2.0 * rng.float())
  (wanted.family, wanted.timing) = (Family.all[rng.below(3)], Timing.all[rng.below(2)])
  unevenness = [0.0, 0.1, 1.0][rng.below(3)]
  for edit band in wanted.reject {
    shift = unevenness * rng.float()
    band = Band.between(band.from + shift, band.to + shift)
  }

  expect_fair_count(design(wanted))
}

test "the count is fair for any chain that's quick enough to run to its end" (seed: u64) {
  set_time_limit(120s)
  filter = design(drawn_with_many_bands(seed)) catch :order_too_high(_) { return }
  if filter.settling_count <= 100_000 / filter.sections.size { expect_fair_count(filter) }
}

// Slowing every frequency stretches the ringing and leaves its shape, so a filter that's too slow
// to run can be compared with one that isn't.
test "a filter that's ten thousand times as slow has that many times the count" {
  wanted = Requirements {
    ..with_edges(each(BlockShape.all), each(Family.all), [3.0, 6.0, 10.0, 15.0]),
    timing: each(Timing.all),
  }

  (quick, slow) = (design(wanted), design(Requirements { ..wanted, sample_rate: 1e7 }))
  expect slow.order == quick.order
  expect (F64(slow.settling_count) / F64(quick.settling_count)).is_near(1e4, 200.0)
}

test "hum is gone from the settled part, which leaves out each end with zero delay" {
  cleaned = clean(sway(), hum(2000))
  (count, settled) = (cleaned.filter.settling_count, cleaned.settled_part())
  expect settled == SettledPart { start: count, end: 2000 - count }
  expect cleaned.samples[settled.start..settled.end].all(x => x.abs() <= 0.001)
}

test "a recording that's too short comes back whole, with an empty settled part" {
  count = design(sway()).settling_count
  for size in [0, 1, 100, 2 * count] {
    cleaned = clean(sway(), hum(size))
    settled = cleaned.settled_part()
    expect cleaned.samples.size == size
    expect settled.is_empty() and cleaned.samples[settled.start..settled.end].is_empty()
  }

  settled = clean(sway(), hum(2 * count + 1)).settled_part()
  expect settled == SettledPart { start: count, end: count + 1 } and not settled.is_empty()
}

test "going forward, only the start is unsettled" {
  filter = design(Requirements { ..sway(), timing: :forward })
  count = filter.settling_count
  expect filter.settled_part(2000) == SettledPart { start: count, end: 2000 }
  expect filter.settled_part(count).is_empty()
  expect filter.settled_part(count + 1) == SettledPart { start: count, end: count + 1 }
}

// Compares the settled part of a stretch with the same samples of the whole recording.
fn settled_difference(filter: Filter, long: [F64], from: Size, size: Size) -> F64 {
  SettledPart { start, end } = filter.settled_part(size)
  expect start < end
  stretch = filter.apply(long[from..from + size])
  largest_difference(stretch[start..end], filter.apply(long)[from + start..from + end])
}

test "a stretch of a square wave settles to the whole wave's samples, whatever its level" {
  wave = List.filled_by(60_000, n => if n / 1000 % 2 == 0 { 1014.0 } else { 1012.0 })
  expect settled_difference(design(drift()), wave, 20_000, 20_000) <= 0.001
}

// Here the long recording's own ends are near too, and so both runs are guessing.
test "it makes no difference where I started or stopped recording" (
  shape: BlockShape,
  family: Family,
  timing: Timing,
  seed: u64,
  margins: [u8; 3],
) {
  filter = design(Requirements { ..everyday(shape, family), timing })
  [before, spare, after] = margins
  size = 2 * filter.settling_count + 1 + spare
  long = noise(seed, before + size + after).map(x => 1013.0 + F64(1).copysign(x))
  expect settled_difference(filter, long, before, size) <= allowance(filter.requirements)
}

// Just past each cut, the long recording is turned about its own end, which may differ from the
// stretch's by 2.
test "a stretch settles to the samples of the worst long recording that ends just after it" {
  set_time_limit(120s)
  (ripple_db, reduction_db) = each((6.0, 6.1), (0.5, 50.0))
  wanted = Requirements {
    ..everyday(each(BlockShape.all), each(Family.all)),
    ripple_db,
    reduction_db,
    timing: :zero_delay,
  }

  filter = design(wanted)
  count = filter.settling_count
  weights = model.weights(filter.sections, :zero_delay, 4 * count + 5)
  (first, last) = (weights.size / 2 - count, weights.size / 2 + count)
  by_stretch = model.lost_weights(weights, :zero_delay, first, last)
  for margin in [1, 2, 5] {
    (start, end) = (first - margin, last + margin)
    by_long = model.lost_weights(weights, :zero_delay, start, end)
    long = List.filled_by(
      end - start + 1,
      n => F64(1).copysign(by_stretch[start + n] - by_long[start + n]),
    )
    expect settled_difference(filter, long, margin, 2 * count + 1) <= allowance(wanted)
  }
}

test "a filter that outlasts any recording still cleans one, and none of it has settled" {
  // The first pole is within rounding of the unit circle, and the second is just clear of it.
  hz = each(1e-7, 5e-7)
  filter = design(Requirements {
    sample_rate: 1.0,
    keep: [Band.below(hz)],
    reject: [Band.above(2.0 * hz)],
    ripple_db: 190.0,
    reduction_db: 191.0,
    timing: :forward,
  })

  expect filter.settling_count > 1 << 53
  expect (filter.settling_count == Int.max_value()) == (hz == 1e-7)
  expect filter.apply(hum(100)).size == 100 and filter.settled_part(100).is_empty()
  expect filter.settled_part(1 << 53).is_empty()
}

test "the settled part leaves just enough more room for the longest dropout that I allow" {
  wanted = Requirements { ..sway(), timing: each(Timing.all) }
  (plain, bridging) = (design(wanted), design(Requirements { ..wanted, max_dropout: 3 }))
  SettledPart { start, end } = plain.settled_part(2000)
  expect bridging.settling_count == plain.settling_count + 3
  expect bridging.settled_part(2000) == SettledPart { start: start + 3, end: end - 3 }
}

test "nothing has settled if a dropout may be as long as the recording" {
  max_dropout = each(2000, Int.max_value())
  filter = design(Requirements { ..sway(), timing: each(Timing.all), max_dropout })
  expect filter.settled_part(each(0, 2000)) == SettledPart { start: 0, end: 0 }
}

// Cut off, the dropout is bridged by a level. In the long recording, it's a line from 1 to -1.
test "starting or stopping in a dropout makes no difference to the settled part" {
  length = each(1, 3, 40, 400)
  wanted = Requirements {
    ..each(sway(), everyday(:high_pass, :chebyshev_2), everyday(:band_stop, :butterworth)),
    timing: each(Timing.all),
    max_dropout: length,
  }

  (ones, lost) = (List.filled(2000, 1.0), List.filled(length, F64.nan()))
  long = ones + lost + ones.map(one => -one) + lost + ones
  expected = clean(wanted, long).samples
  for kept in [1, length] {
    first = ones.size + length - kept
    stretch = clean(wanted, long[first..long.size - first])
    SettledPart { start, end } = stretch.settled_part()
    expect start < end
    expect largest_difference(stretch.samples[start..end], expected[first + start..first + end])
      <= allowance(wanted)
  }
}

test "a stretch settles to the whole's samples in a noisy recording that loses half of them" (
  shape: BlockShape,
  family: Family,
  timing: Timing,
  seed: u64,
  margins: [u8; 3],
) {
  filter = design(Requirements { ..everyday(shape, family), timing, max_dropout: 50 })
  [before, spare, after] = margins
  size = 2 * filter.settling_count + 1 + spare
  var long = noise(seed, before + size + after).map(x => 1013.0 + F64(1).copysign(x))
  for index, edit sample in long {
    if index % 100 < 50 { sample = F64.nan() }
  }

  expect settled_difference(filter, long, before, size) <= allowance(filter.requirements)
}
