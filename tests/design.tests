// Filters of one block. blocks.tests has those of several.
import math { pi }
import passband { Band, Family, Filter, Requirements, BlockShape, Timing, design }
import ./cases { Drawn, drawn_evenly, everyday, with_edges }
import ./checks { expect_as_measured, expect_met_or_refused }
import ./model

fn expect_sound(filter: Filter) {
  expect_as_measured(filter)
  expect model.is_possible(filter.requirements, filter.order)
  expect not model.is_possible(filter.requirements, filter.order - 1)
  expect filter.poles()
    == filter.order * if filter.shape is :band_pass | :band_stop { 2 } else { 1 }
}

test "every shape and family meets its requirements, at odd and even orders" {
  shape = each(BlockShape.all)
  wanted = Requirements { ..everyday(shape, each(Family.all)), timing: each(Timing.all) }
  asked = Requirements { ..wanted, reduction_db: each(1.0, 6.0, 20.0, 30.0, 40.0, 50.0) }
  filter = design(asked)
  expect filter.shape.name == shape.name
  expect filter.blocks == [passband.Block { shape, order: filter.order }]
  expect_sound(filter)
  model.expect_gains(filter.sections, asked)
}

// The two Chebyshev families need the same order, so either would meet the other's requirements.
test "the gain follows the curve of the family that was asked for" {
  (shape, family) = (each(BlockShape.low_pass, :high_pass), each(Family.all))
  filter = design(Requirements { ..everyday(shape, family), reduction_db: each(20.0, 30.0) })
  (keep_edge, reject_edge) = if shape is :low_pass { (0.06, 0.1) } else { (0.1, 0.06) }

  // The loss is a polynomial in the warped frequency, and type 2 turns that about the reject edge.
  edge = if family is :chebyshev_2 { reject_edge } else { keep_edge }
  for step in 1..50 {
    frequency = F64(step) / 100.0
    ratio = (pi * frequency).tan() / (pi * edge).tan()
    position = if shape is :low_pass { ratio } else { 1.0 / ratio }
    growth = match family {
      :butterworth | :chebyshev_1 => model.polynomial(family, filter.order, position)
      :chebyshev_2 => 1.0 / model.polynomial(family, filter.order, 1.0 / position)
    }

    loss_at_edge = (1.0 / model.power_gain(filter.sections, edge) - 1.0).sqrt()
    expected = 1.0 / (1.0 + (loss_at_edge * growth).powi(2))
    expect model.power_gain(filter.sections, frequency).is_near(expected, 1e-9)
  }
}

fn expect_fair_outcome(drawn: Drawn) {
  wanted = drawn.requirements()
  if not model.is_possible(wanted, wanted.max_order) {
    expect design(wanted) fails :order_too_high(_)
    return
  }

  filter = design(wanted) catch :beyond_precision {
    expect drawn.is_cramped()
    return
  }

  expect_sound(filter)

  // The model's plain arithmetic has too few digits for the others.
  if not drawn.is_cramped() { model.expect_gains(filter.sections, wanted) }
}

test "any requirements get a sound filter of the lowest order, or a fair refusal" (drawn: Drawn) {
  expect_fair_outcome(drawn)
}

test "evenly spread requirements get a sound filter of the lowest order, or a fair refusal" (
  seed: u64,
) {
  expect_fair_outcome(drawn_evenly(seed))
}

test "every order up to 100 can be had, and no limit is higher" {
  set_time_limit(120s)
  expect passband.Order.of(101) is none

  // At this rate, the edges warp to 1 and 1.02. The loss has to grow halfway to the order's reach.
  (family, order) = (each(Family.all), each(1..101))
  square = model.polynomial(family, order - 1, 1.02) * model.polynomial(family, order, 1.02)
  filter = design(Requirements {
    sample_rate: pi,
    keep: [Band.below(F64(1).atan())],
    reject: [Band.above(F64(1.02).atan())],
    ripple_db: 10.0 * F64(2).log10(),
    reduction_db: 10.0 * (1.0 + square).log10(),
    family,
    max_order: 100,
  })

  expect filter.order == order
  expect_sound(filter)
}

test "the order is limited to 32 unless the caller says otherwise" {
  wanted = Requirements { ..everyday(:low_pass, :butterworth), reject: [Band.above(70.0)] }
  expect design(wanted) fails :order_too_high(passband.OrderTooHigh {
    needed: 43,
    max_order: 32,
    group: none,
  })

  expect design(Requirements { ..wanted, max_order: 43 }).order == 43
}

test "a filter whose ripple is spoiled by rounding is refused" {
  drawn = Drawn {
    shape: :band_pass,
    family: :chebyshev_2,
    gaps: [(46, 3), (1, 1), (4, 3), (1, 0), (1, 0)],
    ripple: 0,
    reduction: 0,
  }

  expect design(drawn.requirements()) fails :beyond_precision
  expect_fair_outcome(drawn)
  expect_sound(design(Requirements { ..drawn.requirements(), ripple_db: 0.1 }))
}

test "a ripple that's too fine to measure is refused" {
  wanted = Requirements {
    sample_rate: 125_349.57079632679,
    keep: [Band.above(62_674.0)],
    reject: [Band.below(4.999999999999999)],
    ripple_db: 1.4814157477633465e-15,
    reduction_db: 1.0,
  }

  expect design(wanted) fails :beyond_precision
  expect_sound(design(Requirements { ..wanted, ripple_db: 1e-9 }))
}

test "edges at a millionth of the sample rate are within reach, and at a trillionth are refused" {
  wanted = with_edges(each(BlockShape.all), each(Family.all), [0.5, 1.0, 2.0, 4.0])
  expect_sound(design(Requirements { ..wanted, sample_rate: 1e6 }))
  expect design(Requirements { ..wanted, sample_rate: 1e12 }) fails :beyond_precision
}

test "requirements that leave nothing spare are met, and not refused for their last digit" {
  order = each(1..12)
  filter = design(Requirements {
    sample_rate: 6.0,
    keep: [Band.below(1.0)],
    reject: [Band.above(2.0)],
    ripple_db: 10.0 * F64(2).log10(),
    reduction_db: 10.0 * (1.0 + F64(9).powi(order)).log10(),
  })

  expect filter.order == order
  expect filter.response.ripple_db.is_near(filter.requirements.ripple_db, 1e-12)
  expect filter.response.reduction_db.is_near(filter.requirements.reduction_db, 1e-12)
}

test "the measured ripple and reduction are the worst that a fine sweep finds" {
  wanted = Requirements {
    ..everyday(:low_pass, each(Family.chebyshev_1, :chebyshev_2)),
    keep: [Band.between(3.0, 60.0)],
    reject: [Band.between(100.0, 480.0)],
  }

  filter = design(wanted)
  kept = model.sweep(wanted.keep, 1000.0, 5000).map(hz => filter.gain_db(hz))
  rejected = model.sweep(wanted.reject, 1000.0, 5000).map(hz => filter.gain_db(hz))
  expect kept.min() is some(lowest) and filter.response.ripple_db.is_near(-lowest, 1e-9)
  expect rejected.max() is some(highest) and filter.response.reduction_db.is_near(-highest, 1e-9)
}

test "the response's points rise from 0 to half the sample rate, and follow a narrow slope" {
  filter = design(with_edges(each(BlockShape.all), each(Family.all), [0.1, 0.2, 0.3, 0.4]))
  points = filter.response.points
  expect points.first()?.hz == 0.0 and points.last()?.hz == 500.0
  for i in 1..points.size { expect points[i - 1].hz < points[i].hz }
  for i in 1..points.size { expect points[i].hz - points[i - 1].hz < 2.0 }
  expect points.all(point => point.gain_db == filter.gain_db(point.hz))
  expect points.count(point => -45.0 < point.gain_db < -1.0) >= 5
}

test "a tone above half the sample rate counts as its alias" {
  filter = design(everyday(each(BlockShape.all), :chebyshev_2))
  for alias in [920.0, 1080.0, 3080.0] {
    expect filter.gain_db(alias).is_near(filter.gain_db(80.0), 1e-9)
  }
}

test "a huge multiple of the sample rate counts as 0 Hz" {
  filter = design(everyday(:low_pass, :butterworth))
  expect filter.gain_db(each(1e18, 1e19)).is_near(filter.gain_db(0.0), 1e-9)
}

test "any numbers at all get a filter that meets them, or a refusal" (
  shape: BlockShape,
  family: Family,
  numbers: [F64; 4],
  rate: F64,
  ripple_db: F64,
  reduction_db: F64,
) {
  edges = numbers.map(it => it.abs()).sorted_by(it => it)
  wanted = Requirements {
    ..with_edges(shape, family, [edges[0], edges[1], edges[2], edges[3]]),
    sample_rate: edges[3] * 2.0 + rate.abs(),
    ripple_db: ripple_db.abs(),
    reduction_db: ripple_db.abs() + reduction_db.abs(),
  }

  expect_met_or_refused(wanted)
}
