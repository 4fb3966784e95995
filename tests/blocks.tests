// Chains, which are the filters for bands that alternate more than twice.
import passband {
  Band, Block, DesignError, Family, Filter, OrderTooHigh, Overlap, Requirements, Timing, clean,
  design,
}
import ./block_model
import ./cases { drawn_with_many_bands, ecg }
import ./checks { expect_as_measured, expect_met_or_refused }
import ./model
import ./notches { harmonics }
import ./signals { mixture, tone }

fn orders(filter: Filter) -> List<Int> { filter.blocks.map(block => Int(block.order)) }

test "an ECG gets a high-pass, a band-stop and a low-pass, with one pole fewer than even thirds" {
  wanted = each(
    Requirements { ..ecg(), timing: :zero_delay },
    Requirements { ..ecg(), family: :chebyshev_2 },
  )

  filter = design(wanted)
  expect filter.blocks == [
    Block { shape: :high_pass, order: 3 },
    Block { shape: :band_stop, order: 3 },
    Block { shape: :low_pass, order: 6 },
  ]

  expect filter.shape == :several_blocks and filter.order == 6
  expect filter.poles() == 15 and filter.sections.size == 8
  model.expect_gains(filter.sections, wanted)
}

test "one call takes out drift, hum and hiss, wherever I started or stopped recording" {
  recording = mixture(1013.0, [(0.05, 1.0), (10.0, 1.0), (50.0, 1.0), (200.0, 1.0)], 100_000)
  heartbeat = tone(10.0, 500.0, recording.size)
  wanted = Requirements { ..ecg(), timing: :zero_delay }
  whole = clean(wanted, recording)
  (settled, gain) = (whole.settled_part(), F64(10).pow(whole.filter.gain_db(10.0) / 20.0))
  expect not settled.is_empty()
  for n in settled.start..settled.end {
    expect whole.samples[n].is_near(gain * heartbeat[n], 0.035)
  }

  stretch = clean(wanted, recording[21_234..71_234])
  part = stretch.settled_part()
  expect not part.is_empty()
  for n in part.start..part.end {
    expect stretch.samples[n].is_near(whole.samples[21_234 + n], 0.004)
  }
}

test "the limit is on each block, and one that it holds down takes ripple from the others" {
  (free, limited) = (design(ecg()), design(Requirements { ..ecg(), max_order: 9 }))
  expect orders(free) == [4, 4, 10] and free.poles() == 22
  expect orders(limited) == [4, 5, 9] and limited.poles() == 23

  refusal = OrderTooHigh { needed: 9, max_order: 8, group: Band.above(150.0) }
  expect design(Requirements { ..ecg(), max_order: 8 }) fails DesignError.order_too_high(refusal)
}

test "a refusal names the group that has too little room, unless bands overlap" {
  var wanted = ecg()
  wanted.keep[0].to = 48.9
  refusal = OrderTooHigh { needed: 59, max_order: 32, group: Band.between(49.0, 51.0) }
  expect design(wanted) fails DesignError.order_too_high(refusal)

  wanted.keep[0].to = each(45.0, 48.9)
  wanted.keep[1].to = 150.0
  overlap = Overlap { keep: Band.between(55.0, 150.0), reject: Band.above(150.0) }
  expect design(wanted) fails DesignError.overlap(overlap)
}

test "reject bands with no keep band between them get one block, of any shape that fits" {
  hum = Band.between(49.0, 51.0)
  wanted = Requirements {
    ..ecg(),
    keep: [Band.between(55.0, 95.0), Band.below(45.0)],
    reject: [Band.above(200.0), hum, Band.between(150.0, 160.0)],
    timing: :zero_delay,
  }

  notch = Block { shape: :band_stop, order: 3 }
  expect design(wanted).blocks == [notch, Block { shape: :low_pass, order: 6 }]
  expect design(Requirements { ..wanted, reject: [hum, Band.between(99.0, 101.0)] }).blocks
    == [notch, notch]
}

test "a keep band between two notches saves me from a refusal" {
  (below, between, above) = (Band.below(45.0), Band.between(55.0, 95.0), Band.above(105.0))
  wanted = Requirements {
    ..ecg(),
    keep: [below, between, above],
    reject: [Band.between(49.0, 51.0), Band.between(99.0, 101.0)],
  }

  filter = design(wanted)
  expect filter.blocks == List.filled(2, Block { shape: :band_stop, order: 4 })
  expect filter.poles() == 16

  refusal = OrderTooHigh { needed: 46, max_order: 32, group: none }
  expect design(Requirements { ..wanted, keep: [below, above] }) fails DesignError.order_too_high(
    refusal
  )
}

test "shares add up for notches that are far apart, so nine are refused where each is designed" {
  wanted = Requirements { ..harmonics(9, 1000.0, gap: 1.2), timing: :forward }
  for max_order in [32, 37] {
    expect design(Requirements { ..wanted, max_order }) fails :order_too_high(OrderTooHigh {
      needed: some(38),
      ..,
    })
  }

  filter = design(Requirements { ..wanted, max_order: 38 })
  expect filter.blocks.map(block => block.shape) == List.filled(9, passband.BlockShape.band_stop)
  expect filter.poles() == 676
  for notch in wanted.reject {
    expect design(Requirements { ..wanted, reject: [notch] }) succeeds
  }
}

test "nine harmonics take 56 poles" {
  filter = design(harmonics(9, 1000.0))
  expect filter.blocks.all(block => block.shape is :band_stop) and filter.poles() == 56
  expect orders(filter) is [4, 3, 3, 3, 3, 3, 3, 3, 3] | [3, 3, 3, 3, 3, 3, 3, 3, 4]
  model.expect_gains(filter.sections, filter.requirements)
}

test "forty harmonics take 306 poles" {
  filter = design(harmonics(40, 8000.0))
  expect filter.blocks.all(block => block.shape is :band_stop)
  expect orders(filter) == List.filled(33, 4) + List.filled(7, 3)
  expect filter.poles() == 306 and filter.sections.size == 153
  model.expect_gains(filter.sections, filter.requirements)
}

fn expect_fair_blocks(wanted: Requirements) {
  groups = block_model.groups(wanted)
  (poles, total_db) = block_model.cheapest(wanted) else {
    _ = design(wanted) catch :order_too_high(refusal) {
      neediest = groups.max_by(group => group.least_share_db(wanted, wanted.max_order))
      expect refusal.max_order == wanted.max_order and refusal.group == neediest?.band
      expect refusal.needed is some(limit)
        and groups.sum(group => group.least_share_db(wanted, limit)) <= wanted.ripple_db
        and groups.sum(group => group.least_share_db(wanted, limit - 1)) > wanted.ripple_db
      return
    }

    panic("no choice fits, so it should have been refused")
  }

  filter = design(wanted)
  expect filter.shape == :several_blocks and filter.blocks.size == groups.size
  expect filter.poles() == poles

  var shares_db = 0.0
  for i, block in filter.blocks {
    shares_db += groups[i].share_db(wanted, block.shape, block.order)
  }

  expect shares_db.is_near(total_db, 1e-6 * total_db)
  expect_as_measured(filter)
  model.expect_gains(filter.sections, wanted)
}

test "many bands get the plain model's choice of blocks, or its refusal" (seed: u64) {
  set_time_limit(120s)
  expect_fair_blocks(drawn_with_many_bands(seed))
}

test "an ECG and hum get the model's blocks or refusal, in every family and timing, at any limit" {
  set_time_limit(120s)
  expect_fair_blocks(Requirements {
    ..each(ecg(), harmonics(5, 1000.0)),
    family: each(Family.all),
    timing: each(Timing.all),
    max_order: each(1..12),
  })
}

test "shares that fit the ripple exactly are accepted, and any less costs a pole" {
  roomy = Requirements { ..ecg(), family: each(Family.all) }
  (poles, ripple_db) = block_model.cheapest(roomy) else panic("the ECG can be designed")
  expect design(Requirements { ..roomy, ripple_db }).poles() == poles
  expect design(Requirements { ..roomy, ripple_db: ripple_db * 0.999999 }).poles() > poles
}

test "the limit that would do can be over 100, or too high to count" {
  var wanted = ecg()
  wanted.keep[1].to = 149.9

  // That's for a band-pass. A low-pass would need 4,283.
  steep = OrderTooHigh { needed: 4255, max_order: 32, group: Band.above(150.0) }
  expect design(wanted) fails DesignError.order_too_high(steep)

  // Both of these edges are 0 once they're divided by the sample rate.
  (wanted.reject[0].to, wanted.keep[0].from) = (1e-323, 2e-323)
  endless = OrderTooHigh { needed: none, max_order: 32, group: Band.below(1e-323) }
  expect design(wanted) fails DesignError.order_too_high(endless)
}

// Each block's slopes move the peaks of the others' ripples.
test "a fine sweep of a chain finds nothing worse than its measured ripple and reduction" {
  set_time_limit(120s)
  wanted = Requirements {
    ..each(ecg(), harmonics(3, 400.0)),
    family: each(Family.all),
    reduction_db: each(10.0, 25.0, 40.0, 55.0),
  }

  filter = design(wanted)
  kept = model.sweep(wanted.keep, wanted.sample_rate, 5000).map(hz => filter.gain_db(hz))
  rejected = model.sweep(wanted.reject, wanted.sample_rate, 5000).map(hz => filter.gain_db(hz))
  expect kept.min() is some(lowest) and -lowest <= filter.response.ripple_db + 1e-7
  expect rejected.max() is some(highest) and -highest >= filter.response.reduction_db - 1e-6
}

test "the response follows the narrow slopes of every block" {
  filter = design(Requirements { ..harmonics(9, 48_000.0), family: each(Family.all) })
  sloping = filter.response.points.filter(point => -35.0 < point.gain_db < -1.0)
  for hum in filter.requirements.reject {
    expect sloping.count(point => hum.from - 4.0 < point.hz < hum.from) >= 5
    expect sloping.count(point => hum.to < point.hz < hum.to + 4.0) >= 5
  }
}

test "a chain that rounding spoils is refused" {
  wanted = Requirements { ..ecg(), family: each(Family.all) }
  expect design(Requirements { ..wanted, sample_rate: 1e5 }) succeeds
  expect design(Requirements { ..wanted, sample_rate: 1e12 }) fails :beyond_precision
}

test "any numbers at all get a chain that meets them, or a refusal" (
  family: Family,
  numbers: [F64; 8],
  rate: F64,
  ripple_db: F64,
  reduction_db: F64,
) {
  hz = numbers.map(it => it.abs()).sorted_by(it => it)
  wanted = Requirements {
    sample_rate: hz[7] * 2.0 + rate.abs(),
    keep: [Band.between(hz[1], hz[2]), Band.between(hz[5], hz[6])],
    reject: [Band.below(hz[0]), Band.between(hz[3], hz[4]), Band.above(hz[7])],
    ripple_db: ripple_db.abs(),
    reduction_db: ripple_db.abs() + reduction_db.abs(),
    family,
  }

  expect_met_or_refused(wanted)
}

test "bands that alternate twice get one block, even where two would have fewer poles" {
  filter = design(Requirements {
    ..ecg(),
    keep: [Band.between(0.7, 100.0)],
    reject: [Band.below(0.1), Band.above(150.0)],
    timing: :zero_delay,
  })

  expect filter.shape == :band_pass and filter.order == 6 and filter.poles() == 12
  expect filter.blocks == [Block { shape: :band_pass, order: 6 }]
  expect filter.settling_count == 4941
}
