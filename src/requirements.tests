fn sound() -> Requirements {
  Requirements {
    sample_rate: 1000.0,
    keep: [Band.below(40.0)],
    reject: [Band.above(60.0)],
    ripple_db: 1.0,
    reduction_db: 40.0,
  }
}

test "sound requirements are accepted" {
  expect check(sound()) succeeds
  expect check(Requirements { ..sound(), reject: [Band.between(60.0, 500.0)] }) succeeds
  expect check(Requirements { ..sound(), reduction_db: 300.0 }) succeeds
}

test "each figure must be a positive, finite number" {
  bad = each(0.0, -1.0, F64.nan(), F64.infinity())
  expect check(Requirements { ..sound(), sample_rate: bad }) fails :bad_sample_rate
  expect check(Requirements { ..sound(), ripple_db: bad }) fails :bad_ripple
  expect check(Requirements { ..sound(), reduction_db: bad }) fails :bad_reduction
}

test "the reduction must be more than the ripple, and within an F64's reach" {
  expect check(Requirements { ..sound(), reduction_db: each(0.5, 1.0, 300.1) }) fails :bad_reduction
}

test "there must be something to keep and something to reject" {
  expect check(Requirements { ..sound(), keep: [] }) fails :nothing_to_keep
  expect check(Requirements { ..sound(), reject: [] }) fails :nothing_to_reject
}

test "a band must run upward from 0 Hz or more" {
  (from, to) = each((-1.0, 9.0), (9.0, 9.0), (9.0, 8.0), (F64.nan(), 9.0), (0.0, F64.nan()))
  expect check(Requirements { ..sound(), keep: [Band { from, to }] }) fails :bad_band(_)
  expect check(Requirements { ..sound(), reject: [Band { from, to }] }) fails :bad_band(_)
}

test "a band must fit below half the sample rate" {
  band = each(Band.between(60.0, 500.1), Band.above(500.0), Band.between(600.0, 700.0))
  expect check(Requirements { ..sound(), reject: [band] }) fails DesignError.band_too_high(band)
}

test "bands that cross, touch or hold one another are named" {
  keep = Band.between(20.0, 40.0)
  reject = each(
    Band.above(30.0),
    Band.above(40.0),
    Band.below(20.0),
    Band.between(25.0, 26.0),
    Band.between(10.0, 50.0),
    keep,
  )

  wanted = Requirements {
    ..sound(),
    keep: [keep, Band.between(21.0, 22.0)],
    reject: [Band.between(400.0, 450.0), reject],
  }

  expect check(wanted) fails DesignError.overlap(Overlap { keep, reject })
}

test "an overlap's message names both bands" {
  error = DesignError.overlap(Overlap { keep: Band.below(40.0), reject: Band.above(35.5) })
  expect "{error}" == "the keep band 0 to 40 Hz overlaps the reject band 35.5 Hz and up"
}
