fn band(from: F64, to: F64) -> Band { Band { from, to } }

fn grouped(take reject: List<Band>) -> List<Band> {
  groups_of(Requirements {
    sample_rate: 500.0,
    keep: [band(55.0, 95.0), band(1.0, 45.0), band(60.0, 70.0)],
    reject,
    ripple_db: 0.5,
    reduction_db: 40.0,
  })
}

test "groups come from low to high, however their bands were listed" {
  expect grouped([Band.above(200.0), band(49.0, 51.0), Band.below(0.1), band(150.0, 160.0)])
    == [Band.below(0.1), band(49.0, 51.0), Band.above(150.0)]
}

test "a group reaches from the lowest of its frequencies to the highest" {
  expect grouped([band(48.0, 49.0), band(47.0, 53.0), band(50.0, 51.0), band(47.0, 48.0)])
    == [band(47.0, 53.0)]
}
