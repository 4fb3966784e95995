// Filters of several blocks, for the cases that the owner worked out.
import passband { Band, Block, Requirements, design }

fn ecg() -> Requirements {
  Requirements {
    sample_rate: 500.0,
    keep: [Band.between(0.7, 45.0), Band.between(55.0, 100.0)],
    reject: [Band.below(0.1), Band.between(49.0, 51.0), Band.above(150.0)],
    ripple_db: 0.5,
    reduction_db: 40.0,
  }
}

test "bands that alternate twice get one block, even where two would have fewer poles" {
  filter = design(Requirements {
    ..ecg(),
    keep: [Band.between(0.7, 100.0)],
    reject: [Band.below(0.1), Band.above(150.0)],
    timing: :zero_delay,
  })

  expect filter.shape == :band_pass and filter.order == 6 and filter.poles() == 12
  expect filter.blocks == [Block { shape: :band_pass, order: 6 }]
  expect filter.settling_count == 5345
}
