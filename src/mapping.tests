fn fitting(keep: List<Band>, reject: List<Band>) -> List<Mapping> {
  choices(Requirements { sample_rate: 1200.0, keep, reject, ripple_db: 1.0, reduction_db: 40.0 })
}

fn first_fitting(keep: List<Band>, reject: List<Band>) -> Mapping { fitting(keep, reject)[0] }

fn shapes(keep: List<Band>, reject: List<Band>) -> List<BlockShape> {
  fitting(keep, reject).map(it => it.shape)
}

fn band(from: F64, to: F64) -> Band { Band { from, to } }

test "the shapes that fit follow from where the bands lie" {
  (low, middle, high) = (Band.below(100.0), band(200.0, 300.0), Band.above(400.0))
  expect shapes([low], [high]) == [:low_pass]
  expect shapes([low], [middle]) == [:low_pass, :band_stop]
  expect shapes([middle], [band(1.0, 2.0)]) == [:high_pass, :band_pass, :band_stop]
  expect shapes([high], [middle, low]) == [:high_pass]
  expect shapes([middle], [high, low]) == [:band_pass]
  expect shapes([high, low], [middle]) == [:band_stop]
}

// At 1200 samples a second, 200, 300 and 400 Hz warp to 1 / sqrt(3), 1 and sqrt(3).
test "the selectivity is a ratio of warped frequencies" {
  expect first_fitting([Band.below(200.0)], [Band.above(400.0)]).selectivity.is_near(3.0, 1e-12)
  expect first_fitting([Band.above(400.0)], [Band.below(200.0)]).selectivity.is_near(3.0, 1e-12)

  // 100 and 500 Hz warp to 2 - sqrt(3) and 2 + sqrt(3). The tighter side decides.
  outer = each([Band.below(100.0), Band.above(550.0)], [Band.below(50.0), Band.above(500.0)])
  expect first_fitting([band(200.0, 400.0)], copy outer[..]).selectivity.is_near(3.0, 1e-12)
  expect first_fitting(copy outer[..], [band(200.0, 400.0)]).selectivity.is_near(3.0, 1e-12)
}

test "unsorted, repeated and nested bands count by their nearest edges" {
  plain = first_fitting([band(200.0, 300.0)], [Band.below(100.0), Band.above(400.0)])
  scattered = first_fitting(
    [band(280.0, 300.0), band(200.0, 250.0), band(210.0, 220.0), band(200.0, 250.0)],
    [band(400.0, 410.0), band(90.0, 100.0), Band.above(500.0), band(1.0, 2.0)],
  )

  expect scattered == plain
}

test "no one shape fits bands that alternate three times" {
  odd: List<Band> = [Band.below(40.0), band(60.0, 90.0)]
  even: List<Band> = [band(49.0, 51.0), Band.above(120.0)]
  expect fitting(odd, even).is_empty()
  expect fitting(even, odd).is_empty()
}

test "the frequencies for a position are those that the shape's substitution takes there" {
  (shape, position) = (each(BlockShape.all), each(0.3, 1.0, 4.0))
  is_band = shape is :band_pass | :band_stop
  center = if is_band { 0.4 } else { 0.0 }
  found = Mapping { shape, center, width: 0.25, selectivity: 2.0 }.frequencies(position, 1200.0)
  expect found.size == if is_band { 2 } else { 1 }
  expect not is_band or found[0] < found[1]

  for hz in found {
    warped = (pi * hz / 1200.0).tan()
    distance = (warped - center * center / warped).abs() / 0.25
    substituted = if shape is :low_pass | :band_pass { distance } else { 1.0 / distance }
    expect substituted.is_near(position, 1e-12)
  }
}
