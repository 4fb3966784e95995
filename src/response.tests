import ./order { Losses }
import ./prototype
import ./requirements { Family }
import ./stage

// The sections are built for one mapping and measured with another, as if rounding had moved them.
test "a filter's one worst gain is found, wherever it has moved between the measured points" {
  (family, shift) = (each(Family.chebyshev_1, :chebyshev_2), F64(each(-20..21)) / 200.0)
  built = Mapping { shape: :low_pass, center: 0.0, width: 0.001, selectivity: 2.0 }
  planned = Mapping { ..built, width: built.width * (1.0 + shift) }

  // At order 4, the loss grows by 97. Each band holds just one turn, and is worst there.
  stages = prototype.stages(family, 4, Losses { keep: 0.5, reject: 48.5 }, built.selectivity)
  sections = stage.to_sections(stages, built)
  loose = Requirements {
    sample_rate: pi,
    keep: [Band.between(0.0005, 0.0009)],
    reject: [Band.between(0.0023, 0.004)],
    ripple_db: 10.0,
    reduction_db: 20.0,
  }

  for slack in [1.00001, 0.99999] {
    wanted = if family is :chebyshev_1 {
      Requirements { ..loose, ripple_db: 10.0 * F64(0.5 * 0.5 + 1.0).log10() * slack }
    } else {
      Requirements { ..loose, reduction_db: 10.0 * F64(48.5 * 48.5 + 1.0).log10() / slack }
    }

    plan = Plan { mapping: planned, order: 4, ripple_db: wanted.ripple_db }
    expect measure(sections, wanted, [plan]).meets(wanted, sections) == (slack > 1.0)
  }
}

fn without_bands() -> Requirements {
  Requirements { sample_rate: 1.0, keep: [], reject: [], ripple_db: 1.0, reduction_db: 10.0 }
}

test "a faint peak is followed into the wider of the two gaps beside a point" {
  // It's at a quarter of the sample rate, and is about a ten-thousandth of a decibel high.
  faint = [Section([1.0, 0.0, 0.0], [1.0, 0.0, 1e-5])]
  wanted = without_bands()
  grid = each([0.2, 0.21, 0.4], [0.1, 0.29, 0.3]).map(hz => point_at(faint, wanted, hz))
  expect moved_peaks(faint, wanted, grid) is [hz] and hz.is_near(0.25, 0.001)
}

test "the search for a peak stays between 0 Hz and half the sample rate" {
  wanted = without_bands()
  rising = [Section([1.0, -1.0, 0.0], [1.0, 0.0, 0.0])]
  (start, end, is_upward) = each((0.49, 0.5, true), (0.01, 0.0, false))
  expect climb(rising, wanted, point_at(rising, wanted, start), 0.1, is_upward).hz == end
}

test "a sharp resonance needs something to spare on both figures" {
  wanted = without_bands()
  (gentle, sharp) =
    (Section([1.0, 0.0, 0.0], [1.0, 0.0, 0.5]), Section([1.0, 0.0, 0.0], [1.0, 0.0, 1.0 - 1e-11]))

  // The sharp one's Q is 1e11, so each rounding can move its gain by about 0.0002 dB.
  (ripple_db, reduction_db) = each((0.9998, 11.0), (0.5, 10.0002))
  narrowly = Response { ripple_db, reduction_db, points: [] }
  expect narrowly.meets(wanted, [gentle])
  expect not narrowly.meets(wanted, [gentle, sharp])
  expect Response { ripple_db: 0.998, reduction_db: 10.002, points: [] }.meets(wanted, [sharp])

  // Two passes double the error.
  enough_for_one = Response { ripple_db: 0.9988, reduction_db: 11.0, points: [] }
  expect enough_for_one.meets(wanted, [sharp])
  expect not enough_for_one.meets(Requirements { ..wanted, timing: :zero_delay }, [sharp])
}
