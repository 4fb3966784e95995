test "a sharp resonance needs something to spare on both figures" {
  wanted = Requirements {
    sample_rate: 1.0,
    keep: [],
    reject: [],
    ripple_db: 1.0,
    reduction_db: 10.0,
  }

  (gentle, sharp) =
    (Section([1.0, 0.0, 0.0], [1.0, 0.0, 0.5]), Section([1.0, 0.0, 0.0], [1.0, 0.0, 1.0 - 1e-11]))

  // The sharp one's Q is 1e11, so each rounding can move its gain by about 0.0002 dB.
  (ripple_db, reduction_db) = each((0.9998, 11.0), (0.5, 10.0002))
  narrowly = Response { ripple_db, reduction_db, points: [] }
  expect narrowly.meets(wanted, [gentle])
  expect not narrowly.meets(wanted, [gentle, sharp])
  expect Response { ripple_db: 0.998, reduction_db: 10.002, points: [] }.meets(wanted, [sharp])
}
