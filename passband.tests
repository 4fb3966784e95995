// As a low-pass or a high-pass, each passes at every measured frequency, and misses between two.
test "a peak that rounding has moved is still found" {
  wanted = each(
    Requirements {
      sample_rate: 1.0,
      keep: [Band.between(5.524329009266331e-7, 5.882349854596292e-7)],
      reject: [Band.between(2.2042020177410082e-7, 3.3201269915253233e-7)],
      ripple_db: 0.00014971598811308116,
      reduction_db: 12.816005203692951,
      family: :chebyshev_1,
    },
    Requirements {
      sample_rate: 1.0,
      keep: [Band.between(8.864553340145873e-8, 1.0707245855358221e-7)],
      reject: [Band.between(1.9571799195504095e-7, 3.737540405126587e-7)],
      ripple_db: 0.004001892679952662,
      reduction_db: 34.50978928130377,
      family: :chebyshev_1,
    },
    Requirements {
      sample_rate: 1.0,
      keep: [Band.between(2.2995587838212946e-8, 6.511768996301346e-8)],
      reject: [Band.between(1.0526200734827668e-8, 1.2469387103385276e-8)],
      ripple_db: 1.4223589145560047,
      reduction_db: 58.52268849562893,
      family: :chebyshev_2,
    },
  )

  mapping = choices(wanted)[0]
  expect mapping.shape is :low_pass | :high_pass
  expect formula_order(wanted, mapping) < F64(wanted.max_order)
  expect planning.single_block(wanted, mapping) is some(plan) and assemble(wanted, [plan]) is none
}
