// What the tests expect of a filter of any number of blocks.
import passband { Filter, Requirements, design }
import ./model

// The filter meets its figures all across each band, and its response and its poles are as it says.
pub fn expect_as_measured(filter: Filter) {
  wanted = filter.requirements
  var lowest = 0.0, highest = 0.0
  for hz in model.sweep(wanted.keep, wanted.sample_rate, 200) {
    (lowest, highest) = (min(lowest, filter.gain_db(hz)), max(highest, filter.gain_db(hz)))
  }

  // Rounded coefficients can lift a peak a hair above 0 dB, and that counts as ripple too.
  expect highest - lowest <= wanted.ripple_db

  expect highest - lowest <= filter.response.ripple_db + wanted.ripple_db / 100.0

  for hz in model.sweep(wanted.reject, wanted.sample_rate, 200) {
    expect filter.gain_db(hz) <= -wanted.reduction_db
    expect filter.gain_db(hz) <= -filter.response.reduction_db + 1e-3
  }

  expect filter.sections.all(section => model.pole_radius(section) < 1.0)
  expect filter.poles() == model.pole_count(filter.sections)
}

// The numbers may be far too extreme for the model's arithmetic, so this goes by `gain_db`.
pub fn expect_met_or_refused(wanted: Requirements) {
  filter = design(wanted) catch _ { return }
  expect filter.sections.all(section => section.a2.abs() < 1.0)
  for hz in model.sweep(wanted.keep, wanted.sample_rate, 50) {
    expect filter.gain_db(hz).abs() <= wanted.ripple_db * 1.000001
  }

  for hz in model.sweep(wanted.reject, wanted.sample_rate, 50) {
    expect filter.gain_db(hz) <= -wanted.reduction_db * 0.999999
  }
}
