import math { pi }
import ./mapping { BlockShape }
import ./section { pass_gain_db }

// Works out the gain straight from the transfer functions that Single and Pair document.
fn analog_gain_db(stage: Stage, frequency: F64) -> F64 {
  gain = match stage {
    :single(Single { corner, low, high }) => {
      x = frequency / corner
      low.hypot(high * x) / x.hypot(1.0)
    }
    :pair(Pair { corner, damping, low, high }) => {
      x = frequency / corner
      (low - high * x * x).abs() / (1.0 - x * x).hypot(damping * x)
    }
  }

  20.0 * gain.log10()
}

test "a Butterworth pair at a quarter of the sample rate has the textbook's coefficients" {
  pair = Pair { corner: 1.0, damping: F64(2).sqrt(), low: 1.0, high: 0.0 }
  section = Stage.pair(pair).to_section(1.0)
  expect section.b0.is_near(0.29289322, 1e-8) and section.b2 == section.b0
  expect section.b1.is_near(0.58578644, 1e-8)
  expect section.a1 == 0.0 and section.a2.is_near(0.17157288, 1e-8)
}

test "each shape's gain is the prototype's, at the substituted frequency" {
  stage = each(
    Stage.single(Single { corner: 0.7, low: 1.0, high: 0.0 }),
    Stage.pair(Pair { corner: 1.2, damping: 1.9, low: 1.0, high: 0.0 }),
    Stage.pair(Pair { corner: 0.9, damping: 0.1, low: 0.8, high: 0.3 }),
  )

  (shape, center, width) = (each(BlockShape.all), 0.4, each(0.01, 0.5, 30.0))
  sections = to_sections([stage], Mapping { shape, center, width, selectivity: 2.0 })
  for step in 1..50 {
    frequency = F64(step) / 100.0
    warped = (pi * frequency).tan()
    distance = (warped - center * center / warped).abs()
    substituted = match shape {
      :low_pass => warped / width
      :high_pass => width / warped
      :band_pass => distance / width
      :band_stop => width / distance
    }

    expect pass_gain_db(sections, frequency).is_near(analog_gain_db(stage, substituted), 1e-8)
  }
}

test "a section's sharpness is its pair's Q, at any frequency" {
  pair = Pair { corner: each(0.01, 1.0, 30.0), damping: 0.05, low: 1.0, high: 0.0 }
  expect Stage.pair(pair).to_section(1.0).sharpness().is_near(20.0, 1e-9)
}
