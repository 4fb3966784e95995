// The analog low-pass filter of each family, with its keep edge at 1 and its reject edge at the
// selectivity.

import math { pi }
import ./order { Losses }
import ./requirements { Family, Order }
import ./stage { Pair, Single, Stage }

pub fn stages(family: Family, order: Order, losses: Losses, selectivity: F64) -> List<Stage> {
  claim result.sum(stage => stage.poles()) == order
  claim result.size == (order + 1) / 2

  // The poles lie on an ellipse with these half-axes. Type 2 has the reciprocals of such poles.
  (across, up) = match family {
    :butterworth => {
      radius = losses.keep.pow(-1.0 / F64(order))
      (radius, radius)
    }
    :chebyshev_1 => chebyshev_axes(1.0 / losses.keep, order)
    :chebyshev_2 => chebyshev_axes(losses.reject, order)
  }

  var result = List<Stage>()
  if order % 2 == 1 {
    corner = if family is :chebyshev_2 { selectivity / across } else { across }
    result.push(:single(Single { corner, low: 1.0, high: 0.0 }))
  }

  // A type 1 filter of even order is at the bottom of a ripple at 0. Its pairs split that loss.
  starts_low = family is :chebyshev_1 and order % 2 == 0
  low = if starts_low { losses.keep.hypot(1.0).pow(-2.0 / F64(order)) } else { 1.0 }

  for pairs, index in interleaved(order / 2) {
    invariant result.sum(stage => stage.poles()) == order % 2 + 2 * pairs

    angle = pi * F64(2 * index + 1) / F64(2 * order)
    radius = (across * angle.sin()).hypot(up * angle.cos())
    damping = 2.0 * across * angle.sin() / radius
    result.push(:pair(match family {
      :butterworth | :chebyshev_1 => Pair { corner: radius, damping, low, high: 0.0 }

      // This `high` puts the pair's zeros at selectivity / cos(angle).
      :chebyshev_2 => Pair {
        corner: selectivity / radius,
        damping,
        low,
        high: (angle.cos() / radius).powi(2),
      }
    }))
  }

  result
}

fn chebyshev_axes(depth: F64, order: Order) -> (F64, F64) {
  spread = depth.asinh() / F64(order)
  (spread.sinh(), spread.cosh())
}

// Returns 0..count in an order that spreads each of its beginnings evenly over the whole range.
//
// The order of the sections doesn't change the response, but it decides how far rounding errors are
// amplified. With the sharpest resonances all together, a type 1 filter of order 100 buries its
// signal under errors a billion times as large.
fn interleaved(count: Size) -> List<Int> {
  claim result.size == count

  golden_ratio = (1.0 + F64(5).sqrt()) / 2.0
  List.filled_by(count, index => index).sorted_by(index => F64(index + 1) * golden_ratio % 1.0)
}
