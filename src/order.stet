// The design formula, which gives the order that some requirements need.
//
// A prototype's power gain is 1 / (1 + loss^2). From the keep edge to the reject edge, its loss
// grows by a factor that depends only on its family, its order and the selectivity.

import ./block { Plan }
import ./mapping { Mapping }
import ./requirements { Family, Order, OrderTooHigh, Requirements }

// Requirements that an order meets exactly shouldn't cost another for the formula's own rounding.
const order_tolerance = 1e-9

// The loss at each of a prototype's two edges.
pub data Losses { keep: F64, reject: F64 }

// Decibels add up from pass to pass, so both figures are divided among the passes.
fn wanted_losses(wanted: Requirements, ripple_db: F64) -> Losses {
  passes = wanted.timing.passes
  Losses { keep: loss(ripple_db / passes), reject: loss(wanted.reduction_db / passes) }
}

fn loss(decibels: F64) -> F64 { (decibels / 10.0 * F64(10).ln()).expm1().sqrt() }

fn decibels_of(loss: F64) -> F64 { (loss * loss).log1p() / F64(10).ln() * 10.0 }

// Returns the factor by which the loss grows, at an order of `whole + fraction`.
fn growth(family: Family, selectivity: F64, whole: Int, fraction: F64 = 0.0) -> F64 {
  order = F64(whole) + fraction
  match family {
    // `pow` would do here too, but it rounds differently, and would change the coefficients' last
    // digits.
    :butterworth if fraction == 0.0 => selectivity.powi(whole)
    :butterworth => selectivity.pow(order)
    :chebyshev_1 | :chebyshev_2 => (order * selectivity.acosh()).cosh()
  }
}

// Returns the order, with its fraction, at which the loss grows just enough.
pub fn formula_order(wanted: Requirements, mapping: Mapping) -> F64 {
  claim not result.is_nan()

  // Edges that are a few floats apart can be equal, or even swapped, once they're warped.
  if mapping.selectivity <= 1.0 { return F64.infinity() }

  losses = wanted_losses(wanted, wanted.ripple_db)
  ratio = losses.reject / losses.keep
  order = match wanted.family {
    :butterworth => ratio.ln() / mapping.selectivity.ln()
    :chebyshev_1 | :chebyshev_2 => ratio.acosh() / mapping.selectivity.acosh()
  }

  // Widths that both round to 0 have no ratio, and no order tells such edges apart.
  if order.is_nan() { F64.infinity() } else { order }
}

// Solves the design formula for the ripple: returns the least for which it allows this order.
// That's infinity if there's none. The order may be beyond any limit, so that a refusal can name
// it.
pub fn least_ripple_db(wanted: Requirements, mapping: Mapping, order: Int) -> F64 {
  claim result >= 0.0

  factor = growth(wanted.family, mapping.selectivity, order, order_tolerance)
  reject_loss = wanted_losses(wanted, wanted.ripple_db).reject
  ripple_db = wanted.timing.passes * decibels_of(reject_loss / factor)

  // As in `formula_order`, rounding can leave edges that no order tells apart, or a NaN.
  if mapping.selectivity > 1.0 and ripple_db >= 0.0 { ripple_db } else { F64.infinity() }
}

// Returns the lowest whole order that reaches `needed`, or none if that's over the limit.
pub fn lowest_order(needed: F64, max_order: Order) -> Order? {
  claim (result is not none) == is_enough(max_order, needed)
  claim if result is some(order) { order <= max_order and is_lowest(order, needed) }

  for order in 1..max_order + 1 {
    if F64(order) >= needed - order_tolerance { return order }
  }

  none
}

// Returns the refusal for a single block whose formula needs more than the limit.
pub fn over_limit(needed: F64, max_order: Order) -> OrderTooHigh {
  proved require not is_enough(max_order, needed)
  claim is_fair_refusal(result, needed, max_order)

  least = needed - order_tolerance
  prove if least.ceil().to_int() is some(whole) { F64(whole) == least.ceil() }
  OrderTooHigh { needed: least.ceil().to_int(), max_order }
}

// A whole order usually does better than was asked. This returns the losses that split what's spare
// evenly between the two edges, so that rounding the coefficients doesn't push either past its
// limit.
pub fn balanced_losses(wanted: Requirements, plan: Plan) -> Losses {
  Plan { mapping, order, ripple_db } = plan
  losses = wanted_losses(wanted, ripple_db)
  spare = (growth(wanted.family, mapping.selectivity, order) * losses.keep / losses.reject).sqrt()
  Losses { keep: losses.keep / spare, reject: losses.reject * spare }
}

pub spec fn is_enough(order: Order, needed: F64) -> Bool { F64(order) >= needed - 1e-9 }

pub spec fn is_lowest(order: Order, needed: F64) -> Bool {
  is_enough(order, needed) and every lower in 1..order { not is_enough(lower, needed) }
}

// The refusal names the caller's own limit, and an order above it that would be enough.
pub spec fn is_fair_refusal(refusal: OrderTooHigh, needed: F64, max_order: Order) -> Bool {
  refusal.max_order == max_order
    and refusal.group is none
    and if refusal.needed is some(order) { order > max_order and F64(order) >= needed - 1e-9 }
}
