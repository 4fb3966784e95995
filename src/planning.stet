// Plans a filter for bands that alternate more than twice, with a block for each group.

import ./block { Block, Plan }
import ./group { alone, groups }
import ./mapping { Mapping, choices }
import ./order { least_ripple_db }
import ./requirements { Band, DesignError, OrderTooHigh, Requirements }
import ./sharing { Offer, cheapest, total_db }

// Returns the blocks with the fewest poles in all. The requirements must have passed their check.
pub fn plan(wanted: Requirements) -> List<Plan> fails DesignError {
  bands = groups(wanted)
  menus = bands.map(group => menu(wanted, group))
  choice = cheapest(menus, wanted.ripple_db) else fail :order_too_high(refusal(wanted, bands))

  // An even split gives each block room for rounding, however small its share is.
  spare_db = (wanted.ripple_db - total_db(choice)) / F64(choice.size)
  List.filled_by(choice.size, index => {
    Offer { block, share_db } = choice[index]
    edges = Mapping.of(alone(wanted, bands[index]), block.shape) else panic("its menu offered it")
    Plan { edges, order: block.order, ripple_db: share_db + spare_db }
  })
}

// Returns every block within the limit that could reject the group.
fn menu(wanted: Requirements, group: Band) -> List<Offer> {
  var offers = List<Offer>()
  for edges in choices(alone(wanted, group)) {
    for order in 1..wanted.max_order + 1 {
      block = Block { shape: edges.shape, order }
      offers.push(Offer { block, share_db: least_ripple_db(wanted, edges, order) })
    }
  }

  offers
}

fn refusal(wanted: Requirements, bands: [Band]) -> OrderTooHigh {
  max_order = wanted.max_order
  highest_refused = max_order + (Int.max_value() - max_order).partition_point(extra => {
    limit = max_order + extra + 1
    not (bands.sum(group => least_share_db(wanted, group, limit)) <= wanted.ripple_db)
  })

  group = bands.max_by(group => least_share_db(wanted, group, max_order))
  OrderTooHigh { needed: highest_refused.checked_add(1), max_order, group }
}

// A higher order never needs more, so the least share is that of some shape at the limit itself.
fn least_share_db(wanted: Requirements, group: Band, limit: Int) -> F64 {
  shares = choices(alone(wanted, group)).map(edges => least_ripple_db(wanted, edges, limit))
  shares.min() else panic("a shape fits any one group")
}
