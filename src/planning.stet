// Chooses a filter's blocks. Bands that alternate once or twice get a single block, and any others
// get a chain, with a block for each group.

import ./block { Block, Plan }
import ./group { alone, groups_of }
import ./mapping { BlockShape, Mapping, choices }
import ./order {
  formula_order, is_enough, is_fair_refusal, is_lowest, least_ripple_db, lowest_order, over_limit,
}
import ./requirements { Band, DesignError, OrderTooHigh, Requirements, is_valid }
import ./sharing { Offer, cheapest, is_choice, is_on, poles_of, shares_of, total_db }

// Returns a plan for each shape that could do the whole job within the limit. If none could, the
// refusal is for the one that needs the lowest order.
pub fn single_blocks(wanted: Requirements, mappings: [Mapping]) -> List<Plan> fails DesignError {
  proved require not mappings.is_empty()
  claim fails == every mapping in mappings { single_block(wanted, mapping) is none }
  claim if fails {
    fails :order_too_high(refusal) and any mapping in mappings {
      is_fair_refusal(refusal, formula_order(wanted, mapping), wanted.max_order)
    }
  }

  // It has the plan of every such shape, and each plan has the lowest order for its shape.
  claim if succeeds {
    every mapping in mappings {
      if single_block(wanted, mapping) is some(plan) {
        any listed in result { identical(listed, plan) }
      }
    }
  }

  claim if succeeds {
    every plan in result {
      plan.order <= wanted.max_order and any mapping in mappings {
        plan.mapping.shape == mapping.shape
          and is_lowest(plan.order, formula_order(wanted, mapping))
      }
    }
  }

  plans = mappings.filter_map(mapping => single_block(wanted, mapping))
  if plans.is_empty() {
    orders = mappings.map(mapping => formula_order(wanted, mapping))
    needed = orders.min() else panic("there's at least one mapping")
    fail :order_too_high(over_limit(needed, wanted.max_order))
  }

  plans
}

// Returns none if this shape needs too high an order.
pub fn single_block(wanted: Requirements, mapping: Mapping) -> Plan? {
  claim (result is not none) == is_enough(wanted.max_order, formula_order(wanted, mapping))
  claim if result is some(plan) {
    identical(plan, Plan { mapping, order: plan.order, ripple_db: wanted.ripple_db })
      and plan.order <= wanted.max_order
      and is_lowest(plan.order, formula_order(wanted, mapping))
  }

  order = try lowest_order(formula_order(wanted, mapping), wanted.max_order)
  Plan { mapping, order, ripple_db: wanted.ripple_db }
}

// Returns the blocks with the fewest poles in all.
pub fn chain(wanted: Requirements) -> List<Plan> fails DesignError {
  proved require is_valid(wanted)
  claim if fails { fails :order_too_high(_) }
  claim if fails :order_too_high(refused) { is_fair_to_groups(refused, wanted) }
  claim if succeeds { fits(result.map(it => it.block()), wanted) }
  claim every other: List<Block> {
    if fits(other, wanted) {
      succeeds and is_no_dearer(result.map(it => it.block()), other, wanted)
    }
  }

  groups = groups_of(wanted)
  menus = groups.map(group => menu(wanted, group))
  prove every other: List<Block> {
    if fits(other, wanted) { is_choice(offers(other, wanted, groups), menus) }
  }

  choice =
    cheapest(menus, wanted.ripple_db) else fail :order_too_high(chain_refusal(wanted, groups))

  // An even split gives each block room for rounding, however small its share is.
  spare_db = (wanted.ripple_db - total_db(choice)) / F64(choice.size)
  plans = List.filled_by(choice.size, index => {
    Offer { block, share_db } = choice[index]
    mapping =
      Mapping.of(alone(wanted, groups[index]), block.shape) else panic("its menu offered it")
    Plan { mapping, order: block.order, ripple_db: share_db + spare_db }
  })

  spec blocks = plans.map(it => it.block())
  prove every i in 0..choice.size {
    blocks[i] == choice[i].block and is_offered(choice[i], wanted, groups[i])
  }

  prove identical(offers(blocks, wanted, groups), choice)
  prove every other: List<Block> {
    if other.size == groups.size {
      poles_of(offers(other, wanted, groups)) == other.sum(block => block.poles())
    }
  }

  plans
}

// Returns every block within the limit that could reject the group.
fn menu(wanted: Requirements, group: Band) -> List<Offer> {
  claim every offer in result { is_offered(offer, wanted, group) }
  claim every block: Block {
    if is_allowed(block, wanted, group) { is_on(result, offer_of(block, wanted, group)) }
  }

  choices(alone(wanted, group))
    .flat_map(mapping => List.filled_by(wanted.max_order, index => Offer {
      block: Block { shape: mapping.shape, order: index + 1 },
      share_db: least_ripple_db(wanted, mapping, index + 1),
    }))
}

fn chain_refusal(wanted: Requirements, groups: [Band]) -> OrderTooHigh {
  proved require identical(groups, groups_of(wanted)) and not groups.is_empty()
  claim is_fair_to_groups(result, wanted)

  max_order = wanted.max_order
  highest_refused = max_order + (Int.max_value() - max_order).partition_point(extra => {
    limit = max_order + extra + 1
    not (groups.sum(group => least_share_db(wanted, group, limit)) <= wanted.ripple_db)
  })

  group = groups.max_by(group => least_share_db(wanted, group, max_order))
  OrderTooHigh { needed: highest_refused.checked_add(1), max_order, group }
}

// A higher order never needs more, so the least share is that of some shape at the limit itself.
fn least_share_db(wanted: Requirements, group: Band, limit: Int) -> F64 {
  shares = choices(alone(wanted, group)).map(mapping => least_ripple_db(wanted, mapping, limit))
  shares.min() else panic("a shape fits any one group")
}

// The claims about a chain of blocks are written in terms of these definitions.

// There's a block for each group, and their shares add up to no more than the ripple.
pub spec fn fits(blocks: [Block], wanted: Requirements) -> Bool {
  groups = groups_of(wanted)
  blocks.size == groups.size
    and (every i in 0..blocks.size { is_allowed(blocks[i], wanted, groups[i]) })
    and shares_of(offers(blocks, wanted, groups)) <= wanted.ripple_db
}

// They have fewer poles than the others, or as many and shares that add up to no more.
pub spec fn is_no_dearer(blocks: [Block], others: [Block], wanted: Requirements) -> Bool {
  (poles, rival) = (blocks.sum(block => block.poles()), others.sum(block => block.poles()))
  poles < rival
    or poles == rival
      and shares_of(offers(blocks, wanted, groups_of(wanted)))
        <= shares_of(offers(others, wanted, groups_of(wanted)))
}

// The refusal names the caller's own limit, a higher one if any, and one of her groups.
pub spec fn is_fair_to_groups(refused: OrderTooHigh, wanted: Requirements) -> Bool {
  refused.max_order == wanted.max_order
    and (if refused.needed is some(limit) { limit > wanted.max_order })
    and refused.group is some(named)
    and any group in groups_of(wanted) { identical(group, named) }
}

spec fn is_allowed(block: Block, wanted: Requirements, group: Band) -> Bool {
  block.order <= wanted.max_order and Mapping.of(alone(wanted, group), block.shape) is not none
}

spec fn is_offered(offer: Offer, wanted: Requirements, group: Band) -> Bool {
  is_allowed(offer.block, wanted, group) and identical(offer, offer_of(offer.block, wanted, group))
}

spec fn offers(blocks: [Block], wanted: Requirements, groups: [Band]) -> [Offer] {
  range_list(0, min(blocks.size, groups.size)).map(i => offer_of(blocks[i], wanted, groups[i]))
}

spec fn offer_of(block: Block, wanted: Requirements, group: Band) -> Offer {
  mapping = Mapping.of(alone(wanted, group), block.shape)
    else return Offer { block, share_db: F64.infinity() }
  Offer { block, share_db: least_ripple_db(wanted, mapping, block.order) }
}
