// Plans a filter for bands that alternate more than twice, with a block for each group.

import ./block { Block, Plan }
import ./group { alone, groups_of }
import ./mapping { BlockShape, Mapping, choices }
import ./order { least_ripple_db }
import ./requirements { Band, DesignError, OrderTooHigh, Requirements, is_valid }
import ./sharing { Offer, cheapest, is_choice, is_on, poles_of, shares_of, total_db }

// Returns the blocks with the fewest poles in all.
pub fn plan(wanted: Requirements) -> List<Plan> fails DesignError {
  proved require is_valid(wanted)
  claim if fails { fails :order_too_high(_) }
  claim if fails :order_too_high(refused) { is_fair_to_groups(refused, wanted) }
  claim if succeeds { fits(result.map(it => it.block()), wanted) }
  claim every other: List<Block> {
    if fits(other, wanted) {
      succeeds and is_no_dearer(result.map(it => it.block()), other, wanted)
    }
  }

  groups = groups_of(wanted)
  menus = groups.map(group => menu(wanted, group))
  prove every other: List<Block> {
    if fits(other, wanted) { is_choice(offers(other, wanted, groups), menus) }
  }

  choice = cheapest(menus, wanted.ripple_db) else fail :order_too_high(refusal(wanted, groups))

  // An even split gives each block room for rounding, however small its share is.
  spare_db = (wanted.ripple_db - total_db(choice)) / F64(choice.size)
  plans = List.filled_by(choice.size, index => {
    Offer { block, share_db } = choice[index]
    mapping =
      Mapping.of(alone(wanted, groups[index]), block.shape) else panic("its menu offered it")
    Plan { mapping, order: block.order, ripple_db: share_db + spare_db }
  })

  spec blocks = plans.map(it => it.block())
  prove every i in 0..choice.size {
    blocks[i] == choice[i].block and is_offered(choice[i], wanted, groups[i])
  }

  prove identical(offers(blocks, wanted, groups), choice)
  prove every other: List<Block> {
    if other.size == groups.size {
      poles_of(offers(other, wanted, groups)) == other.sum(block => block.poles())
    }
  }

  plans
}

// Returns every block within the limit that could reject the group.
fn menu(wanted: Requirements, group: Band) -> List<Offer> {
  claim every offer in result { is_offered(offer, wanted, group) }
  claim every block: Block {
    if is_allowed(block, wanted, group) { is_on(result, offer_of(block, wanted, group)) }
  }

  choices(alone(wanted, group))
    .flat_map(mapping => List.filled_by(wanted.max_order, index => Offer {
      block: Block { shape: mapping.shape, order: index + 1 },
      share_db: least_ripple_db(wanted, mapping, index + 1),
    }))
}

fn refusal(wanted: Requirements, groups: [Band]) -> OrderTooHigh {
  proved require identical(groups, groups_of(wanted)) and not groups.is_empty()
  claim is_fair_to_groups(result, wanted)

  max_order = wanted.max_order
  highest_refused = max_order + (Int.max_value() - max_order).partition_point(extra => {
    limit = max_order + extra + 1
    not (groups.sum(group => least_share_db(wanted, group, limit)) <= wanted.ripple_db)
  })

  group = groups.max_by(group => least_share_db(wanted, group, max_order))
  OrderTooHigh { needed: highest_refused.checked_add(1), max_order, group }
}

// A higher order never needs more, so the least share is that of some shape at the limit itself.
fn least_share_db(wanted: Requirements, group: Band, limit: Int) -> F64 {
  shares = choices(alone(wanted, group)).map(mapping => least_ripple_db(wanted, mapping, limit))
  shares.min() else panic("a shape fits any one group")
}

// The claims about a chain of blocks are written in terms of these definitions.

// There's a block for each group, and their shares add up to no more than the ripple.
pub spec fn fits(blocks: [Block], wanted: Requirements) -> Bool {
  groups = groups_of(wanted)
  blocks.size == groups.size
    and (every i in 0..blocks.size { is_allowed(blocks[i], wanted, groups[i]) })
    and shares_of(offers(blocks, wanted, groups)) <= wanted.ripple_db
}

// They have fewer poles than the others, or as many and shares that add up to no more.
pub spec fn is_no_dearer(blocks: [Block], others: [Block], wanted: Requirements) -> Bool {
  (poles, rival) = (blocks.sum(block => block.poles()), others.sum(block => block.poles()))
  poles < rival
    or poles == rival
      and shares_of(offers(blocks, wanted, groups_of(wanted)))
        <= shares_of(offers(others, wanted, groups_of(wanted)))
}

// The refusal names the caller's own limit, a higher one if any, and one of her groups.
pub spec fn is_fair_to_groups(refused: OrderTooHigh, wanted: Requirements) -> Bool {
  refused.max_order == wanted.max_order
    and (if refused.needed is some(limit) { limit > wanted.max_order })
    and refused.group is some(named)
    and any group in groups_of(wanted) { identical(group, named) }
}

spec fn is_allowed(block: Block, wanted: Requirements, group: Band) -> Bool {
  block.order <= wanted.max_order and Mapping.of(alone(wanted, group), block.shape) is not none
}

spec fn is_offered(offer: Offer, wanted: Requirements, group: Band) -> Bool {
  is_allowed(offer.block, wanted, group) and identical(offer, offer_of(offer.block, wanted, group))
}

spec fn offers(blocks: [Block], wanted: Requirements, groups: [Band]) -> [Offer] {
  range_list(0, min(blocks.size, groups.size)).map(i => offer_of(blocks[i], wanted, groups[i]))
}

spec fn offer_of(block: Block, wanted: Requirements, group: Band) -> Offer {
  mapping = Mapping.of(alone(wanted, group), block.shape)
    else return Offer { block, share_db: F64.infinity() }
  Offer { block, share_db: least_ripple_db(wanted, mapping, block.order) }
}
