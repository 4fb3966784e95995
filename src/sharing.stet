// Shares the ripple among blocks, so that they have the fewest poles in all.
//
// Each group has a menu of blocks that could reject it, and a choice takes one from each menu.
// There are far too many choices to try. So this allows one more pole at a time, and works out the
// least ripple that the first groups then need from what they needed with fewer, until all of them
// fit.

import ./block { Block }

// A block, and the least ripple that it needs.
pub data Offer { block: Block, share_db: F64 }

// Returns the choice with the fewest poles whose shares fit in the ripple, and among those, the one
// whose shares add up to least. Returns none if no choice fits.
pub fn cheapest(menus: [List<Offer>], ripple_db: F64) -> List<Offer>? {
  flattest = try least_shares(menus)
  if not (total_db(flattest) <= ripple_db) { return none }

  // The first `count` groups need `least[poles][count]`, if they may have that many poles.
  var least = List<List<F64>>()
  for poles in 0..flattest.sum(offer => offer.block.poles()) {
    least.push(next_row(least, menus))
    if least[poles][menus.size] <= ripple_db { return trace_back(least, menus, poles) }
  }

  flattest
}

pub fn total_db(choice: [Offer]) -> F64 { choice.sum(offer => offer.share_db) }

// Returns the choice that needs the least ripple, however many poles it has.
fn least_shares(menus: [List<Offer>]) -> List<Offer>? {
  var choice = List<Offer>()
  for menu in menus { choice.push(try menu.min_by(offer => offer.share_db)) }
  choice
}

fn next_row(least: [List<F64>], menus: [List<Offer>]) -> List<F64> {
  poles = least.size
  var row: List<F64> = [0.0]
  for group, menu in menus {
    row.push(needed_with(least, group, poles, best_offer(least, group, poles, menu)))
  }

  row
}

// Returns the ripple that a group and those before it need, if they may have this many poles and it
// takes this offer.
fn needed_with(least: [List<F64>], group: Size, poles: Size, offer: Offer) -> F64 {
  left = poles - offer.block.poles()
  if left < 0 { F64.infinity() } else { least[left][group] + offer.share_db }
}

fn best_offer(least: [List<F64>], group: Size, poles: Size, menu: [Offer]) -> Offer {
  menu.min_by(offer => needed_with(least, group, poles, offer)) else panic("a menu isn't empty")
}

// Returns the choice that `least[poles]` ends with the total of.
fn trace_back(least: [List<F64>], menus: [List<Offer>], poles: Size) -> List<Offer> {
  var choice = List<Offer>(), left = poles
  for group in reverse 0..menus.size {
    offer = best_offer(least, group, left, menus[group])
    choice.insert(0, offer)
    left -= offer.block.poles()
  }

  choice
}
