// Shares the ripple among blocks, so that they have the fewest poles in all.
//
// Each group has a menu of blocks that could reject it, and a choice takes one from each menu.
// There are far too many choices to try. So this allows one more pole at a time, and works out the
// least ripple that the first groups then need from what they needed with fewer, until all of them
// fit.

part proofs/sharing

import ./block { Block }

// A block and its share, which is the least ripple that it needs.
pub data Offer { block: Block, share_db: F64 where it >= 0.0 }

// Returns the choice with the fewest poles whose shares fit in the ripple, and among those, the one
// whose shares add up to least. Returns none if no choice fits.
pub fn cheapest(menus: [List<Offer>], ripple_db: F64) -> List<Offer>? {
  proved require ripple_db < F64.infinity()
  claim if result is some(choice) { is_choice(choice, menus) and shares_of(choice) <= ripple_db }
  claim every other: List<Offer> {
    if is_choice(other, menus) and shares_of(other) <= ripple_db {
      result is some(choice) and is_no_worse(choice, other)
    }
  }

  flattest = try least_shares(menus)
  if not (total_db(flattest) <= ripple_db) { return none }

  // The first `count` groups need `least[poles][count]`, if they may have that many poles.
  var least = List<List<F64>>()
  for poles in 0..flattest.sum(offer => offer.block.poles()) {
    invariant least.size == poles and is_table(least, menus)
    invariant every other: List<Offer> {
      if is_choice(other, menus) and shares_of(other) <= ripple_db { poles_of(other) >= poles }
    }

    row = next_row(least, menus)
    proof can_grow(least, menus, row)
    least.push(row)
    prove every other: List<Offer> {
      if is_choice(other, menus) and poles_of(other) <= poles {
        least[poles][menus.size] <= shares_of(other)
      }
    } by {
      is_bound(least, menus, other, poles)
    }

    if least[poles][menus.size] <= ripple_db { return trace_back(least, menus, poles) }
  }

  // Nothing with fewer poles fits, and nothing with as many needs less.
  flattest
}

pub fn total_db(choice: [Offer]) -> F64 {
  claim result == shares_of(choice)

  var total = 0.0
  for offer in choice { total += offer.share_db }

  total
}

// Returns the choice that needs the least ripple, however many poles it has.
fn least_shares(menus: [List<Offer>]) -> List<Offer>? {
  claim if result is some(choice) { is_choice(choice, menus) }
  claim every other: List<Offer> {
    if is_choice(other, menus) {
      result is some(choice) and shares_of(choice) <= shares_of(other)
    }
  }

  var choice = List<Offer>()
  for menu in menus { choice.push(try menu.min_by(offer => offer.share_db)) }

  prove every other: List<Offer> {
    if is_choice(other, menus) { shares_of(choice) <= shares_of(other) }
  } by {
    adds_up_to_less(choice, other)
  }

  choice
}

fn next_row(least: [List<F64>], menus: [List<Offer>]) -> List<F64> {
  proved require is_table(least, menus), every menu in menus { not menu.is_empty() }
  claim is_row(result, least, menus, least.size)

  poles = least.size
  var row: List<F64> = [0.0]
  for group, menu in menus {
    row.push(needed_with(least, group, poles, best_offer(least, group, poles, menu)))
  }

  row
}

// Returns the ripple that a group and those before it need, if they may have this many poles and it
// takes this offer.
fn needed_with(least: [List<F64>], group: Size, poles: Size, offer: Offer) -> F64 {
  proved require can_look_up(least, group, poles)
  claim result >= 0.0 and result == needed(least, group, poles, offer)

  left = poles - offer.block.poles()
  if left < 0 { F64.infinity() } else { least[left][group] + offer.share_db }
}

fn best_offer(least: [List<F64>], group: Size, poles: Size, menu: [Offer]) -> Offer {
  proved require can_look_up(least, group, poles)
  claim is_on(menu, result)
  claim every offer in menu {
    needed(least, group, poles, result) <= needed(least, group, poles, offer)
  }

  menu.min_by(offer => needed_with(least, group, poles, offer)) else panic("a menu isn't empty")
}

// Returns the choice that needs just what the table says that all of the groups do.
fn trace_back(least: [List<F64>], menus: [List<Offer>], poles: Size) -> List<Offer> {
  proved require is_table(least, menus) and poles < least.size
  proved require least[poles][menus.size] < F64.infinity()
  claim is_choice(result, menus)
  claim poles_of(result) <= poles and shares_of(result) <= least[poles][menus.size]

  var choice = List<Offer>(), left = poles
  for group in reverse 0..menus.size {
    invariant 0 <= left <= poles and poles_of(choice) == poles - left
    invariant least[left][group] < F64.infinity()
    invariant added_to(least[left][group], choice) == least[poles][menus.size]

    offer = best_offer(least, group, left, menus[group])
    proof adds_first(
      least[left - offer.block.poles()][group],
      offer,
      choice,
      least[left][group + 1],
    )
    choice.insert(0, offer)
    left -= offer.block.poles()
  }

  choice
}

// The claims about choices are written in terms of these definitions.

pub spec fn is_choice(choice: [Offer], menus: [List<Offer>]) -> Bool {
  choice.size == menus.size and is_start(choice, menus)
}

spec fn is_start(choice: [Offer], menus: [List<Offer>]) -> Bool {
  choice.size <= menus.size and every i in 0..choice.size { is_on(menus[i], choice[i]) }
}

pub spec fn is_on(menu: [Offer], offer: Offer) -> Bool {
  any listed in menu { identical(listed, offer) }
}

pub spec fn poles_of(choice: [Offer]) -> Int { choice.sum(offer => offer.block.poles()) }

// Floats round, so it matters that they're added from first to last.
pub spec fn shares_of(choice: [Offer]) -> F64 { added_to(0.0, choice) }

spec fn added_to(start: F64, choice: [Offer]) -> F64 {
  claim if start >= 0.0 { result >= 0.0 }

  last = choice.last() else return start
  added_to(start, choice[..choice.size - 1]) + last.share_db
}

pub spec fn is_no_worse(choice: [Offer], other: [Offer]) -> Bool {
  poles_of(choice) < poles_of(other)
    or poles_of(choice) == poles_of(other) and shares_of(choice) <= shares_of(other)
}
