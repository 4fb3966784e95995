// Why the table of least totals leads to the cheapest choice.

part of sharing

// Each entry is the least that any of its group's offers needs, given the rows above it.
spec fn is_table(least: [List<F64>], menus: [List<Offer>]) -> Bool {
  every poles in 0..least.size { is_row(least[poles], least, menus, poles) }
}

spec fn is_row(row: [F64], least: [List<F64>], menus: [List<Offer>], poles: Int) -> Bool {
  row.size == menus.size + 1
    and identical(row[0], 0.0)
    and every group in 0..menus.size { is_least(row[group + 1], least, group, poles, menus[group]) }
}

spec fn is_least(total: F64, least: [List<F64>], group: Int, poles: Int, menu: [Offer]) -> Bool {
  total >= 0.0
    and (every offer in menu { total <= needed(least, group, poles, offer) })
    and any offer in menu { total == needed(least, group, poles, offer) }
}

spec fn needed(least: [List<F64>], group: Int, poles: Int, offer: Offer) -> F64 {
  left = poles - offer.block.poles()
  if 0 <= left < least.size and 0 <= group < least[left].size {
    least[left][group] + offer.share_db
  } else {
    F64.infinity()
  }
}

spec fn can_look_up(least: [List<F64>], group: Int, poles: Int) -> Bool {
  group >= 0
    and poles <= least.size
    and every row in least { group < row.size and row[group] >= 0.0 }
}

proof fn can_grow(least: [List<F64>], menus: [List<Offer>], row: List<F64>) {
  require is_table(least, menus), is_row(row, least, menus, least.size)
  claim is_table(least + [row], menus)
}

// No choice for the first groups needs less than the table says.
proof fn is_bound(least: [List<F64>], menus: [List<Offer>], start: [Offer], poles: Int) {
  require is_table(least, menus), is_start(start, menus), 0 <= poles < least.size
  require poles_of(start) <= poles
  decreases start.size
  claim 0.0 <= least[poles][start.size] <= shares_of(start)

  if start.last() is some(last) {
    (group, left) = (start.size - 1, poles - last.block.poles())
    is_bound(least, menus, start[..group], left)
    prove is_least(least[poles][group + 1], least, group, poles, menus[group])
    prove is_on(menus[group], last)
    rounding_keeps_order(
      least[left][group],
      shares_of(start[..group]),
      last.share_db,
      last.share_db,
    )
  }
}

proof fn adds_up_to_less(less: [Offer], more: [Offer]) {
  require less.size == more.size, every i in 0..less.size { less[i].share_db <= more[i].share_db }
  decreases less.size
  claim shares_of(less) <= shares_of(more)

  if not less.is_empty() {
    last = less.size - 1
    adds_up_to_less(less[..last], more[..last])
    rounding_keeps_order(
      shares_of(less[..last]),
      shares_of(more[..last]),
      less[last].share_db,
      more[last].share_db,
    )
  }
}

proof fn adds_first(start: F64, first: Offer, rest: [Offer], sum: F64) {
  require start >= 0.0, sum == start + first.share_db
  decreases rest.size
  claim added_to(start, [first] + rest) == added_to(sum, rest)

  if not rest.is_empty() { adds_first(start, first, rest[..rest.size - 1], sum) }
}

proof fn rounding_keeps_order(a: F64, more_than_a: F64, b: F64, more_than_b: F64) {
  require 0.0 <= a <= more_than_a, 0.0 <= b <= more_than_b
  claim a + b <= more_than_a + more_than_b

  prove a + b <= more_than_a + b
}
