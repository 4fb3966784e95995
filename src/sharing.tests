import ./mapping { BlockShape }

fn low_pass(order: Int, share_db: F64) -> Offer {
  Offer { block: Block { shape: :low_pass, order }, share_db }
}

fn pole_count(choice: [Offer]) -> Int { choice.sum(offer => offer.block.poles()) }

// Adding poles one by one where they help most would end with orders 1 and 4.
test "a block gets a pole that hardly helps, if the next one helps a lot" {
  menus: List<List<Offer>> = [
    [low_pass(1, 8.0), low_pass(2, 7.9), low_pass(3, 1.0)],
    [low_pass(1, 4.0), low_pass(2, 2.0), low_pass(3, 1.0), low_pass(4, 0.0)],
  ]

  expect cheapest(menus, 8.0) is some(choice) and choice == [low_pass(3, 1.0), low_pass(1, 4.0)]
  expect cheapest(menus, 1.0) is some(choice) and choice == [low_pass(3, 1.0), low_pass(4, 0.0)]
  expect cheapest(menus, 0.99) is none
}

type Small = Int where 1 <= it <= 6
type Drawn { shape: BlockShape, order: Small, share: Small }

// Whole shares add up exactly, and often tie. A share of 6 stands for one that no ripple covers.
fn Drawn.offer(self) -> Offer {
  share_db = if @share == 6 { F64.infinity() } else { F64(@share - 1) }
  Offer { block: Block { shape: @shape, order: @order }, share_db }
}

test "the choice is the best that trying every one finds" (drawn: [[Drawn; 4]; 4], ripple: Small) {
  (menus, ripple_db) = (drawn.map(menu => menu.map(it => it.offer())), F64(2 * ripple - 1))
  var all: List<List<Offer>> = [[]]
  for menu in menus {
    all = all.flat_map(start => menu.map(offer => start + [offer]))
  }

  fitting = all.filter(choice => total_db(choice) <= ripple_db)
  best = fitting.min_by(choice => (pole_count(choice), total_db(choice))) else {
    expect cheapest(menus, ripple_db) is none
    return
  }

  expect cheapest(menus, ripple_db) is some(choice)
    and fitting.has(choice)
    and (pole_count(choice), total_db(choice)) == (pole_count(best), total_db(best))
}
