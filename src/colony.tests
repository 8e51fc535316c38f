import ./samples { gentle, made, shipped, stock_of }

fn in_winter(settlers: Size, food: Size, planks: Size) -> Colony {
  stock = stock_of(gentle, [made(:iron_spade)], [(food, :food), (planks, :planks)])
  Colony { stock, settlers, age: 3 }
}

test "each settler does one job a season" {
  var colony = Colony(stock_of(gentle, [made(:iron_spade)]), 2)
  for _ in 0..2 { _ = colony.work(:till) }
  expect colony.work(:till) fails :nobody_free
  expect colony.end_season()
    == Toll { food: 4, planks: 0, starved: 0, frozen: 0, has_newcomer: false }
  expect colony.season() == :summer and colony.free_workers() == 2
  expect colony.stock.amount(:food) == 10
}

test "winter stops farming, but not digging" {
  var colony = in_winter(2, 0, 0)
  expect colony.work(each(Recipe.till, :plough)) fails :frozen_ground
  expect colony.work(:quarry).size == 1
}

test "a winter with food and roofs for all brings one more worker" {
  var colony = in_winter(4, 8, 4)
  expect colony.end_season()
    == Toll { food: 8, planks: 4, starved: 0, frozen: 0, has_newcomer: true }
  expect colony.settlers == 5 and colony.year() == 2 and colony.season() == :spring
}

test "a newcomer takes at least two settlers" {
  (before, after) = each((0, 0), (1, 1), (2, 3))
  var colony = in_winter(before, 9, 9)
  _ = colony.end_season()
  expect colony.settlers == after
}

test "half of those who go without die, and the dead need no roof" {
  var colony = in_winter(6, 7, 1)
  expect colony.end_season()
    == Toll { food: 6, planks: 1, starved: 2, frozen: 2, has_newcomer: false }
  expect colony.settlers == 2 and colony.stock.amount(:food) == 1
}

test "a colony with nobody left has perished, however fine its tools" {
  var colony = Colony(stock_of(gentle, essentials.map(model => made(model))), 1)
  expect colony.fate() is some(:renewed(_))
  _ = colony.end_season()
  expect colony.fate() is some(:perished)
}

test "the roofs can take the planks that were the last hope of bellows" {
  tools = [made(:stone_axe), shipped(:iron_saw, 1)]
  var colony = Colony {
    stock: stock_of(gentle, tools, [(9, :food), (1, :timber)]),
    settlers: 2,
    age: 3,
  }

  _ = colony.work(:saw_planks)
  expect colony.fate() is none
  _ = colony.end_season()
  expect colony.fate() is some(:stranded(:forge))
}
