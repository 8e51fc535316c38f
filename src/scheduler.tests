import ./colony { Season }
import ./goods { Material }
import ./hold { Cargo, Hold }
import ./planet { Planet }
import ./samples { colony_in, gentle, hilly, lean_stock, made, shipped, stock_of }

const timber = Goal.item(:material(:timber))
const forge = Goal.item(:tool(:forge))

fn found(colony: Colony, goal: Goal) -> Text? {
  (try find(colony, goal)).orders.map(order => order.title()).join(", ")
}

test "it adds just the farming that plan's chain leaves out" {
  schedule = find(Hold.suggested(Planet.from_seed(1)).land(), timber) else panic("there's a way")
  expect schedule.orders is [:job(:chop | :fell), :job(:plough), :end]
    | [:job(:plough), :job(:chop | :fell), :end]
}

test "the order of packing makes no difference" {
  cargo = [Cargo.axe, :spade, :hammer, :food, :saw, :hammer, :saw]
  var forward = Hold(gentle), backward = Hold(gentle)
  for piece in cargo { expect forward.pack(piece) }
  for piece in reverse cargo { expect backward.pack(piece) }

  goal = each(forge, :victory)
  orders = found(forward.land(), goal)
  expect orders is not none and orders == found(backward.land(), goal)
}

// Two jobs would win this: a forge, and a crude tool of the colony's own.
fn almost_renewed(season: Season, food: Size, settlers: Size) -> Colony {
  stores: List<(Size, Material)> = [
    (food, :food),
    (6, :bricks),
    (9, :bellows),
    (2, :iron),
    (1, :stone),
  ]
  tools = essentials[..4].map(model => shipped(model, if model == :iron_spade { 1 } else { 9 }))
  colony_in(season, stock_of(gentle, tools, stores), settlers)
}

test "it finds a win that comes just before a famine" {
  expect found(almost_renewed(:winter, 0, 2), :victory) is not none
  expect found(almost_renewed(:autumn, 2, 1), :victory) is not none
  expect found(almost_renewed(:winter, 0, 1), :victory) is none
}

test "it doesn't go out of its way to win when it's asked for an item" {
  expect find(almost_renewed(:spring, 0, 6), timber)?.goal == timber
}

test "a lone settler can win, however long it takes" {
  colony = Colony(Hold.suggested(gentle).land().stock, 1)
  schedule = find(colony, :victory) else panic("there's a way")
  expect schedule.orders.count(order => order == :end) > 20
}

test "it feeds a large colony that has a hoard of tools" {
  tools = List.filled(300, made(:stone_axe)) + List.filled(9, made(:iron_saw))
  expect found(colony_in(:autumn, stock_of(gentle, tools), 200), :victory) is not none
}

fn lean_winter(seed: Int, own: [Model], food: Size, settlers: Size) -> Colony {
  var stock = lean_stock(seed, own)
  stock.add(food - stock.amount(:food), :food)
  colony_in(:winter, stock, settlers)
}

test "it doesn't leave melting as the only hope for an essential that was in doubt" {
  // Cutting peat at once would break the only iron spade.
  colony = lean_winter(853, essentials[..4], 30, 1)
  expect colony.stock.planet == hilly and judge(colony.stock, :tool(:forge)) is :in_doubt
  expect found(colony, :item(:material(:fuel))) == "wooden spade, end, cut peat, end"
}

test "it spends no effort on drafts that leave melting as the only hope" {
  colony = lean_winter(2758, essentials[..1], 76, 2)
  expect found(colony, :item(:tool(:iron_hammer)))
    == "fell, saw planks, end, dig clay, fire bricks, furnace, end, sluice sand, smelt iron, iron hammer, end"
}

test "a colony that has to melt a tool gets no schedule, even for what takes no melting" {
  tools = [shipped(:iron_axe, 10), shipped(:iron_hammer, 14), shipped(:iron_saw, 8)]
  colony = Colony(stock_of(hilly, tools), 3)
  expect found(colony, each(timber, :item(:material(:iron)), forge, :victory)) is none
}
