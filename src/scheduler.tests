import ./colony { Season }
import ./goods { Material, Model, Wear }
import ./hold { Cargo, Hold }
import ./planet { Planet }
import ./samples {
  colony_in, equipped, gentle, hilly, lean_stock, made, shipped, stock_of, winning_stores,
}

const timber = Goal.item(:material(:timber))
const forge = Goal.item(:tool(:forge))

fn found(colony: Colony, goal: Goal) -> Text? {
  (try find(colony, goal)).orders.map(order => order.title()).join(", ")
}

test "it adds just the farming that plan's chain leaves out" {
  schedule = find(Hold.suggested(Planet.from_seed(1)).land(), timber) else panic("there's a way")
  expect schedule.orders is [:job(:chop | :fell), :job(:plough), :end]
    | [:job(:plough), :job(:chop | :fell), :end]
}

test "the order of packing makes no difference" {
  cargo = [Cargo.axe, :spade, :hammer, :food, :saw, :hammer, :saw]
  var forward = Hold(gentle), backward = Hold(gentle)
  for piece in cargo { expect forward.pack(piece) }
  for piece in reverse cargo { expect backward.pack(piece) }

  goal = each(forge, :victory)
  orders = found(forward.land(), goal)
  expect orders is not none and orders == found(backward.land(), goal)
}

fn almost_renewed(season: Season, food: Size, settlers: Size) -> Colony {
  equipped(season, settlers, winning_stores + [(food, :food)], left: 9, spade: 1)
}

test "it finds a win that comes just before a famine" {
  expect found(almost_renewed(:winter, 0, 2), :victory) is not none
  expect found(almost_renewed(:autumn, 2, 1), :victory) is not none
  expect found(almost_renewed(:winter, 0, 1), :victory) is none
}

test "it doesn't go out of its way to win when it's asked for an item" {
  expect find(almost_renewed(:spring, 0, 6), timber)?.goal == timber
}

test "a lone settler can win, however long it takes" {
  colony = Colony(Hold.suggested(gentle).land().stock, 1)
  schedule = find(colony, :victory) else panic("there's a way")
  expect schedule.orders.count(order => order == :end) > 20
}

test "it feeds a large colony that has a hoard of tools" {
  tools = List.filled(300, made(:stone_axe)) + List.filled(9, made(:iron_saw))
  expect found(colony_in(:autumn, stock_of(gentle, tools), 200), :victory) is not none
}

fn lean_winter(seed: Int, own: [Model], food: Size, settlers: Size) -> Colony {
  var stock = lean_stock(seed, own)
  stock.add(food - stock.amount(:food), :food)
  colony_in(:winter, stock, settlers)
}

test "it doesn't leave melting as the only hope for an essential that was in doubt" {
  // Cutting peat at once would break the only iron spade.
  colony = lean_winter(853, essentials[..4], 30, 1)
  expect colony.stock.planet == hilly and judge(colony.stock, :tool(:forge)) is :in_doubt
  expect found(colony, :item(:material(:fuel))) == "wooden spade, end, cut peat, end"
}

test "it doesn't make an iron hammer by autumn, if the roofs would then take the last planks" {
  colony = lean_winter(2758, essentials[..1], 76, 2)
  hammer = Goal.item(:tool(:iron_hammer))
  seasons: List<List<Order>> = [
    [:job(:fell), :job(:saw_planks), :end],
    [:job(:dig_clay), :job(:fire_bricks), :job(:furnace), :end],
    [:job(:sluice_sand), :job(:smelt_iron), :job(:iron_hammer), :end],
  ]
  expect Schedule.rehearse(colony, hammer, seasons.join([])) is not none
  expect found(colony, hammer) is none
}

test "a colony that has to melt a tool gets no schedule, even for what takes no melting" {
  tools = [shipped(:iron_axe, 10), shipped(:iron_hammer, 14), shipped(:iron_saw, 8)]
  colony = Colony(stock_of(hilly, tools), 3)
  expect found(colony, each(timber, :item(:material(:iron)), forge, :victory)) is none
}

// Two settlers have this season's food, and a spade and a saw with this much wear left.
fn summer_colony(spade: Wear, saw: Wear, stores: [(Size, Material)] = []) -> Colony {
  tools = [shipped(:iron_axe, 9), shipped(:iron_spade, spade), shipped(:iron_saw, saw)]
  colony_in(:summer, stock_of(gentle, tools, [(4, :food)] + stores), 2)
}

test "plan's chain can stop as autumn begins, and the orders for the winter aren't shown" {
  expect found(summer_colony(9, 9), timber) == "chop, end"
}

test "it provides for the winter in summer, if plan's chain would leave that too late" {
  // Autumn and winter take 8 food, and the spade can only grow 7.
  colony = summer_colony(1, 9)
  expect by_plan(colony, timber) is not none
  schedule = find(colony, timber) else panic("there's a way")
  expect schedule.orders is [:job(:chop | :fell), :job(:wooden_spade), :end]
}

test "it shows nothing in a summer when the roofs are sure to cost lives or the bellows" {
  (planks, is_shown) = each((1, false), (2, true))
  colony = summer_colony(9, 1, [(planks, :planks)])
  expect by_plan(colony, timber) is not none
  expect (find(colony, timber) is not none) == is_shown
}

test "a win in autumn counts as a way through the winter" {
  // The saw can't make 40 planks for the roofs.
  expect found(almost_renewed(:summer, 80, 40), timber) == "chop, end"
}
