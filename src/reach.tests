import ./goods { items }
import ./optimist { beyond_making, only_by_melting }
import ./samples { Sample, gentle, harsh, lean_stock, made, shipped, stock_of }

fn lost_items(stock: Stock) -> List<Text> {
  reach = Reach(stock)
  items.filter(item => reach.is_lost(item)).map(item => item.title())
}

test "with an axe and a saw, only what the planet lacks is out of reach" {
  expect lost_items(stock_of(gentle, [made(:stone_axe), shipped(:iron_saw, 1)]))
    == ["reeds", "malachite"]
}

test "with no tools, everything is lost" {
  expect lost_items(stock_of(gentle, [], [(50, :timber), (50, :stone)])).size == items.size
}

test "with no saw, a forge depends on having enough planks for bellows" {
  expect not lost_items(stock_of(gentle, [made(:stone_axe)], [(3, :planks)])).has("forge")
  expect lost_items(stock_of(gentle, [made(:stone_axe)], [(2, :planks)])).has("forge")
}

test "the trail from a lost saw goes around the loop" {
  trail = Reach(stock_of(gentle, [made(:stone_axe)])).trace(:material(:planks))
  expect trail.map(obstacle => obstacle.recipe)
    == [:saw_planks, :copper_saw, :copper_hammer, :furnace, :hide_bellows]
  expect trail.last()?.lack == :material(Amount { count: 3, material: :planks })
}

test "there's no trail to what a planet never had" {
  expect Reach(stock_of(harsh, [made(:stone_axe)])).trace(:material(:copper)).is_empty()
}

test "every link of a trail is something that the colony lacks" (sample: Sample) {
  reach = Reach(sample.stock())
  for item in items.filter(item => reach.is_lost(item)) {
    expect reach.trace(item).all(link => reach.stock.lacks(link.recipe).has(link.lack))
  }
}

// The proofs would allow a Reach that called nothing lost, and then a hopeless game wouldn't end.
test "whatever isn't lost could be made, if jobs used nothing up" {
  for seed in 0..300 {
    start = lean_stock(seed)
    expect lost_items(start) == beyond_making(start, Recipe.all).map(item => item.title())
  }
}

test "melting is an item's only hope just where the plain model says so" {
  var hopes = 0
  for seed in 0..300 {
    reach = Reach(lean_stock(seed))
    found = items.filter(item => reach.is_melting_only_hope(item))
    expect found == only_by_melting(reach.stock)
    hopes += found.size
  }

  expect hopes > 0
}
