import ./explorer { explore }
import ./goods { items }
import ./samples { Sample, gentle, harsh, lean_stock, made, ship_tools, shipped, stock_of, worn }
import ./recipes { Recipe }

test "a tool is replaceable only if the colony has one, and needs nothing of the ship's" {
  stock = stock_of(gentle, [made(:stone_axe), shipped(:iron_saw, 9)])
  expect judge(stock, :tool(:stone_axe)) is :replaceable(_)
  expect judge(stock, :tool(:kiln)) is :within_reach(_)
  expect judge(stock, :tool(:iron_saw)) is :within_reach(_)
}

test "a store of planks can make the saw replaceable" {
  stock = stock_of(gentle, [made(:stone_axe), shipped(:iron_saw, 9)], [(3, :planks)])
  expect judge(stock, :tool(:iron_saw)) is :replaceable(_)
}

test "what can't be shown either way is in doubt, and not lost" {
  expect judge(stock_of(harsh, [made(:stone_axe), worn(:iron_saw, 1)]), :material(:bellows))
    is :in_doubt
  expect judge(stock_of(harsh, [made(:stone_axe)]), :material(:bellows)) is :lost
}

test "what only melting could make is in doubt, until there's nothing to melt" {
  stock = stock_of(harsh, [shipped(:iron_saw, 1), made(:furnace)], [(1, :fuel)])
  expect Chain.rehearse(stock, [:melt_saw])?.makes(:material(:iron)) == true
  expect judge(stock, :material(:iron)) is :in_doubt
  expect judge(stock.without_tool(0), :material(:iron)) is :lost
}

test "she smelts her iron, though melting would take one job" {
  stock = stock_of(gentle, essentials.map(model => made(model)), [(2, :fuel)])
  :within_reach(chain) = judge(stock, :material(:iron)) else panic("there's a way")
  expect chain.steps.map(step => step.recipe) == [:rake_bog, :rake_bog, :smelt_iron]
}

test "a renewal needs every essential in hand" {
  tools = essentials.map(model => made(model))
  expect renewal(stock_of(gentle, tools)) is not none
  missing = each(essentials)
  expect renewal(stock_of(gentle, tools.filter(tool => tool.model != missing))) is none
}

test "a forge isn't enough while the only good hammer is the ship's" {
  tools = ship_tools(20) + [made(:forge), made(:stone_axe)]
  expect renewal(stock_of(harsh, tools, [(9, :planks), (9, :fuel)])) is none
  expect renewal(stock_of(harsh, tools + [made(:iron_hammer)], [(9, :planks), (9, :fuel)]))
    is not none
}

test "what's replaceable could be made even if the ship's tools vanished" (sample: Sample) {
  for item in items {
    :replaceable(chain) = judge(sample.stock(), item) else continue
    var stock = Sample { ..sample, tools: sample.tools.filter(tool => not tool.2) }.stock()
    for step in chain.steps { expect stock.run(step.recipe) == step.used }
    expect stock.has(item)
  }
}

test "the ship's tools never hide a chain of the colony's own" {
  for seed in 0..300 {
    stock = lean_stock(seed)
    for item in items {
      if judge(stock.without_ship_tools(), item) is not :replaceable(_) { continue }
      expect judge(stock, item) is :replaceable(_)
    }
  }
}

// How many chains the adviser found, and how many more a slower search did.
type Score { found: Int = 0, missed: Int = 0 }

fn Score.add(edit self, stock: Stock, goals: [Item], is_found: Bool) {
  if is_found {
    @found += 1
  } else if (look_ahead(stock, goals) else explore(stock, goals)) is some(jobs) {
    chain = Chain.rehearse(stock, jobs) else panic("the slower search's jobs run")
    expect goals.all(goal => chain.makes(goal))
    @missed += 1
  }
}

// Asks the planner again after each job that could come first in one of her chains.
fn look_ahead(stock: Stock, goals: [Item]) -> List<Recipe>? {
  for first in Recipe.all.filter(recipe => not recipe.is_melting()) {
    var after = copy stock
    _ = after.run(first) catch _ { continue }
    if planner.propose(Reach(after), goals) is some(rest) { return [first] + rest }
  }

  none
}

// The slower searches aren't exhaustive, so these two tests also hold her to today's count of
// finds.
test "in the sample, the adviser doubts nothing that a slower search can make" {
  set_time_limit(240s)
  var score = Score {}
  for seed in 0..1000 {
    stock = lean_stock(seed)
    for item in items {
      verdict = judge(stock, item)
      if verdict is not :lost { score.add(stock, [item], verdict is not :in_doubt) }
    }
  }

  expect score.missed == 0 and score.found >= 12_010
}

test "in the sample, the adviser misses no victory that a slower search can find" {
  set_time_limit(240s)
  var score = Score {}
  for seed in 0..500 {
    stock = lean_stock(seed, essentials)
    score.add(stock.without_ship_tools(), essential_items, renewal(stock) is not none)
  }

  expect score.missed == 0 and score.found >= 455
}

// It has a budget, so it can miss too. If it found little, the scores above would mean little.
test "the explorer finds nearly every victory by itself" {
  set_time_limit(240s)
  stocks = List.filled_by(60, seed => lean_stock(seed, essentials).without_ship_tools())
  won = stocks.filter(stock => renewal(stock) is not none)
  expect won.size >= 54
  expect won.count(stock => explore(stock, essential_items) is none) <= 2
}
