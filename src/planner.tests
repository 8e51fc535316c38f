import ./chain { Chain }
import ./goods { essential_items, essentials, items }
import ./samples { Sample, every_planet, gentle, harsh, made, ship_tools, stock_of, worn }

test "it gathers what a job needs first" {
  expect propose(Reach(stock_of(gentle, [made(:stone_axe)])), [:tool(:stone_axe)])
    == [:chop, :wooden_spade, :quarry, :stone_hammer, :stone_axe]
}

test "it makes a stone hammer to spare the only good one" {
  tools = [made(:stone_axe), made(:iron_spade), worn(:iron_hammer, 1), made(:iron_saw)]
  jobs = propose(Reach(stock_of(harsh, tools)), [:material(:iron)]) else panic("there's a way")
  expect jobs.has(:stone_hammer) and jobs.last() == :smelt_iron
}

test "it gives up when the wear doesn't add up" {
  reach = Reach(stock_of(harsh, [made(:stone_axe), worn(:iron_saw, 1)]))
  expect not reach.is_lost(:material(:bellows))
  expect propose(reach, [:material(:bellows)]) is none
}

test "on every planet, a new set of essentials can make another" {
  for planet in every_planet() {
    stock = stock_of(planet, essentials.map(model => made(model)))
    expect propose(Reach(stock), essential_items) is not none
  }
}

test "whatever it proposes really runs" (sample: Sample, goal: Item) {
  stock = sample.stock()
  if propose(Reach(stock), [goal]) is some(jobs) {
    expect Chain.rehearse(stock, jobs)?.makes(goal) == true
  }
}

test "a player who follows a plan is never told that the way has gone" {
  planet = each(gentle, harsh)
  var stock = stock_of(planet, ship_tools(12))
  for job in propose(Reach(stock), [:tool(:iron_saw)]) else panic("there's a way") {
    expect propose(Reach(stock), [:tool(:iron_saw)]) is not none
    _ = stock.run(job)
  }
}
