import ./adviser { judge }
import ./planet { Planet }
import ./samples { Sample, gentle, harsh, lean_stock, made, shipped, stock_of, worn }

test "the last saw holds up everything of metal, and nothing of stone" {
  stock = stock_of(gentle, [made(:stone_axe), made(:stone_axe), shipped(:iron_saw, 4)])
  [risk] = find(stock) else panic("there's one risk")
  expect risk.tool == shipped(:iron_saw, 4)
  expect risk.lost.has(:material(:planks)) and risk.lost.has(:tool(:forge))
  expect not risk.lost.has(:tool(:kiln))
  expect not risk.lost.has(:material(:reeds))  // This planet never had any.
}

test "a second saw takes the risk away" {
  tools = [made(:stone_axe), made(:stone_axe), shipped(:iron_saw, 4), shipped(:iron_saw, 4)]
  expect find(stock_of(gentle, tools)).is_empty()
}

test "a second saw that's nearly gone leaves a doubt" {
  tools = [made(:stone_axe), made(:stone_axe), shipped(:iron_saw, 1), shipped(:iron_saw, 9)]
  [risk] = find(stock_of(harsh, tools)) else panic("there's one risk")
  expect risk.tool.left == 9 and risk.lost.is_empty() and risk.in_doubt.has(:material(:bellows))
}

test "it warns of every loss that one breakage would bring, and of no other" (sample: Sample) {
  few = Sample { ..sample, tools: sample.tools.first_items(5) }
  stock = few.stock()
  risks = find(stock)
  for at, tool in stock.tools {
    broken = Sample { ..few, tools: few.tools[..at] + few.tools[at + 1..] }.stock()
    lost = items.filter(item => judge(broken, item) is :lost and judge(stock, item) is not :lost)
    expect risks.filter(risk => risk.tool == tool).flat_map(risk => risk.lost) == lost
  }
}

test "a century's hoard of tools doesn't hide the last saw" {
  hoard = List.filled(5000, made(:stone_axe)) + [shipped(:iron_saw, 1)]
  expect find(stock_of(harsh, hoard)).map(risk => risk.tool) == [shipped(:iron_saw, 1)]
}

fn check_doubts(stock: Stock) {
  risks = find(stock)
  expect risks.map(risk => risk.tool.left).is_sorted()
  planned = items.filter(item => judge(stock, item) is :replaceable(_) | :within_reach(_))
  for at, tool in stock.tools {
    in_doubt = planned.filter(item => judge(stock.without_tool(at), item) is :in_doubt)
    expect risks.filter(risk => risk.tool == tool).flat_map(risk => risk.in_doubt) == in_doubt
  }
}

test "it warns of just the doubts that the adviser would have after a breakage" {
  set_time_limit(120s)
  for seed in 0..100 { check_doubts(lean_stock(seed)) }
}

test "there's no doubt about a chain that's only found by leaving the ship's tools out" {
  planet = Planet { resources: [:soapstone, :hardwood, :waterfall, :black_sand] }
  tools = [
    worn(:stone_axe, 6),
    worn(:furnace, 3),
    worn(:copper_saw, 7),
    worn(:iron_spade, 4),
    worn(:forge, 1),
    shipped(:iron_spade, 6),
    worn(:copper_hammer, 2),
  ]
  check_doubts(stock_of(planet, tools, [(3, :bricks), (1, :ore), (2, :iron)]))
}
