import ./adviser { judge }
import ./samples { Sample, gentle, harsh, made, shipped, stock_of }

test "the last saw holds up everything of metal, and nothing of stone" {
  stock = stock_of(gentle, [made(:stone_axe), made(:stone_axe), shipped(:iron_saw, 4)])
  [risk] = find(stock) else panic("there's one risk")
  expect risk.tool == shipped(:iron_saw, 4)
  expect risk.lost.has(:material(:planks)) and risk.lost.has(:tool(:forge))
  expect not risk.lost.has(:tool(:kiln))
  expect not risk.lost.has(:material(:reeds))  // This planet never had any.
}

test "a second saw takes the risk away" {
  tools = [made(:stone_axe), made(:stone_axe), shipped(:iron_saw, 4), shipped(:iron_saw, 4)]
  expect find(stock_of(gentle, tools)).is_empty()
}

test "a second saw that's nearly gone leaves a doubt" {
  tools = [made(:stone_axe), made(:stone_axe), shipped(:iron_saw, 1), shipped(:iron_saw, 9)]
  [risk] = find(stock_of(harsh, tools)) else panic("there's one risk")
  expect risk.tool.left == 9 and risk.lost.is_empty() and risk.in_doubt.has(:material(:bellows))
}

test "it warns of every loss that one breakage would bring, and of no other" (sample: Sample) {
  few = Sample { ..sample, tools: sample.tools.first_items(5) }
  stock = few.stock()
  risks = find(stock)
  for at, tool in stock.tools {
    broken = Sample { ..few, tools: few.tools[..at] + few.tools[at + 1..] }.stock()
    lost = items.filter(item => judge(broken, item) is :lost and judge(stock, item) is not :lost)
    expect risks.filter(risk => risk.tool == tool).flat_map(risk => risk.lost) == lost
  }
}

test "a century's hoard of tools doesn't hide the last saw" {
  hoard = List.filled(5000, made(:stone_axe)) + [shipped(:iron_saw, 1)]
  expect find(stock_of(harsh, hoard)).map(risk => risk.tool) == [shipped(:iron_saw, 1)]
}
