import ./goods { items }
import ./samples { Sample, gentle, harsh, made, shipped, stock_of, worn }

test "a tool is replaceable only if the colony has one, and needs nothing of the ship's" {
  stock = stock_of(gentle, [made(:stone_axe), shipped(:iron_saw, 9)])
  expect judge(stock, :tool(:stone_axe)) is :replaceable(_)
  expect judge(stock, :tool(:kiln)) is :within_reach(_)
  expect judge(stock, :tool(:iron_saw)) is :within_reach(_)
}

test "a store of planks can make the saw replaceable" {
  stock = stock_of(gentle, [made(:stone_axe), shipped(:iron_saw, 9)], [(3, :planks)])
  expect judge(stock, :tool(:iron_saw)) is :replaceable(_)
}

test "what can't be shown either way is in doubt, and not lost" {
  expect judge(stock_of(harsh, [made(:stone_axe), worn(:iron_saw, 1)]), :material(:bellows))
    is :in_doubt
  expect judge(stock_of(harsh, [made(:stone_axe)]), :material(:bellows)) is :lost
}

test "a renewal needs every essential in hand" {
  tools = essentials.map(model => made(model))
  expect renewal(stock_of(gentle, tools)) is not none
  missing = each(essentials)
  expect renewal(stock_of(gentle, tools.filter(tool => tool.model != missing))) is none
}

test "a forge isn't enough while the only good hammer is the ship's" {
  tools = essentials[..4].map(model => shipped(model, 20)) + [made(:forge), made(:stone_axe)]
  expect renewal(stock_of(harsh, tools, [(9, :planks), (9, :fuel)])) is none
  expect renewal(stock_of(harsh, tools + [made(:iron_hammer)], [(9, :planks), (9, :fuel)]))
    is not none
}

test "what's replaceable could be made even if the ship's tools vanished" (sample: Sample) {
  for item in items {
    :replaceable(chain) = judge(sample.stock(), item) else continue
    var stock = Sample { ..sample, tools: sample.tools.filter(tool => not tool.2) }.stock()
    for step in chain.steps { expect stock.run(step.recipe) == step.used }
    expect stock.has(item)
  }
}
