import ./samples { Sample, gentle, harsh, made, shipped, stock_of }

test "a job takes its materials and its wear, and gives its product" {
  var stock = stock_of(gentle, [shipped(:iron_saw, 5)], [(2, :timber)])
  expect stock.run(:saw_planks) == [Use { tool: shipped(:iron_saw, 5), wear: 1 }]
  expect stock == stock_of(gentle, [shipped(:iron_saw, 4)], [(1, :timber), (3, :planks)])
}

test "a tool finishes the job that breaks it" {
  var stock = stock_of(gentle, [shipped(:iron_axe, 2)])
  expect stock.run(:fell)[0].is_breakage()
  expect stock == stock_of(gentle, [], [(5, :timber)])
}

test "a tool that's too crude or too worn won't do, even beside another" {
  var stock = stock_of(gentle, [made(:stone_axe), shipped(:iron_axe, 1), shipped(:iron_axe, 1)])
  expect stock.run(:fell) fails Unequipped {
    lacks: [:tool(Need { kind: :axe, quality: 2, wear: 2 })],
  }
}

test "a refusal lists all that's missing" {
  expect stock_of(harsh, [], [(2, :clay), (1, :fuel)]).lacks(:fire_bricks) == [
    :site(:clay_banks),
    :material(Amount { count: 3, material: :clay }),
    :tool(Need { kind: :hearth, quality: 1, wear: 1 }),
  ]
}

test "workers take the crudest and most worn tool, and the ship's last" {
  old_axe = Tool { model: :stone_axe, left: 1 }
  var stock = stock_of(gentle, [shipped(:iron_axe, 1), made(:iron_axe), made(:stone_axe), old_axe])
  expect stock.run(:chop)[0].tool == old_axe
  expect stock.run(:chop)[0].tool == made(:stone_axe)
  expect stock.run(:fell)[0].tool == made(:iron_axe)
}

test "melting takes the iron tool with the least wear left, and the ship's in a tie" {
  axes = [
    samples.worn(:iron_axe, 2),
    shipped(:iron_axe, 3),
    samples.worn(:iron_axe, 3),
    shipped(:iron_axe, 4),
  ]
  others = [samples.worn(:stone_axe, 1), samples.worn(:copper_axe, 1), shipped(:iron_saw, 1)]
  rack = others[..] + each(axes[..], axes.reversed()[..]) + [samples.worn(:furnace, 5)]
  var stock = stock_of(gentle, rack, [(5, :fuel)])
  for axe in axes { expect stock.run(:melt_axe).last()?.tool == axe }
  expect stock.run(:melt_axe) fails Unequipped { lacks: [:scrap(:iron_axe)] }
  expect stock
    == stock_of(gentle, others[..] + [samples.worn(:furnace, 1)], [(1, :fuel), (4, :iron)])
}

test "the tools that a job reports are the only ones that change" (sample: Sample) {
  for recipe in Recipe.all {
    var stock = sample.stock()
    var expected = copy stock.tools
    used = stock.run(recipe) catch _ { continue }
    for use in used {
      at = expected.find(use.tool) else panic("the job used a tool that wasn't there")
      if use.is_breakage() { _ = expected.remove(at) } else { expected[at].left -= use.wear }
    }

    if recipe.product is :tool(model) { expected.push(made(model)) }
    expect stock.tools == expected
  }
}
