import ./samples { gentle, made, shipped, stock_of }

test "a job can use what an earlier one made, but not what a later one will" {
  stock = stock_of(gentle, [made(:stone_axe)])
  chain = Chain.rehearse(stock, [:chop, :wooden_spade, :quarry]) else panic("it should run")
  expect chain.makes(:tool(:wooden_spade)) and not chain.makes(:tool(:stone_axe))
  expect Chain.rehearse(stock, [:chop, :quarry, :wooden_spade]) is none
}

test "a chain can't spend the same timber or the same wear twice" {
  twice = [Recipe.saw_planks, :saw_planks]
  expect Chain.rehearse(stock_of(gentle, [shipped(:iron_saw, 2)], [(2, :timber)]), twice)
    is not none
  expect Chain.rehearse(stock_of(gentle, [shipped(:iron_saw, 2)], [(1, :timber)]), twice) is none
  expect Chain.rehearse(stock_of(gentle, [shipped(:iron_saw, 1)], [(2, :timber)]), twice) is none
}

test "a chain knows whether it used one of the ship's tools" {
  stock = stock_of(gentle, [made(:stone_axe), shipped(:iron_saw, 5)])
  expect Chain.rehearse(stock, [:chop])?.leans_on_ship() == false
  expect Chain.rehearse(stock, [:chop, :saw_planks])?.leans_on_ship() == true
}
