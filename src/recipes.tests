import ./goods

test "every tool has one recipe, which is named after it" {
  model = each(Model.all)
  makers = Recipe.all.filter(recipe => recipe.product == :tool(model))
  expect makers.map(recipe => recipe.title()) == [model.title()]
}

test "every material can be made somewhere" {
  material = each(Material.all)
  expect Recipe.all.any(recipe => recipe.product is :goods(_, made) and made == material)
}
