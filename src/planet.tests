import ./goods { Material }

test "seeds lead to every combination of resources" {
  planets = Set.of(List.filled_by(2000, seed => Planet.from_seed(u64(seed)).resources))
  expect planets.size == 2 * 3 * 3 * 3 * 3
}

test "a planet has exactly one way to each thing that a forge takes, besides melting" (seed: u64) {
  recipes = Planet.from_seed(seed).recipes().filter(recipe => not recipe.is_melting())
  for material in [Material.bricks, :fuel, :bellows, :ore, :iron] {
    expect recipes.count(recipe => recipe.product is :goods(_, made) and made == material) == 1
  }
}

test "a seed always gives the same planet" {
  expect Planet.from_seed(1).resources
    == [:soapstone, :peat_moor, :reed_beds, :malachite, :black_sand]
  expect Planet.from_seed(2).resources == [:clay_banks, :coal_seam, :herds, :black_sand]
}

test "every planet has the four melting jobs" (seed: u64) {
  expect Planet.from_seed(seed).recipes().filter(recipe => recipe.is_melting())
    == [:melt_axe, :melt_spade, :melt_hammer, :melt_saw]
}
