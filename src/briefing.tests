import ./samples { every_planet }

test "every planet's recipes fit the screen" {
  for planet in every_planet() {
    var page = Page()
    recipe_table(edit page, planet.recipes())
    expect page.text.lines().all(row => row.size <= 80)
  }
}
