test "every job can be ordered by its title" {
  recipe = each(Recipe.all)
  expect parse(recipe.title()) == :ashore(:work(recipe, 1))
}

test "every item can be planned or scheduled by its title" {
  item = each(items)
  expect parse("plan {item.title()}") == :plan(item)
  expect parse("schedule {item.title()}") == :schedule(:item(item))
}

test "a count can come first or last" {
  typed = each("stone axe 2", "2 stone axes", "  Stone_Axe   x2 ")
  expect parse(typed) == :ashore(:work(:stone_axe, 2))
}

test "a count has to be a whole number from 1 up" {
  expect parse("till " + each("0", "-1", "1.5", "99999999999999999999")) fails :bad_number
}

expect parse("pack 2 saws") == :aboard(:pack(:saw, 2))
expect parse("unpack plank") == :aboard(:unpack(:planks, 1))
expect parse("plan saw") == :plan(:tool(:iron_saw))
expect parse("pack") fails :unknown_cargo
expect parse("plan") fails :unknown_item
expect parse("plan victory") fails :unknown_item
expect parse("Schedule VICTORY") == :schedule(:victory)
expect parse("schedule saw") == :schedule(:item(:tool(:iron_saw)))
expect parse("schedule") fails :unknown_goal
expect parse("follow") == :follow(1) and parse("follow 3") == :follow(3)
expect parse("follow 0") fails :bad_number
expect parse("follow forge") fails :unknown_command
expect parse("melt saw x2") == :ashore(:work(:melt_saw, 2))

expect parse(
  "melt" + each("", " forge", " hearth", " stone axe", " iron axe")
) fails :unknown_command

expect parse("dance") fails :unknown_command

test "no text makes it panic" (text: Text) {
  command = parse(text) catch _ { return }
  expect parse(text.upper_ascii()) == command
}
