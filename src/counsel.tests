import ./commands
import ./samples { Sample, gentle, harsh, made, shipped, stock_of }

fn plan_text(stock: Stock, item: Item) -> Text {
  var page = Page()
  plan(edit page, stock, item)
  page.text
}

test "a plan lists its jobs, and what they cost the ship's tools" {
  expect plan_text(stock_of(gentle, [made(:stone_axe), shipped(:iron_saw, 5)]), :material(:planks))
    == """
      planks: within reach, in 2 jobs with the ship's tools.
        chop, saw planks
      Wear on the ship's tools, before meals and roofs: saw 1 of 5.

      """
}

test "it says when the planet never had something" {
  expect plan_text(stock_of(harsh, [made(:stone_axe)]), :material(:copper))
    .ends_with("Why: this planet has no source of it.\n")
}

test "a plan works when it's typed in just as it was printed" (sample: Sample, item: Item) {
  var stock = sample.stock()
  if judge(stock, item) is :in_doubt | :lost { return }

  var made_items = List<Item>()
  text = plan_text(stock, item)
  for row in text.lines().filter(line => line.starts_with("  ")) {
    for order in row.split(',').filter(part => not part.is_blank()) {
      :ashore(:work(recipe, times)) = commands.parse(order) else panic("that isn't a job")
      for _ in 0..times { _ = stock.run(recipe) }
      made_items.push(recipe.item())
    }
  }

  expect made_items.has(item)
}

test "the advice traces a breakage to what it would cost" {
  var page = Page()
  advise(edit page, stock_of(gentle, [made(:stone_axe), made(:stone_axe), shipped(:iron_saw, 1)]))
  expect page.text.contains(
    "If the ship's saw (1 left) broke now,\n  you could never make: planks,"
  )
  expect page.text.contains("Why: 'saw planks' needs saw**;")
  expect not page.text.contains("replaceable, in")
}
