// A plain model of a colony, written from README.md and NOTES.md. It shares only the tables of
// recipes and tools with the game.
import ./goods { Material }
import ./planet { Planet }
import ./recipes { Recipe }
import ./stock { Stock, Tool }

pub data Ledger {
  planet: Planet,
  tools: List<Tool>,
  stores: List<Int>,
  settlers: Int,
  busy: Int = 0,
  age: Int = 0,
}

pub fn Ledger.new(stock: Stock, settlers: Int) -> Ledger {
  stores = Material.all.map(material => Int(stock.amount(material)))
  Ledger { planet: stock.planet, tools: stock.tools, stores, settlers }
}

pub fn Ledger.stock(self) -> Stock {
  var stock = Stock(@planet, @tools)
  for material in Material.all { stock.add(@stores[Int(material)], material) }
  stock
}

// Returns the job's report, or none if it's refused.
pub fn Ledger.work(edit self, recipe: Recipe) -> Text? {
  if @busy == @settlers or (@age % 4 == 3 and recipe is :till | :plough) { return none }
  if recipe.site is some(site) and not @planet.resources.has(site) { return none }

  var next = Ledger { ..self, busy: @busy + 1 }, wear = ""
  for input in recipe.inputs { next.stores[Int(input.material)] -= input.count }
  if next.stores.any(count => count < 0) { return none }

  next.tools.sort_by(tool => (tool.is_from_ship, tool.model.quality, tool.left))
  for need in recipe.needs {
    tool = next.tools.remove(
      try next.tools.find_where(
        one => one.model.kind == need.kind
          and one.model.quality >= need.quality
          and one.left >= need.wear
      )
    )
    left = tool.left - need.wear
    if left > 0 { next.tools.push(Tool { ..tool, left }) }
    wear += " The {name(tool)} " + if left > 0 { "has {left} left." } else { "BREAKS!" }
  }

  if recipe.title().strip_prefix("melt ") is some(kind) {
    next.tools.sort_by(tool => (tool.left, not tool.is_from_ship))
    tool = next.tools.remove(try next.tools.find_where(one => one.model.title() == "iron {kind}"))
    wear += " The {name(tool)} is melted down."
  }

  self = next
  match recipe.product {
    :goods(count, material) => {
      @stores[Int(material)] += count
      "Made {quantity(count, material)}.{wear}"
    }
    :tool(model) => {
      @tools.push(Tool { model, left: model.life })
      "Made a new {model.title()}.{wear}"
    }
  }
}

// Returns the season's report.
pub fn Ledger.end(edit self) -> Text {
  is_winter = @age % 4 == 3
  (food, starved) = @serve(:food, 2)
  (planks, frozen) = @serve(:planks, if is_winter { 1 } else { 0 })
  var report = "The settlers eat {food} food."
  if planks > 0 { report += " The roofs take {quantity(planks, :planks)}." }

  dead = ["{starved} of hunger", "{frozen} of cold"].filter(cause => not cause.starts_with("0"))
  if not dead.is_empty() {
    report += " The kingdom buries its dead: {dead.join(" and ")}."
  } else if is_winter and @settlers >= 2 {
    @settlers += 1
    report += " All have lived through the winter, and a child comes of age."
  }

  @busy = 0
  @age += 1
  report
}

// The settlers queue up, and every other one who's turned away dies, beginning with the first.
fn Ledger.serve(edit self, material: Material, share: Int) -> (Int, Int) {
  var used = 0, turned_away = 0, deaths = 0
  for _ in 0..@settlers {
    if used + share <= @stores[Int(material)] {
      used += share
    } else {
      turned_away += 1
      deaths += turned_away % 2
    }
  }

  @stores[Int(material)] -= used
  @settlers -= deaths
  (used, deaths)
}

// What `look` shows before the adviser speaks, on one line.
pub fn Ledger.status(self) -> Text {
  var text = "== {@date()}: {@settlers.with_noun("settler")} =="
  var shown = List<Tool>()
  for tool in @tools.sorted_by(
    tool => (Int(tool.model.kind), -tool.model.quality, tool.left, not tool.is_from_ship)
  ) {
    if shown.has(tool) { continue }
    shown.push(tool)

    count = @tools.count(other => other == tool)
    text += " {name(tool)}" + if count > 1 { " x{count}" } else { "" }
    text += " {"*".repeat(tool.model.quality)} {tool.left} {"#".repeat(tool.left)}"
  }

  held = Material.all.filter(material => @stores[Int(material)] > 0)
  stores = held.map(material => quantity(@stores[Int(material)], material)).join(", ")
  (meals, roofs) = (2 * @settlers, quantity(@settlers, :planks))
  winter = ["", "", ". Winter will take {meals} more, and {roofs}", ", and {roofs} for the roofs"]
  text += " Stores: " + if held.is_empty() { "nothing" } else { stores }
  text + " Due at season's end: {meals} food{winter[@age % 4]}."
}

pub fn Ledger.prompt(self) -> Text {
  "[{@date()}: {(@settlers - @busy).with_noun("worker")} free]"
}

fn Ledger.date(self) -> Text {
  "Year {@age / 4 + 1}, {["spring", "summer", "autumn", "winter"][@age % 4]}"
}

fn name(tool: Tool) -> Text {
  if tool.is_from_ship { "ship's {tool.model.kind}" } else { tool.model.title() }
}

fn quantity(count: Int, material: Material) -> Text {
  match (count, material) {
    (1, :planks) => "1 plank"
    (1, :bricks) => "1 brick"
    (1, :hides) => "1 hide"
    (1, :reeds) => "1 reed"
    (1, :bellows) => "bellows"
    else => "{count} {material}"
  }
}
