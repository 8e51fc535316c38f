// What the player is told about the colony: how it stands, what its workers did, and how it ends.
import ./colony { Colony, Fate, Refusal, Toll, has_earned, ration, roof_planks }
import ./goods { Material }
import ./harm { Harm }
import ./page { Page, counted, graded, listed, stars, tool_name }
import ./recipes { Recipe }
import ./stock { Lack, Stock, Tool, Use }

pub fn date(colony: Colony) -> Text { "Year {colony.year()}, {colony.season()}" }

pub fn status(edit page: Page, colony: Colony) {
  stock = colony.stock
  page.gap()
  page.say("== {date(colony)}: {colony.settlers.with_noun("settler")} ==")
  tool_rack(edit page, stock.tools)

  held = Material.all.filter(material => stock.amount(material) > 0)
  stores = held.map(material => counted(stock.amount(material), material))
  if stores.is_empty() { page.say("Stores: nothing") } else { page.comma_rows(stores, "Stores:") }

  meals = colony.settlers * ration
  roofs = counted(colony.settlers * roof_planks, :planks)
  page.say(match colony.season() {
    :spring | :summer => "Due at season's end: {meals} food."
    :autumn => "Due at season's end: {meals} food. Winter will take {meals} more, and {roofs}."
    :winter => "Due at season's end: {meals} food, and {roofs} for the roofs."
  })
}

fn tool_rack(edit page: Page, tools: [Tool]) {
  sorted = tools.sorted_by(
    tool => (Int(tool.model.kind), -tool.model.quality, tool.left, not tool.is_from_ship)
  )
  var rows = List<List<Text>>()
  for tool, alike in sorted.group_by(tool => tool) {
    number = if alike.size > 1 { " x{alike.size}" } else { "" }
    gauge = "{tool.left}".pad_start(2) + " " + "#".repeat(tool.left)
    rows.push(["  {tool_name(tool)}{number}", stars(tool.model.quality), gauge])
  }

  page.columns(rows)
}

pub fn job(edit page: Page, recipe: Recipe, used: [Use]) {
  made = match recipe.product {
    :goods(count, material) => counted(count, material)
    :tool(model) => "a new {model.title()}"
  }

  var sentences: List<Text> = ["Made {made}."]
  for use in used {
    outcome = if recipe.melts == use.tool.model {
      "is melted down."
    } else if use.is_breakage() {
      "BREAKS!"
    } else {
      "has {use.tool.left - use.wear} left."
    }

    sentences.push("The {tool_name(use.tool)} {outcome}")
  }

  page.say(sentences.join(" "))
}

pub fn job_warning(harm: Harm) -> Text {
  news = match harm {
    :lost(model) => "Now no new {model.title()} can ever be made!"
    :needs_melting(model) => "Now no new {model.title()} can be made without melting!"
    :in_doubt(model) => "Now the adviser sees no way to make a new {model.title()}."
  }

  "{news} You can still 'undo'."
}

pub const nobody_free = "Nobody is free. Type 'end' to end the season."

pub fn refusal_text(stock: Stock, recipe: Recipe, refusal: Refusal) -> Text {
  match refusal {
    :nobody_free => nobody_free
    :frozen_ground => "Nothing grows in winter."
    :unequipped(lacks) =>
      "'{recipe.title()}' needs {listed(lacks.map(lack => lack_text(stock, lack)))}."
  }
}

fn lack_text(stock: Stock, lack: Lack) -> Text {
  match lack {
    :site(resource) => "a planet with {resource.name.replace("_", " ")}"
    :scrap(model) => "an {model.title()}"
    :material(input) =>
      "{counted(input.count, input.material)} (you have {stock.amount(input.material)})"
    :tool(need) => "one {graded(need)} with {need.wear} wear left"
  }
}

fn deaths(toll: Toll) -> Text? {
  var causes = List<Text>()
  if toll.starved > 0 { causes.push("{toll.starved} of hunger") }
  if toll.frozen > 0 { causes.push("{toll.frozen} of cold") }
  if causes.is_empty() { none } else { listed(causes) }
}

// Returns none if nothing is at stake. No recipe takes food, so any harm is the roofs' doing.
pub fn end_warning(toll: Toll, harm: Harm?) -> Text? {
  var sentences = List<Text>()
  if deaths(toll) is some(dead) { sentences.push("Settlers would die: {dead}.") }
  if harm is some(cost) {
    outcome = match cost {
      :lost(model) => "no new {model.title()} could ever be made"
      :needs_melting(model) | :in_doubt(model) =>
        "the adviser would see no way to make a new {model.title()}"
    }

    sentences.push("The roofs would take planks that you can't spare: {outcome}.")
  }

  if sentences.is_empty() { return none }
  "{sentences.join(" ")} Type 'end' again if it has to be."
}

pub fn season_end(edit page: Page, toll: Toll) {
  page.say("The settlers eat {toll.food} food.")
  if toll.planks > 0 { page.say("The roofs take {counted(toll.planks, :planks)}.") }
  if deaths(toll) is some(dead) { page.say("The kingdom buries its dead: {dead}.") }
  if toll.has_newcomer {
    page.say("All have lived through the winter, and a child comes of age.")
  }
}

pub fn ending(edit page: Page, colony: Colony, fate: Fate) {
  // No command can announce a victory or a defeat that isn't so.
  proved require has_earned(colony, fate)

  page.gap()
  page.say(match fate {
    :renewed(_) => """
      VICTORY in season {colony.age + 1}, with {colony.settlers.with_noun("settler")}. Every
      essential can be replaced. Let the last saw break: this kingdom can make another.
      """
    :stranded(model) => """
      DEFEAT after {colony.age.with_noun("season")}. No new {model.title()} can ever be made here.
      Your grandchildren will tell stories about iron, and theirs won't believe them.
      """
    :perished => """
      DEFEAT after {colony.age.with_noun("season")}. Nobody is left, and grass grows over the ship.
      """
  })
}

pub fn credit_adviser(edit page: Page, colony: Colony, rows_followed: Size) {
  seasons = (colony.age + 1).with_noun("season")
  if rows_followed > 0 {
    page.say("The adviser gave orders in {rows_followed} of {seasons}.")
  }
}
