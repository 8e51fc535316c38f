// What a colony has to work with, and what a job does to it. The player's jobs and the adviser's
// chains both go through Stock.run.
import ./goods { Item, Kind, Material, Model, Resource, Wear }
import ./planet { Planet }
import ./recipes { Amount, Need, Recipe }

// A tool breaks, and is thrown away, when it has no wear left to give.
pub data Tool { model: Model, left: Wear, is_from_ship: Bool = false }

pub fn Tool.serves(self, need: Need) -> Bool {
  @model.kind == need.kind and @model.quality >= need.quality and @left >= need.wear
}

pub fn Tool.is_too_worn_for(self, need: Need) -> Bool {
  @model.kind == need.kind and @model.quality >= need.quality and @left < need.wear
}

// One tool's part in a job. `tool` is how it was before. One that's melted gives all of its wear.
pub data Use { tool: Tool, wear: Wear }

pub fn Use.is_breakage(self) -> Bool { @wear == @tool.left }

// Something that a job needs and the colony doesn't have.
pub type Lack = site(Resource) | scrap(Model) | material(Amount) | tool(Need)

pub fn Lack.is_met_by(self, maker: Recipe) -> Bool {
  match self {
    :site(_) => false
    :scrap(model) => maker.item() == :tool(model)
    :material(input) => maker.gives(input.material)
    :tool(need) => maker.equips(need)
  }
}

const material_count = Material.all.size

pub type Stock {
  pub readonly planet: Planet,
  amounts: [Size; material_count],
  pub readonly tools: List<Tool>,
}

pub fn Stock.new(take planet: Planet, take tools: List<Tool>) -> Stock {
  Stock { planet, amounts: [0; material_count], tools }
}

pub fn Stock.amount(self, material: Material) -> Size { @amounts[Int(material)] }

pub fn Stock.has(self, item: Item) -> Bool {
  match item {
    :material(material) => @amount(material) > 0
    :tool(model) => @tools.any(tool => tool.model == model)
  }
}

pub fn Stock.without_ship_tools(self) -> Stock {
  Stock { ..self, tools: @tools.filter(tool => not tool.is_from_ship) }
}

pub fn Stock.without_tool(self, at: Size) -> Stock {
  require at < @tools.size

  Stock { ..self, tools: @tools[..at] + @tools[at + 1..] }
}

pub fn Stock.add(edit self, count: Size, material: Material) { @amounts[Int(material)] += count }

pub fn Stock.remove(edit self, count: Size, material: Material) {
  require count <= @amount(material)

  @amounts[Int(material)] -= count
}

// Returns all that stands in the way of a job: its site, what it melts, its materials, and then its
// tools.
pub fn Stock.lacks(self, recipe: Recipe) -> List<Lack> {
  claim result.is_empty() == is_equipped(self, recipe)

  var lacks = List<Lack>()
  if recipe.site is some(site) and not @planet.allows(recipe) { lacks.push(:site(site)) }
  if recipe.melts is some(model) and not @has(:tool(model)) { lacks.push(:scrap(model)) }
  for input in recipe.inputs {
    if @amount(input.material) < input.count { lacks.push(:material(input)) }
  }

  for need in recipe.needs {
    if not @tools.any(tool => tool.serves(need)) { lacks.push(:tool(need)) }
  }

  lacks
}

pub data Unequipped { lacks: List<Lack> }

// Does one job, and returns the tools that it used, with any that it melted last.
pub fn Stock.run(edit self, recipe: Recipe) -> List<Use> {
  // A job runs if, and only if, it has its site, its materials and its tools.
  claim succeeds == is_equipped(old self, recipe)
  claim if fails { identical(self, old self) }
  claim if succeeds { is_job(old self, recipe, result, self) }

  // The adviser goes by `item` to say what a chain makes.
  claim if succeeds { @has(recipe.item()) }

  claim if succeeds {
    every at, need in recipe.needs { is_first_choice(result[at].tool, need, old @tools) }
  }

  claim if succeeds and recipe.melts is some(model) {
    is_first_scrap(result[recipe.needs.size].tool, model, old @tools)
  }

  // Making tools and melting them is never a way to get more iron.
  claim if recipe != :smelt_iron { iron_held(self) <= iron_held(old self) }

  // A new tool is at most one grade better than each of those that made it.
  claim if succeeds and recipe.product is :tool(model) {
    every use in result { model.quality <= use.tool.model.quality + 1 }
  }

  // However the job goes, the colony never leaps a grade.
  claim every tool in @tools {
    any earlier in old @tools { tool.model.quality <= earlier.model.quality + 1 }
  }

  lacks = @lacks(recipe)
  if not lacks.is_empty() { fail Unequipped { lacks } }

  @consume(recipe)
  var used = wear_tools(edit @tools, recipe)
  if recipe.melts is some(model) { used.push(melt_down(edit @tools, model)) }

  match recipe.product {
    :goods(count, material) => @add(count, material)
    :tool(model) => @tools.push(Tool { model, left: model.life })
  }

  used
}

fn Stock.consume(edit self, recipe: Recipe) {
  claim @planet == old @planet and @tools == old @tools
  claim every material: Material {
    @amount(material) == (old self).amount(material) - taken(recipe.inputs, material)
  }

  for input in recipe.inputs { @remove(input.count, input.material) }
}

fn wear_tools(edit tools: List<Tool>, recipe: Recipe) -> List<Use> {
  proved require every need in recipe.needs {
    any tool in tools { is_fit(tool, need) }
  }

  claim result.size == recipe.needs.size and every at, need in recipe.needs {
    is_taken_from(result[at], need, old tools) and is_first_choice(result[at].tool, need, old tools)
  }

  claim every kind: Kind {
    life(tools, kind) == life(old tools, kind) - worn(recipe.needs, kind)
  }

  claim every tool: Tool {
    copies(tools, tool) == copies(old tools, tool) + turnover(result, tool)
  }

  claim every tool in tools { is_kept(tool, old tools) }
  claim iron_tools(tools) <= iron_tools(old tools)

  // A job doesn't wear the kind of tool that it melts.
  claim every tool: Tool {
    if recipe.melts == tool.model { tools.has(tool) == (old tools).has(tool) }
  }

  var used = List<Use>()
  for at, need in recipe.needs {
    invariant every kind: Kind {
      life(tools, kind) == life(old tools, kind) - worn(recipe.needs[..at], kind)
    }

    invariant every later in recipe.needs[at..] {
      every tool in old tools {
        if is_fit(tool, later) { tools.has(tool) }
      }
    }

    // The uses so far account for every change to the rack.
    invariant every tool: Tool {
      copies(tools, tool) == copies(old tools, tool) + turnover(used, tool)
    }

    invariant every tool: Tool {
      if recipe.needs[..at].all(done => done.kind != tool.model.kind) {
        tools.has(tool) == (old tools).has(tool)
      }
    }

    invariant used.size == at
      and every i in 0..at { is_taken_from(used[i], recipe.needs[i], old tools) }

    invariant every i in 0..at { is_first_choice(used[i].tool, recipe.needs[i], old tools) }

    used.push(wear_down(edit tools, need))
  }

  used
}

// Workers spare the ship's tools if they can. After that, they take the crudest tool that will do,
// and then the most worn.
fn choose_tool(tools: [Tool], need: Need) -> Size? {
  claim if result is some(at) { at < tools.size and tools[at].serves(need) }
  claim (result is none) == tools.all(tool => not tool.serves(need))

  at = try tools.find_min_by(
    tool => (not tool.serves(need), tool.is_from_ship, tool.model.quality, tool.left)
  )
  if tools[at].serves(need) { at } else { none }
}

fn wear_down(edit tools: List<Tool>, need: Need) -> Use {
  proved require any tool in tools { is_fit(tool, need) }

  // One tool that's good enough loses the stated wear, and breaks if that was all it had. The
  // others are untouched.
  claim result.wear == need.wear and is_fit(result.tool, need)
  claim is_first_choice(result.tool, need, old tools)
  claim any at in 0..(old tools).size {
    (old tools)[at] == result.tool
      and if result.tool.left == need.wear {
        tools == (old tools)[..at] + (old tools)[at + 1..]
      } else {
        tools
          == (old tools)[..at]
            + [Tool { ..result.tool, left: result.tool.left - need.wear }]
            + (old tools)[at + 1..]
      }
  }

  claim every kind: Kind {
    life(tools, kind) == life(old tools, kind) - if kind == need.kind { need.wear } else { 0 }
  }

  claim every tool: Tool {
    copies(tools, tool) == copies(old tools, tool) + turnover([result], tool)
  }

  claim iron_tools(tools) <= iron_tools(old tools)

  at = choose_tool(tools, need) else panic("a tool serves the need")
  tool = tools[at]
  if tool.left == need.wear { _ = tools.remove(at) } else { tools[at].left -= need.wear }
  Use { tool, wear: need.wear }
}

// Takes the one with the least wear left, and the ship's in a tie.
fn melt_down(edit tools: List<Tool>, model: Model) -> Use {
  proved require any tool in tools { tool.model == model }

  claim result.wear == result.tool.left and is_first_scrap(result.tool, model, old tools)
  claim every tool in tools { (old tools).has(tool) }
  claim iron_tools(tools) == iron_tools(old tools) - iron_tools([result.tool])
  claim every kind: Kind {
    life(tools, kind) == life(old tools, kind) - life([result.tool], kind)
  }

  claim every tool: Tool {
    copies(tools, tool) == copies(old tools, tool) + turnover([result], tool)
  }

  at = tools.find_min_by(tool => (tool.model != model, tool.left, not tool.is_from_ship))
    else panic("there's a tool to melt")
  tool = tools.remove(at)
  Use { tool, wear: tool.left }
}

pub spec fn is_fit(tool: Tool, need: Need) -> Bool {
  tool.model.kind == need.kind and tool.model.quality >= need.quality and tool.left >= need.wear
}

// No tool that would do comes before the chosen one in the workers' order.
spec fn is_first_choice(chosen: Tool, need: Need, tools: [Tool]) -> Bool {
  every tool in tools { not (is_fit(tool, need) and is_taken_before(tool, chosen)) }
}

spec fn is_taken_before(a: Tool, b: Tool) -> Bool {
  if a.is_from_ship != b.is_from_ship { return b.is_from_ship }
  if a.model.quality != b.model.quality { return a.model.quality < b.model.quality }
  a.left < b.left
}

// It's the most worn of its model, and the ship's if one of the ship's is just as worn.
spec fn is_first_scrap(chosen: Tool, model: Model, tools: [Tool]) -> Bool {
  chosen.model == model and tools.has(chosen) and every tool in tools {
    if tool.model == model {
      chosen.left < tool.left
        or (chosen.left == tool.left and (chosen.is_from_ship or not tool.is_from_ship))
    }
  }
}

spec fn iron_held(stock: Stock) -> Int { stock.amount(:iron) + iron_tools(stock.tools) }

spec fn iron_tools(tools: [Tool]) -> Int { tools.count(tool => tool.model.quality == 3) }

pub spec fn is_equipped(stock: Stock, recipe: Recipe) -> Bool {
  (if recipe.site is some(site) { stock.planet.resources.has(site) } else { true })
    and (recipe.melts is not some(model) or any tool in stock.tools { tool.model == model })
    and every input in recipe.inputs { stock.amount(input.material) >= input.count }
    and every need in recipe.needs {
      any tool in stock.tools { is_fit(tool, need) }
    }
}

// What it means for one job to turn the stock `before` into the stock `after`.
pub spec fn is_job(before: Stock, recipe: Recipe, used: [Use], after: Stock) -> Bool {
  is_equipped(before, recipe)
    and after.planet == before.planet
    // It takes and gives exactly the stated materials.
    and every material: Material {
      after.amount(material)
        == before.amount(material) - taken(recipe.inputs, material) + given(recipe, material)
    }
    // It takes exactly the stated wear.
    and every kind: Kind {
      life(after.tools, kind)
        == life(before.tools, kind)
          - worn(recipe.needs, kind)
          - melted(recipe, used, kind)
          + gained(recipe, kind)
    }
    // The wear falls on tools that the colony had, and that were good enough.
    and used.size == recipe.needs.size + (if recipe.melts is none { 0 } else { 1 })
    and every at, need in recipe.needs { is_taken_from(used[at], need, before.tools) }
    // Melting uses up one more.
    and (recipe.melts is not some(model)
      or is_used_up(used[recipe.needs.size], model, before.tools))
    // It falls on the very tools that are reported. The rest stay as they were, and a new tool is
    // unworn and the colony's own.
    and every tool: Tool {
      copies(after.tools, tool)
        == copies(before.tools, tool)
          + turnover(used, tool)
          + if is_product(tool, recipe) { 1 } else { 0 }
    }
    // No tool is mended, and the only new one is the recipe's.
    and every tool in after.tools {
      is_kept(tool, before.tools) or recipe.product == :tool(tool.model)
    }
}

// One iron tool, 1 fuel and 1 wear from a hearth become 1 iron, and nothing else changes.
pub proof fn melting_is_exact(before: Stock, recipe: Recipe, used: [Use], after: Stock) {
  require recipe.is_melting(), is_job(before, recipe, used, after)
  claim used.size == 2 and used[0].wear == 1 and used[0].tool.model is :furnace | :forge
  claim used[1].tool.model is :iron_axe | :iron_spade | :iron_hammer | :iron_saw
  claim every tool: Tool {
    copies(after.tools, tool)
      == copies(before.tools, tool) + turnover([used[0]], tool) - copies([used[1].tool], tool)
  }

  claim after.amount(:fuel) == before.amount(:fuel) - 1
  claim after.amount(:iron) == before.amount(:iron) + 1
  claim every material: Material {
    material is :fuel | :iron or after.amount(material) == before.amount(material)
  }

  prove used == [used[0], used[1]]
}

spec fn taken(inputs: [Amount], material: Material) -> Int {
  inputs.sum(input => if input.material == material { input.count } else { 0 })
}

spec fn given(recipe: Recipe, material: Material) -> Int {
  if recipe.product is :goods(count, made) and made == material { count } else { 0 }
}

// The wear that all the tools of one kind have left.
spec fn life(tools: [Tool], kind: Kind) -> Int {
  tools.sum(tool => if tool.model.kind == kind { tool.left } else { 0 })
}

spec fn worn(needs: [Need], kind: Kind) -> Int {
  needs.sum(need => if need.kind == kind { need.wear } else { 0 })
}

spec fn melted(recipe: Recipe, used: [Use], kind: Kind) -> Int {
  if recipe.melts is some(model) and model.kind == kind and used.last() is some(scrap) {
    scrap.tool.left
  } else {
    0
  }
}

spec fn gained(recipe: Recipe, kind: Kind) -> Int {
  if recipe.product is :tool(model) and model.kind == kind { model.life } else { 0 }
}

spec fn is_taken_from(use: Use, need: Need, tools: [Tool]) -> Bool {
  use.wear == need.wear and is_fit(use.tool, need) and tools.has(use.tool)
}

spec fn is_used_up(use: Use, model: Model, tools: [Tool]) -> Bool {
  use.wear == use.tool.left and use.tool.model == model and tools.has(use.tool)
}

// Tools have no names, so two are the same if their model, their wear and their origin are.
pub spec fn copies(tools: [Tool], tool: Tool) -> Int { tools.count(other => other == tool) }

// How many copies of a tool these uses hand back, less those that they took.
spec fn turnover(used: [Use], tool: Tool) -> Int {
  used.count(use => is_handed_back(use, tool)) - used.count(use => use.tool == tool)
}

// Every tool has some wear left, so nothing is handed back after a breakage.
spec fn is_handed_back(use: Use, tool: Tool) -> Bool {
  tool.model == use.tool.model
    and tool.is_from_ship == use.tool.is_from_ship
    and tool.left == use.tool.left - use.wear
}

spec fn is_product(tool: Tool, recipe: Recipe) -> Bool {
  recipe.product == :tool(tool.model) and tool.left == tool.model.life and not tool.is_from_ship
}

// Whether this could be one of the earlier tools, perhaps more worn.
pub spec fn is_kept(tool: Tool, earlier: [Tool]) -> Bool {
  any was in earlier {
    was.model == tool.model and was.is_from_ship == tool.is_from_ship and was.left >= tool.left
  }
}
