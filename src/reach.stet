// What is lost for good. This errs on the side of hope: it supposes that tools never wear and that
// materials are never used up. So whatever is out of reach here is out of reach of every chain.
import ./chain { Chain }
import ./goods { Item, Material, Model, essentials }
import ./recipes { Amount, Need, Recipe }
import ./stock { Lack, Stock, Use, is_job, is_kept }

// `open` holds every recipe that some chain from `stock` might run, each after those that first
// supply it. It begins with those in `advisable`, which might run without any tool being melted.
pub type Reach {
  pub readonly stock: Stock,
  pub readonly open: List<Recipe>,
  pub readonly advisable: List<Recipe>,
}
  claim every recipe: Recipe {
    if might_run(@stock, @open, recipe) { @open.has(recipe) }
  }

pub fn Reach.new(stock: Stock) -> Reach {
  claim result.stock == stock

  advisable = open_up(stock, [], all_but_melting)
  Reach { stock, open: open_up(stock, advisable, Recipe.all), advisable }
}

const all_but_melting = Recipe.all.filter(recipe => not recipe.is_melting())

fn open_up(stock: Stock, take open: List<Recipe>, recipes: [Recipe]) -> List<Recipe> {
  claim every recipe in recipes {
    if might_run(stock, result, recipe) { result.has(recipe) }
  }

  claim every recipe in old open { result.has(recipe) }

  var waiting = recipes.filter(recipe => stock.planet.allows(recipe) and not open.has(recipe))
  loop {
    invariant every recipe in recipes {
      if stock.planet.allows(recipe) { open.has(recipe) or waiting.has(recipe) }
    }

    opened = waiting.filter(recipe => might_run(stock, open, recipe))
    if opened.is_empty() { return open }
    waiting.retain(recipe => not opened.has(recipe))
    open.extend(opened)
  }
}

fn might_run(stock: Stock, open: [Recipe], recipe: Recipe) -> Bool {
  stock.planet.allows(recipe)
    and recipe.inputs.all(input => might_get(stock, open, input))
    and recipe.needs.all(need => might_meet(stock, open, need))
    and (recipe.melts is not some(model) or might_have(stock, open, model))
}

fn might_get(stock: Stock, open: [Recipe], input: Amount) -> Bool {
  stock.amount(input.material) >= input.count or open.any(maker => maker.gives(input.material))
}

fn might_meet(stock: Stock, open: [Recipe], need: Need) -> Bool {
  stock.tools.any(tool => tool.serves(need)) or open.any(maker => maker.equips(need))
}

fn might_have(stock: Stock, open: [Recipe], model: Model) -> Bool {
  stock.has(:tool(model)) or open.any(maker => maker.item() == :tool(model))
}

// The recipes that the adviser plans with, in the book's order. Giving up a tool is the player's
// choice, so she leaves out melting, and all that only melting would lead to.
pub fn Reach.book(self) -> List<Recipe> { Recipe.all.filter(recipe => @advisable.has(recipe)) }

// Whether this is neither lost, nor has melting as its only hope.
pub fn Reach.might_make_without_melting(self, item: Item) -> Bool {
  @advisable.any(recipe => recipe.item() == item)
}

// Whether this isn't lost, but would be if melting didn't exist.
pub fn Reach.is_melting_only_hope(self, item: Item) -> Bool {
  not @might_make_without_melting(item) and not @is_lost(item)
}

// Whether no essential is lost, or has melting as its only hope.
pub fn Reach.might_win_without_melting(self) -> Bool {
  essentials.all(model => @might_make_without_melting(:tool(model)))
}

// Whether the colony can never make any more of this, even by melting its tools.
pub fn Reach.is_lost(self, item: Item) -> Bool {
  claim if result { no_chain_makes(@stock, item) }

  prove every chain: Chain {
    if chain.stocks[0] == @stock {
      every step in chain.steps { @open.has(step.recipe) }
    }
  } by {
    if chain.stocks[0] == @stock { stays_within(self, chain, chain.steps.size) }
  }

  not @open.any(recipe => recipe.item() == item)
}

// What it means to be lost for good. A chain can be of any length, and can melt tools.
pub spec fn no_chain_makes(stock: Stock, item: Item) -> Bool {
  every chain: Chain {
    if chain.stocks[0] == stock { not chain.makes(item) }
  }
}

// One link in the reason why an item is lost, or has melting as its only hope. The recipe can never
// have this, or in the second case, not without melting.
pub data Obstacle { recipe: Recipe, lack: Lack }

// Follows such an item back through what it needs, until the trail goes in a circle or comes to
// something that the planet doesn't offer. It's empty if the item itself has no recipe here.
//
// A loss has to be explained in spite of melting, so its trail goes by all the recipes. An item
// whose only hope is melting is traced as if melting didn't exist, both now and before a breakage.
//
// Where there's a choice of recipes, it takes the first that might have run before the breakage, if
// there was one. So the trail leads back to the tool that broke.
pub fn Reach.trace(self, item: Item, before_breakage: read Reach? = none) -> List<Obstacle> {
  require not @might_make_without_melting(item)

  with_melting = @is_lost(item)
  open = @recipes(with_melting)
  leads = if before_breakage is some(earlier) { earlier.recipes(with_melting) } else { [] }
  book = leads + @stock.planet.recipes()
  var trail = List<Obstacle>(), makers = book.filter(recipe => recipe.item() == item)
  while makers is [recipe, ..] and not trail.any(earlier => earlier.recipe == recipe) {
    lack =
      lasting_lack(@stock, open, recipe) else panic("a recipe that's out of reach lacks something")
    trail.push(Obstacle { recipe, lack })
    makers = book.filter(maker => lack.is_met_by(maker))
  }

  trail
}

fn Reach.recipes(self, with_melting: Bool) -> [Recipe] {
  if with_melting { @open } else { @advisable }
}

fn lasting_lack(stock: Stock, open: [Recipe], recipe: Recipe) -> Lack? {
  stock.lacks(recipe).last_where(lack => not open.any(maker => lack.is_met_by(maker)))
}

// Whether all that's in a later stock was there at the start, or comes from an open recipe.
spec fn is_within(reach: Reach, later: Stock) -> Bool {
  later.planet == reach.stock.planet
    and every material: Material {
      later.amount(material) <= reach.stock.amount(material)
        or any maker in reach.open { maker.gives(material) }
    }
    and every tool in later.tools {
      is_kept(tool, reach.stock.tools)
        or any maker in reach.open { maker.product == :tool(tool.model) }
    }
}

proof fn stays_within(reach: Reach, chain: Chain, done: Int) {
  require chain.stocks[0] == reach.stock, 0 <= done <= chain.steps.size
  claim is_within(reach, chain.stocks[done])
  claim every at in 0..done { reach.open.has(chain.steps[at].recipe) }

  if done > 0 {
    stays_within(reach, chain, done - 1)
    step = chain.steps[done - 1]
    job_stays_within(reach, chain.stocks[done - 1], step.recipe, step.used, chain.stocks[done])
  }
}

proof fn job_stays_within(reach: Reach, before: Stock, recipe: Recipe, used: [Use], after: Stock) {
  require is_within(reach, before), is_job(before, recipe, used, after)
  claim reach.open.has(recipe)
  claim is_within(reach, after)

  // Each material that the job needed was there at the start, or came from an open recipe.
  prove every input in recipe.inputs { might_get(reach.stock, reach.open, input) }

  // The same goes for each tool.
  prove every need in recipe.needs { might_meet(reach.stock, reach.open, need) }
  prove if recipe.melts is some(model) { might_have(reach.stock, reach.open, model) }

  // So the claim on Reach makes this recipe open too.
  prove might_run(reach.stock, reach.open, recipe)
}
