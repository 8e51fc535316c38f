// A slow search for chains, to measure the planner against. The planner works back from its goals.
// This works forward, and tries every job but melting on each stock that it comes to, the richest
// first.
import ./goods { Item, Model, items }
import ./reach { Reach }
import ./recipes { Recipe }
import ./samples { made, stock_of }
import ./stock { Stock }

// More than this of a material, or of one model's wear, counts as no better.
const plenty = 12
const max_stocks = 2000

type Trail { stock: Stock, jobs: List<Recipe> = [] }
type Lead { trail: Trail, wealth: List<Size>, promise: Int }

pub fn explore(start: Stock, goals: [Item]) -> List<Recipe>? {
  book = start.planet.recipes().filter(recipe => not recipe.is_melting())
  chores = Reach(stock_of(start.planet, [made(:stone_axe)])).open
  var waiting = Heap<Lead>(), seen = List<List<Size>>()
  waiting.push(Lead(Trail { stock: start }, goals), is_better)
  while seen.size < max_stocks {
    lead = try waiting.pop(is_better)
    if seen.any(other => covers(other, lead.wealth)) { continue }
    seen.push(lead.wealth)

    for recipe in book {
      if lead.trail.supply(recipe.item()) == plenty and not goals.has(recipe.item()) { continue }

      var next = copy lead.trail
      next.work(recipe) catch _ { continue }
      if goals.all(goal => next.has_made(goal)) { return next.jobs }
      waiting.push(Lead(next.stocked_up(chores) else next, goals), is_better)
    }
  }

  none
}

// The square root favors a little of everything over a lot of one thing.
fn Lead.new(take trail: Trail, goals: [Item]) -> Lead {
  var wealth = items.map(item => trail.supply(item))
  for goal in goals {
    wealth.push(if trail.has_made(goal) { plenty } else { 0 })
  }

  promise = wealth.sum(supply => (100 * supply).isqrt())
  Lead { trail, wealth, promise }
}

fn is_better(a: Lead, b: Lead) -> Bool { a.promise > b.promise }

fn covers(more: [Size], less: [Size]) -> Bool {
  every at in 0..less.size { more[at] >= less[at] }
}

fn Trail.work(edit self, recipe: Recipe) {
  _ = @stock.run(recipe)
  @jobs.push(recipe)
}

fn Trail.has_made(self, item: Item) -> Bool { @jobs.any(job => job.item() == item) }

fn Trail.supply(self, item: Item) -> Size {
  min(plenty, match item {
    :material(material) => @stock.amount(material)
    :tool(model) => @stock.tools.sum(tool => if tool.model == model { tool.left } else { 0 })
  })
}

// Once crude tools can replace each other, all that they make is free, so the search takes plenty
// of it in one stride. Returns none if that would leave the colony poorer in anything.
fn Trail.stocked_up(self, chores: [Recipe]) -> Trail? {
  crude = [Model.stone_axe, :wooden_spade, :stone_hammer]
  if not crude.all(model => @stock.has(:tool(model))) { return none }

  var trail = copy self
  loop {
    wanted = chores.filter(chore => trail.supply(chore.item()) < plenty)
    if wanted.is_empty() { break }

    urgent = wanted.sorted_by(chore => (not is_upkeep(chore), trail.supply(chore.item())))
    next = try urgent.first_where(chore => trail.stock.lacks(chore).is_empty())
    trail.work(next) catch _ { panic("a job that lacks nothing runs") }
  }

  if items.all(item => trail.supply(item) >= @supply(item)) { trail } else { none }
}

fn is_upkeep(chore: Recipe) -> Bool { chore.item() is :tool(_) | :material(:timber | :stone) }
