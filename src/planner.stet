// Searches for a list of jobs that makes some items. Nothing trusts its answer, which only counts
// once it has been rehearsed as a Chain. It can miss a way that exists, if that way is very tight.
import ./goods { Item, Kind }
import ./reach { Reach }
import ./recipes { Recipe }
import ./stock { Stock }

// How many lists of spare tools one search tries before it gives up.
const max_attempts = 150

// An attempt makes each tool only when it's needed, which may be too late. So when one fails, later
// ones begin by making a spare of each kind of tool that ran short.
pub fn propose(reach: Reach, goals: [Item]) -> List<Recipe>? {
  if goals.any(goal => reach.is_lost(goal)) { return none }

  book = Recipe.all.filter(recipe => reach.open.has(recipe))
  var waiting = Deque<List<Recipe>>()
  waiting.push_back([])
  for _ in 0..max_attempts {
    spares = try waiting.pop_front()
    var attempt = Attempt { book, stock: reach.stock }
    if not attempt.do_all(spares) { continue }
    if attempt.make_all(goals) { return attempt.jobs }

    for recipe in book {
      if recipe.product is :tool(model) and attempt.ran_short.has(model.kind) {
        waiting.push_back(spares + [recipe])
      }
    }
  }

  none
}

type Attempt {
  book: [Recipe],
  stock: Stock,
  jobs: List<Recipe> = [],
  // The jobs that are waiting for their supplies. One of them can't help to supply itself.
  pending: List<Recipe> = [],
  ran_short: List<Kind> = [],
}

fn Attempt.do_all(edit self, recipes: [Recipe]) -> Bool {
  for recipe in recipes {
    if not @do_job(recipe) { return false }
  }

  true
}

fn Attempt.make_all(edit self, goals: [Item]) -> Bool {
  for goal in goals {
    if @jobs.any(job => job.item() == goal) { continue }
    if not @do_any(@book.filter(recipe => recipe.item() == goal)) { return false }
  }

  true
}

// Does the first of these jobs that can be supplied. The book lists the crudest ways first.
fn Attempt.do_any(edit self, recipes: [Recipe]) -> Bool {
  (stock, done) = (@stock, @jobs.size)
  for recipe in recipes {
    if @do_job(recipe) { return true }
    @stock = copy stock
    @jobs.truncate(done)
  }

  false
}

fn Attempt.do_job(edit self, recipe: Recipe) -> Bool {
  if @pending.has(recipe) { return false }
  @pending.push(recipe)
  is_supplied = @supply(recipe)
  _ = @pending.pop()
  if not is_supplied { return false }

  _ = @stock.run(recipe) catch _ { panic("a job that lacks nothing runs") }
  @jobs.push(recipe)
  true
}

// Tools come before materials, since making a tool might use the materials up.
fn Attempt.supply(edit self, recipe: Recipe) -> Bool {
  while @stock.lacks(recipe).last() is some(lack) {
    if not @do_any(@book.filter(maker => lack.is_met_by(maker))) {
      if lack is :tool(need) { @ran_short.push_unique(need.kind) }
      return false
    }
  }

  true
}
