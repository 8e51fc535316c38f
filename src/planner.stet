// Searches for a list of jobs that makes some items. Nothing trusts its answer, which only counts
// once it has been rehearsed as a Chain. It can miss a way that exists, if that way is very tight.
import ./goods { Item, Kind, Model }
import ./reach { Reach }
import ./recipes { Need, Recipe }
import ./stock { Stock }

// How many lists of spare tools one search tries before it gives up.
const max_attempts = 150

// The best grade of tool that an attempt will make just to keep a better one from wearing.
type Thrift = Int where 0 <= it <= 2

// Thrift makes for longer chains, so it's a last resort.
pub fn propose(reach: Reach, goals: [Item]) -> List<Recipe>? {
  if not goals.all(goal => reach.might_make_without_melting(goal)) { return none }

  search(reach, goals, 0) else search(reach, goals, 1) else search(reach, goals, 2)
}

// An attempt makes each tool only when it's needed, which may be too late. So when one fails, later
// ones begin by making spares.
fn search(reach: Reach, goals: [Item], thrift: Thrift) -> List<Recipe>? {
  book = reach.book()

  // Each attempt picks up from an earlier one's spares, so that those needn't be made again.
  var prepared = Map<List<Recipe>, Attempt>(), waiting = Deque<List<Recipe>>()
  waiting.push_back([])
  for _ in 0..max_attempts {
    spares = try waiting.pop_front()
    var attempt = Attempt { book, thrift, stock: reach.stock }
    if spares.last() is some(spare) {
      attempt = copy prepared[spares[..spares.size - 1]]
      if not attempt.do_job(spare) { continue }
    }

    prepared[spares] = attempt
    if attempt.make_all(goals) { return attempt.jobs }

    for recipe in book {
      :tool(model) = recipe.product else continue

      // A thrifty attempt sees to its own crude tools, and may need any of the better ones early.
      might_help = if thrift == 0 {
        attempt.ran_short.has(model.kind)
      } else {
        model.quality > 1 and not spares.has(recipe)
      }

      if might_help { waiting.push_back(spares + [recipe]) }
    }
  }

  none
}

type Attempt {
  book: [Recipe],
  thrift: Thrift,
  stock: Stock,
  jobs: List<Recipe> = [],
  // The jobs that are waiting for their supplies. One of them can't help to supply itself.
  pending: List<Recipe> = [],
  ran_short: List<Kind> = [],
}

fn Attempt.make_all(edit self, goals: [Item]) -> Bool {
  for goal in goals {
    if @jobs.any(job => job.item() == goal) { continue }
    if not @do_any(@book.filter(recipe => recipe.item() == goal)) { return false }
  }

  true
}

// Does the first of these jobs that can be supplied. The book lists the crudest ways first.
fn Attempt.do_any(edit self, recipes: [Recipe]) -> Bool {
  (stock, done) = (@stock, @jobs.size)
  for recipe in recipes {
    if @do_job(recipe) { return true }
    @stock = copy stock
    @jobs.truncate(done)
  }

  false
}

fn Attempt.do_job(edit self, recipe: Recipe) -> Bool {
  if @pending.has(recipe) { return false }
  @pending.push(recipe)
  var is_supplied = @supply(recipe)

  // Making a crude tool may use up some of the supplies.
  if is_supplied and @spare_better_tools(recipe) { is_supplied = @supply(recipe) }
  _ = @pending.pop()
  if not is_supplied { return false }

  _ = @stock.run(recipe) catch _ { panic("a job that lacks nothing runs") }
  @jobs.push(recipe)
  true
}

// Tries to make tools that are only just good enough for a job. Returns whether it made any.
fn Attempt.spare_better_tools(edit self, recipe: Recipe) -> Bool {
  done = @jobs.size
  for need in recipe.needs.filter(need => need.quality <= @thrift) {
    if @stock.tools.any(tool => tool.serves(need) and is_crudest_for(tool.model, need)) { continue }
    _ = @do_any(@book.filter(job => job.product is :tool(model) and is_crudest_for(model, need)))
  }

  @jobs.size > done
}

pub fn is_crudest_for(model: Model, need: Need) -> Bool {
  model.kind == need.kind and model.quality == need.quality
}

// Tools come before materials, since making a tool might use the materials up.
fn Attempt.supply(edit self, recipe: Recipe) -> Bool {
  while @stock.lacks(recipe).last() is some(lack) {
    if not @do_any(@book.filter(maker => lack.is_met_by(maker))) {
      if lack is :tool(need) { @ran_short.push_unique(need.kind) }
      return false
    }
  }

  true
}
