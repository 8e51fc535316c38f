// Finds a schedule for a goal: plan's chain if that's safe, and otherwise one of many drafts. It
// can miss a schedule that exists, if that one is very tight.
import ./adviser { has_chain, judge }
import ./chain { Chain }
import ./colony { Colony }
import ./draft { Draft, search_effort }
import ./goods { Item, Model, essentials }
import ./reach { Reach }
import ./recipes { Recipe }
import ./schedule { Goal, Order, Schedule, carry_out }
import ./tactics { Tactics }

// This takes about a quarter of a second, and a reply has to come within two.
const max_effort = 1_500_000

// The shortest draft of a batch is tried first, so that a schedule has few needless jobs.
const batch_size = 60
const max_batches = 200

pub fn find(colony: Colony, goal: Goal) -> Schedule? {
  if not Reach(colony.stock).might_win_without_melting() { return none }
  by_plan(colony, goal) else by_drafts(colony, goal)
}

fn by_plan(colony: Colony, goal: Goal) -> Schedule? {
  :item(item) = goal else return none
  :replaceable(chain) | :within_reach(chain) = judge(colony.stock, item) else return none
  Schedule.rehearse(colony, goal, earliest_orders(colony, chain))
}

// Does each job as early as it can. If that goes wrong, it returns the orders so far, since one of
// them may win.
fn earliest_orders(take colony: Colony, chain: Chain) -> List<Order> {
  require colony.settlers > 0

  var orders = List<Order>()
  for step in chain.steps {
    while colony.free_workers() == 0 or colony.is_frozen_for(step.recipe) {
      colony = carry_out(colony, :end) else return orders
      orders.push(:end)
    }

    colony = carry_out(colony, :job(step.recipe)) else return orders
    orders.push(:job(step.recipe))
  }

  orders + [:end, :end]
}

fn by_drafts(colony: Colony, goal: Goal) -> Schedule? {
  var search = Search(colony, goal)
  for batch in 0..max_batches {
    drafts = search.draft_batch(batch)
    if search.first_safe(drafts) is some(schedule) { return schedule }
    if search.effort_left <= 0 { break }
  }

  none
}

type Search {
  colony: Colony,
  goal: Goal,
  book: List<Recipe>,
  to_keep: List<Model>,  // the essentials that have a chain now
  effort_left: Int,
  tried: Set<List<Order>> = Set(),
}

fn Search.new(colony: Colony, goal: Goal) -> Search {
  Search {
    colony,
    goal,
    book: Reach(colony.stock).book(),
    to_keep: essentials.filter(model => has_chain(colony.stock, model)),
    // Every job looks through all the tools, so a hoard of them makes each unit of effort slower.
    effort_left: max_effort / (1 + colony.stock.tools.size / 50),
  }
}

// Returns the drafts that reach the goal, beginning with the shortest. Those that win come last,
// since a player who asks for an item may want the win to be their own.
fn Search.draft_batch(edit self, batch: Size) -> List<Draft> {
  var finished = List<Draft>()
  for seed in batch * batch_size..(batch + 1) * batch_size {
    var draft = Draft(@colony, @goal, @book, Tactics.draw(u64(seed), @goal, @book))
    is_finished = draft.play(@effort_left)
    @effort_left -= draft.effort
    if is_finished { finished.push(draft) }
    if @effort_left <= 0 { break }
  }

  finished.sorted_by(draft => (draft.is_victory(), draft.colony.age, draft.orders.size))
}

fn Search.first_safe(edit self, drafts: [Draft]) -> Schedule? {
  for draft in drafts {
    if not @tried.add(draft.orders) { continue }

    // Most unsafe drafts leave a new doubt, which is far quicker to find than by rehearsing them.
    if draft.is_victory() or @to_keep.all(model => has_chain(draft.colony.stock, model)) {
      if Schedule.rehearse(@colony, @goal, draft.orders) is some(schedule) { return schedule }
      @effort_left -= (draft.colony.age - @colony.age) * essentials.size * search_effort
    }

    @effort_left -= search_effort
    if @effort_left <= 0 { break }
  }

  none
}
