// Finds a schedule for a goal: plan's chain if that's safe, and otherwise one of many drafts. It
// can miss a schedule that exists, if that one is very tight.
//
// One that stops as autumn begins also needs a sequel, which is a schedule from there to spring. A
// second search of the same kind looks for that.
import ./adviser { has_chain, judge }
import ./chain { Chain }
import ./colony { Colony }
import ./draft { Draft }
import ./effort { Budget }
import ./goods { Item, essential_items, essentials }
import ./reach { Reach }
import ./recipes { Recipe }
import ./schedule { Goal, Order, Schedule, carry_out, is_safe_stop }
import ./tactics { Tactics }

// The shortest draft of a batch is tried first, so that a schedule has few needless jobs.
const batch_size = 60
const max_batches = 200

pub fn find(colony: Colony, goal: Goal) -> Schedule? {
  claim if result is some(schedule) { is_answer(schedule, colony, goal) }

  if not Reach(colony.stock).might_win_without_melting() { return none }

  var search = Search(colony, goal)
  if by_plan(colony, goal) is some(schedule) and search.try_stopping_at(schedule.outcome()) {
    return schedule
  }

  search.run()
}

fn by_plan(colony: Colony, goal: Goal) -> Schedule? {
  :item(item) = goal else return none
  :replaceable(chain) | :within_reach(chain) = judge(colony.stock, item) else return none
  Schedule.rehearse(colony, goal, earliest_orders(colony, chain))
}

// Does each job as early as it can. If that goes wrong, it returns the orders so far, since one of
// them may win.
fn earliest_orders(take colony: Colony, chain: Chain) -> List<Order> {
  require colony.settlers > 0

  var orders = List<Order>()
  for step in chain.steps {
    while colony.free_workers() == 0 or colony.is_frozen_for(step.recipe) {
      colony = carry_out(colony, :end) else return orders
      orders.push(:end)
    }

    colony = carry_out(colony, :job(step.recipe)) else return orders
    orders.push(:job(step.recipe))
  }

  // One `end` closes the last job's season, and if that's autumn, a second has to see the winter
  // out. The rehearsal leaves off whatever the schedule doesn't need.
  orders + [:end, :end]
}

type Search {
  colony: Colony,
  goal: Goal,
  book: List<Recipe>,
  to_keep: List<Item>,  // the essentials that had a chain when the player asked
  budget: Budget,
  tried: Set<List<Order>> = Set(),
}

fn Search.new(colony: Colony, goal: Goal) -> Search {
  reach = Reach(colony.stock)
  Search {
    colony,
    goal,
    book: reach.book(),
    to_keep: essential_items.filter(item => has_chain(reach, item)),
    budget: Budget(colony.stock),
  }
}

// A search for a way from this autumn to spring. It goes by the same book as this one, and has to
// keep the same chains.
fn Search.for_sequel(self, autumn: Colony) -> Search {
  Search {
    colony: autumn,
    goal: :spring,
    book: @book,
    to_keep: @to_keep,
    budget: @budget.for_winter(),
  }
}

fn Search.run(edit self) -> Schedule? {
  claim @colony == old @colony and @goal == old @goal
  claim if result is some(schedule) { is_answer(schedule, @colony, @goal) }

  for batch in 0..max_batches {
    drafts = @draft_batch(batch)
    if @first_safe(drafts) is some(schedule) { return schedule }
    if @budget.is_spent() { break }
  }

  none
}

pub spec fn is_answer(schedule: Schedule, colony: Colony, goal: Goal) -> Bool {
  schedule.colonies[0] == colony
    and (schedule.goal == goal or schedule.goal is :victory)
    and is_safe_stop(schedule.outcome())
    and (goal is not :spring or schedule.sees_winter_out())
}

// Returns the drafts that reach the goal, beginning with the shortest. Those that win come last,
// since a player who asks for an item may want the win to be their own.
fn Search.draft_batch(edit self, batch: Size) -> List<Draft> {
  var finished = List<Draft>()
  for seed in batch * batch_size..(batch + 1) * batch_size {
    var draft = Draft(@colony, @goal, @book, Tactics.draw(u64(seed), @goal, @book))
    is_finished = draft.play(@budget.left)
    @budget.spend(draft.effort)
    if is_finished { finished.push(draft) }
    if @budget.is_spent() { break }
  }

  finished.sorted_by(draft => (draft.is_victory(), draft.colony.age, draft.orders.size))
}

fn Search.first_safe(edit self, drafts: [Draft]) -> Schedule? {
  claim @colony == old @colony and @goal == old @goal
  claim if result is some(schedule) { is_answer(schedule, @colony, @goal) }

  for draft in drafts {
    if not @tried.add(draft.orders) { continue }

    if @vet(draft) is some(schedule) { return schedule }

    @budget.spend(effort.per_chain_search)
    if @budget.is_spent() { break }
  }

  none
}

// Returns the draft as a schedule, if it's safe.
fn Search.vet(edit self, draft: Draft) -> Schedule? {
  claim @colony == old @colony and @goal == old @goal
  claim if result is some(schedule) { is_answer(schedule, @colony, @goal) }

  // Most unsafe drafts leave a new doubt or a deadly winter. Both show where the draft stops, so
  // they're looked for before any effort goes on a rehearsal.
  if not draft.is_victory() {
    reach = Reach(draft.colony.stock)
    if not @to_keep.all(item => has_chain(reach, item)) { return none }
    if not @try_stopping_at(draft.colony) { return none }
  }

  schedule = Schedule.rehearse(@colony, @goal, draft.orders) else {
    (seasons, doubts) = (draft.colony.age - @colony.age, essentials.size - @to_keep.size)
    @budget.spend(effort.of_rehearsal(seasons, draft.orders.size, doubts))
    return none
  }

  stops_as_checked = not draft.is_victory() and schedule.outcome() == draft.colony
  if schedule.goal is :victory or stops_as_checked { return schedule }
  panic("a rehearsal wins, or stops where its draft did")
}

// Returns whether a schedule may leave the colony like this. By autumn it may be too late to
// provide for the winter, so there she searches for a sequel, and pays if she finds none.
fn Search.try_stopping_at(edit self, colony: Colony) -> Bool {
  claim @colony == old @colony and @goal == old @goal
  claim if result { is_safe_stop(colony) }

  if colony.season() != :autumn or colony.fate() is some(:renewed(_)) { return true }

  var sequel = @for_sequel(colony)
  if sequel.run() is not none { return true }
  @budget.charge_failed_winter()
  false
}
