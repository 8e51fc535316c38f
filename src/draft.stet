// Drafts a schedule, by playing a copy of the colony forward with one set of tactics. Nothing
// trusts a draft, which only counts once it has been rehearsed as a Schedule.
import ./adviser { renewal }
import ./colony { Colony, ration, roof_planks }
import ./effort
import ./goods { Item, Material, essentials }
import ./planner { is_crudest_for }
import ./reach { Reach }
import ./recipes { Need, Recipe }
import ./schedule { Goal, Order, carry_out, is_complete }
import ./tactics { Care, Tactics }

// No project takes nearly this many, so a draft that has tried more is going in circles.
const max_project_jobs = 500

pub type Draft {
  goal: Goal,
  book: List<Recipe>,
  tactics: Tactics,
  pub readonly colony: Colony,
  pub readonly orders: List<Order> = [],
  pub readonly effort: Size = 0,
  // The jobs that are waiting for their supplies. One of them can't help to supply itself.
  pending: List<Recipe> = [],
}

pub fn Draft.new(colony: Colony, goal: Goal, book: [Recipe], take tactics: Tactics) -> Draft {
  Draft { goal, book, tactics, colony }
}

// Returns whether it won, or completed its goal.
pub fn Draft.play(edit self, max_effort: Int) -> Bool {
  var project_jobs = 0
  while @effort < max_effort {
    var past = List<Colony>()
    while @colony.free_workers() > 0 and @project_job() is some(job) {
      past.push(@colony)
      @give(:job(job))
      if @has_won() { return true }

      project_jobs += 1
      if project_jobs > max_project_jobs or @effort >= max_effort { return false }
    }

    if @is_stuck() { return false }

    // The chores come last, so that no project uses up what they lay in.
    while not @do_chores() { @rewind(past.pop() else return false) }

    @give(:end)
    @effort += effort.per_reach
    if not Reach(@colony.stock).might_win_without_melting() { return false }
    if is_complete(@goal, @orders, @colony) { return true }
  }

  false
}

// A finished draft stops at a job only if that job wins.
pub fn Draft.is_victory(self) -> Bool { @orders.last() != :end }

fn Draft.give(edit self, order: Order) {
  @colony = carry_out(@colony, order) else panic("each order has been prepared for")
  @orders.push(order)
  @effort += effort.per_order
}

// Goes back to an earlier point in this season.
fn Draft.rewind(edit self, take earlier: Colony) {
  @orders.truncate(@orders.size - (@colony.busy - earlier.busy))
  @colony = earlier
}

fn Draft.has_made(self, goal: Goal) -> Bool { @orders.any(order => order.makes(goal)) }

// Only a thaw can give idle workers something new to do.
fn Draft.is_stuck(self) -> Bool {
  @colony.free_workers() > 0 and @colony.season() != :winter and @needs_more_work()
}

fn Draft.needs_more_work(self) -> Bool {
  match @goal {
    :item(_) => not @has_made(@goal)
    :victory => true  // A draft stops as soon as it wins.
    :spring => false  // It comes to any colony that does its chores.
  }
}

// The adviser doesn't have to search unless the colony has each essential, and might remake it.
fn Draft.has_won(edit self) -> Bool {
  if not essentials.all(model => @colony.stock.has(:tool(model))) { return false }
  @effort += effort.per_reach
  if not Reach(@colony.stock.without_ship_tools()).might_win_without_melting() { return false }

  @effort += effort.per_chain_search
  renewal(@colony.stock) is not none
}

fn Draft.project_job(edit self) -> Recipe? {
  var wanted = @tactics.projects.filter(item => not @has_made(:item(item)))
  if @colony.stock.amount(:food) < @tactics.larder * ration * @colony.settlers {
    wanted.insert(0, :material(:food))
  }

  for item in wanted {
    if @job_toward(@makers(item)) is some(job) { return job }
  }

  none
}

// Returns false if the free workers can't provide for the meals and the roofs.
fn Draft.do_chores(edit self) -> Bool {
  (meals, roofs) = match @colony.season() {
    :spring | :summer => (1, 0)
    :autumn => (1 + @tactics.foresight.meals, @tactics.foresight.roofs)
    :winter => (1, 1)
  }

  @lay_in(meals * ration * @colony.settlers, :food)
    and @lay_in(roofs * roof_planks * @colony.settlers, :planks)
}

fn Draft.lay_in(edit self, count: Int, material: Material) -> Bool {
  while @colony.stock.amount(material) < count {
    if @colony.free_workers() == 0 { return false }
    job = @job_toward(@makers(:material(material))) else return false
    @give(:job(job))
  }

  true
}

// Returns a job that can be done now, and that is one of these or leads to one.
fn Draft.job_toward(edit self, recipes: [Recipe]) -> Recipe? {
  for recipe in recipes {
    if @pending.has(recipe) or @colony.is_frozen_for(recipe) { continue }

    @effort += effort.per_recipe
    @pending.push(recipe)

    // Tools come before materials, since making a tool might use the materials up.
    job = match @colony.stock.lacks(recipe).last() {
      some(:material(input)) => @job_toward(@makers(:material(input.material)))
      some(lack) => @job_toward(@book.filter(maker => lack.is_met_by(maker)))
      none => some(@job_toward(@crude_tools_for(recipe)) else recipe)
    }

    _ = @pending.pop()
    if job is not none { return job }
  }

  none
}

// Where the book has two ways to make something, the second is quicker and takes a better tool.
fn Draft.makers(self, item: Item) -> List<Recipe> {
  var makers = @book.filter(recipe => recipe.item() == item)
  if makers is [_, quick] and @wear_left(quick.needs[0]) > @care(quick.needs[0]).spend_above {
    makers.reverse()
  }

  makers
}

fn Draft.crude_tools_for(self, recipe: Recipe) -> List<Recipe> {
  need =
    recipe.needs.first_where(need => need.quality == 1 and @is_running_low(need)) else return []
  @book.filter(maker => maker.product is :tool(model) and is_crudest_for(model, need))
}

// One crude tool at a time is enough, unless it's the last of its kind and about to break.
fn Draft.is_running_low(self, need: Need) -> Bool {
  left = @wear_left(need)
  has_crude =
    @colony.stock.tools.any(tool => tool.serves(need) and is_crudest_for(tool.model, need))
  left < @care(need).spare_below and (not has_crude or left == need.wear)
}

fn Draft.wear_left(self, need: Need) -> Int {
  @colony.stock.tools.sum(tool => if tool.serves(need) { tool.left } else { 0 })
}

fn Draft.care(self, need: Need) -> Care { @tactics.care[Int(need.kind)] }
