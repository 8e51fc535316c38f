// A simple player, which shows that a game can be won. It puts meals and roofs first, and otherwise
// follows the planner.
import ./colony { Colony, ration }
import ./goods { Item, essential_items }
import ./planner { propose }
import ./reach { Reach }
import ./recipes { Recipe }
import ./stock { Stock }

// Plays for up to ten years, and returns the orders that it gave, as a player would type them.
pub fn play(edit colony: Colony) -> List<Text> {
  var orders = List<Text>()
  while colony.fate() is none and colony.year() <= 10 {
    if colony.free_workers() > 0 and next_job(colony) is some(job) {
      _ = colony.work(job)
      orders.push(job.title())
    } else {
      _ = colony.end_season()
      orders.push("end")
    }
  }

  orders
}

fn next_job(colony: Colony) -> Recipe? {
  stock = colony.stock
  (meals, roofs) = match colony.season() {
    :spring | :summer => (1, 0)
    :autumn => (2, 0)
    :winter => (0, 1)
  }

  if stock.amount(:food) < meals * ration * colony.settlers {
    return chore(stock, :material(:food))
  }

  if stock.amount(:planks) < roofs * colony.settlers { return chore(stock, :material(:planks)) }
  (try way_forward(stock)).first()
}

// Begins a chore, or a crude tool for it if the chore would use up a good one that's still needed.
fn chore(stock: Stock, item: Item) -> Recipe? {
  choices: List<List<Item>> = [[item], [:tool(:wooden_spade), item], [:tool(:stone_axe), item]]
  plans = choices.filter_map(goals => propose(Reach(stock), goals))
  for jobs in plans {
    var after = copy stock
    for job in jobs { _ = after.run(job) }
    if way_forward(after) is not none { return jobs[0] }
  }

  (try plans.first())[0]
}

fn way_forward(stock: Stock) -> List<Recipe>? {
  home = stock.without_ship_tools()
  propose(Reach(stock), essential_items.reversed().filter(goal => not home.has(goal)))
}
