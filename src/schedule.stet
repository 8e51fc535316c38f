// Safe orders, season by season. The only way to get a Schedule is to try its orders on a copy of
// the colony.
import ./adviser { judge }
import ./colony { Colony, setback }
import ./goods { Item, essentials }
import ./recipes { Recipe }

pub type Goal = item(Item) | victory

pub fn Goal.title(self) -> Text {
  match self {
    :item(item) => item.title()
    :victory => "victory"
  }
}

pub type Order = job(Recipe) | end

pub fn Order.title(self) -> Text {
  match self {
    :job(recipe) => recipe.title()
    :end => "end"
  }
}

pub fn Order.makes(self, goal: Goal) -> Bool {
  self is :job(recipe) and goal == :item(recipe.item())
}

// `colonies` holds the colony before each order, and then the one after the last.
pub type Schedule {
  pub readonly goal: Goal,
  pub readonly orders: List<Order>,
  pub readonly colonies: List<Colony>,
}

// Takes orders until they win or complete the goal, and leaves the rest. Returns none if they run
// out first, or if one of them would be refused or warned of.
pub fn Schedule.rehearse(start: Colony, goal: Goal, orders: [Order]) -> Schedule? {
  var colonies: List<Colony> = [start]
  for at, order in orders {
    before = colonies[at]
    after = try carry_out(before, order)
    if order is :end and setback(before, after) is not none { return none }

    colonies.push(after)
    done = orders[..at + 1]
    match after.fate() {
      some(:renewed(_)) => return Schedule { goal: :victory, orders: done, colonies }
      some(:stranded(_) | :perished) => return none
      none => if is_complete(goal, done, after) {
        if has_new_doubt(start, after) { return none }
        return Schedule { goal, orders: done, colonies }
      }
    }
  }

  none
}

// Returns what's left after the first order, if anything is.
pub fn Schedule.rest(self) -> Schedule? {
  if @orders.size == 1 { return none }
  Schedule { goal: @goal, orders: @orders[1..], colonies: @colonies[1..] }
}

// Returns none if the order would be refused, or if someone would die.
pub fn carry_out(take colony: Colony, order: Order) -> Colony? {
  match order {
    :job(recipe) => _ = colony.work(recipe) catch _ { return none }
    :end => {
      toll = colony.end_season()
      if toll.starved + toll.frozen > 0 { return none }
    }
  }

  colony
}

// An item's schedule never stops as winter begins, when it would be too late to farm.
pub fn is_complete(goal: Goal, done: [Order], after: Colony) -> Bool {
  done.last() == :end and after.season() != :winter and done.any(order => order.makes(goal))
}

fn has_new_doubt(before: Colony, after: Colony) -> Bool {
  essentials.any(model => {
    judge(after.stock, :tool(model)) is :in_doubt
      and judge(before.stock, :tool(model)) is not :in_doubt
  })
}
