// Safe orders, season by season. The only way to get a Schedule is to try its orders on a copy of
// the colony.
import ./colony { Colony }
import ./goods { Item, essentials }
import ./harm { is_harmless }
import ./reach { Reach }
import ./recipes { Recipe }

// `spring` is the goal of a sequel: the orders, never shown, that prove that the winter after a
// schedule can be seen out.
pub type Goal = item(Item) | victory | spring

// A goal that the player can ask for, and so one that can head a schedule.
pub type Request = Goal where it is not :spring

pub type Order = job(Recipe) | end

pub fn Order.title(self) -> Text {
  match self {
    :job(recipe) => recipe.title()
    :end => "end"
  }
}

pub fn Order.makes(self, goal: Goal) -> Bool {
  self is :job(recipe) and goal == :item(recipe.item())
}

// `colonies` holds the colony before each order, and then the one after the last.
pub type Schedule {
  pub readonly goal: Goal,
  pub readonly orders: List<Order>,
  pub readonly colonies: List<Colony>,
}
  claim @orders.size >= 1 and @colonies.size == @orders.size + 1
  // Each order is carried out, with nothing to warn of.
  claim every at, order in @orders { carry_out(@colonies[at], order) == @colonies[at + 1] }
  claim every at, order in @orders {
    if order is :end { harm.of_season_end(@colonies[at], @colonies[at + 1]) is none }
  }

  claim every at, order in @orders {
    if order is :job(_) and @colonies[at + 1].fate() is none {
      is_harmless(@colonies[at].stock, @colonies[at + 1].stock)
    }
  }

  // Whether to give up a tool is the player's choice.
  claim every order in @orders { order is not :job(recipe) or recipe.melts is none }

  // No order is given to a colony that has to melt a tool, since it might break the one that's
  // needed.
  claim every at in 0..@orders.size {
    every model in essentials {
      Reach(@colonies[at].stock).might_make_without_melting(:tool(model))
    }
  }

  // Nothing ends the game, except the last order of a schedule that's headed victory.
  claim every at in 1..@orders.size { @colonies[at].fate() is none }
  claim match @goal {
    :victory => @colonies[@orders.size].fate() is some(:renewed(_))
    :item(_) | :spring => @colonies[@orders.size].fate() is none
  }

// Takes orders until they win or complete the goal, and leaves the rest. Returns none if they run
// out first, or if one of them would melt a tool, or be refused or warned of. There's none for a
// colony that has to melt a tool, either.
pub fn Schedule.rehearse(start: Colony, goal: Goal, orders: [Order]) -> Schedule? {
  claim if result is some(schedule) { schedule.colonies[0] == start }
  claim if result is some(schedule) { schedule.goal == goal or schedule.goal is :victory }
  claim if result is some(schedule) and goal is :spring { schedule.sees_winter_out() }

  // One that doesn't win makes what was asked for, and sees out its season, and autumn's winter.
  claim if result is some(schedule) and schedule.goal is :item(item) {
    goal == :item(item)
      and any order in schedule.orders { order is :job(recipe) and recipe.item() == item }
      and schedule.orders.last() == :end
      and schedule.colonies[schedule.orders.size].age % 4 != 3
  }

  // Nor does it leave a new doubt, or melting as an essential's only hope.
  claim if result is some(schedule) and schedule.goal is :item(_) {
    is_harmless(start.stock, schedule.colonies[schedule.orders.size].stock)
  }

  var colonies: List<Colony> = [start]
  for at, order in orders {
    if order is :job(recipe) and recipe.is_melting() { return none }

    before = colonies[at]
    if not Reach(before.stock).might_win_without_melting() { return none }

    after = try carry_out(before, order)
    if order is :end and harm.of_season_end(before, after) is not none { return none }

    colonies.push(after)
    done = orders[..at + 1]
    match after.fate() {
      some(:renewed(_)) => return Schedule { goal: :victory, orders: done, colonies }
      some(:stranded(_) | :perished) => return none
      none => {
        if order is :job(_) and harm.short_of_loss(before.stock, after.stock) is not none {
          return none
        }

        if is_complete(goal, done, after) {
          if harm.short_of_loss(start.stock, after.stock) is not none { return none }
          return Schedule { goal, orders: done, colonies }
        }
      }
    }
  }

  none
}

pub fn Schedule.outcome(self) -> read Colony { @colonies[@orders.size] }

// A game may only be left in autumn if some schedule goes on from there, to spring or to victory.
pub spec fn is_safe_stop(colony: Colony) -> Bool {
  colony.age % 4 != 2
    or colony.fate() is some(:renewed(_))
    or any sequel: Schedule { sequel.colonies[0] == colony and sequel.sees_winter_out() }
}

pub spec fn Schedule.sees_winter_out(self) -> Bool { @goal is :victory or @outcome().age % 4 == 0 }

// Returns what's left after the first order, if anything is.
pub fn Schedule.rest(take self) -> Schedule? {
  if @orders.size == 1 { return none }
  _ = @orders.remove(0)
  _ = @colonies.remove(0)
  self
}

// Returns none if the order would be refused, or if someone would die.
pub fn carry_out(before: Colony, order: Order) -> Colony? {
  claim if result is some(after) { after.settlers >= before.settlers }

  var colony = copy before
  match order {
    :job(recipe) => _ = colony.work(recipe) catch _ { return none }
    :end => {
      toll = colony.end_season()
      if toll.starved + toll.frozen > 0 { return none }
    }
  }

  colony
}

// An item's schedule never stops as winter begins, when it would be too late to farm.
pub fn is_complete(goal: Goal, done: [Order], after: Colony) -> Bool {
  done.last() == :end and match goal {
    :item(_) => after.season() != :winter and done.any(order => order.makes(goal))
    :spring => after.season() == :spring
    :victory => false
  }
}
