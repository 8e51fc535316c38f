// Finds a schedule for a goal.
import ./adviser { judge }
import ./chain { Chain }
import ./colony { Colony }
import ./goods { Item }
import ./schedule { Goal, Order, Schedule, carry_out }

pub fn find(colony: Colony, goal: Goal) -> Schedule? {
  :item(item) = goal else return none
  by_plan(colony, item)
}

fn by_plan(colony: Colony, item: Item) -> Schedule? {
  :replaceable(chain) | :within_reach(chain) = judge(colony.stock, item) else return none
  Schedule.rehearse(colony, :item(item), earliest_orders(colony, chain))
}

// Does each job as early as it can. If that goes wrong, it returns the orders so far, since one of
// them may win.
fn earliest_orders(take colony: Colony, chain: Chain) -> List<Order> {
  require colony.settlers > 0

  var orders = List<Order>()
  for step in chain.steps {
    while colony.free_workers() == 0 or colony.is_frozen_for(step.recipe) {
      colony = carry_out(colony, :end) else return orders
      orders.push(:end)
    }

    colony = carry_out(colony, :job(step.recipe)) else return orders
    orders.push(:job(step.recipe))
  }

  orders + [:end, :end]
}
