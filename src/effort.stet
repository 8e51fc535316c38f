// What the search for a schedule may spend, and what its work costs. Effort stands in for time, so
// that every machine gives the same answer. A change to any number here can change which schedule
// is shown.
import ./goods { essentials }
import ./stock { Stock }

pub const per_recipe = 1  // for a look at whether it can be done
pub const per_order = 4
pub const per_reach = 30

// A search for a chain is charged as if it found none, which is when it's slowest.
pub const per_chain_search = 10_000

// A rehearsal judges the essentials after each order, which is slow for those that are in doubt.
pub fn of_rehearsal(seasons: Int, orders: Int, doubts: Int) -> Int {
  (seasons * essentials.size + orders * doubts) * per_chain_search
}

// This takes about a quarter of a second, and a reply has to come within two. The searches for a
// way through the winter can add up to as much again.
const per_request = 1_500_000

// `winter_share` is for the next search for a way through the winter. It isn't taken out of `left`.
pub type Budget { pub readonly left: Int, winter_share: Int = 0 }

pub fn Budget.new(stock: Stock) -> Budget {
  // Every job looks through all the tools, so a hoard of them makes each unit of effort slower.
  left = per_request / (1 + stock.tools.size / 50)
  Budget { left, winter_share: left / 2 }
}

pub fn Budget.spend(edit self, cost: Int) { @left -= cost }
pub fn Budget.is_spent(self) -> Bool { @left <= 0 }

// A search for a way through the winter ends in spring, so it needs no winter's share of its own.
pub fn Budget.for_winter(self) -> Budget { Budget { left: @winter_share } }

// The schedules that she'd most like to show come first, so they get the longest searches.
pub fn Budget.charge_failed_winter(edit self) {
  @winter_share = max(@winter_share / 2, per_chain_search)
}
