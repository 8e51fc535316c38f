// What the adviser concludes about a colony's stock.
import ./chain { Chain, melts_nothing, spares_ship }
import ./goods { Item, Model, essential_items, essentials }
import ./planner
import ./reach { Reach, no_chain_makes }
import ./stock { Stock }

pub type Verdict =
  | replaceable(Chain)   // The colony has it, and can make more without the ship's tools.
  | within_reach(Chain)  // It can be made, but it would be the first, or take the ship's tools.
  | in_doubt             // No chain was found, and none was ruled out.
  | lost

pub fn judge(stock: Stock, item: Item) -> Verdict {
  claim if result is :replaceable(chain) | :within_reach(chain) {
    chain.stocks[0] == stock and chain.makes(item) and melts_nothing(chain)
  }

  claim if result is :replaceable(chain) { stock.has(item) and spares_ship(chain) }

  // The player is never told to give up on something that could still be made.
  claim if result is :lost { no_chain_makes(stock, item) }
  claim (result is :lost) == Reach(stock).is_lost(item)

  reach = Reach(stock)
  if reach.is_lost(item) { return :lost }

  chain = home_chain(stock, [item]) else find_chain(stock, reach, [item]) else return :in_doubt
  if stock.has(item) and not chain.leans_on_ship() {
    :replaceable(chain)
  } else {
    :within_reach(chain)
  }
}

// Whether `judge` would show a chain. This is asked after every job and of every breakage, so it
// only asks the planner, and takes a Reach that can serve for many items.
//
// The planner can miss a chain with the ship's tools that it finds without them, so this tries
// both, as `judge` does. But a search is slowest when it fails, so this one begins with the ship's
// tools.
pub fn has_chain(reach: Reach, item: Item) -> Bool {
  proved require identical(reach, Reach(reach.stock))

  claim if judge(reach.stock, item) returns verdict {
    result == (verdict is :replaceable(_) | :within_reach(_))
  }

  if planner.propose(reach, [item]) is not none { return true }
  if reach.is_lost(item) { return false }
  planner.propose(Reach(reach.stock.without_ship_tools()), [item]) is not none
}

// Returns the essentials that the adviser knows no way to make.
pub fn endangered(stock: Stock) -> List<Item> {
  essential_items.filter(item => judge(stock, item) is :in_doubt | :lost)
}

// Returns the chain that wins the game: one that replaces every essential, out of the one stock.
pub fn renewal(stock: Stock) -> Chain? {
  claim if result is some(chain) { is_renewal(stock, chain) }

  if not essentials.all(model => stock.has(:tool(model))) { return none }
  home_chain(stock, essential_items)
}

pub spec fn is_renewal(stock: Stock, chain: Chain) -> Bool {
  chain.stocks[0] == stock
    and spares_ship(chain)
    and melts_nothing(chain)
    and every model in [Model.iron_axe, :iron_spade, :iron_hammer, :iron_saw, :forge] {
      stock.tools.any(tool => tool.model == model) and chain.makes(:tool(model))
    }
}

// Looks for a chain that leaves the ship's tools alone.
fn home_chain(stock: Stock, goals: [Item]) -> Chain? {
  chain = try find_chain(stock, Reach(stock.without_ship_tools()), goals)
  if chain.leans_on_ship() { panic("workers take the ship's tools last") }
  chain
}

// Plans with what `usable` has, and then tries the plan on the real stock.
fn find_chain(stock: Stock, usable: Reach, goals: [Item]) -> Chain? {
  claim if result is some(chain) {
    chain.stocks[0] == stock and melts_nothing(chain) and every goal in goals { chain.makes(goal) }
  }

  claim (result is none) == (planner.propose(usable, goals) is none)

  jobs = try planner.propose(usable, goals)
  if jobs.any(job => job.is_melting()) { panic("the planner's book has no melting") }
  chain = Chain.rehearse(stock, jobs) else panic("the planner's jobs run")
  if not goals.all(goal => chain.makes(goal)) { panic("the planner's jobs make its goals") }
  chain
}
