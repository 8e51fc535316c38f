// Chains of recipes, which are the adviser's evidence. The only way to get a Chain is to try its
// jobs, in order, on a copy of the stock.
import ./goods { Item }
import ./recipes { Recipe }
import ./stock { Stock, Tool, Use, copies, is_fit, is_job }

pub data Step { recipe: Recipe, used: List<Use> }

// `stocks` holds the stock before each step, and then the one after the last.
pub type Chain { pub readonly steps: List<Step>, pub readonly stocks: List<Stock> }
  claim @stocks.size == @steps.size + 1
  // Each job has what it needs, out of what the jobs before it have left.
  claim every at, step in @steps { is_job(@stocks[at], step.recipe, step.used, @stocks[at + 1]) }

// Returns none if one of the jobs can't run when its turn comes.
pub fn Chain.rehearse(start: Stock, recipes: [Recipe]) -> Chain? {
  claim if result is some(chain) {
    chain.stocks[0] == start
      and chain.steps.size == recipes.size
      and every at, step in chain.steps { step.recipe == recipes[at] }
  }

  var steps = List<Step>(), stocks: List<Stock> = [start]
  for done, recipe in recipes {
    var stock = stocks[done]
    used = stock.run(recipe) catch _ { return none }
    steps.push(Step { recipe, used })
    stocks.push(stock)
  }

  Chain { steps, stocks }
}

pub fn Chain.makes(self, item: Item) -> Bool { @steps.any(step => step.recipe.item() == item) }

pub spec fn melts_nothing(chain: Chain) -> Bool {
  every step in chain.steps { step.recipe.melts is none }
}

pub fn Chain.leans_on_ship(self) -> Bool {
  claim result == not spares_ship(self)

  prove every at, step in @steps {
    is_home_job(@stocks[at], step.recipe, @stocks[at + 1]) == not step.leans_on_ship()
  } by {
    report_is_true(@stocks[at], step, @stocks[at + 1])
  }

  @steps.any(step => step.leans_on_ship())
}

fn Step.leans_on_ship(self) -> Bool { @used.any(use => use.tool.is_from_ship) }

// What it means to do without the ship's tools, going by the stocks and not by the jobs' reports.
pub spec fn spares_ship(chain: Chain) -> Bool {
  every at, step in chain.steps {
    is_home_job(chain.stocks[at], step.recipe, chain.stocks[at + 1])
  }
}

// The colony has a tool of its own for each need, and the ship's tools come out as they went in.
spec fn is_home_job(before: Stock, recipe: Recipe, after: Stock) -> Bool {
  recipe.needs.all(need => any tool in before.tools {
    is_fit(tool, need) and not tool.is_from_ship
  })
    and every tool: Tool {
      if tool.is_from_ship { copies(after.tools, tool) == copies(before.tools, tool) }
    }
}

proof fn report_is_true(before: Stock, step: Step, after: Stock) {
  require is_job(before, step.recipe, step.used, after)
  claim is_home_job(before, step.recipe, after) == not step.leans_on_ship()
}
