// What the colony is one breakage away from losing.
import ./adviser { has_chain }
import ./goods { Item, Material, items }
import ./reach { Reach, no_chain_makes }
import ./stock { Stock, Tool, copies }

// If the tool broke now, the items in `lost` could never be made again, and the adviser would no
// longer know a way to make those in `in_doubt`.
pub data Risk { tool: Tool, lost: List<Item>, in_doubt: List<Item>, afterward: Reach }

// Returns a risk for each tool that the colony can't do without, beginning with the most worn.
pub fn find(stock: Stock) -> List<Risk> {
  claim every risk in result {
    is_after_breakage(stock, risk.tool, risk.afterward.stock)
      and every item in risk.lost { no_chain_makes(risk.afterward.stock, item) }
  }

  reach = Reach(stock)
  hopes = items.filter(item => not reach.is_lost(item))
  plans = hopes.filter(item => has_chain(reach, item))

  var risks = List<Risk>()
  for at, tool in stock.tools {
    if stock.tools[..at].has(tool) { continue }

    afterward = Reach(stock.without_tool(at))
    lost = hopes.filter(item => afterward.is_lost(item))
    in_doubt = plans.filter(item => not lost.has(item) and not has_chain(afterward, item))
    if lost.size + in_doubt.size > 0 { risks.push(Risk { tool, lost, in_doubt, afterward }) }
  }

  risks.sorted_by(risk => risk.tool.left)
}

// One copy of the tool has gone, and nothing else has changed.
spec fn is_after_breakage(before: Stock, broken: Tool, after: Stock) -> Bool {
  after.planet == before.planet
    and every material: Material { after.amount(material) == before.amount(material) }
    and every tool: Tool {
      copies(after.tools, tool) == copies(before.tools, tool) - if tool == broken { 1 } else { 0 }
    }
}
