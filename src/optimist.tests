// A plain model of what the adviser calls lost. It supposes that jobs use nothing up.
import ./goods { Item, Material, items }
import ./recipes { Recipe }
import ./samples { made, stock_of }
import ./stock { Stock }

pub fn beyond_making(start: Stock, book: [Recipe]) -> List<Item> {
  var tools = copy start.tools, stores = List<(Size, Material)>(), unmade = copy items
  for material in Material.all { stores.push((start.amount(material), material)) }
  loop {
    stock = stock_of(start.planet, tools, stores)
    next = book.first_where(recipe => unmade.has(recipe.item()) and stock.lacks(recipe).is_empty())
      else return unmade
    unmade.retain(item => item != next.item())
    match next.item() {
      :tool(model) => tools.push(made(model))
      :material(material) => stores.push((99, material))
    }
  }
}

// Returns the items whose only hope is melting.
pub fn only_by_melting(stock: Stock) -> List<Item> {
  lost = beyond_making(stock, Recipe.all)
  beyond_making(stock, Recipe.all.filter(recipe => not recipe.title().starts_with("melt ")))
    .filter(item => not lost.has(item))
}
