// Planets, tools and stocks that the tests share.
import random
import ./colony { Colony, Season }
import ./goods { Material, Model, Wear, essentials }
import ./planet { Planet }
import ./stock { Stock, Tool }

pub const gentle = Planet {
  resources: [:clay_banks, :peat_moor, :herds, :native_copper, :bog_iron],
}

// This one has no copper, and nearly everything on it takes a saw.
pub const harsh = Planet { resources: [:soapstone, :coal_seam, :waterfall, :black_sand] }

// This one has no copper either, so it takes an iron spade to get any ore.
pub const hilly = Planet { resources: [:soapstone, :peat_moor, :herds, :hematite] }

pub fn made(model: Model) -> Tool { Tool { model, left: model.life } }
pub fn worn(model: Model, left: Wear) -> Tool { Tool { model, left } }
pub fn shipped(model: Model, left: Wear) -> Tool { Tool { model, left, is_from_ship: true } }

pub fn stock_of(planet: Planet, tools: [Tool], goods: [(Size, Material)] = []) -> Stock {
  var stock = Stock(planet, tools)
  for (count, material) in goods { stock.add(count, material) }
  stock
}

// The settlers have been idle and well fed until this season, so the stock is just as it's given.
pub fn colony_in(season: Season, take stock: Stock, settlers: Size) -> Colony {
  stock.add(2 * Int(season) * settlers, :food)
  var colony = Colony(stock, settlers)
  while colony.season() != season { _ = colony.end_season() }
  colony
}

// The ship's axe, spade, hammer and saw. Each has `left` wear, unless the spade is given its own.
pub fn ship_tools(left: Wear, spade: Wear? = none) -> List<Tool> {
  essentials[..4].map(
    model => shipped(model, if model == :iron_spade { spade else left } else { left })
  )
}

// A colony on the gentle planet, with a full set of the ship's tools.
pub fn equipped(
  season: Season,
  settlers: Size,
  stores: [(Size, Material)],
  left: Wear = 30,
  spade: Wear? = none,
) -> Colony {
  colony_in(season, stock_of(gentle, ship_tools(left, spade), stores), settlers)
}

// With these, an equipped colony is two jobs from victory: a forge, and a crude tool of its own.
pub const winning_stores: List<(Size, Material)> = [
  (6, :bricks),
  (9, :bellows),
  (2, :iron),
  (1, :stone),
]

pub type Few = Int where 1 <= it <= 8

// What a generated stock is made from. Its numbers are small, so that things run out.
pub data Sample { seed: u64, tools: List<(Model, Few, Bool)>, goods: List<(Few, Material)> }

pub fn Sample.stock(self) -> Stock {
  tools = @tools.map(((model, left, is_from_ship)) => Tool { model, left, is_from_ship })
  var stock = Stock(Planet.from_seed(@seed), tools)
  for (count, material) in @goods { stock.add(count, material) }
  stock
}

// A colony in trouble, which is the same on every run. It has its own worn tools of these models, a
// few others, and a little of some materials.
pub fn lean_stock(seed: Int, own: [Model] = []) -> Stock {
  var rng = random.new(u64(seed))
  var tools = own.map(model => worn(model, 1 + rng.below(8)))
  for _ in 0..=rng.below(5) {
    model = Model.all[rng.below(Model.all.size)]
    is_from_ship = model.quality == 3 and model != :forge and rng.below(2) == 0
    tools.push(Tool { model, left: 1 + rng.below(8), is_from_ship })
  }

  var stock = Stock(Planet.from_seed(u64(rng.below(10_000))), tools)
  for material in Material.all {
    if rng.below(3) == 0 { stock.add(1 + rng.below(6), material) }
  }

  stock
}

// Very rarely, the adviser finds a chain for all five essentials but misses the chain for one. This
// colony's `end` leaves it with such a stock, and so brings both a new doubt and victory.
pub fn doubtful_winner() -> Colony {
  var stock = lean_stock(22413, essentials)
  stock.add(4, :planks)
  stock.add(8, :food)
  colony_in(:winter, stock, 4)
}

// planet.tests shows that these seeds are enough.
pub fn every_planet() -> List<Planet> {
  var planets = List<Planet>()
  for seed in 0..2000 { planets.push_unique(Planet.from_seed(u64(seed))) }
  planets
}
