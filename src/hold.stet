// What the player packs before the landing.
import ./colony { Colony }
import ./goods { Material, Model, Wear }
import ./planet { Planet }
import ./recipes { Count }
import ./stock { Stock, Tool }

// The hold's size, in crates.
pub const capacity = 30

// The monarch's own household always comes, and takes no room.
pub const household = 4

pub type Contents = tool(Model, Wear) | goods(Count, Material) | settler

// The tools are all second-hand. There's no iron and no bellows, which would skip most of the game.
pub table Cargo | crates: Count | contents: Contents {
  axe           | 3             | :tool(:iron_axe, 10)
  spade         | 3             | :tool(:iron_spade, 16)
  hammer        | 4             | :tool(:iron_hammer, 14)
  saw           | 6             | :tool(:iron_saw, 8)
  settler       | 4             | :settler
  food          | 1             | :goods(8, :food)
  fuel          | 1             | :goods(2, :fuel)
  planks        | 1             | :goods(2, :planks)
  bricks        | 2             | :goods(3, :bricks)
  copper        | 2             | :goods(1, :copper)
}

pub type Hold { pub readonly planet: Planet, pub readonly packed: List<Cargo> = [] }
  // The ship is never overloaded.
  claim @packed.sum(cargo => cargo.crates) <= capacity

pub fn Hold.new(take planet: Planet) -> Hold { Hold { planet } }

pub fn Hold.room(self) -> Int { capacity - @packed.sum(cargo => cargo.crates) }
pub fn Hold.count(self, cargo: Cargo) -> Size { @packed.count(other => other == cargo) }

// Returns false if there's no room.
pub fn Hold.pack(edit self, cargo: Cargo) -> Bool {
  claim result == ((old @packed).sum(other => other.crates) + cargo.crates <= 30)
  claim @packed == if result { old @packed + [cargo] } else { old @packed }

  if cargo.crates > @room() { return false }
  @packed.push(cargo)
  true
}

// Returns false if there's none aboard.
pub fn Hold.unpack(edit self, cargo: Cargo) -> Bool {
  at = @packed.find(cargo) else return false
  _ = @packed.remove(at)
  true
}

// The quartermaster's choice, which is enough to win with, though seldom the quickest.
pub fn Hold.suggested(planet: Planet) -> Hold {
  var wanted: List<Cargo> = [:axe, :spade, :hammer, :saw]
  if planet.allows(:saw_bricks) or planet.allows(:mine_coal) { wanted.push(:saw) }
  if not planet.has_copper() { wanted.push(:hammer) }
  wanted.extend([:settler, :settler])

  var hold = Hold(copy planet)
  for cargo in wanted { _ = hold.pack(cargo) }  // The settlers stay behind if the tools fill it.
  while hold.pack(:food) {}
  hold
}

pub fn Hold.land(self) -> Colony {
  // Otherwise a packed tool could count toward victory.
  claim every tool in result.stock.tools { tool.is_from_ship }

  tools = @packed.filter_map(cargo => {
    :tool(model, left) = cargo.contents else return none
    Tool { model, left, is_from_ship: true }
  })

  var stock = Stock(@planet, tools)
  for cargo in @packed {
    if cargo.contents is :goods(count, material) { stock.add(count, material) }
  }

  Colony(stock, household + @count(:settler))
}
