// The settlers and their year: who is free to work, what they eat, and how their story ends.
import ./adviser { is_renewal }
import ./chain { Chain }
import ./goods { Material, Model, essentials, forge_first }
import ./reach { Reach, no_chain_makes }
import ./recipes { Count, Recipe }
import ./stock { Lack, Stock, Use, is_equipped, is_job }

pub type Season = spring | summer | autumn | winter

// Each settler eats this much in every season, and needs these planks for their roof every winter.
pub const ration = 2
pub const roof_planks = 1

// `age` counts the seasons that have ended, and `busy` the settlers who have worked in this one.
pub type Colony {
  pub readonly stock: Stock,
  pub readonly settlers: Size,
  pub readonly busy: Size = 0,
  pub readonly age: Size = 0,
}
  // Nobody does two jobs in a season.
  claim @busy <= @settlers

pub fn Colony.new(take stock: Stock, settlers: Size) -> Colony { Colony { stock, settlers } }

pub fn Colony.season(self) -> Season { Season.all[@age % 4] }
pub fn Colony.year(self) -> Int { @age / 4 + 1 }
pub fn Colony.free_workers(self) -> Int { @settlers - @busy }

pub type Refusal = nobody_free | frozen_ground | unequipped(List<Lack>)

pub fn Colony.is_frozen_for(self, recipe: Recipe) -> Bool {
  @season() == :winter and recipe.gives(:food)
}

// Has one settler do a job. What it makes can be used at once.
pub fn Colony.work(edit self, recipe: Recipe) -> List<Use> {
  claim succeeds
    == (old @busy < old @settlers
      and not (old @age % 4 == 3 and recipe is :till | :plough)
      and is_equipped(old @stock, recipe))

  claim if succeeds {
    is_job(old @stock, recipe, result, @stock) and @busy == old @busy + 1
  }

  claim if fails { identical(self, old self) }
  claim @settlers == old @settlers and @age == old @age

  if @busy == @settlers { fail Refusal.nobody_free }
  if @is_frozen_for(recipe) { fail Refusal.frozen_ground }
  used = @stock.run(recipe) catch e { fail Refusal.unequipped(e.lacks) }
  @busy += 1
  used
}

pub fn Colony.can_work(self, recipe: Recipe) -> Bool {
  var trial = copy self
  _ = trial.work(recipe) catch _ { return false }
  true
}

// What the end of a season brought.
pub data Toll { food: Size, planks: Size, starved: Size, frozen: Size, has_newcomer: Bool }

pub fn Colony.end_season(edit self) -> Toll {
  // Tools only wear by use, and nothing comes for free.
  claim @stock.tools == old @stock.tools and @stock.planet == old @stock.planet
  claim every material: Material { @stock.amount(material) <= (old @stock).amount(material) }

  // Nobody dies while the stores hold enough.
  claim if (old @stock).amount(:food) >= 2 * old @settlers { result.starved == 0 }
  claim if (old @stock).amount(:planks) >= old @settlers { result.frozen == 0 }

  // The stores lose just the food and the planks that are reported.
  claim every material: Material {
    @stock.amount(material) == (old @stock).amount(material) - spent(result, material)
  }

  // Everyone is due 2 food, and in winter, those who haven't starved are due a plank.
  spec ends_winter = old @age % 4 == 3
  claim is_shared_out((old @stock).amount(:food), 2, old @settlers, result.food, result.starved)
  claim if ends_winter {
    living = old @settlers - result.starved
    is_shared_out((old @stock).amount(:planks), 1, living, result.planks, result.frozen)
  } else {
    result.planks == 0 and result.frozen == 0
  }

  // The only gain is one newcomer, to two or more who have all lived through a winter.
  spec deaths = result.starved + result.frozen
  claim result.has_newcomer == (ends_winter and deaths == 0 and old @settlers >= 2)
  claim @settlers == old @settlers - deaths + if result.has_newcomer { 1 } else { 0 }
  claim @age == old @age + 1 and @busy == 0

  is_winter = @season() == :winter
  (food, starved) = share_out(edit @stock, :food, ration, @settlers)
  (planks, frozen) = if is_winter {
    share_out(edit @stock, :planks, roof_planks, @settlers - starved)
  } else {
    (0, 0)
  }

  has_newcomer = is_winter and starved + frozen == 0 and @settlers >= 2
  @busy = 0
  @settlers -= starved + frozen
  if has_newcomer { @settlers += 1 }
  @age += 1
  Toll { food, planks, starved, frozen, has_newcomer }
}

// Gives a whole share to as many as it can. Half of the rest die, rounded up. Returns how much was
// used, and how many died.
fn share_out(edit stock: Stock, material: Material, share: Size, people: Size) -> (Size, Size) {
  require share > 0

  served = min(people, stock.amount(material) / share)
  stock.remove(served * share, material)
  (served * share, (people - served).ceil_div(2))
}

spec fn spent(toll: Toll, material: Material) -> Int {
  match material {
    :food => toll.food
    :planks => toll.planks
    else => 0
  }
}

// Whole shares go out until everyone has one, or there isn't one left. Half of those who go without
// die, rounded up.
spec fn is_shared_out(store: Int, share: Count, people: Int, used: Int, deaths: Int) -> Bool {
  unserved = people - used / share
  used % share == 0
    and (unserved == 0 or (unserved > 0 and store - used < share))
    and unserved <= 2 * deaths <= unserved + 1
}

pub type Fate =
  | renewed(Chain)   // This is victory.
  | stranded(Model)  // This essential can never be made.
  | perished

pub spec fn has_earned(colony: Colony, fate: Fate) -> Bool {
  match fate {
    :renewed(chain) => colony.settlers > 0 and is_renewal(colony.stock, chain)
    :stranded(model) => essentials.has(model) and no_chain_makes(colony.stock, :tool(model))
    :perished => colony.settlers == 0
  }
}

// Returns none while the story could still go either way.
pub fn Colony.fate(self) -> Fate? {
  claim if result is some(fate) { has_earned(self, fate) }
  claim if result is some(:stranded(_)) {
    every chain: Chain { not is_renewal(@stock, chain) }
  }

  claim (result is some(:perished)) == (@settlers == 0)
  claim if result is none {
    every model in essentials { not Reach(@stock).is_lost(:tool(model)) }
  }

  if @settlers == 0 { return :perished }
  reach = Reach(@stock)
  for model in forge_first {
    if reach.is_lost(:tool(model)) { return :stranded(model) }
  }

  :renewed(try adviser.renewal(@stock))
}
