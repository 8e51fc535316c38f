// What each seed's planet has to offer.
import random
import ./goods { Resource }
import ./recipes { Recipe }

pub data Planet { resources: List<Resource> }

// A planet has one choice from each row: for bricks, fuel, bellows, copper and iron. It may have no
// copper, and then the ship's tools have to last until the colony can work iron.
const choices: List<List<Resource?>> = [
  [:clay_banks, :soapstone],
  [:hardwood, :peat_moor, :coal_seam],
  [:herds, :reed_beds, :waterfall],
  [:native_copper, :malachite, none],
  [:bog_iron, :hematite, :black_sand],
]

pub fn Planet.from_seed(seed: u64) -> Planet {
  var rng = random.new(seed), resources = List<Resource>()
  for row in choices {
    if row[rng.below(row.size)] is some(resource) { resources.push(resource) }
  }

  Planet { resources }
}

pub fn Planet.allows(self, recipe: Recipe) -> Bool {
  site = recipe.site else return true
  @resources.has(site)
}

// Returns the recipes that work here, in the book's order.
pub fn Planet.recipes(self) -> List<Recipe> { Recipe.all.filter(recipe => @allows(recipe)) }

pub fn Planet.has_copper(self) -> Bool { @recipes().any(recipe => recipe.gives(:copper)) }
