// The recipe book. One job is one worker following one recipe for a season.
import ./goods { Item, Kind, Material, Model, Quality, Resource, Wear }

pub type Count = Int where 1 <= it <= 99

pub data Amount { count: Count, material: Material }

// A tool that a recipe calls for: its kind, the least quality that will do, and the wear it takes.
pub data Need { kind: Kind, quality: Quality, wear: Wear }

pub type Product = goods(Count, Material) | tool(Model)

fn of(count: Count, material: Material) -> Amount { Amount { count, material } }
fn axe(quality: Quality, wear: Wear) -> Need { Need { kind: :axe, quality, wear } }
fn spade(quality: Quality, wear: Wear) -> Need { Need { kind: :spade, quality, wear } }
fn hammer(quality: Quality, wear: Wear) -> Need { Need { kind: :hammer, quality, wear } }
fn saw(quality: Quality, wear: Wear) -> Need { Need { kind: :saw, quality, wear } }
fn hearth(quality: Quality, wear: Wear) -> Need { Need { kind: :hearth, quality, wear } }

// The loop that the colony has to close: planks take a saw, a saw takes metal, metal takes bellows,
// and bellows take planks. There is no stone saw, and no recipe for bare hands.
pub table Recipe | product: Product | inputs: [Amount] | needs: [Need] | site: Resource? = none
    | melts: Model? = none {
  till           | :goods(7, :food)      | []                                | [spade(1, 1)]
  plough         | :goods(14, :food)     | []                                | [spade(2, 2)]
  chop           | :goods(2, :timber)    | []                                | [axe(1, 1)]
  fell           | :goods(5, :timber)    | []                                | [axe(2, 2)]
  quarry         | :goods(3, :stone)     | []                                | [spade(1, 1)]
  saw_planks     | :goods(3, :planks)    | [of(1, :timber)]                  | [saw(2, 1)]

  dig_clay       | :goods(4, :clay)      | []                                | [spade(1, 1)]               | :clay_banks
  fire_bricks    | :goods(3, :bricks)    | [of(3, :clay), of(1, :fuel)]      | [hearth(1, 1)]              | :clay_banks
  saw_bricks     | :goods(3, :bricks)    | [of(3, :stone)]                   | [saw(2, 1)]                 | :soapstone

  burn_charcoal  | :goods(4, :fuel)      | [of(2, :timber)]                  | [hearth(1, 1)]              | :hardwood
  cut_peat       | :goods(2, :fuel)      | []                                | [spade(1, 1)]               | :peat_moor
  mine_coal      | :goods(5, :fuel)      | [of(1, :planks)]                  | [spade(2, 2)]               | :coal_seam

  hunt           | :goods(1, :hides)     | []                                | [axe(1, 1)]                 | :herds
  hide_bellows   | :goods(1, :bellows)   | [of(2, :hides), of(3, :planks)]   | [hammer(1, 1)]              | :herds
  cut_reeds      | :goods(2, :reeds)     | []                                | [axe(1, 1)]                 | :reed_beds
  reed_bellows   | :goods(1, :bellows)   | [of(4, :reeds), of(4, :planks)]   | [axe(1, 1)]                 | :reed_beds
  water_bellows  | :goods(1, :bellows)   | [of(6, :planks)]                  | [hammer(1, 2)]              | :waterfall

  beat_copper    | :goods(1, :copper)    | []                                | [hammer(1, 2)]              | :native_copper
  mine_malachite | :goods(2, :malachite) | []                                | [hammer(1, 1)]              | :malachite
  smelt_copper   | :goods(2, :copper)    | [of(2, :malachite), of(1, :fuel)] | [hearth(2, 1)]              | :malachite

  rake_bog       | :goods(1, :ore)       | []                                | [spade(1, 1)]               | :bog_iron
  mine_hematite  | :goods(3, :ore)       | []                                | [spade(2, 1), hammer(2, 1)] | :hematite
  sluice_sand    | :goods(3, :ore)       | [of(1, :planks)]                  | [spade(1, 1)]               | :black_sand
  smelt_iron     | :goods(1, :iron)      | [of(2, :ore), of(2, :fuel)]       | [hearth(2, 2), hammer(2, 1)]

  melt_axe       | :goods(1, :iron)      | [of(1, :fuel)]                    | [hearth(2, 1)]              | none | :iron_axe
  melt_spade     | :goods(1, :iron)      | [of(1, :fuel)]                    | [hearth(2, 1)]              | none | :iron_spade
  melt_hammer    | :goods(1, :iron)      | [of(1, :fuel)]                    | [hearth(2, 1)]              | none | :iron_hammer
  melt_saw       | :goods(1, :iron)      | [of(1, :fuel)]                    | [hearth(2, 1)]              | none | :iron_saw

  stone_axe      | :tool(:stone_axe)     | [of(1, :stone)]                   | [hammer(1, 1)]
  wooden_spade   | :tool(:wooden_spade)  | [of(1, :timber)]                  | [axe(1, 1)]
  stone_hammer   | :tool(:stone_hammer)  | [of(1, :stone), of(1, :timber)]   | [axe(1, 1)]
  kiln           | :tool(:kiln)          | [of(4, :stone)]                   | [hammer(1, 1)]

  copper_axe     | :tool(:copper_axe)    | [of(1, :copper), of(1, :fuel)]    | [hearth(2, 1), hammer(1, 1)]
  copper_spade   | :tool(:copper_spade)  | [of(1, :copper), of(1, :fuel)]    | [hearth(2, 1), hammer(1, 1)]
  copper_hammer  | :tool(:copper_hammer) | [of(2, :copper), of(1, :fuel)]    | [hearth(2, 1), hammer(1, 1)]
  copper_saw     | :tool(:copper_saw)    | [of(2, :copper), of(1, :fuel)]    | [hearth(2, 1), hammer(2, 2)]
  furnace        | :tool(:furnace)       | [of(6, :bricks), of(1, :bellows)] | [hammer(1, 2)]

  iron_axe       | :tool(:iron_axe)      | [of(1, :iron), of(1, :fuel)]      | [hearth(3, 1), hammer(2, 2)]
  iron_spade     | :tool(:iron_spade)    | [of(1, :iron), of(1, :fuel)]      | [hearth(3, 1), hammer(2, 2)]
  iron_hammer    | :tool(:iron_hammer)   | [of(1, :iron), of(1, :fuel)]      | [hearth(3, 1), hammer(2, 2)]
  iron_saw       | :tool(:iron_saw)      | [of(1, :iron), of(1, :fuel)]      | [hearth(3, 1), hammer(3, 2)]
  forge          | :tool(:forge)         | [of(6, :bricks), of(1, :bellows), of(2, :iron)] | [hammer(2, 2)]
}

// Nothing is done with bare hands.
claim every recipe: Recipe { recipe.needs.size >= 1 }

// Meals can't cost the colony a chain, so `end` blames the roofs for any that it would lose.
claim every recipe: Recipe { recipe.inputs.all(input => input.material != :food) }

// Crude tools make only slightly better ones.
claim every recipe: Recipe {
  if recipe.product is :tool(model) {
    every need in recipe.needs { model.quality <= need.quality + 1 }
  }
}

// Just these four jobs melt anything, and each melts the iron tool that it's named for.
claim every recipe: Recipe {
  match recipe {
    :melt_axe => recipe.melts == :iron_axe
    :melt_spade => recipe.melts == :iron_spade
    :melt_hammer => recipe.melts == :iron_hammer
    :melt_saw => recipe.melts == :iron_saw
    else => recipe.melts is none
  }
}

// This is what the player types to order the job.
pub fn Recipe.title(self) -> Text { @name.replace("_", " ") }

pub fn Recipe.item(self) -> Item {
  match @product {
    :goods(_, material) => :material(material)
    :tool(model) => :tool(model)
  }
}

pub fn Recipe.gives(self, material: Material) -> Bool { @item() == :material(material) }

pub fn Recipe.is_melting(self) -> Bool { @melts is not none }

// Whether this makes a tool that's good enough for the need.
pub fn Recipe.equips(self, need: Need) -> Bool {
  @product is :tool(model) and model.kind == need.kind and model.quality >= need.quality
}
