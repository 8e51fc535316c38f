// The things that a colony can find, store and work with.

// What a planet may offer. Every planet also has trees, stone and soil.
pub table Resource | description: Str {
  clay_banks       | "banks of red clay"
  soapstone        | "soapstone cliffs, soft enough to saw"
  hardwood         | "hardwood groves, good for charcoal"
  peat_moor        | "a peat moor"
  coal_seam        | "a deep seam of coal"
  herds            | "herds of shaggy grazers"
  reed_beds        | "reed beds along the shore"
  waterfall        | "a waterfall that could drive a blast of air"
  native_copper    | "nuggets of bare copper in the scree"
  malachite        | "green veins of malachite"
  bog_iron         | "rust-red bogs"
  hematite         | "hematite under the hills"
  black_sand       | "beaches of black iron sand"
}

pub type Material =
  | food
  | timber
  | stone
  | planks
  | clay
  | bricks
  | fuel
  | hides
  | reeds
  | bellows
  | malachite
  | copper
  | ore
  | iron

pub type Kind = axe | spade | hammer | saw | hearth

pub type Quality = Int where 1 <= it <= 3

// A number of points of wear: what a job takes from a tool, or what a tool has left.
pub type Wear = Int where 1 <= it <= 99

// The tools that can exist. `life` is the wear that a new one can take.
pub table Model | kind: Kind | quality: Quality | life: Wear {
  stone_axe     | :axe       | 1                | 6
  wooden_spade  | :spade     | 1                | 6
  stone_hammer  | :hammer    | 1                | 6
  kiln          | :hearth    | 1                | 8
  copper_axe    | :axe       | 2                | 14
  copper_spade  | :spade     | 2                | 14
  copper_hammer | :hammer    | 2                | 14
  copper_saw    | :saw       | 2                | 10
  furnace       | :hearth    | 2                | 12
  iron_axe      | :axe       | 3                | 30
  iron_spade    | :spade     | 3                | 30
  iron_hammer   | :hammer    | 3                | 30
  iron_saw      | :saw       | 3                | 30
  forge         | :hearth    | 3                | 30
}

// The colony has won when it can replace all of these.
pub const essentials: List<Model> = [:iron_axe, :iron_spade, :iron_hammer, :iron_saw, :forge]

// The essentials are the best tool of each kind.
claim every model: Model { essentials.has(model) == (model.quality == 3) }

// When several essentials are at stake at once, a warning or a defeat names the first of these. The
// forge leads because the iron tools are all made at one.
pub const forge_first: List<Model> = [:forge, :iron_saw, :iron_hammer, :iron_spade, :iron_axe]

claim every model: Model { forge_first.has(model) == essentials.has(model) }

pub fn Model.title(self) -> Text { @name.replace("_", " ") }

// Anything that a recipe can make.
pub type Item = material(Material) | tool(Model)

pub const items: List<Item> =
  Material.all.map(material => Item.material(material)) + Model.all.map(model => Item.tool(model))

pub const essential_items: List<Item> = essentials.map(model => Item.tool(model))

pub fn Item.title(self) -> Text {
  match self {
    :material(material) => material.name
    :tool(model) => model.title()
  }
}
