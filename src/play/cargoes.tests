// The lines that several tests begin their games with.
import ../game { Session, played }

pub const four_tools = "pack axe, pack spade, pack hammer, pack saw"
pub const two_saws = "pack axe, pack spade, pack hammer, pack 2 saws"
pub const stocked_landing = "{two_saws}, pack 6 food, pack 2 planks, land"
pub const six_settlers = "pack axe, pack spade, pack hammer, pack saw, pack 2 settlers, pack 6 food"

// With no saw, the planks in the cargo are all that there are.
pub fn sawless_landing(cargo: Str) -> Text { "pack axe, pack spade, pack hammer, {cargo}, land" }

// It's the second winter, nobody is free, and the makings of a forge are in store.
pub fn nearly_won() -> Session {
  played(1, [
    "{two_saws}, pack settler, pack 4 food, land",
    "fell, quarry 2, stone hammer, stone axe, end",
    "wooden spade, cut reeds 4, end",
    "saw planks 2, reed bellows, plough, saw bricks, end",
    "chop, saw planks 2, quarry, saw bricks, end",
    "furnace, plough 2, cut peat 2, sluice sand, end",
    "till 2, quarry 2, fell, smelt iron, end",
    "plough, saw bricks 2, wooden spade, sluice sand, cut peat, end",
    "saw planks 3, smelt iron, reed bellows, cut peat",
  ])
}
