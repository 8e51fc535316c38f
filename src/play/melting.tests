// Melting as a job, and as a colony's way to win.
import ../colony { Colony }
import ../game { Session, played, reply, settled }
import ../reader { printed_jobs, unwrapped }
import ../samples { gentle, hilly, made, shipped, stock_of, worn }
import ./phrases { melting_warning, no_schedule, none_found, skipped }

// On planet 6, this cargo has the makings of a furnace, and 4 fuel.
fn melters(line: Str) -> Session {
  cargo = "pack 2 bricks, pack 3 planks, pack 2 food, pack 2 fuel"
  played(6, ["pack 2 axes, pack spade, pack hammer, pack saw, {cargo}, land", line])
}

const first_melt = "Made 1 iron. The furnace has 11 left. The ship's axe is melted down."

test "melting takes a worker, the more worn axe, 1 fuel and 1 wear, and gives 1 iron" {
  var game = melters("water bellows, furnace, chop")
  expect game.reply("melt axe, look, melt axe") == """
    {first_melt}

    == Year 1, spring: 4 settlers ==
      ship's axe     ***  10 ##########
      ship's spade   ***  16 ################
      ship's hammer  ***  10 ##########
      ship's saw     ***   8 ########
      furnace        **   11 ###########
    Stores: 16 food, 2 timber, 3 fuel, 1 iron
    Due at season's end: 8 food.
    Nobody is free. Type 'end' to end the season.
    [Year 1, spring: 0 workers free]

    """
}

test "melting can be undone" {
  var game = melters("water bellows, furnace")
  before = game.reply("look")
  expect game.reply("melt axe, undo, look") == "{first_melt}\nThe last job is taken back.\n{before}"
}

test "melting runs in winter" {
  var game = melters("water bellows, furnace, plough 2, end, end, end")
  expect game.reply("melt axe") == "{first_melt}\n[Year 1, winter: 3 workers free]\n"
}

test "melting takes a count, and leaves a stone axe alone" {
  var game = melters("water bellows, furnace, quarry, stone axe, end")
  expect game.reply("melt axe 3, look") == """
    {first_melt}
    Made 1 iron. The furnace has 10 left. The ship's axe is melted down.
    'melt axe' needs an iron axe.
    {skipped}
    [Year 1, summer: 2 workers free]

    """
  expect game.reply("look").contains("settlers ==\n  stone axe      *     6 ######\n  ship's spade")
}

test "a refused melting lists just what's missing, and costs nothing" {
  no_hearth = "one hearth** with 1 wear left"
  axeless = played(6, ["pack spade, pack hammer, pack saw, pack 2 food, land", "quarry, stone axe"])
  (before, order, missing) = each(
    (axeless, "melt axe", "an iron axe, 1 fuel (you have 0) and "),
    (axeless, "melt saw", "1 fuel (you have 0) and "),
    (melters("quarry 2, kiln"), "melt axe", ""),
  )
  var game = copy before
  expect unwrapped(game.reply(order)).starts_with("'{order}' needs {missing}{no_hearth}. [")
  expect game.is_same_as(before)
}

test "nothing is melted in orbit" {
  expect reply(["melt axe"]).starts_with("You have to 'land' first.\n[")
}

test "a hearth finishes the melting that breaks it" {
  stock = stock_of(gentle, [made(:iron_saw), worn(:forge, 1)], [(1, :fuel)])
  var game = settled(Colony(stock, 1))
  expect game.reply("melt saw")
    .starts_with("Made 1 iron. The forge BREAKS! The iron saw is melted down.\n")
}

test "melting drops a schedule, unless it's refused" {
  (earlier, is_dropped) = each(("water bellows, furnace", true), ("water bellows", false))
  var game = melters("{earlier}, schedule timber, melt axe")
  expect game.reply("follow").starts_with(no_schedule) == is_dropped
}

test "recipes and jobs list melting just after the place of smelt iron" {
  rows = ["axe", "spade", "hammer", "saw"]
    .map(kind => "melt {kind} 1 iron iron {kind}, 1 fuel hearth** 1")
    .join(" ")
  var game = melters("quarry 2, kiln")
  expect unwrapped(game.reply("recipes")).contains("2 fuel hearth** 2 hammer** 1 {rows} stone axe")
  expect not game.reply("jobs").contains("melt")
  _ = game.reply("water bellows, end, furnace")
  expect unwrapped(game.reply("jobs")).contains("rake bog 1 ore spade* 1 {rows} stone axe")
}

test "a ship's spade with 1 wear left becomes an axe of my own, which can be melted too" {
  var game = played(603, [
    "suggest, land",
    "fell, saw planks x2, water bellows, quarry x2, end",
    "kiln, cut peat, dig clay, fire bricks, dig clay, plough, end",
    "fire bricks, furnace, cut peat, rake bog, plough x2, end",
    "wooden spade, rake bog, smelt iron, cut peat, saw planks x2, end",
    "rake bog x2, smelt iron, fell, saw planks x2, plough, end",
    "water bellows, cut peat, dig clay, fire bricks x2, wooden spade, till, end",
  ])
  expect game.reply("forge, melt spade").contains("\n'melt spade' needs 1 fuel (you have 0).\n")
  expect game.reply("cut peat 2, melt spade, iron axe, melt axe x2").ends_with("""
    Made 1 iron. The furnace has 7 left. The ship's spade is melted down.
    Made a new iron axe. The forge has 29 left. The ship's hammer has 1 left.
    Made 1 iron. The furnace has 6 left. The ship's axe is melted down.
    Made 1 iron. The furnace has 5 left. The iron axe is melted down.
    [Year 2, autumn: 0 workers free]

    """)
}

// The next job will break the only spade that could mine ore.
fn last_spade() -> Session {
  tools = [
    shipped(:iron_spade, 1),
    shipped(:iron_axe, 1),
    made(:iron_axe),
    made(:iron_hammer),
    made(:iron_saw),
    made(:forge),
  ]
  settled(Colony(stock_of(hilly, tools, [(20, :food)]), 3))
}

test "a colony that melting could save isn't told of a loss, and can win with a ship's iron" {
  var game = last_spade()
  expect game.reply("cut peat")
    .starts_with("Made 2 fuel. The ship's spade BREAKS!\n{melting_warning("forge")}\n[")
  expect game.reply("end").starts_with("The settlers")
  expect game.reply("plan spade").starts_with("iron spade: IN DOUBT")
  expect game.reply("schedule spade").starts_with(none_found)

  won = game.reply("melt axe, iron spade")
  expect won.contains("The ship's axe is melted down.") and won.contains("VICTORY in season 2")
  expect printed_jobs(won).has(:smelt_iron) and not printed_jobs(won).any(job => job.is_melting())
}

test "melting a tool that can't be spared warns, stops its line, and can be undone" {
  var game = last_spade()
  _ = game.reply("cut peat")
  expect game.reply("melt hammer, end").contains(
    "is melted down.\nNow no new forge can ever be made! You can still 'undo'.\n{skipped}\n"
  )
  line = each("end", "undo, end")
  expect game.reply(line).contains("DEFEAT") == (line == "end")
}
