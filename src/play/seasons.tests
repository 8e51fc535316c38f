// A season's work: jobs, `undo`, `end`, and what the player is shown of them.
import random
import ../colony { Colony }
import ../game { reply, settled }
import ../goods { Material }
import ../hold { Hold }
import ../planet { Planet }
import ../reader { unwrapped }
import ../recipes { Recipe }
import ../samples { gentle, lean_stock, shipped, stock_of, worn }
import ./audit { Audit }

test "a job reports its wear, and a refusal says what's missing" {
  expect reply(["suggest, land", "chop, saw planks 3"]) == """
    Made 2 timber. The ship's axe has 9 left.
    Made 3 planks. The ship's saw has 7 left.
    Made 3 planks. The ship's saw has 6 left.
    'saw planks' needs 1 timber (you have 0).
    [Year 1, spring: 3 workers free]

    """
}

test "each kind of refusal gives its own reason" {
  (earlier, order, reason) = each(
    ("suggest", "chop", "You have to 'land' first."),
    ("suggest, land", "dig clay", "'dig clay' needs a planet with clay banks."),
    ("suggest, land, chop 6", "chop", "Nobody is free."),
    ("suggest, land, plough 4, end, end, end", "till", "Nothing grows in winter."),
    (
      "suggest, land, cut peat",
      "iron axe",
      "'iron axe' needs 1 iron (you have 0) and one hearth*** with 1 wear left.",
    ),
  )
  expect reply([earlier, order]).starts_with(reason)
}

test "the recipes are this planet's" {
  expect reply(["recipes"]).contains("cut peat") and not reply(["recipes"]).contains("mine coal")
}

test "jobs offers nothing once everyone is busy" {
  expect reply(["suggest, land, chop 6", "jobs"])
    == "Nobody is free. Type 'end' to end the season.\n[Year 1, spring: 0 workers free]\n"
}

test "jobs lists just the orders that would be carried out, in every season and as workers get busy" {
  set_time_limit(120s)
  for seed in 0..60 {
    var stock = lean_stock(seed)
    stock.add(6, :food)
    var colony = Colony(stock, 1)
    for _ in 0..seed % 4 { _ = colony.end_season() }

    var game = settled(colony)
    while not game.is_over() {
      text = game.reply("jobs")
      rows = text.cut_text("\n\n").0.cut_text("\n[Year").0.lines()
      offered = rows[1..].map(row => copy row.cut_text("  ").0)
      expect offered == Recipe.all.map(recipe => recipe.title()).filter(order => {
        var trial = copy game
        trial.reply(order).starts_with("Made ")
      })

      _ = game.reply(offered.first() else break)
    }
  }
}

test "undo gives back the worker, the materials and the wear, but only within a season" {
  expect reply(["suggest, land", "chop, saw planks, undo, undo", "look"])
    == reply(["suggest, land", "look"])
  expect reply(["suggest, land", "plough, end", "undo"]).starts_with("No job has been done")
}

test "a season's end shows the tools, the stores and what's due" {
  expect reply(["pack axe, pack saw, pack 3 food, land", "chop, wooden spade, end", "end"])
    .starts_with("""
      The settlers eat 8 food.

      == Year 1, autumn: 4 settlers ==
        ship's axe    ***   8 ########
        wooden spade  *     6 ######
        ship's saw    ***   8 ########
      Stores: 8 food, 1 timber
      Due at season's end: 8 food. Winter will take 8 more, and 4 planks.
      """)
}

test "tools that are alike share a row" {
  expect reply(["suggest, land"]).contains("  ship's saw x2  ***   8 ########\n")
}

test "the ship's tool is listed before one of the colony's own that's just as worn" {
  var game = settled(Colony(stock_of(gentle, [worn(:iron_axe, 2), shipped(:iron_axe, 2)]), 1))
  expect unwrapped(game.reply("look")).contains("ship's axe *** 2 ## iron axe *** 2 ##")
}

fn audit_random_game(seed: u64) -> Text {
  var rng = random.new(seed), stock = Hold.suggested(Planet.from_seed(seed)).land().stock
  for material in Material.all { stock.add(rng.below(8), material) }

  // A colony with those stores reaches the later jobs, but it takes a lean one to get stranded.
  if seed % 4 == 0 { stock = lean_stock(Int(seed)).without_ship_tools() }
  stock.add(rng.below(60), :food)

  settlers = 1 + rng.below(6)
  var audit = Audit(Colony(stock, settlers))
  for _ in 0..120 {
    match rng.below(10) {
      0 => audit.undo()
      1 | 2 => audit.end()
      else => audit.work(Recipe.all[rng.below(Recipe.all.size)], 1 + rng.below(2))
    }

    if audit.game.is_over() { break }
    expect audit.transcript.ends_with(audit.ledger.prompt())
    if rng.below(5) == 0 {
      expect audit.reply("look").starts_with(audit.ledger.status())
    }
  }

  audit.transcript
}

test "what the player reads of jobs, undo and seasons agrees with a plain model" {
  set_time_limit(240s)
  transcripts = List.filled_by(100, seed => audit_random_game(u64(seed)))
  events = [
    "BREAKS!",
    "melted down",
    "taken back",
    "hunger and",
    "comes of age",
    "Nothing grows",
    "is lost",
    "Nobody is left",
    "Year 3",
    "can ever be made! You can still 'undo'",
  ]
  expect events.filter(event => not transcripts.any(text => text.contains(event))) == []
}
