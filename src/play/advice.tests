// What `advise` and `plan` say in the course of a game.
import ../colony { Season }
import ../game { played, reply, settled }
import ../goods { items }
import ../reader { printed_jobs }
import ../recipes { Recipe }
import ../samples { colony_in, lean_stock }
import ./cargoes { four_tools, sawless_landing }
import ./phrases { none_found }

test "the adviser judges the hold in orbit, and the colony as it is after each job" {
  expect reply(["pack axe", "plan planks"]).starts_with("planks: LOST")
  expect reply(["pack axe, pack saw", "plan planks"]).contains("in 2 jobs")
  expect reply(["suggest, land, chop", "plan planks"]).contains("in 1 job ")
  expect reply(["pack axe, pack saw, land, chop", "advise"]).contains("If the ship's axe (9 left)")
}

test "crude tools are replaceable after one season, while the essentials are only within reach" {
  var game = played(1, ["suggest, land", "plough, fell, quarry 2", "stone hammer, stone axe"])
  expect game.reply("advise") == """
    The adviser unrolls her ledger.
      iron axe     within reach, in 29 jobs with the ship's tools
      iron spade   within reach, in 29 jobs with the ship's tools
      iron hammer  within reach, in 29 jobs with the ship's tools
      iron saw     within reach, in 29 jobs with the ship's tools
      forge        within reach, in 25 jobs with the ship's tools
    A tool is replaceable once you have one, and can make another without the ship's
    tools. To see a chain, ask for it, as in 'plan forge'.

    Nothing is one breakage from being lost.
    [Year 1, spring: 0 workers free]

    """
  expect game.reply("plan stone axe")
    .starts_with("stone axe: replaceable, in 1 job.\n  stone axe\n[")
}

test "after a doubtful landing, she calls nothing lost, and has no chain or schedule" {
  var game = played(9, [sawless_landing("pack hammer, pack 4 food, pack 3 planks"), "land"])
  expect game.reply("advise") == """
    The adviser unrolls her ledger.
      iron axe     IN DOUBT: she finds no chain that your supplies would last for
      iron spade   IN DOUBT: she finds no chain that your supplies would last for
      iron hammer  IN DOUBT: she finds no chain that your supplies would last for
      iron saw     IN DOUBT: she finds no chain that your supplies would last for
      forge        IN DOUBT: she finds no chain that your supplies would last for
    A tool is replaceable once you have one, and can make another without the ship's
    tools. To see a chain, ask for it, as in 'plan forge'.

    Nothing is one breakage from being lost.
    [Year 1, spring: 4 workers free]

    """
  expect game.reply("plan forge") == """
    forge: IN DOUBT: she finds no chain that your supplies would last for.
    [Year 1, spring: 4 workers free]

    """
  expect game.reply("schedule victory").starts_with("{none_found}\n[")
}

test "the adviser finds a chain that needs a stone hammer partway through" {
  var game = played(31260, [])
  _ = game.reply("pack axe, pack hammer, pack saw, pack fuel, pack 16 food, land")
  _ = game.reply("chop, saw planks, hunt 2, end")
  _ = game.reply("hide bellows, wooden spade, quarry, saw bricks, end")
  _ = game.reply("quarry, saw bricks, furnace, mine malachite, end")
  _ = game.reply("chop, saw planks 2, smelt copper, end")
  expect game.reply("plan saw").starts_with("iron saw: within reach")
}

const wait_for_spring = "Nothing grows in winter, so this has to wait for spring.\n"

test "a plan to farm in winter says that it has to wait" {
  chain = """
    food: within reach, in 1 job with the ship's tools.
      till
    Wear on the ship's tools, before meals and roofs: spade 1 of 16.

    """
  var game = played(11, ["suggest, land", "end, end"])
  expect game.reply("plan food") == "{chain}[Year 1, autumn: 6 workers free]\n"
  _ = game.reply("end")
  expect game.reply("plan food") == "{chain}{wait_for_spring}[Year 1, winter: 6 workers free]\n"
  expect game.reply("plan timber").ends_with("axe 1 of 10.\n[Year 1, winter: 6 workers free]\n")
}

test "a plan says to wait just when one of its jobs would be refused, with workers to spare" {
  set_time_limit(120s)
  for seed in 0..60 {
    colony = colony_in(Season.all[seed % 4], lean_stock(seed), 1000)
    for item in items {
      var game = settled(colony), trial = copy colony
      text = game.reply("plan {item.title()}")
      jobs = if text.contains("LOST") { List<Recipe>() } else { printed_jobs(text) }
      for job in jobs {
        _ = trial.work(job) catch _ { break }
      }

      expect text.contains("{wait_for_spring}[Year") == (trial.busy < jobs.size)
    }
  }
}

test "advise says why a breakage would leave melting as the only hope" {
  var game = played(8, ["suggest, land"])
  expect game.reply("advise").ends_with("""
    If the ship's spade (16 left) broke now,
      she would know no way to make: ore, iron, iron axe, iron spade, iron hammer,
      iron saw, forge
      Why: 'mine hematite' needs spade**; 'iron spade' needs hearth***; 'forge'
      needs 2 iron; 'smelt iron' needs 2 ore.
    [Year 1, spring: 5 workers free]

    """)
}

test "a reason names the wear that my hammer lacks, unless that hammer is supposed broken" {
  var game = played(5, [
    "{four_tools}, pack 8 food, land",
    "mine hematite 4, end, mine hematite 4",
    "end, mine hematite 4",
    "mine hematite, end, mine hematite",
  ])
  why = "\n  Why: 'forge' needs hammer** with 2 wear left; 'copper hammer' needs 2 copper.\n"
  expect game.reply("plan forge").contains(why)

  advice = game.reply("advise")
  expect advice.contains("Why: 'mine hematite' needs hammer**; 'copper hammer' needs 2 copper.")
  expect advice.contains(
    "Why: 'saw planks' needs saw**; 'copper saw' needs hammer** with 2 wear left;"
  )

  _ = game.reply("end")
  expect game.reply("end").contains("The forge is lost.{why}")
}
