// What `schedule` shows, and when it shows nothing.
import random
import ../colony { Colony, Season }
import ../game { played, reply, settled }
import ../goods { essentials, items }
import ../hold { Hold }
import ../reader { printed_jobs }
import ../recipes { Recipe }
import ../samples { colony_in, every_planet, hilly, lean_stock, stock_of }
import ../schedule { Order }
import ./audit { has_to_melt }
import ./cargoes { four_tools, nearly_won, six_settlers, stocked_landing, two_saws }
import ./phrases { idle_winter, no_schedule, none_found, skipped }
import ./schedule_audit { audit_schedule, typed_plan }

test "in orbit, a schedule lays out plan's chain for the colony that would land" {
  expect reply(["{two_saws}, pack 6 food", "schedule bellows"]) == """
    bellows: 6 jobs in 2 seasons.
    Year 1, spring: chop, saw planks x2, cut reeds, end
    Year 1, summer: cut reeds, reed bellows, end
    [In orbit: 2 crates free]

    """
  var game = played(3, [six_settlers])
  expect game.reply("schedule furnace") == """
    furnace: 10 jobs in 2 seasons.
    Year 1, spring: chop, saw planks, hunt x2, hide bellows, quarry, end
    Year 1, summer: saw bricks, quarry, saw bricks, furnace, end
    [In orbit: 0 crates free]

    """
}

test "a schedule starts with the workers who are free now" {
  expect reply([stocked_landing, "schedule bricks"])
    .starts_with("bricks: 2 jobs in 1 season.\nYear 1, spring: quarry, saw bricks, end\n[")
  expect reply([stocked_landing, "chop 3", "schedule bricks"]) == """
    bricks: 2 jobs in 2 seasons.
    Year 1, spring: quarry, end
    Year 1, summer: saw bricks, end
    [Year 1, spring: 1 worker free]

    """
}

test "a schedule waits for spring to farm" {
  expect reply([stocked_landing, "end, end, end", "schedule food"]) == """
    food: 1 job in 2 seasons.
    Year 1, winter: end
    Year 2, spring: till, end
    {idle_winter}

    """
}

test "a long row wraps between its orders" {
  var game = settled(Colony(played(1, [six_settlers]).colony().stock, 12))
  expect game.reply("schedule furnace") == """
    furnace: 11 jobs in 1 season.
    Year 1, spring: chop, saw planks x2, cut reeds x2, reed bellows, quarry,
      saw bricks, quarry, saw bricks, furnace, end
    [Year 1, spring: 12 workers free]

    """
}

test "a chain that wins on its way is cut short, and headed victory" {
  var game = nearly_won()
  expect game.reply("schedule saw") == """
    victory: 4 jobs in 2 seasons.
    Year 2, winter: end
    Year 3, spring: mine malachite, smelt copper, copper hammer, forge
    [Year 2, winter: 0 workers free]

    """
}

test "asking for a schedule neither sets nor clears a warning" {
  (setup, order) = each(
    ("suggest, land", "end"),
    ("pack axe, pack spade, pack hammer, pack 9 food, pack 3 planks", "land"),
  )
  asking = "schedule {each("timber", "victory", "hides", "moon")}"
  expect reply([setup, order]).contains("again")
  expect reply([setup, asking, order]) == reply([setup, order])
  expect reply([setup, order, asking, order]) == reply([setup, order, order])
}

test "a schedule can show how to avoid what end warned of, and the next end still goes through" {
  var game = played(1, ["{two_saws}, pack 6 food, land", "end, end, end", "chop, saw planks"])
  expect game.reply("end").starts_with("Settlers would die: 1 of cold.")
  expect game.reply("schedule planks") == """
    planks: 1 job in 1 season.
    Year 1, winter: saw planks, end
    [Year 1, winter: 2 workers free]

    """
  expect game.reply("end").contains("The roofs take 3 planks.\nThe kingdom buries its dead: 1 of")
}

test "help explains schedule and follow" {
  expect reply(["help"]).contains(each("\nschedule forge ", "\nschedule victory ", "\nfollow,"))
}

test "a schedule needs a goal" {
  expect reply([each("schedule", "schedule moon")])
    .starts_with("Name a tool, a material or victory, as in 'schedule forge'.\n[")
}

test "a schedule for a lost item gives plan's reply, and stops the line" {
  expect reply([stocked_landing, "schedule hides, chop"]) == """
    hides: LOST: no chain can ever make it.
      Why: this planet has no source of it.
    {skipped}
    [Year 1, spring: 4 workers free]

    """
}

test "there's no safe schedule once an essential is lost" {
  expect reply(["pack axe, pack 9 food", "schedule {each("timber", "victory")}"])
    .starts_with("{none_found}\n[")
}

test "there's no safe schedule in a winter without food, and end's warning still stands" {
  var game = played(1, ["{two_saws}, pack 3 food, pack 2 planks, land", "end, end, end", "end"])
  expect game.reply("schedule timber") == "{none_found}\n{idle_winter}\n"
  expect game.reply("schedule victory, follow") == "{none_found}\n{skipped}\n{idle_winter}\n"
  expect game.reply("end").contains("The kingdom buries its dead: 2 of hunger.")
}

test "she shows no schedule that would break an axe that has to be melted" {
  var game = played(5, [
    "{four_tools}, pack hammer, pack 4 bricks, pack 2 fuel, land",
    "quarry 2, plough 2, end, plough 4, end, plough",
    "fell 3, end, fell, chop, saw planks 2, end",
  ])
  expect game.reply("schedule timber, follow")
    == "{none_found}\n{skipped}\n[Year 2, spring: 5 workers free]\n"
  expect game.reply("follow").starts_with(no_schedule)
  expect game.reply("schedule copper") == game.reply("plan copper")

  // Once the melting is done, she can show the way again.
  for line in [
    "stone axe 2, cut reeds 3, end, cut reeds, saw planks 4, end",
    "reed bellows 2, furnace, melt axe, melt hammer, end",
    "forge",
  ] {
    _ = game.reply(line)
  }

  expect game.reply("melt saw, iron spade, schedule victory, follow 3").contains("VICTORY")
}

test "a colony that has to melt gets no schedule for anything" {
  set_time_limit(240s)
  stocks = List.filled_by(300, seed => stock_of(hilly, lean_stock(seed).tools, [(40, :food)]))
  desperate = stocks.filter(stock => has_to_melt(stock))
  expect desperate.count(stock => Colony(stock, 3).fate() is none) >= 3
  for stock in desperate {
    for asked in items.map(item => item.title()) + ["victory"] {
      expect audit_schedule(settled(Colony(stock, 3)), asked) is none
    }
  }
}

test "a schedule that makes its item in autumn sees the winter out" {
  expect reply([stocked_landing, "chop, saw planks 2, end", "schedule furnace"]) == """
    furnace: 8 jobs in 3 seasons.
    Year 1, summer: cut reeds x2, reed bellows, quarry, end
    Year 1, autumn: saw bricks, quarry, saw bricks, furnace, end
    Year 1, winter: end
    [Year 1, summer: 4 workers free]

    """
}

test "a schedule for the forge doesn't leave an autumn that's too late to farm" {
  var game =
    played(7, ["suggest, land", "schedule fuel, follow 9", "schedule stone hammer, follow 9"])
  expect not game.reply("schedule forge, follow 9").starts_with(none_found)

  // In autumn, a schedule for food would see the winter out.
  expect game.is_over()
    or game.colony().season() != :autumn
    or audit_schedule(game, "food") is not none
}

test "when her first choice would leave a famine, she always shows the same other one" {
  var game = played(7, ["suggest, land"])
  expect game.reply("schedule fuel, follow 9").starts_with("""
    fuel: 7 jobs in 2 seasons.
    Year 1, spring: quarry x2, kiln, fell, plough, end
    Year 1, summer: burn charcoal, plough, end
    """)
  expect game.reply("schedule stone hammer, follow 9").starts_with("""
    stone hammer: 4 jobs in 2 seasons.
    Year 1, autumn: stone hammer, plough, end
    Year 1, winter: saw planks x2, end
    """)
  expect game.reply("schedule forge") == """
    forge: 37 jobs in 6 seasons.
    Year 2, spring: fell, saw planks x2, water bellows, quarry, plough, end
    Year 2, summer: saw bricks, wooden spade, quarry, saw bricks, furnace, plough,
      end
    Year 2, autumn: sluice sand, smelt iron, saw planks, till x3, end
    Year 2, winter: sluice sand, smelt iron, saw planks, fell, saw planks, end
    Year 3, spring: saw planks x2, water bellows, stone axe, wooden spade, till x2,
      end
    Year 3, summer: quarry, saw bricks, quarry, saw bricks, forge, till x2, end
    [Year 2, spring: 6 workers free]

    """
}

test "a summer's schedule leaves a way through the winter, and is plan's chain if that's easy" {
  set_time_limit(240s)
  var shown = 0, withheld = 0
  for seed in 0..12 {
    var stock = lean_stock(seed, essentials[..4])
    stock.add(12, :food)
    var game = settled(colony_in(:summer, stock, 6))
    planned = typed_plan(game, :material(:timber))
    if audit_schedule(game, "timber") is none { withheld += 1 } else { shown += 1 }

    _ = game.reply("schedule timber, follow")
    expect planned is not some(typed) or game.has_phase_of(typed)
  }

  expect shown > 0 and withheld > 0
}

test "the hardest planet has safe schedules for the forge and for victory" {
  expect audit_schedule(played(603, ["suggest, land"]), each("forge", "victory")) is not none
}

// Effort decides which of the safe schedules is shown, so a change to its costs can change these.
test "the hardest planet always gets the same schedules" {
  var game = played(603, ["suggest, land"])
  expect game.reply("schedule timber") == """
    timber: 1 job in 1 season.
    Year 1, spring: chop, end
    [Year 1, spring: 6 workers free]

    """
  expect game.reply("schedule forge") == """
    forge: 52 jobs in 8 seasons.
    Year 1, spring: plough, fell, saw planks x2, water bellows, wooden spade, end
    Year 1, summer: quarry x2, kiln, cut peat, dig clay, fire bricks, end
    Year 1, autumn: dig clay, fire bricks, furnace, cut peat, plough x2, end
    Year 1, winter: wooden spade, rake bog x2, saw planks, fell, saw planks, end
    Year 2, spring: smelt iron, cut peat, rake bog x2, smelt iron, saw planks,
      plough, end
    Year 2, summer: saw planks, water bellows, cut peat, wooden spade, dig clay,
      fire bricks, plough, end
    Year 2, autumn: fire bricks, forge, cut peat, rake bog x2, plough, till, end
    Year 2, winter: smelt iron, cut peat, iron saw, saw planks, fell, saw planks x2,
      end
    [Year 1, spring: 6 workers free]

    """
  expect game.reply("schedule victory") == """
    victory: 45 jobs in 7 seasons.
    Year 1, spring: fell, saw planks x2, water bellows, quarry x2, end
    Year 1, summer: kiln, cut peat, dig clay, fire bricks, dig clay, plough, end
    Year 1, autumn: fire bricks, furnace, cut peat, rake bog, plough x2, end
    Year 1, winter: wooden spade, rake bog, smelt iron, cut peat, saw planks x2, end
    Year 2, spring: rake bog x2, smelt iron, fell, saw planks x2, plough, end
    Year 2, summer: water bellows, cut peat, dig clay, fire bricks x2, wooden spade,
      till, end
    Year 2, autumn: forge, cut peat, rake bog x2, smelt iron, cut peat, iron hammer
    [Year 1, spring: 6 workers free]

    """
}

test "with the suggested cargo, every planet has both schedules, in 20 seasons at most" {
  set_time_limit(600s)
  asked = each("forge", "victory")
  for planet in every_planet() {
    heading = audit_schedule(settled(Hold.suggested(planet).land()), asked) else panic("{planet}")
    expect heading.words().get(4)?.to_int() is some(seasons) and seasons <= 20
  }
}

// Asks a struggling colony for a schedule, partway through a season. Returns what kind it got.
fn audit_lean_schedule(seed: u64) -> Text {
  var rng = random.new(seed)
  var stock = lean_stock(rng.below(1_000_000), essentials[..rng.below(5)])
  stock.add(rng.below(80), :food)
  var game = settled(colony_in(Season.all[rng.below(4)], stock, 1 + rng.below(8)))
  for _ in 0..4 {
    _ = game.reply(Recipe.all[rng.below(Recipe.all.size)].title())
    if game.is_over() { return "over" }
  }

  item = items[rng.below(items.size)]
  heading = audit_schedule(game, item.title())
  kind = match heading {
    some(line) => if line.starts_with("victory") { "victory" } else { "item" }
    none => "none"
  }

  planned = typed_plan(game, item) else return kind
  _ = game.reply("schedule {item.title()}")
  schedule = game.schedule() else panic("plan's chain is safe")
  jobs = schedule.orders.filter(order => order != :end)
  chain = printed_jobs(game.reply("plan {item.title()}")).map(job => Order.job(job))
  expect jobs == chain[..jobs.size]
  _ = game.reply("follow 999")
  expect game.has_phase_of(planned)
  "{kind} by plan"
}

test "a mid-game schedule keeps the rules, and is plan's chain whenever that does" (seed: u64) {
  set_time_limit(240s)
  _ = audit_lean_schedule(seed)
}

test "the audited colonies come to each kind of schedule" {
  set_time_limit(240s)
  kinds = List.filled_by(100, seed => audit_lean_schedule(u64(seed)))
  expected = ["none", "item", "victory", "item by plan", "victory by plan"]
  expect expected.filter(kind => not kinds.has(kind)) == []
}
