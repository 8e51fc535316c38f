import random
import ./colony { Season }
import ./goods { Item, Material, items }
import ./play/audit { Audit }
import ./play/cargoes { four_tools }
import ./play/phrases { melting_warning, no_schedule, none_found, skipped }
import ./reader { printed_jobs, unwrapped }
import ./samples {
  colony_in, every_planet, gentle, harsh, hilly, lean_stock, made, shipped, stock_of, worn,
}
import ./steward

// A game, as the tests play it. Those in other files can't see inside a Game, or add methods to it.
pub type Session { game: Game }

// A game on the seed's planet, after these lines.
pub fn played(seed: u64, lines: [Str]) -> Session {
  var page = Page()
  var game = Game.start(edit page, seed)
  for line in lines { game.answer(edit page, line) }
  Session { game }
}

pub fn in_orbit(planet: Planet) -> Session {
  Session { game: Game { phase: :packing(Hold(planet)) } }
}

pub fn settled(colony: Colony) -> Session {
  Session { game: Game { phase: :settling(Turn { colony }) } }
}

// Plays these lines on planet 1, and returns the reply to the last.
pub fn reply(lines: [Str]) -> Text {
  var game = played(1, lines[..lines.size - 1])
  game.reply(lines[lines.size - 1])
}

pub fn Session.reply(edit self, line: Str) -> Text {
  var page = Page()
  @game.answer(edit page, line)
  page.text
}

pub fn Session.is_over(self) -> Bool { @game.is_over() }

pub fn Session.colony(self) -> Colony { @game.colony() }

pub fn Session.schedule(self) -> Schedule? { @game.schedule }

pub fn Session.rows_followed(self) -> Size { @game.rows_followed }

pub fn Session.is_same_as(self, other: Session) -> Bool { @game == other.game }

// Compares the hold, or else the colony, the jobs that can be undone and any warning from `end`.
pub fn Session.has_phase_of(self, other: Session) -> Bool { @game.phase == other.game.phase }

test "cargo can be packed and unpacked" {
  expect reply(["pack 2 saws, pack food 3", "unpack saw"])
    == "Aboard: saw x1, food x3.\n[In orbit: 21 crates free]\n"
}

test "an order that doesn't fit packs nothing, and stops its line" {
  expect reply(["pack 6 saws, land"]) == """
    That won't fit in the hold.
    The rest of that line was skipped.
    [In orbit: 30 crates free]

    """
}

test "the hold can be filled to its last crate, and unpacking is all or none" {
  expect reply(["pack 5 saws"]) == "Aboard: saw x5.\n[In orbit: 0 crates free]\n"
  expect reply(["pack 2 saws", "unpack 3 saws"])
    == "There isn't that much aboard.\n[In orbit: 18 crates free]\n"
  expect reply(["pack 2 saws", "unpack 2 saws"])
    == "The hold is empty.\n[In orbit: 30 crates free]\n"
}

test "the quartermaster starts from an empty hold" {
  expect reply(["pack 3 copper", "suggest"]) == reply(["suggest"])
}

test "the game is played on the seed's planet" (seed: u64) {
  var page = Page()
  expect Game.start(edit page, seed).colony().stock.planet == Planet.from_seed(seed)
}

test "help gives the true cost of meals and roofs" {
  expect unwrapped(reply(["help"])).contains("Each eats 2 food a season, and needs 1 plank for")
}

test "the ship lands once" {
  expect reply(["suggest, land", "pack saw"]).starts_with("The ship has landed for good.")
}

test "the recipes are this planet's" {
  expect reply(["recipes"]).contains("cut peat") and not reply(["recipes"]).contains("mine coal")
}

test "a job reports its wear, and a refusal says what's missing" {
  expect reply(["suggest, land", "chop, saw planks 3"]) == """
    Made 2 timber. The ship's axe has 9 left.
    Made 3 planks. The ship's saw has 7 left.
    Made 3 planks. The ship's saw has 6 left.
    'saw planks' needs 1 timber (you have 0).
    [Year 1, spring: 3 workers free]

    """
}

test "each kind of refusal gives its own reason" {
  (earlier, order, reason) = each(
    ("suggest", "chop", "You have to 'land' first."),
    ("suggest, land", "dig clay", "'dig clay' needs a planet with clay banks."),
    ("suggest, land, chop 6", "chop", "Nobody is free."),
    ("suggest, land, plough 4, end, end, end", "till", "Nothing grows in winter."),
    (
      "suggest, land, cut peat",
      "iron axe",
      "'iron axe' needs 1 iron (you have 0) and one hearth*** with 1 wear left.",
    ),
  )
  expect reply([earlier, order]).starts_with(reason)
}

test "a season's end shows the tools, the stores and what's due" {
  expect reply(["pack axe, pack saw, pack 3 food, land", "chop, wooden spade, end", "end"])
    .starts_with("""
      The settlers eat 8 food.

      == Year 1, autumn: 4 settlers ==
        ship's axe    ***   8 ########
        wooden spade  *     6 ######
        ship's saw    ***   8 ########
      Stores: 8 food, 1 timber
      Due at season's end: 8 food. Winter will take 8 more, and 4 planks.
      """)
}

test "undo gives back the worker, the materials and the wear, but only within a season" {
  expect reply(["suggest, land", "chop, saw planks, undo, undo", "look"])
    == reply(["suggest, land", "look"])
  expect reply(["suggest, land", "plough, end", "undo"]).starts_with("No job has been done")
}

test "a game is won by its last job, and then takes no more commands" {
  var colony = Hold.suggested(Planet.from_seed(1)).land()
  orders = steward.play(edit colony)
  expect not reply(["suggest, land", orders[..orders.size - 1].join(",")]).contains("VICTORY")
  won = reply(["suggest, land", orders.join(",") + ", look"])
  expect won.contains("VICTORY") and won.ends_with("can make another.\n")
}

test "tools that are alike share a row" {
  expect reply(["suggest, land"]).contains("  ship's saw x2  ***   8 ########\n")
}

test "the ship's tool is listed before one of the colony's own that's just as worn" {
  var game = settled(Colony(stock_of(gentle, [worn(:iron_axe, 2), shipped(:iron_axe, 2)]), 1))
  expect unwrapped(game.reply("look")).contains("ship's axe *** 2 ## iron axe *** 2 ##")
}

type Move = job(Recipe) | plan(Item) | end | undo | advise

test "a player who strays from a winning game always gets an answer" (
  seed: u64,
  followed: u8,
  moves: List<Move>,
) {
  set_time_limit(120s)
  check_straying(seed, followed, moves)
}

test "advice about what's in doubt fits the screen" {
  check_straying(17, 24, [:job(:till), :job(:plough), :advise])
}

// Follows some of the steward's orders, and then makes other moves.
fn check_straying(seed: u64, followed: u8, moves: [Move]) {
  var colony = Hold.suggested(Planet.from_seed(seed)).land(), page = Page()
  orders = steward.play(edit colony)
  var game = Game.start(edit page, seed)
  game.answer(edit page, "suggest, land")
  expect game.phase is :settling(_)

  strays = moves.map(move => match move {
    :job(recipe) => "{recipe.title()} 3"
    :plan(item) => "plan {item.title()}"
    else => "{move}"
  })

  for line in orders[..Int(followed) % orders.size] + strays {
    page = Page()
    game.answer(edit page, line)
    expect game.is_over() == (page.text.contains("VICTORY") or page.text.contains("DEFEAT"))
    expect page.text.lines().all(row => row.size <= 80)
    if game.is_over() { break }
    expect page.text.ends_with(" free]\n")
  }
}

test "each planet's victory shows a chain that remakes all five without the ship's tools" {
  set_time_limit(240s)
  for planet in every_planet() {
    var colony = Hold.suggested(planet).land(), game = in_orbit(planet)
    var text = game.reply("suggest, land")
    for order in steward.play(edit colony) {
      text = game.reply(order)

      // On some planets the steward loses settlers, which the game asks about first.
      if text.starts_with("Settlers would die") { text = game.reply(order) }
    }

    expect text.contains("VICTORY in season {colony.age + 1}, with {colony.settlers} settler")
    expect game.is_over()

    var stock = colony.stock.without_ship_tools()
    jobs = printed_jobs(text)
    for job in jobs { _ = stock.run(job) }
    expect [Recipe.iron_axe, :iron_spade, :iron_hammer, :iron_saw, :forge].all(job => jobs.has(job))
  }
}

test "the adviser judges the hold in orbit, and the colony as it is after each job" {
  expect reply(["pack axe", "plan planks"]).starts_with("planks: LOST")
  expect reply(["pack axe, pack saw", "plan planks"]).contains("in 2 jobs")
  expect reply(["suggest, land, chop", "plan planks"]).contains("in 1 job ")
  expect reply(["pack axe, pack saw, land, chop", "advise"]).contains("If the ship's axe (9 left)")
}

const wait_for_spring = "Nothing grows in winter, so this has to wait for spring.\n"

test "a plan to farm in winter says that it has to wait" {
  chain = """
    food: within reach, in 1 job with the ship's tools.
      till
    Wear on the ship's tools, before meals and roofs: spade 1 of 16.

    """
  var game = played(11, ["suggest, land", "end, end"])
  expect game.reply("plan food") == "{chain}[Year 1, autumn: 6 workers free]\n"
  _ = game.reply("end")
  expect game.reply("plan food") == "{chain}{wait_for_spring}[Year 1, winter: 6 workers free]\n"
  expect game.reply("plan timber").ends_with("axe 1 of 10.\n[Year 1, winter: 6 workers free]\n")
}

test "a plan says to wait just when one of its jobs would be refused, with workers to spare" {
  set_time_limit(120s)
  for seed in 0..60 {
    colony = colony_in(Season.all[seed % 4], lean_stock(seed), 1000)
    for item in items {
      var game = settled(colony), trial = copy colony
      text = game.reply("plan {item.title()}")
      jobs = if text.contains("LOST") { List<Recipe>() } else { printed_jobs(text) }
      for job in jobs {
        _ = trial.work(job) catch _ { break }
      }

      expect text.contains("{wait_for_spring}[Year") == (trial.busy < jobs.size)
    }
  }
}

test "jobs offers nothing once everyone is busy" {
  expect reply(["suggest, land, chop 6", "jobs"])
    == "Nobody is free. Type 'end' to end the season.\n[Year 1, spring: 0 workers free]\n"
}

test "jobs lists just the orders that would be carried out, in every season and as workers get busy" {
  set_time_limit(120s)
  for seed in 0..60 {
    var stock = lean_stock(seed)
    stock.add(6, :food)
    var colony = Colony(stock, 1)
    for _ in 0..seed % 4 { _ = colony.end_season() }

    var game = settled(colony)
    while not game.is_over() {
      text = game.reply("jobs")
      rows = text.cut_text("\n\n").0.cut_text("\n[Year").0.lines()
      offered = rows[1..].map(row => copy row.cut_text("  ").0)
      expect offered == Recipe.all.map(recipe => recipe.title()).filter(order => {
        var trial = copy game
        trial.reply(order).starts_with("Made ")
      })

      _ = game.reply(offered.first() else break)
    }
  }
}

test "a defeat says what was lost and why, or that nobody is left" {
  stranded = reply(["pack axe, pack saw, pack settler, pack 9 food, land", "fell 5", "end"])
  expect stranded.contains("""
    The adviser closes her ledger. The forge is lost.
      Why: 'forge' needs hammer**; 'copper hammer' needs hammer*; 'stone hammer'
      needs axe*; 'stone axe' needs hammer*.

    DEFEAT after 1 season. No new forge can ever be made here.
    """)
  expect reply(["suggest, land", "end", "end", "end", "end", "end", "end"])
    .contains("1 of hunger.\n\nDEFEAT after 3 seasons. Nobody is left")
}

test "the adviser finds a chain that needs a stone hammer partway through" {
  var game = played(31260, [])
  _ = game.reply("pack axe, pack hammer, pack saw, pack fuel, pack 16 food, land")
  _ = game.reply("chop, saw planks, hunt 2, end")
  _ = game.reply("hide bellows, wooden spade, quarry, saw bricks, end")
  _ = game.reply("quarry, saw bricks, furnace, mine malachite, end")
  _ = game.reply("chop, saw planks 2, smelt copper, end")
  expect game.reply("plan saw").starts_with("iron saw: within reach")
}

test "a colony wins though its chain has to keep the old forge for the work that needs it" {
  planet = Planet { resources: [:clay_banks, :hardwood, :waterfall, :hematite] }
  tools = [
    worn(:iron_axe, 7),
    worn(:iron_spade, 8),
    worn(:iron_hammer, 8),
    worn(:iron_saw, 2),
    worn(:forge, 2),
    made(:stone_axe),
  ]
  stores: List<(Size, Material)> = [
    (2, :food),
    (2, :timber),
    (6, :bricks),
    (4, :fuel),
    (6, :bellows),
    (2, :ore),
  ]
  var game = settled(Colony(stock_of(planet, tools, stores), 1))
  expect game.reply("end").contains("VICTORY")
}

test "a colony isn't defeated while its essentials are only in doubt" {
  stock = stock_of(
    harsh,
    [made(:stone_axe), made(:iron_spade), made(:iron_hammer), worn(:iron_saw, 1)],
    [(9, :food)],
  )
  var game = settled(Colony(stock, 2))
  expect game.reply("plan forge").contains("IN DOUBT")
  expect not game.reply("chop, end").contains("ever") and not game.is_over()
}

test "a colony that can still build forges is defeated if another essential is lost" {
  stores: List<(Size, Material)> = [(9, :food), (2, :iron), (6, :bricks), (1, :bellows)]
  var game = settled(Colony(stock_of(gentle, [made(:iron_hammer)], stores), 2))
  expect game.reply("plan forge").contains("within reach")
  expect game.reply("end").contains("DEFEAT after 1 season. No new iron saw")
}

fn audit_random_game(seed: u64) -> Text {
  var rng = random.new(seed), stock = Hold.suggested(Planet.from_seed(seed)).land().stock
  for material in Material.all { stock.add(rng.below(8), material) }

  // A colony with those stores reaches the later jobs, but it takes a lean one to get stranded.
  if seed % 4 == 0 { stock = lean_stock(Int(seed)).without_ship_tools() }
  stock.add(rng.below(60), :food)

  settlers = 1 + rng.below(6)
  var audit = Audit(Colony(stock, settlers))
  for _ in 0..120 {
    match rng.below(10) {
      0 => audit.undo()
      1 | 2 => audit.end()
      else => audit.work(Recipe.all[rng.below(Recipe.all.size)], 1 + rng.below(2))
    }

    if audit.game.is_over() { break }
    expect audit.transcript.ends_with(audit.ledger.prompt())
    if rng.below(5) == 0 {
      expect audit.reply("look").starts_with(audit.ledger.status())
    }
  }

  audit.transcript
}

test "what the player reads of jobs, undo and seasons agrees with a plain model" {
  set_time_limit(240s)
  transcripts = List.filled_by(100, seed => audit_random_game(u64(seed)))
  events = [
    "BREAKS!",
    "melted down",
    "taken back",
    "hunger and",
    "comes of age",
    "Nothing grows",
    "is lost",
    "Nobody is left",
    "Year 3",
    "can ever be made! You can still 'undo'",
  ]
  expect events.filter(event => not transcripts.any(text => text.contains(event))) == []
}

// On planet 6, this cargo has the makings of a furnace, and 4 fuel.
fn melters(line: Str) -> Session {
  cargo = "pack 2 bricks, pack 3 planks, pack 2 food, pack 2 fuel"
  played(6, ["pack 2 axes, pack spade, pack hammer, pack saw, {cargo}, land", line])
}

const first_melt = "Made 1 iron. The furnace has 11 left. The ship's axe is melted down."

test "melting takes a worker, the more worn axe, 1 fuel and 1 wear, and gives 1 iron" {
  var game = melters("water bellows, furnace, chop")
  expect game.reply("melt axe, look, melt axe") == """
    {first_melt}

    == Year 1, spring: 4 settlers ==
      ship's axe     ***  10 ##########
      ship's spade   ***  16 ################
      ship's hammer  ***  10 ##########
      ship's saw     ***   8 ########
      furnace        **   11 ###########
    Stores: 16 food, 2 timber, 3 fuel, 1 iron
    Due at season's end: 8 food.
    Nobody is free. Type 'end' to end the season.
    [Year 1, spring: 0 workers free]

    """
}

test "melting can be undone" {
  var game = melters("water bellows, furnace")
  before = game.reply("look")
  expect game.reply("melt axe, undo, look") == "{first_melt}\nThe last job is taken back.\n{before}"
}

test "melting runs in winter" {
  var game = melters("water bellows, furnace, plough 2, end, end, end")
  expect game.reply("melt axe") == "{first_melt}\n[Year 1, winter: 3 workers free]\n"
}

test "melting takes a count, and leaves a stone axe alone" {
  var game = melters("water bellows, furnace, quarry, stone axe, end")
  expect game.reply("melt axe 3, look") == """
    {first_melt}
    Made 1 iron. The furnace has 10 left. The ship's axe is melted down.
    'melt axe' needs an iron axe.
    {skipped}
    [Year 1, summer: 2 workers free]

    """
  expect game.reply("look").contains("settlers ==\n  stone axe      *     6 ######\n  ship's spade")
}

test "a refused melting lists just what's missing, and costs nothing" {
  no_hearth = "one hearth** with 1 wear left"
  axeless = played(6, ["pack spade, pack hammer, pack saw, pack 2 food, land", "quarry, stone axe"])
  (before, order, missing) = each(
    (axeless, "melt axe", "an iron axe, 1 fuel (you have 0) and "),
    (axeless, "melt saw", "1 fuel (you have 0) and "),
    (melters("quarry 2, kiln"), "melt axe", ""),
  )
  var game = copy before
  expect unwrapped(game.reply(order)).starts_with("'{order}' needs {missing}{no_hearth}. [")
  expect game.is_same_as(before)
}

test "nothing is melted in orbit" {
  expect reply(["melt axe"]).starts_with("You have to 'land' first.\n[")
}

test "recipes and jobs list melting just after the place of smelt iron" {
  rows = ["axe", "spade", "hammer", "saw"]
    .map(kind => "melt {kind} 1 iron iron {kind}, 1 fuel hearth** 1")
    .join(" ")
  var game = melters("quarry 2, kiln")
  expect unwrapped(game.reply("recipes")).contains("2 fuel hearth** 2 hammer** 1 {rows} stone axe")
  expect not game.reply("jobs").contains("melt")
  _ = game.reply("water bellows, end, furnace")
  expect unwrapped(game.reply("jobs")).contains("rake bog 1 ore spade* 1 {rows} stone axe")
}

test "a ship's spade with 1 wear left becomes an axe of my own, which can be melted too" {
  var game = played(603, [
    "suggest, land",
    "fell, saw planks x2, water bellows, quarry x2, end",
    "kiln, cut peat, dig clay, fire bricks, dig clay, plough, end",
    "fire bricks, furnace, cut peat, rake bog, plough x2, end",
    "wooden spade, rake bog, smelt iron, cut peat, saw planks x2, end",
    "rake bog x2, smelt iron, fell, saw planks x2, plough, end",
    "water bellows, cut peat, dig clay, fire bricks x2, wooden spade, till, end",
  ])
  expect game.reply("forge, melt spade").contains("\n'melt spade' needs 1 fuel (you have 0).\n")
  expect game.reply("cut peat 2, melt spade, iron axe, melt axe x2").ends_with("""
    Made 1 iron. The furnace has 7 left. The ship's spade is melted down.
    Made a new iron axe. The forge has 29 left. The ship's hammer has 1 left.
    Made 1 iron. The furnace has 6 left. The ship's axe is melted down.
    Made 1 iron. The furnace has 5 left. The iron axe is melted down.
    [Year 2, autumn: 0 workers free]

    """)
}

test "a hearth finishes the melting that breaks it" {
  stock = stock_of(gentle, [made(:iron_saw), worn(:forge, 1)], [(1, :fuel)])
  var game = settled(Colony(stock, 1))
  expect game.reply("melt saw")
    .starts_with("Made 1 iron. The forge BREAKS! The iron saw is melted down.\n")
}

// The next job will break the only spade that could mine ore.
fn last_spade() -> Session {
  tools = [
    shipped(:iron_spade, 1),
    shipped(:iron_axe, 1),
    made(:iron_axe),
    made(:iron_hammer),
    made(:iron_saw),
    made(:forge),
  ]
  settled(Colony(stock_of(hilly, tools, [(20, :food)]), 3))
}

test "a colony that melting could save isn't told of a loss, and can win with a ship's iron" {
  var game = last_spade()
  expect game.reply("cut peat")
    .starts_with("Made 2 fuel. The ship's spade BREAKS!\n{melting_warning("forge")}\n[")
  expect game.reply("end").starts_with("The settlers")
  expect game.reply("plan spade").starts_with("iron spade: IN DOUBT")
  expect game.reply("schedule spade").starts_with(none_found)

  won = game.reply("melt axe, iron spade")
  expect won.contains("The ship's axe is melted down.") and won.contains("VICTORY in season 2")
  expect printed_jobs(won).has(:smelt_iron) and not printed_jobs(won).any(job => job.is_melting())
}

test "melting a tool that can't be spared warns, stops its line, and can be undone" {
  var game = last_spade()
  _ = game.reply("cut peat")
  expect game.reply("melt hammer, end").contains(
    "is melted down.\nNow no new forge can ever be made! You can still 'undo'.\n{skipped}\n"
  )
  line = each("end", "undo, end")
  expect game.reply(line).contains("DEFEAT") == (line == "end")
}

test "melting drops a schedule, unless it's refused" {
  (earlier, is_dropped) = each(("water bellows, furnace", true), ("water bellows", false))
  var game = melters("{earlier}, schedule timber, melt axe")
  expect game.reply("follow").starts_with(no_schedule) == is_dropped
}

test "advise says why a breakage would leave melting as the only hope" {
  var game = played(8, ["suggest, land"])
  expect game.reply("advise").ends_with("""
    If the ship's spade (16 left) broke now,
      she would know no way to make: ore, iron, iron axe, iron spade, iron hammer,
      iron saw, forge
      Why: 'mine hematite' needs spade**; 'iron spade' needs hearth***; 'forge'
      needs 2 iron; 'smelt iron' needs 2 ore.
    [Year 1, spring: 5 workers free]

    """)
}

test "a reason names the wear that my hammer lacks, unless that hammer is supposed broken" {
  var game = played(5, [
    "{four_tools}, pack 8 food, land",
    "mine hematite 4, end, mine hematite 4",
    "end, mine hematite 4",
    "mine hematite, end, mine hematite",
  ])
  why = "\n  Why: 'forge' needs hammer** with 2 wear left; 'copper hammer' needs 2 copper.\n"
  expect game.reply("plan forge").contains(why)

  advice = game.reply("advise")
  expect advice.contains("Why: 'mine hematite' needs hammer**; 'copper hammer' needs 2 copper.")
  expect advice.contains(
    "Why: 'saw planks' needs saw**; 'copper saw' needs hammer** with 2 wear left;"
  )

  _ = game.reply("end")
  expect game.reply("end").contains("The forge is lost.{why}")
}
