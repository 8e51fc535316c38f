import random
import ./goods { Item, Material }
import ./play/audit { Audit }
import ./reader { printed_jobs, unwrapped }
import ./samples { every_planet, gentle, harsh, lean_stock, made, shipped, stock_of, worn }
import ./steward

// A game, as the tests play it. Those in other files can't see inside a Game, or add methods to it.
pub type Session { game: Game }

// A game on the seed's planet, after these lines.
pub fn played(seed: u64, lines: [Str]) -> Session {
  var page = Page()
  var game = Game.start(edit page, seed)
  for line in lines { game.answer(edit page, line) }
  Session { game }
}

pub fn in_orbit(planet: Planet) -> Session {
  Session { game: Game { phase: :packing(Hold(planet)) } }
}

pub fn settled(colony: Colony) -> Session {
  Session { game: Game { phase: :settling(Turn { colony }) } }
}

// Plays these lines on planet 1, and returns the reply to the last.
pub fn reply(lines: [Str]) -> Text {
  var game = played(1, lines[..lines.size - 1])
  game.reply(lines[lines.size - 1])
}

pub fn Session.reply(edit self, line: Str) -> Text {
  var page = Page()
  @game.answer(edit page, line)
  page.text
}

pub fn Session.is_over(self) -> Bool { @game.is_over() }

pub fn Session.colony(self) -> Colony { @game.colony() }

pub fn Session.schedule(self) -> Schedule? { @game.schedule }

pub fn Session.rows_followed(self) -> Size { @game.rows_followed }

pub fn Session.is_same_as(self, other: Session) -> Bool { @game == other.game }

// Compares the hold, or else the colony, the jobs that can be undone and any warning from `end`.
pub fn Session.has_phase_of(self, other: Session) -> Bool { @game.phase == other.game.phase }

test "cargo can be packed and unpacked" {
  expect reply(["pack 2 saws, pack food 3", "unpack saw"])
    == "Aboard: saw x1, food x3.\n[In orbit: 21 crates free]\n"
}

test "an order that doesn't fit packs nothing, and stops its line" {
  expect reply(["pack 6 saws, land"]) == """
    That won't fit in the hold.
    The rest of that line was skipped.
    [In orbit: 30 crates free]

    """
}

test "the hold can be filled to its last crate, and unpacking is all or none" {
  expect reply(["pack 5 saws"]) == "Aboard: saw x5.\n[In orbit: 0 crates free]\n"
  expect reply(["pack 2 saws", "unpack 3 saws"])
    == "There isn't that much aboard.\n[In orbit: 18 crates free]\n"
  expect reply(["pack 2 saws", "unpack 2 saws"])
    == "The hold is empty.\n[In orbit: 30 crates free]\n"
}

test "the quartermaster starts from an empty hold" {
  expect reply(["pack 3 copper", "suggest"]) == reply(["suggest"])
}

test "the game is played on the seed's planet" (seed: u64) {
  var page = Page()
  expect Game.start(edit page, seed).colony().stock.planet == Planet.from_seed(seed)
}

test "help gives the true cost of meals and roofs" {
  expect unwrapped(reply(["help"])).contains("Each eats 2 food a season, and needs 1 plank for")
}

test "the ship lands once" {
  expect reply(["suggest, land", "pack saw"]).starts_with("The ship has landed for good.")
}

test "the recipes are this planet's" {
  expect reply(["recipes"]).contains("cut peat") and not reply(["recipes"]).contains("mine coal")
}

test "a job reports its wear, and a refusal says what's missing" {
  expect reply(["suggest, land", "chop, saw planks 3"]) == """
    Made 2 timber. The ship's axe has 9 left.
    Made 3 planks. The ship's saw has 7 left.
    Made 3 planks. The ship's saw has 6 left.
    'saw planks' needs 1 timber (you have 0).
    [Year 1, spring: 3 workers free]

    """
}

test "each kind of refusal gives its own reason" {
  (earlier, order, reason) = each(
    ("suggest", "chop", "You have to 'land' first."),
    ("suggest, land", "dig clay", "'dig clay' needs a planet with clay banks."),
    ("suggest, land, chop 6", "chop", "Nobody is free."),
    ("suggest, land, plough 4, end, end, end", "till", "Nothing grows in winter."),
    (
      "suggest, land, cut peat",
      "iron axe",
      "'iron axe' needs 1 iron (you have 0) and one hearth*** with 1 wear left.",
    ),
  )
  expect reply([earlier, order]).starts_with(reason)
}

test "a season's end shows the tools, the stores and what's due" {
  expect reply(["pack axe, pack saw, pack 3 food, land", "chop, wooden spade, end", "end"])
    .starts_with("""
      The settlers eat 8 food.

      == Year 1, autumn: 4 settlers ==
        ship's axe    ***   8 ########
        wooden spade  *     6 ######
        ship's saw    ***   8 ########
      Stores: 8 food, 1 timber
      Due at season's end: 8 food. Winter will take 8 more, and 4 planks.
      """)
}

test "undo gives back the worker, the materials and the wear, but only within a season" {
  expect reply(["suggest, land", "chop, saw planks, undo, undo", "look"])
    == reply(["suggest, land", "look"])
  expect reply(["suggest, land", "plough, end", "undo"]).starts_with("No job has been done")
}

test "a game is won by its last job, and then takes no more commands" {
  var colony = Hold.suggested(Planet.from_seed(1)).land()
  orders = steward.play(edit colony)
  expect not reply(["suggest, land", orders[..orders.size - 1].join(",")]).contains("VICTORY")
  won = reply(["suggest, land", orders.join(",") + ", look"])
  expect won.contains("VICTORY") and won.ends_with("can make another.\n")
}

test "tools that are alike share a row" {
  expect reply(["suggest, land"]).contains("  ship's saw x2  ***   8 ########\n")
}

test "the ship's tool is listed before one of the colony's own that's just as worn" {
  var game = settled(Colony(stock_of(gentle, [worn(:iron_axe, 2), shipped(:iron_axe, 2)]), 1))
  expect unwrapped(game.reply("look")).contains("ship's axe *** 2 ## iron axe *** 2 ##")
}

type Move = job(Recipe) | plan(Item) | end | undo | advise

test "a player who strays from a winning game always gets an answer" (
  seed: u64,
  followed: u8,
  moves: List<Move>,
) {
  set_time_limit(120s)
  check_straying(seed, followed, moves)
}

test "advice about what's in doubt fits the screen" {
  check_straying(17, 24, [:job(:till), :job(:plough), :advise])
}

// Follows some of the steward's orders, and then makes other moves.
fn check_straying(seed: u64, followed: u8, moves: [Move]) {
  var colony = Hold.suggested(Planet.from_seed(seed)).land(), page = Page()
  orders = steward.play(edit colony)
  var game = Game.start(edit page, seed)
  game.answer(edit page, "suggest, land")
  expect game.phase is :settling(_)

  strays = moves.map(move => match move {
    :job(recipe) => "{recipe.title()} 3"
    :plan(item) => "plan {item.title()}"
    else => "{move}"
  })

  for line in orders[..Int(followed) % orders.size] + strays {
    page = Page()
    game.answer(edit page, line)
    expect game.is_over() == (page.text.contains("VICTORY") or page.text.contains("DEFEAT"))
    expect page.text.lines().all(row => row.size <= 80)
    if game.is_over() { break }
    expect page.text.ends_with(" free]\n")
  }
}

test "each planet's victory shows a chain that remakes all five without the ship's tools" {
  set_time_limit(240s)
  for planet in every_planet() {
    var colony = Hold.suggested(planet).land(), game = in_orbit(planet)
    var text = game.reply("suggest, land")
    for order in steward.play(edit colony) {
      text = game.reply(order)

      // On some planets the steward loses settlers, which the game asks about first.
      if text.starts_with("Settlers would die") { text = game.reply(order) }
    }

    expect text.contains("VICTORY in season {colony.age + 1}, with {colony.settlers} settler")
    expect game.is_over()

    var stock = colony.stock.without_ship_tools()
    jobs = printed_jobs(text)
    for job in jobs { _ = stock.run(job) }
    expect [Recipe.iron_axe, :iron_spade, :iron_hammer, :iron_saw, :forge].all(job => jobs.has(job))
  }
}

test "jobs offers nothing once everyone is busy" {
  expect reply(["suggest, land, chop 6", "jobs"])
    == "Nobody is free. Type 'end' to end the season.\n[Year 1, spring: 0 workers free]\n"
}

test "jobs lists just the orders that would be carried out, in every season and as workers get busy" {
  set_time_limit(120s)
  for seed in 0..60 {
    var stock = lean_stock(seed)
    stock.add(6, :food)
    var colony = Colony(stock, 1)
    for _ in 0..seed % 4 { _ = colony.end_season() }

    var game = settled(colony)
    while not game.is_over() {
      text = game.reply("jobs")
      rows = text.cut_text("\n\n").0.cut_text("\n[Year").0.lines()
      offered = rows[1..].map(row => copy row.cut_text("  ").0)
      expect offered == Recipe.all.map(recipe => recipe.title()).filter(order => {
        var trial = copy game
        trial.reply(order).starts_with("Made ")
      })

      _ = game.reply(offered.first() else break)
    }
  }
}

test "a defeat says what was lost and why, or that nobody is left" {
  stranded = reply(["pack axe, pack saw, pack settler, pack 9 food, land", "fell 5", "end"])
  expect stranded.contains("""
    The adviser closes her ledger. The forge is lost.
      Why: 'forge' needs hammer**; 'copper hammer' needs hammer*; 'stone hammer'
      needs axe*; 'stone axe' needs hammer*.

    DEFEAT after 1 season. No new forge can ever be made here.
    """)
  expect reply(["suggest, land", "end", "end", "end", "end", "end", "end"])
    .contains("1 of hunger.\n\nDEFEAT after 3 seasons. Nobody is left")
}

test "a colony wins though its chain has to keep the old forge for the work that needs it" {
  planet = Planet { resources: [:clay_banks, :hardwood, :waterfall, :hematite] }
  tools = [
    worn(:iron_axe, 7),
    worn(:iron_spade, 8),
    worn(:iron_hammer, 8),
    worn(:iron_saw, 2),
    worn(:forge, 2),
    made(:stone_axe),
  ]
  stores: List<(Size, Material)> = [
    (2, :food),
    (2, :timber),
    (6, :bricks),
    (4, :fuel),
    (6, :bellows),
    (2, :ore),
  ]
  var game = settled(Colony(stock_of(planet, tools, stores), 1))
  expect game.reply("end").contains("VICTORY")
}

test "a colony isn't defeated while its essentials are only in doubt" {
  stock = stock_of(
    harsh,
    [made(:stone_axe), made(:iron_spade), made(:iron_hammer), worn(:iron_saw, 1)],
    [(9, :food)],
  )
  var game = settled(Colony(stock, 2))
  expect game.reply("plan forge").contains("IN DOUBT")
  expect not game.reply("chop, end").contains("ever") and not game.is_over()
}

test "a colony that can still build forges is defeated if another essential is lost" {
  stores: List<(Size, Material)> = [(9, :food), (2, :iron), (6, :bricks), (1, :bellows)]
  var game = settled(Colony(stock_of(gentle, [made(:iron_hammer)], stores), 2))
  expect game.reply("plan forge").contains("within reach")
  expect game.reply("end").contains("DEFEAT after 1 season. No new iron saw")
}

fn audit_random_game(seed: u64) -> Text {
  var rng = random.new(seed), stock = Hold.suggested(Planet.from_seed(seed)).land().stock
  for material in Material.all { stock.add(rng.below(8), material) }

  // A colony with those stores reaches the later jobs, but it takes a lean one to get stranded.
  if seed % 4 == 0 { stock = lean_stock(Int(seed)).without_ship_tools() }
  stock.add(rng.below(60), :food)

  settlers = 1 + rng.below(6)
  var audit = Audit(Colony(stock, settlers))
  for _ in 0..120 {
    match rng.below(10) {
      0 => audit.undo()
      1 | 2 => audit.end()
      else => audit.work(Recipe.all[rng.below(Recipe.all.size)], 1 + rng.below(2))
    }

    if audit.game.is_over() { break }
    expect audit.transcript.ends_with(audit.ledger.prompt())
    if rng.below(5) == 0 {
      expect audit.reply("look").starts_with(audit.ledger.status())
    }
  }

  audit.transcript
}

test "what the player reads of jobs, undo and seasons agrees with a plain model" {
  set_time_limit(240s)
  transcripts = List.filled_by(100, seed => audit_random_game(u64(seed)))
  events = [
    "BREAKS!",
    "melted down",
    "taken back",
    "hunger and",
    "comes of age",
    "Nothing grows",
    "is lost",
    "Nobody is left",
    "Year 3",
    "can ever be made! You can still 'undo'",
  ]
  expect events.filter(event => not transcripts.any(text => text.contains(event))) == []
}
