// The warnings about deaths and essentials: at the landing, from a job, and from `end`.
import random
import ../adviser
import ../colony { Colony, Season }
import ../game { Session, played, reply, settled }
import ../goods { Material, essentials }
import ../ledger { Ledger }
import ../reader { unwrapped }
import ../recipes { Recipe }
import ../samples { colony_in, doubtful_winner, harsh, hilly, lean_stock, made, stock_of }
import ./audit { Audit }
import ./cargoes { four_tools, sawless_landing, two_saws }
import ./phrases { ask_again, doubt_warning, idle_winter, melting_warning, roofs, skipped }

test "any cargo can land, but a hopeless one has to be asked for twice" {
  warning = "The adviser sees no way to win with this cargo."
  expect reply(["land"]).starts_with(warning)
  expect reply(["land", "pack axe", "land"]).starts_with(warning)
  expect reply(["land", "land"]).starts_with("The ship settles into the grass")
}

test "repacking makes the landing ask again, even if it's refused" {
  expect reply(["land", each("pack 9 saws", "unpack saw"), "land"]).contains("no way to win")
}

test "the adviser gives her warning on landing, in look, and at the start of a season" {
  start = "pack 2 axes, pack saw, pack 9 food, land"
  warning = "The adviser says you can't spare the ship's saw"
  expect reply([start]).contains("{warning} (8 left).\n")
  expect reply([start, "chop, saw planks", each("look", "end")]).contains("{warning} (7 left).\n")
  expect reply(["land", "land", "look"]).contains("The adviser sees no way to make: iron axe,")
}

test "breaking the only tool that could make another loses the game at the season's end" {
  start = "pack axe, pack saw, pack settler, pack 9 food, land"
  expect reply([start, "fell 5"]).contains("axe BREAKS!\nNow no new forge can ever be made!")
  expect reply([start, "fell 5", "end"]).contains("DEFEAT after 1 season.")
  expect not reply([start, "fell 5", "undo, end"]).contains("DEFEAT")
}

test "a job isn't blamed for what was lost before the landing" {
  expect reply(["pack axe, pack 9 food, land", "land", "chop 2"]) == """
    Made 2 timber. The ship's axe has 9 left.
    Made 2 timber. The ship's axe has 8 left.
    [Year 1, spring: 2 workers free]

    """
}

test "a job that leaves melting as the only hope stops its line, and can be undone" {
  var game = played(5, ["{four_tools}, land", "plough 4, end"])
  expect game.reply("plough 4, end").ends_with("""
    Made 14 food. The ship's spade BREAKS!
    Now no new forge can be made without melting! You can still 'undo'.
    {skipped}
    [Year 1, summer: 0 workers free]

    """)
  expect game.reply("undo, plan forge").contains("taken back.\nforge: within reach")
}

test "a job that puts an essential in doubt stops its order, and the next job doesn't warn again" {
  var game = played(37, [sawless_landing("pack hammer, pack 4 food, pack 7 planks")])
  expect game.reply("sluice sand 4, end") == """
    Made 3 ore. The ship's spade has 15 left.
    Made 3 ore. The ship's spade has 14 left.
    Made 3 ore. The ship's spade has 13 left.
    Now the adviser sees no way to make a new forge. You can still 'undo'.
    {skipped}
    [Year 1, spring: 1 worker free]

    """
  var undone = copy game
  expect undone.reply("undo, plan forge").contains("forge: within reach, in 20 jobs")
  expect game.reply("sluice sand, end").contains("has 12 left.\nThe settlers eat")
}

test "a job names the first essential that's newly in doubt, and warns of melting after a doubt" {
  var game = played(5, [
    "{four_tools}, pack 2 food, pack 2 planks, land",
    "quarry 3, plough, end, plough 4, end, stone axe 4, end",
  ])
  expect game.reply("stone axe 4").contains("has 8 left.\n{doubt_warning("iron saw")}\n[")
  expect game.reply("end, quarry 2").contains("has 1 left.\n{doubt_warning("forge")}\n[")
  expect game.reply("quarry, end").contains("BREAKS!\n{melting_warning("forge")}\n{skipped}\n[")
}

// On this planet, a colony's last good spade is often all that keeps it from having to melt.
fn hilly_colony(edit rng: random.Rng) -> Colony {
  lean = lean_stock(rng.below(1_000_000), essentials[..4])
  var stock = stock_of(hilly, lean.tools, [(rng.below(80), :food), (rng.below(3), :iron)])
  colony_in(Season.all[rng.below(4)], stock, 1 + rng.below(6))
}

test "each job warns of just the harm that it has done, in colonies that may have to melt" {
  set_time_limit(240s)
  transcripts = List.filled_by(30, seed => {
    var rng = random.new(u64(seed))
    var audit = Audit(hilly_colony(edit rng))
    audit.play_out_year(edit rng)
    audit.transcript
  })

  expect transcripts.any(text => text.contains(melting_warning("forge")))
}

test "a deadly end has to be asked for twice, with no job between" {
  warning = "Settlers would die: 3 of hunger."
  expect reply(["suggest, land", "end, end"]).starts_with(warning)
  expect reply(["suggest, land", "end", "chop", "end"]).starts_with(warning)
  expect reply(["suggest, land", "end", "end"]).contains("== Year 1, summer: 3 settlers ==")
}

test "end warns of hunger and cold together, and asks again before the last settler starves" {
  var game = played(1, ["{two_saws}, pack 3 food, land", "end, end, end", "till"])
  expect game.reply("end")
    == "Settlers would die: 2 of hunger and 1 of cold. {ask_again}\n{idle_winter}\n"
  expect game.reply("end").contains("2 of hunger and 1 of cold.\n\n== Year 2, spring: 1 settler ==")
  expect game.reply("end").starts_with("Settlers would die: 1 of hunger. {ask_again}\n[")
  expect game.reply("end") == """
    The settlers eat 0 food.
    The kingdom buries its dead: 1 of hunger.

    DEFEAT after 5 seasons. Nobody is left, and grass grows over the ship.

    """
}

fn sawless_winter(seed: u64, cargo: Str) -> Session {
  played(seed, [sawless_landing(cargo), "end, end, end"])
}

const forge_warning = "{roofs} no new forge could ever be made. {ask_again}"

test "an end whose roofs would lose the game stops its line, and has to be typed again" {
  var game = sawless_winter(11, "pack 4 food, pack 3 planks")
  expect game.reply("plan forge").starts_with("forge: within reach")
  expect game.reply("end, end") == """
    The roofs would take planks that you can't spare: no new forge could ever be
    made. Type 'end' again if it has to be.
    The rest of that line was skipped.
    [Year 1, winter: 4 workers free]

    """
  expect game.reply("end").contains("DEFEAT after 4 seasons. No new forge")
}

test "the roofs are judged afresh after a job or an undo, so bellows can save the game" {
  var game = sawless_winter(11, "pack 4 food, pack 3 planks")
  for line in ["end", "hunt, end", "undo, end"] {
    expect unwrapped(game.reply(line)).contains(forge_warning)
  }

  _ = game.reply("hunt 2, hide bellows")
  expect game.reply("end").starts_with("Settlers would die: 1 of cold. {ask_again}\n")
  expect game.reply("end").ends_with("[Year 2, spring: 3 workers free]\n")
}

test "looking, advice and refused orders don't make end ask again" {
  var game = sawless_winter(11, "pack 4 food, pack 3 planks")
  before = game.reply("look")
  expect unwrapped(game.reply("end")) == "{forge_warning} {idle_winter}"
  for line in ["advise", "plan forge", "jobs", "help", "till", "forge", "undo", "land", "dance"] {
    _ = game.reply(line)
  }

  expect game.reply("look") == before
  expect game.reply("end").contains("DEFEAT")
}

test "end asks before the roofs leave an essential in doubt" {
  var game = sawless_winter(5, "pack hammer, pack 4 food, pack 4 planks")
  expect unwrapped(game.reply("end"))
    == "{roofs} the adviser would see no way to make a new forge. {ask_again} {idle_winter}"
  spring = game.reply("look, end")
  expect spring.contains("The adviser sees no way to make: iron axe,")
  expect spring.ends_with("[Year 2, spring: 5 workers free]\n")
}

test "deaths and roofs share one warning" {
  var game = sawless_winter(11, "pack 3 food, pack 2 planks")
  expect game.reply("end") == """
    Settlers would die: 2 of hunger. The roofs would take planks that you can't
    spare: no new forge could ever be made. Type 'end' again if it has to be.
    [Year 1, winter: 4 workers free]

    """
  expect game.reply("end").contains("2 of hunger.\nThe adviser closes her ledger. The forge is")
}

test "end asks before the roofs lose an essential that was already in doubt" {
  landing = sawless_landing("pack hammer, pack 4 food, pack 3 planks")
  var game = played(9, [landing, "land", "end, end, end"])
  expect game.reply("plan forge").contains("IN DOUBT")
  expect unwrapped(game.reply("end")) == "{forge_warning} {idle_winter}"
  expect game.reply("end").contains("DEFEAT after 4 seasons. No new forge")
}

test "the roofs aren't blamed for what a job has lost" {
  landing = sawless_landing("pack hammer, pack 4 food, pack 7 planks")
  var game = played(37, [landing, "sluice sand 4", "sluice sand 4", "end, sluice sand, end, end"])
  expect game.reply("sluice sand 4").contains("Now no new forge can ever be made!")
  expect game.reply("end").contains("DEFEAT after 4 seasons. No new forge")
}

test "end doesn't ask when the roofs leave just enough planks" {
  var game = sawless_winter(11, "pack settler, pack 5 food, pack 4 planks")
  expect game.reply("end").ends_with("""
    Stores: 3 planks
    Due at season's end: 12 food.
    [Year 2, spring: 6 workers free]

    """)
}

test "end doesn't warn of a doubt when it would bring victory" {
  var game = settled(doubtful_winner()), after = doubtful_winner()
  _ = after.end_season()
  expect adviser.endangered(game.colony().stock).is_empty()
  expect not adviser.endangered(after.stock).is_empty()
  expect game.reply("end").contains("VICTORY")
}

fn audit_sawless_year(seed: u64) -> Text {
  var rng = random.new(seed)
  cargo = "pack {1 + rng.below(2)} hammers, pack {3 + rng.below(2)} food"
  game = played(seed, ["pack axe, pack spade, {cargo}, pack {1 + rng.below(6)} planks"])
  var audit = Audit { ledger: Ledger(game.colony().stock, 4), game }
  if audit.reply("land").contains("no way to win") {
    audit.told_of_loss_at = 0
    _ = audit.reply("land")
  }

  audit.play_out_year(edit rng)
  audit.transcript
}

fn audit_lean_winter(seed: u64) -> Text {
  var rng = random.new(seed), stock = lean_stock(rng.below(1_000_000))
  settlers = 1 + rng.below(6)
  stock.add(settlers, :planks)
  stock.add(rng.below(20), :food)

  // With the makings of a forge in store, it's the other essentials that are at stake.
  if rng.below(2) == 0 {
    for input in Recipe.forge.inputs { stock.add(input.count, input.material) }
  }

  var audit = Audit(colony_in(:winter, stock, settlers))
  audit.play_out_year(edit rng)
  audit.transcript
}

// The draws seldom come to this: the forge is safe, but the planks were the only way to fuel.
fn audit_fuelless_winter() -> Text {
  tools = [made(:stone_axe), made(:iron_spade), made(:iron_hammer)]
  stores: List<(Size, Material)> = [
    (4, :food),
    (2, :planks),
    (2, :iron),
    (6, :bricks),
    (1, :bellows),
  ]
  var audit = Audit(colony_in(:winter, stock_of(harsh, tools, stores), 2))
  for _ in 0..2 { audit.end() }
  audit.transcript
}

test "no defeat comes unwarned, and end warns of just what the next end brings" (seed: u64) {
  set_time_limit(240s)
  _ = audit_sawless_year(seed)
  _ = audit_lean_winter(seed)
}

test "the audited years come to each kind of warning" {
  set_time_limit(240s)
  transcripts = List.filled_by(40, seed => audit_sawless_year(u64(seed)))
    + List.filled_by(300, seed => audit_lean_winter(u64(seed)))
    + [audit_fuelless_winter()]
  events = [
    "no way to win",
    "can ever be made! You can still 'undo'",
    "Now the adviser sees no way",
    "no new forge could",
    "no new iron saw could",
    "would see no way to make a new forge",
    "would see no way to make a new iron saw",
    "of hunger. The roofs would",
    "of cold. The roofs would",
  ]
  expect events.filter(event => not transcripts.any(text => text.contains(event))) == []
}
