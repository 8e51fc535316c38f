// Victory and defeat.
import ../colony { Colony }
import ../game { in_orbit, reply, settled }
import ../goods { Material }
import ../hold { Hold }
import ../planet { Planet }
import ../reader { printed_jobs }
import ../recipes { Recipe }
import ../samples { every_planet, gentle, harsh, made, stock_of, worn }
import ../steward

test "a game is won by its last job, and then takes no more commands" {
  var colony = Hold.suggested(Planet.from_seed(1)).land()
  orders = steward.play(edit colony)
  expect not reply(["suggest, land", orders[..orders.size - 1].join(",")]).contains("VICTORY")
  won = reply(["suggest, land", orders.join(",") + ", look"])
  expect won.contains("VICTORY") and won.ends_with("can make another.\n")
}

test "a colony wins though its chain has to keep the old forge for the work that needs it" {
  planet = Planet { resources: [:clay_banks, :hardwood, :waterfall, :hematite] }
  tools = [
    worn(:iron_axe, 7),
    worn(:iron_spade, 8),
    worn(:iron_hammer, 8),
    worn(:iron_saw, 2),
    worn(:forge, 2),
    made(:stone_axe),
  ]
  stores: List<(Size, Material)> = [
    (2, :food),
    (2, :timber),
    (6, :bricks),
    (4, :fuel),
    (6, :bellows),
    (2, :ore),
  ]
  var game = settled(Colony(stock_of(planet, tools, stores), 1))
  expect game.reply("end").contains("VICTORY")
}

test "each planet's victory shows a chain that remakes all five without the ship's tools" {
  set_time_limit(240s)
  for planet in every_planet() {
    var colony = Hold.suggested(planet).land(), game = in_orbit(planet)
    var text = game.reply("suggest, land")
    for order in steward.play(edit colony) {
      text = game.reply(order)

      // On some planets the steward loses settlers, which the game asks about first.
      if text.starts_with("Settlers would die") { text = game.reply(order) }
    }

    expect text.contains("VICTORY in season {colony.age + 1}, with {colony.settlers} settler")
    expect game.is_over()

    var stock = colony.stock.without_ship_tools()
    jobs = printed_jobs(text)
    for job in jobs { _ = stock.run(job) }
    expect [Recipe.iron_axe, :iron_spade, :iron_hammer, :iron_saw, :forge].all(job => jobs.has(job))
  }
}

test "a defeat says what was lost and why, or that nobody is left" {
  stranded = reply(["pack axe, pack saw, pack settler, pack 9 food, land", "fell 5", "end"])
  expect stranded.contains("""
    The adviser closes her ledger. The forge is lost.
      Why: 'forge' needs hammer**; 'copper hammer' needs hammer*; 'stone hammer'
      needs axe*; 'stone axe' needs hammer*.

    DEFEAT after 1 season. No new forge can ever be made here.
    """)
  expect reply(["suggest, land", "end", "end", "end", "end", "end", "end"])
    .contains("1 of hunger.\n\nDEFEAT after 3 seasons. Nobody is left")
}

test "a colony isn't defeated while its essentials are only in doubt" {
  stock = stock_of(
    harsh,
    [made(:stone_axe), made(:iron_spade), made(:iron_hammer), worn(:iron_saw, 1)],
    [(9, :food)],
  )
  var game = settled(Colony(stock, 2))
  expect game.reply("plan forge").contains("IN DOUBT")
  expect not game.reply("chop, end").contains("ever") and not game.is_over()
}

test "a colony that can still build forges is defeated if another essential is lost" {
  stores: List<(Size, Material)> = [(9, :food), (2, :iron), (6, :bricks), (1, :bellows)]
  var game = settled(Colony(stock_of(gentle, [made(:iron_hammer)], stores), 2))
  expect game.reply("plan forge").contains("within reach")
  expect game.reply("end").contains("DEFEAT after 1 season. No new iron saw")
}
