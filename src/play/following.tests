// What `follow` does, and which commands keep a schedule or drop it.
import ../game { played, reply }
import ./cargoes {
  four_tools, nearly_won, sawless_landing, six_settlers, stocked_landing, two_saws,
}
import ./phrases { melting_warning, no_schedule, skipped }

test "follow prints what typing each row would, until the schedule is finished" {
  var game = played(1, ["{two_saws}, pack 6 food", "schedule bellows"])
  expect game.reply("follow") == "You have to 'land' first.\n[In orbit: 2 crates free]\n"
  _ = game.reply("land")

  var typed = copy game
  expect game.reply("follow") == typed.reply("chop, saw planks x2, cut reeds, end")
  expect game.reply("follow") == typed.reply("cut reeds, reed bellows, end")
  expect game.reply("follow, look")
    == "{no_schedule}\n{skipped}\n[Year 1, autumn: 4 workers free]\n"
}

test "in orbit, follow says to land even if there's no schedule" {
  expect reply(["follow, look"]).starts_with("You have to 'land' first.\n{skipped}\n")
}

test "follow does several rows, or as many as are left" {
  var game = played(1, [stocked_landing, "chop, saw planks 2, end", "schedule furnace"])
  var typed = copy game
  expect game.reply("follow 2") == typed.reply(
    "cut reeds x2, reed bellows, quarry, end, saw bricks, quarry, saw bricks, furnace, end"
  )
  expect game.reply("follow {each(9, Int.max_value())}, chop") == typed.reply("end, chop")
}

test "a row can have no jobs" {
  expect reply([stocked_landing, "end, end, end", "schedule food", "follow 2"])
    == reply([stocked_landing, "end, end, end", "end, till, end"])
}

test "follow goes by the last schedule that was shown" {
  expect reply([six_settlers, "land", "schedule bellows", "schedule timber", "follow"])
    == reply([six_settlers, "land", "chop, end"])
}

test "repacking drops a schedule, even if the hold comes out the same" {
  repacking = each("unpack settler, pack 4 food", "unpack food", "unpack food, pack food")
  var game = played(3, [six_settlers, "schedule furnace", repacking, "land"])
  expect game.reply("follow").starts_with(no_schedule)
  game = played(11, ["suggest", "schedule timber", "suggest, land"])
  expect game.reply("follow").starts_with(no_schedule)
  expect reply(["{two_saws}, pack food, schedule timber, pack food, land", "follow"])
    .starts_with(no_schedule)
}

test "a job, an undo or an end of my own drops a schedule" {
  order = each("quarry", "chop 3", "chop 9", "undo", "undo, chop", "end")
  expect reply([stocked_landing, "chop, schedule bricks", order, "follow"]).starts_with(no_schedule)
}

test "a job that harms an essential drops a schedule, like any other" {
  var game = played(5, ["{four_tools}, land", "plough 4, end, plough 3"])
  expect game.reply("schedule timber, plough").contains(melting_warning("forge"))
  expect game.reply("follow").starts_with(no_schedule)
}

test "looking, advice, refused orders and a schedule that shows none all keep a schedule" {
  asides = ["look", "advise", "plan forge", "jobs", "recipes", "help", "dance", "follow 0"]
  refused = ["forge", "undo", "pack 9 saws", "unpack copper", "schedule hides, follow", "schedule"]
  var game = played(1, ["{two_saws}, pack 6 food", "schedule bricks"]), typed = copy game
  for _ in ["in orbit", "ashore"] {
    for line in asides[..] + refused[..] + ["land"] { _ = game.reply(line) }
  }

  _ = game.reply("suggest")
  _ = typed.reply("land")
  expect game.reply("follow") == typed.reply("quarry, saw bricks, end")
}

test "a warning keeps a schedule" {
  var game = played(1, ["{two_saws}, pack 6 food, land", "end, end, end", "chop, saw planks"])
  expect game.reply("schedule planks, end").contains("Settlers would die: 1 of cold.")
  expect game.reply("follow").contains("All have lived through the winter")
}

test "a landing that has to be typed twice keeps a schedule" {
  var game = played(9, ["pack axe, pack spade, pack 2 hammers, pack 4 food, pack 3 planks"])
  expect game.reply("schedule timber, land").contains("no way to win")
  expect game.reply(each("", "schedule timber, ") + "land, follow").contains("Made 2 timber.")
}

test "a victory says how many rows were followed, if any" {
  last_row = "mine malachite, smelt copper, copper hammer, forge"
  (line, credit) = each(
    ("follow 5", "The adviser gave orders in 2 of 9 seasons.\n"),
    ("follow, schedule saw, follow", "The adviser gave orders in 2 of 9 seasons.\n"),
    ("follow", "The adviser gave orders in 1 of 9 seasons.\n"),
    ("end", ""),
  )
  var game = nearly_won()
  expect game.reply("follow").starts_with(no_schedule)
  expect game.reply("schedule saw, {line}, {last_row}").ends_with("can make another.\n{credit}")
}

test "a defeat says nothing of the rows that were followed" {
  var game = played(11, [sawless_landing("pack 4 food, pack 3 planks"), "schedule timber, follow"])
  _ = game.reply("end, end, end")
  expect game.reply("end").ends_with("believe them.\n") and game.rows_followed() == 1
}
