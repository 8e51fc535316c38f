// Plays these lines on planet 1, and returns the reply to the last.
fn reply(lines: [Str]) -> Text {
  var page = Page()
  var game = Game.start(edit page, 1)
  for line in lines {
    page = Page()
    game.answer(edit page, line)
  }

  page.text
}

test "cargo can be packed and unpacked" {
  expect reply(["pack 2 saws, pack food 3", "unpack saw"])
    == "Aboard: saw x1, food x3.\n[In orbit: 21 crates free]\n"
}

test "an order that doesn't fit packs nothing, and stops its line" {
  expect reply(["pack 6 saws, land"]) == """
    That won't fit in the hold.
    The rest of that line was skipped.
    [In orbit: 30 crates free]

    """
}

test "the ship lands once, and not without a tool" {
  expect reply(["land"]).starts_with("Nothing is done with bare hands.")
  expect reply(["suggest, land", "pack saw"]).starts_with("The ship has landed for good.")
}

test "the recipes are this planet's" {
  expect reply(["recipes"]).contains("cut peat") and not reply(["recipes"]).contains("mine coal")
}
