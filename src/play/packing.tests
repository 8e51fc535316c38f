// The hold, and the landing.
import ../game { reply }

test "cargo can be packed and unpacked" {
  expect reply(["pack 2 saws, pack food 3", "unpack saw"])
    == "Aboard: saw x1, food x3.\n[In orbit: 21 crates free]\n"
}

test "an order that doesn't fit packs nothing, and stops its line" {
  expect reply(["pack 6 saws, land"]) == """
    That won't fit in the hold.
    The rest of that line was skipped.
    [In orbit: 30 crates free]

    """
}

test "the hold can be filled to its last crate, and unpacking is all or none" {
  expect reply(["pack 5 saws"]) == "Aboard: saw x5.\n[In orbit: 0 crates free]\n"
  expect reply(["pack 2 saws", "unpack 3 saws"])
    == "There isn't that much aboard.\n[In orbit: 18 crates free]\n"
  expect reply(["pack 2 saws", "unpack 2 saws"])
    == "The hold is empty.\n[In orbit: 30 crates free]\n"
}

test "the quartermaster starts from an empty hold" {
  expect reply(["pack 3 copper", "suggest"]) == reply(["suggest"])
}

test "the ship lands once" {
  expect reply(["suggest, land", "pack saw"]).starts_with("The ship has landed for good.")
}
