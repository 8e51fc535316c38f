import ./samples { every_planet, gentle, shipped, stock_of }
import ./steward

test "the colony lands with just what was packed" {
  var hold = Hold(gentle)
  for cargo in [Cargo.saw, :food, :settler, :axe, :food] { expect hold.pack(cargo) }
  expect hold.unpack(:axe)
  expect not hold.unpack(:axe)
  expect hold.land().stock == stock_of(gentle, [shipped(:iron_saw, 8)], [(16, :food)])
  expect hold.land().settlers == 5
}

test "the hold takes thirty crates and no more" {
  var hold = Hold(gentle)
  for _ in 0..5 { expect hold.pack(:saw) }
  expect not hold.pack(:food)
}

test "every planet can be won with the suggested cargo" {
  set_time_limit(120s)
  for planet in every_planet() {
    var colony = Hold.suggested(planet).land()
    _ = steward.play(edit colony)
    expect colony.fate() is some(:renewed(_))
  }
}
