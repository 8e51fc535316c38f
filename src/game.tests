// The way that tests play a game, and the tests of it as a whole. The rest are in play/, by
// subject.
import ./goods { Item }
import ./reader { unwrapped }
import ./steward

// A game, as the tests play it. Those in other files can't see inside a Game, or add methods to it.
pub type Session { game: Game }

// A game on the seed's planet, after these lines.
pub fn played(seed: u64, lines: [Str]) -> Session {
  var page = Page()
  var game = Game.start(edit page, seed)
  for line in lines { game.answer(edit page, line) }
  Session { game }
}

pub fn in_orbit(planet: Planet) -> Session {
  Session { game: Game { phase: :packing(Hold(planet)) } }
}

pub fn settled(colony: Colony) -> Session {
  Session { game: Game { phase: :settling(Turn { colony }) } }
}

// Plays these lines on planet 1, and returns the reply to the last.
pub fn reply(lines: [Str]) -> Text {
  var game = played(1, lines[..lines.size - 1])
  game.reply(lines[lines.size - 1])
}

pub fn Session.reply(edit self, line: Str) -> Text {
  var page = Page()
  @game.answer(edit page, line)
  page.text
}

pub fn Session.is_over(self) -> Bool { @game.is_over() }

pub fn Session.colony(self) -> Colony { @game.colony() }

pub fn Session.schedule(self) -> Schedule? { @game.schedule }

pub fn Session.rows_followed(self) -> Size { @game.rows_followed }

pub fn Session.is_same_as(self, other: Session) -> Bool { @game == other.game }

// Compares the hold, or else the colony, the jobs that can be undone and any warning from `end`.
pub fn Session.has_phase_of(self, other: Session) -> Bool { @game.phase == other.game.phase }

test "the game is played on the seed's planet" (seed: u64) {
  var page = Page()
  expect Game.start(edit page, seed).colony().stock.planet == Planet.from_seed(seed)
}

test "help gives the true cost of meals and roofs" {
  expect unwrapped(reply(["help"])).contains("Each eats 2 food a season, and needs 1 plank for")
}

type Move = job(Recipe) | plan(Item) | end | undo | advise

test "a player who strays from a winning game always gets an answer" (
  seed: u64,
  followed: u8,
  moves: List<Move>,
) {
  set_time_limit(120s)
  check_straying(seed, followed, moves)
}

test "advice about what's in doubt fits the screen" {
  check_straying(17, 24, [:job(:till), :job(:plough), :advise])
}

// Follows some of the steward's orders, and then makes other moves.
fn check_straying(seed: u64, followed: u8, moves: [Move]) {
  var colony = Hold.suggested(Planet.from_seed(seed)).land(), page = Page()
  orders = steward.play(edit colony)
  var game = Game.start(edit page, seed)
  game.answer(edit page, "suggest, land")
  expect game.phase is :settling(_)

  strays = moves.map(move => match move {
    :job(recipe) => "{recipe.title()} 3"
    :plan(item) => "plan {item.title()}"
    else => "{move}"
  })

  for line in orders[..Int(followed) % orders.size] + strays {
    page = Page()
    game.answer(edit page, line)
    expect game.is_over() == (page.text.contains("VICTORY") or page.text.contains("DEFEAT"))
    expect page.text.lines().all(row => row.size <= 80)
    if game.is_over() { break }
    expect page.text.ends_with(" free]\n")
  }
}
