// The way that tests play a game, and the tests of it as a whole. The rest are in play/, by
// subject.
import ./goods { Item }
import ./reader { unwrapped }
import ./steward

// A game, as the tests play it. Those in other files can't see inside a Game, or add methods to it.
pub type Session { game: Game }

// A game on the seed's planet, after these lines.
pub fn played(seed: u64, lines: [Str]) -> Session {
  var page = Page()
  var game = Game.start(edit page, seed)
  for line in lines { game.answer(edit page, line) }
  Session { game }
}

pub fn in_orbit(planet: Planet) -> Session {
  Session { game: Game { phase: :packing(Hold(planet)) } }
}

pub fn settled(colony: Colony) -> Session {
  Session { game: Game { phase: :settling(Turn { colony }) } }
}

// Plays these lines on planet 1, and returns the reply to the last.
pub fn reply(lines: [Str]) -> Text {
  var game = played(1, lines[..lines.size - 1])
  game.reply(lines[lines.size - 1])
}

pub fn Session.reply(edit self, line: Str) -> Text {
  var page = Page()
  @game.answer(edit page, line)
  page.text
}

pub fn Session.is_over(self) -> Bool { @game.is_over() }
pub fn Session.colony(self) -> Colony { @game.colony() }
pub fn Session.schedule(self) -> Schedule? { @game.schedule }
pub fn Session.rows_followed(self) -> Size { @game.rows_followed }
pub fn Session.is_same_as(self, other: Session) -> Bool { @game == other.game }

// Compares the hold, or else the colony, the jobs that can be undone and any warning from `end`.
pub fn Session.has_phase_of(self, other: Session) -> Bool { @game.phase == other.game.phase }

test "the game is played on the seed's planet" (seed: u64) {
  var page = Page()
  expect Game.start(edit page, seed).colony().stock.planet == Planet.from_seed(seed)
}

test "help gives the true cost of meals and roofs" {
  expect unwrapped(reply(["help"])).contains("Each eats 2 food a season, and needs 1 plank for")
}

test "help lists every command, and gives the rules" {
  expect reply(["help"]) == """
    pack saw, unpack 2 food  fill or empty the hold, before you land
    suggest                  let the quartermaster repack the hold for this planet
    land                     go down, for good
    till, stone axe 2        set one worker, or several, to a job
    end                      end the season
    undo                     take back this season's last job
    jobs                     list the jobs that you could do now
    recipes                  list every job that this planet allows
    look                     show the hold, or the colony
    advise                   ask what's one breakage from being lost
    plan forge               ask for a chain of recipes that makes something
    schedule forge           ask for safe orders, by season, that make something
    schedule victory         ask for safe orders that win
    follow, follow 3         carry out the schedule's next season, or several
    quit                     give up the crown

    Put commas between commands to give several on a line. Each settler does one job
    a season, and what they make can be used at once. Each eats 2 food a season, and
    needs 1 plank for their roof at the end of every winter. Half of those who go
    without die. Nothing grows in winter.

    You win when you have an iron axe, spade, hammer and saw, and a forge, and the
    adviser can show one chain that remakes all five without the ship's tools. You
    lose if a season ends with everyone dead, or with one of the five beyond making.
    [In orbit: 30 crates free]

    """
}

test "a mistake says what to type instead" {
  (typed, answer) = each(
    ("pack moon", "Name something from the list, as in 'pack saw'. 'look' shows the list."),
    ("pack 0 saws", "That isn't a number of times that anyone could do it."),
    ("plan moon", "Name a tool or a material, as in 'plan forge' or 'plan planks'."),
  )
  expect reply([typed]) == "{answer}\n[In orbit: 30 crates free]\n"
}

type Move = job(Recipe) | plan(Item) | end | undo | advise

test "a player who strays from a winning game always gets an answer" (
  seed: u64,
  followed: u8,
  moves: List<Move>,
) {
  set_time_limit(120s)
  check_straying(seed, followed, moves)
}

test "advice about what's in doubt fits the screen" {
  check_straying(17, 24, [:job(:till), :job(:plough), :advise])
}

// Follows some of the steward's orders, and then makes other moves.
fn check_straying(seed: u64, followed: u8, moves: [Move]) {
  var colony = Hold.suggested(Planet.from_seed(seed)).land(), page = Page()
  orders = steward.play(edit colony)
  var game = Game.start(edit page, seed)
  game.answer(edit page, "suggest, land")
  expect game.phase is :settling(_)

  strays = moves.map(move => match move {
    :job(recipe) => "{recipe.title()} 3"
    :plan(item) => "plan {item.title()}"
    else => "{move}"
  })

  for line in orders[..Int(followed) % orders.size] + strays {
    page = Page()
    game.answer(edit page, line)
    expect game.is_over() == (page.text.contains("VICTORY") or page.text.contains("DEFEAT"))
    expect page.text.lines().all(row => row.size <= 80)
    if game.is_over() { break }
    expect page.text.ends_with(" free]\n")
  }
}
