// One game, which answers each line that the player types.
import ./briefing
import ./colony { Colony }
import ./commands { Command, Mistake, ShipOrder }
import ./hold { Hold }
import ./page { Page }
import ./planet { Planet }

type Phase = packing(Hold) | settling(Colony) | over

pub type Game { phase: Phase }

// A command that couldn't be carried out.
type Rebuff { reason: Text }

pub fn Game.start(edit page: Page, seed: u64) -> Game {
  hold = Hold(Planet.from_seed(seed))
  briefing.opening(edit page, seed, hold.planet)
  briefing.manifest(edit page, hold)
  game = Game { phase: :packing(hold) }
  game.prompt(edit page)
  game
}

pub fn Game.is_over(self) -> Bool { @phase is :over }

// A line stops at its first command that fails, since the later ones may have counted on it.
pub fn Game.answer(edit self, edit page: Page, line: Str) {
  parts = line.split(',').filter(part => not part.is_blank())
  for at, part in parts {
    @obey(edit page, commands.parse(part)) catch e {
      match e {
        Mistake(mistake) => page.say(mistake.message)
        Rebuff(rebuff) => page.say(rebuff.reason)
      }

      if at + 1 < parts.size { page.say("The rest of that line was skipped.") }
      break
    }

    if @is_over() { break }
  }

  @prompt(edit page)
}

fn Game.prompt(self, edit page: Page) {
  if @phase is :packing(hold) {
    page.say("[In orbit: {hold.room().with_noun("crate")} free]")
  }
}

fn Game.obey(edit self, edit page: Page, command: Command) {
  match command {
    :help => briefing.help(edit page)
    :look => if @phase is :packing(hold) { briefing.manifest(edit page, hold) }
    :recipes => briefing.recipe_table(edit page, @colony().stock.planet.recipes())
    :quit => @phase = :over
    :aboard(order) => @obey_aboard(edit page, order)
    :advise | :plan(_) | :ashore(_) => fail Rebuff { reason: "That isn't built yet." }
  }
}

// In orbit, this is the colony that would land.
fn Game.colony(self) -> Colony {
  match @phase {
    :packing(hold) => hold.land()
    :settling(colony) => colony
    :over => panic("a game that's over takes no commands")
  }
}

fn Game.obey_aboard(edit self, edit page: Page, order: ShipOrder) {
  if edit @phase is not :packing(hold) { fail Rebuff { reason: "The ship has landed for good." } }
  match order {
    :pack(cargo, times) => {
      if times > hold.room() / cargo.crates {
        fail Rebuff { reason: "That won't fit in the hold." }
      }

      for _ in 0..times { _ = hold.pack(cargo) }
      briefing.packing_list(edit page, hold)
    }
    :unpack(cargo, times) => {
      if times > hold.count(cargo) { fail Rebuff { reason: "There isn't that much aboard." } }
      for _ in 0..times { _ = hold.unpack(cargo) }
      briefing.packing_list(edit page, hold)
    }
    :suggest => {
      hold = Hold.suggested(hold.planet)
      briefing.packing_list(edit page, hold)
    }
    :land => {
      colony = hold.land()
      if colony.stock.tools.is_empty() {
        fail Rebuff { reason: "Nothing is done with bare hands. Pack a tool, or try 'suggest'." }
      }

      page.say("The ship settles into the grass, and its engines tick as they cool.")
      @phase = :settling(colony)
    }
  }
}
