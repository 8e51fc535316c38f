// One game, which answers each line that the player types.
import ./adviser
import ./briefing
import ./chronicle
import ./colony { Colony, Fate, has_earned }
import ./commands { ColonyOrder, Command, Mistake, ShipOrder, Times }
import ./counsel
import ./goods { essentials }
import ./harm { Harm, is_harmless }
import ./hold { Hold }
import ./page { Page }
import ./planet { Planet }
import ./reach { Reach }
import ./recipes { Recipe }
import ./schedule { Request, Schedule }
import ./scheduler

type Phase = packing(Hold) | settling(Turn) | over

// A season in progress. `past` holds the colony as it was before each of the season's jobs.
// `is_warned_of_end` says that the player has been told what `end` would cost.
type Turn { colony: Colony, past: List<Colony> = [], is_warned_of_end: Bool = false }
  // A warning only stands while the colony is the one that it was given for.
  claim every method {
    if @is_warned_of_end { identical(@colony, old @colony) }
  }

// `is_warned_of_landing` says that the player has been told not to land with the hold as it is.
// `schedule` is what's left of the last one that was shown.
pub type Game {
  phase: Phase,
  is_warned_of_landing: Bool = false,
  schedule: Schedule? = none,
  rows_followed: Size = 0,
}
  // A schedule is only kept while the colony is the one that it was made for.
  claim if @schedule is some(schedule) {
    match @phase {
      :packing(hold) => schedule.colonies[0] == hold.land()
      :settling(turn) => schedule.colonies[0] == turn.colony
      :over => false
    }
  }

// A command that couldn't be carried out.
type Rebuff { reason: Text }

// A command that couldn't be carried out, and has said why.
type Explained {}

const land_first = "You have to 'land' first."

pub fn Game.start(edit page: Page, seed: u64) -> Game {
  hold = Hold(Planet.from_seed(seed))
  briefing.opening(edit page, seed, hold.planet)
  briefing.manifest(edit page, hold)
  game = Game { phase: :packing(hold) }
  game.prompt(edit page)
  game
}

pub fn Game.is_over(self) -> Bool { @phase is :over }

// A line stops at its first command that fails, since the later ones may have counted on it.
pub fn Game.answer(edit self, edit page: Page, line: Str) {
  parts = line.split(',').filter(part => not part.is_blank())
  for at, part in parts {
    @obey(edit page, commands.parse(part)) catch e {
      match e {
        Mistake(mistake) => page.say(mistake.message)
        Rebuff(rebuff) => page.say(rebuff.reason)
        Explained(_) => {}
      }

      if at + 1 < parts.size { page.say("The rest of that line was skipped.") }
      break
    }

    if @is_over() { break }
  }

  @prompt(edit page)
}

fn Game.prompt(self, edit page: Page) {
  match @phase {
    :packing(hold) => page.say("[In orbit: {hold.room().with_noun("crate")} free]")
    :settling(Turn { colony, .. }) =>
      page.say("[{chronicle.date(colony)}: {colony.free_workers().with_noun("worker")} free]")
    :over => {}
  }
}

fn Game.obey(edit self, edit page: Page, command: Command) {
  match command {
    :help => briefing.help(edit page)
    :look => @look(edit page)
    :recipes => briefing.recipe_table(edit page, @colony().stock.planet.recipes())
    :quit => {
      page.say("You lay down the crown.")
      @schedule = none
      @phase = :over
    }
    :aboard(order) => @obey_aboard(edit page, order)
    :ashore(order) => @obey_ashore(edit page, order)
    :advise => counsel.advise(edit page, @colony().stock)
    :plan(item) => counsel.plan(edit page, @colony(), item)
    :schedule(goal) => @offer_schedule(edit page, goal)
    :follow(rows) => @follow(edit page, rows)
  }
}

fn Game.offer_schedule(edit self, edit page: Page, goal: Request) {
  // Asking changes nothing but the schedule: not the colony, and not a warning.
  claim identical(@phase, old @phase) and @is_warned_of_landing == old @is_warned_of_landing
  claim if fails { identical(self, old self) }

  colony = @colony()
  if goal is :item(item) and Reach(colony.stock).is_lost(item) {
    counsel.plan(edit page, colony, item)
    fail Explained {}
  }

  schedule = scheduler.find(colony, goal)
    else fail Rebuff { reason: "The adviser finds no safe schedule for that." }
  counsel.show_schedule(edit page, schedule)
  @schedule = schedule
}

fn Game.follow(edit self, edit page: Page, rows: Times) {
  claim succeeds == (old @phase is :settling(_) and old @schedule is not none)

  if @phase is not :settling(_) { fail Rebuff { reason: land_first } }
  if @schedule is none {
    fail Rebuff { reason: "There's no schedule to follow. Try 'schedule forge'." }
  }

  for _ in 0..rows {
    @follow_row(edit page)
    if @schedule is none { break }
  }
}

fn Game.follow_row(edit self, edit page: Page) {
  proved require @phase is not :packing(_)

  @rows_followed += 1
  while @schedule.take() is some(schedule) {
    order = schedule.orders[0]
    @obey_first(edit page, schedule)
    @schedule = schedule.rest()
    if order is :end { break }
  }
}

// Gives a schedule's first order, just as if it had been typed.
fn Game.obey_first(edit self, edit page: Page, schedule: Schedule) {
  proved require @phase is :settling(turn) and turn.colony == schedule.colonies[0]

  // It isn't refused or warned of, and it does just what it did in the rehearsal.
  claim succeeds
  claim match @phase {
    :packing(_) => false
    :settling(turn) => turn.colony == schedule.colonies[1] and turn.colony.fate() is none
    :over => schedule.goal is :victory and schedule.orders.size == 1
  }

  match schedule.orders[0] {
    :job(recipe) => @work_once(edit page, recipe)
    :end => @obey_ashore(edit page, :end)
  }
}

fn Game.look(self, edit page: Page) {
  match @phase {
    :packing(hold) => briefing.manifest(edit page, hold)
    :settling(turn) => {
      chronicle.status(edit page, turn.colony)
      counsel.warn(edit page, turn.colony.stock)
    }
    :over => {}
  }
}

// In orbit, this is the colony that would land.
fn Game.colony(self) -> Colony {
  match @phase {
    :packing(hold) => hold.land()
    :settling(turn) => turn.colony
    :over => panic("a game that's over takes no commands")
  }
}

fn Game.obey_aboard(edit self, edit page: Page, order: ShipOrder) {
  if edit @phase is not :packing(hold) { fail Rebuff { reason: "The ship has landed for good." } }
  if order is not :land { @is_warned_of_landing = false }
  hold = match order {
    :pack(cargo, times) => all_or_none(copy hold, times, (edit trial) => trial.pack(cargo))
      else fail Rebuff { reason: "That won't fit in the hold." }
    :unpack(cargo, times) => all_or_none(copy hold, times, (edit trial) => trial.unpack(cargo))
      else fail Rebuff { reason: "There isn't that much aboard." }
    :suggest => Hold.suggested(hold.planet)
    :land => return @land(edit page)
  }

  @schedule = none
  briefing.packing_list(edit page, hold)
}

// Returns the hold after this many steps, or none if one of them can't be done.
fn all_or_none(take hold: Hold, times: Times, step: fn(edit Hold) -> Bool) -> Hold? {
  for _ in 0..times {
    if not step(edit hold) { return none }
  }

  hold
}

fn Game.land(edit self, edit page: Page) {
  proved require @phase is :packing(_)

  colony = @colony()
  if not adviser.endangered(colony.stock).is_empty() and not @is_warned_of_landing {
    @is_warned_of_landing = true
    fail Rebuff {
      reason: "The adviser sees no way to win with this cargo. Try 'advise' or 'suggest', or type 'land' again to go anyway.",
    }
  }

  page.say("The ship settles into the grass, and its engines tick as they cool.")
  @phase = :settling(Turn { colony })
  @look(edit page)
  page.say("Try 'jobs', 'advise' or 'plan forge'. Type a job's name to do it.")
}

fn Game.obey_ashore(edit self, edit page: Page, order: ColonyOrder) {
  // An order for jobs stops its line if it costs the adviser her chain for an essential, or leaves
  // melting as one's only hope.
  claim if succeeds
      and order is :work(_, _)
      and old @phase is :settling(start)
      and not start.began_stranded() {
    @phase is not :settling(later) or is_harmless(start.colony.stock, later.colony.stock)
  }

  if edit @phase is not :settling(turn) { fail Rebuff { reason: land_first } }
  match order {
    :work(recipe, times) => @work(edit page, recipe, times)
    :jobs if turn.colony.free_workers() == 0 => page.say(chronicle.nobody_free)
    :jobs =>
      briefing.recipe_table(edit page, Recipe.all.filter(recipe => turn.colony.can_work(recipe)))
    :undo => {
      turn.undo(edit page)
      @schedule = none
    }
    :end => {
      turn.end(edit page)
      @schedule = none
      if turn.colony.fate() is some(fate) { @finish(edit page, fate) } else { @look(edit page) }
    }
  }
}

// Does a job up to this many times. One that's refused, that warns or that wins is the last.
fn Game.work(edit self, edit page: Page, recipe: Recipe, times: Times) {
  proved require @phase is :settling(_)

  claim if succeeds and old @phase is :settling(start) and not start.began_stranded() {
    @phase is not :settling(later) or is_harmless(start.colony.stock, later.colony.stock)
  }

  for _ in 0..times {
    invariant old @phase is :settling(start)
      and @phase is :settling(turn)
      and turn.began_stranded() == start.began_stranded()
      and (turn.began_stranded() or is_harmless(start.colony.stock, turn.colony.stock))

    @work_once(edit page, recipe)
    if @is_over() { return }
  }
}

fn Game.work_once(edit self, edit page: Page, recipe: Recipe) {
  if edit @phase is not :settling(turn) { panic("jobs are only done ashore") }
  before = copy turn.colony.stock
  turn.work(edit page, recipe)
  @schedule = none

  // Victory comes at once, but defeat waits for the season's end, so that the job can be undone.
  match turn.colony.fate() {
    none => if harm.short_of_loss(before, turn.colony.stock) is some(harm) { warn_of(harm) }
    some(:stranded(model)) => if not turn.began_stranded() { warn_of(:lost(model)) }
    some(fate) => @finish(edit page, fate)
  }
}

// The job stays done, but its order and its line stop.
fn warn_of(harm: Harm) { fail Rebuff { reason: chronicle.job_warning(harm) } }

fn Game.finish(edit self, edit page: Page, fate: Fate) {
  proved require @phase is :settling(turn) and has_earned(turn.colony, fate)
  proved require @schedule is none

  colony = @colony()
  match fate {
    :renewed(chain) => {
      page.say("The adviser comes running, with one chain that remakes all five essentials:")
      counsel.show_chain(edit page, chain)
    }
    :stranded(model) => {
      page.say("The adviser closes her ledger. The {model.title()} is lost.")
      counsel.say_why(edit page, Reach(colony.stock), :tool(model))
    }
    :perished => {}
  }

  chronicle.ending(edit page, colony, fate)
  if fate is :renewed(_) { chronicle.credit_adviser(edit page, colony, @rows_followed) }
  @phase = :over
}

fn Turn.work(edit self, edit page: Page, recipe: Recipe) {
  before = @colony
  used = @colony.work(recipe) catch refusal {
    fail Rebuff { reason: chronicle.refusal_text(before.stock, recipe, refusal) }
  }

  @past.push(before)
  @is_warned_of_end = false
  chronicle.job(edit page, recipe, used)
}

// After a hopeless landing, no job is to blame, and `undo` can't help.
fn Turn.began_stranded(self) -> Bool { (@past.first() else @colony).fate() is some(:stranded(_)) }

fn Turn.undo(edit self, edit page: Page) {
  @colony = @past.pop() else fail Rebuff { reason: "No job has been done this season." }
  @is_warned_of_end = false
  page.say("The last job is taken back.")
}

// If the season's end would kill anyone, or cost the colony an essential, the player has to ask
// twice.
fn Turn.end(edit self, edit page: Page) {
  // Without a warning, nobody dies, and the only defeat is one that was already due.
  claim if not old @is_warned_of_end { @colony.settlers >= old @colony.settlers }
  claim if not old @is_warned_of_end and @colony.fate() is some(:stranded(_)) {
    (old @colony).fate() is some(:stranded(_))
  }

  // Nor does the game go on with a new doubt.
  claim if not old @is_warned_of_end and (old @colony).fate() is none and @colony.fate() is none {
    every model in essentials {
      if adviser.judge(old @colony.stock, :tool(model)) returns before
          and adviser.judge(@colony.stock, :tool(model)) returns after {
        before is :in_doubt or after is not :in_doubt
      }
    }
  }

  // A warning changes nothing else, and the next `end` goes through.
  claim if fails {
    not old @is_warned_of_end and identical(self, Turn { ..old self, is_warned_of_end: true })
  }

  var colony = @colony
  toll = colony.end_season()
  if not @is_warned_of_end
      and chronicle.end_warning(toll, harm.of_season_end(@colony, colony)) is some(reason) {
    @is_warned_of_end = true
    fail Rebuff { reason }
  }

  chronicle.season_end(edit page, toll)
  self = Turn { colony }
}
