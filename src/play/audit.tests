// Plays a game beside the plain model, and checks each reply against it. What should be warned of
// is worked out afresh here, so that it can't share a mistake with the game.
import random
import ../adviser { judge, renewal }
import ../colony { Colony }
import ../game { Session, settled }
import ../goods { Item, items }
import ../ledger { Ledger }
import ../optimist { only_by_melting }
import ../reader { unwrapped }
import ../recipes { Recipe }
import ../stock { Stock }
import ./phrases { ask_again, can_undo, doubt_warning, melting_warning, roofs }

const forge_first: List<Item> = [
  :tool(:forge),
  :tool(:iron_saw),
  :tool(:iron_hammer),
  :tool(:iron_spade),
  :tool(:iron_axe),
]

// A game, played beside the plain model. `given_up` is all that the adviser has called lost at the
// start of a season, when it's too late for `undo`. `told_of_loss_at` is how many of the season's
// jobs had been done when the landing or a job warned of a loss that hasn't been undone.
pub data Audit {
  game: Session,
  ledger: Ledger,
  past: List<Ledger> = [],
  is_warned: Bool = false,
  told_of_loss_at: Size? = none,
  given_up: List<Item> = [],
  transcript: Text = "",
}

// A colony that's stranded from the start stands for a landing that was warned against.
pub fn Audit.new(colony: Colony) -> Audit {
  Audit {
    game: settled(colony),
    ledger: Ledger { ..Ledger(colony.stock, colony.settlers), busy: colony.busy, age: colony.age },
    told_of_loss_at: if colony.fate() is some(:stranded(_)) { 0 } else { none },
  }
}

pub fn Audit.reply(edit self, line: Str) -> Text {
  text = unwrapped(@game.reply(line))
  @transcript += text
  text
}

pub fn Audit.work(edit self, recipe: Recipe, times: Int) {
  done = @past.size
  var rest = @reply("{recipe.title()} {times}")
  for _ in 0..times {
    before = @ledger
    report = @ledger.work(recipe) else break
    expect rest.starts_with(report) and not @given_up.has(recipe.item())
    @past.push(before)
    @is_warned = false
    rest = copy rest.trim_prefix(report).trim()
    if job_warning(before.stock(), @ledger.stock()) is some(warning) {
      expect rest == "{warning} {@ledger.prompt()}"
      return
    }

    if rest.starts_with("Now no new") { @told_of_loss_at = @told_of_loss_at else @past.size }
    if rest.starts_with("Now no new") or rest.starts_with("The adviser comes running") { break }
  }

  expect not rest.contains("Made ")
  if @past.size > done and not @game.is_over() {
    expect rest.contains(can_undo) == @can_undo_a_loss()
    expect rest.contains(can_undo) == rest.contains("can ever be made!")
  }
}

// What a job should say if it has harmed an essential, short of losing one.
pub fn job_warning(before: Stock, after: Stock) -> Text? {
  verdicts = forge_first.map(goal => (goal, judge(before, goal), judge(after, goal)))
  if verdicts.any(row => row is (_, _, :lost)) or renewal(after) is not none { return none }

  (earlier, later) = (only_by_melting(before), only_by_melting(after))
  if forge_first.first_where(goal => later.has(goal) and not earlier.has(goal)) is some(goal) {
    return melting_warning(goal.title())
  }

  row = try verdicts.first_where(row => row is (_, :replaceable(_) | :within_reach(_), :in_doubt))
  doubt_warning(row.0.title())
}

// Whether an essential is lost now, and none would be with this season's jobs taken back.
fn Audit.can_undo_a_loss(self) -> Bool {
  var trial = copy @game
  if not trial.reply("advise").contains("LOST") { return false }
  for _ in @past { _ = trial.reply("undo") }
  not trial.reply("advise").contains("LOST")
}

pub fn Audit.undo(edit self) {
  expect @reply("undo").starts_with("No job has been done") == @past.is_empty()
  @ledger = @past.pop() else return
  @is_warned = false
  if @told_of_loss_at is some(jobs) and jobs > @past.size { @told_of_loss_at = none }
}

pub fn Audit.end(edit self) {
  var next = copy @ledger
  (report, text) = (next.end(), @reply("end"))
  stakes = deaths_at_stake(report) + essential_at_stake(@ledger.stock(), next.stock())
  @is_warned = not stakes.is_empty() and not @is_warned
  if @is_warned {
    expect text == "{stakes.map(stake => stake.warning).join(" ")} {ask_again} {@ledger.prompt()}"
    return
  }

  expect stakes.all(stake => text.contains(stake.outcome))
  if text.contains("DEFEAT") and next.settlers > 0 {
    expect @told_of_loss_at is not none or stakes.any(stake => stake.warning.contains("ever"))
  }

  @ledger = next
  @past.clear()
  @told_of_loss_at = none
  if @game.is_over() {
    expect text.starts_with(report) and text.contains("Nobody is left") == (@ledger.settlers == 0)
    return
  }

  expect text.starts_with("{report} {@ledger.status()}") and @ledger.settlers > 0
  for item in items {
    if @game.reply("plan {item.title()}").contains("LOST") { @given_up.push_unique(item) }
  }
}

// Mostly ends seasons, so that there are planks left for the roofs to take.
pub fn Audit.play_out_year(edit self, edit rng: random.Rng) {
  while not @game.is_over() and @ledger.age < 4 {
    jobs = Recipe.all.filter(recipe => @game.colony().can_work(recipe))
    match rng.below(6) {
      0 => @undo()
      1 | 2 => @work(rng.choice(jobs) else continue, 1 + rng.below(4))
      else => @end()
    }
  }
}

// A sentence of the first `end`'s warning, and the words of the second's reply that bear it out.
data Stake { warning: Text, outcome: Text }

fn deaths_at_stake(report: Str) -> List<Stake> {
  dead = report.cut_text("its dead: ").1 else return []
  [Stake { warning: "Settlers would die: {dead}", outcome: "buries its dead: {dead}" }]
}

fn essential_at_stake(before: Stock, after: Stock) -> List<Stake> {
  verdicts = forge_first.map(goal => (goal.title(), judge(before, goal), judge(after, goal)))
  if verdicts.any(row => row is (_, :lost, _)) or renewal(after) is not none { return [] }

  if verdicts.first_where(row => row is (_, _, :lost)) is some((name, _, _)) {
    warning = "{roofs} no new {name} could ever be made."
    return [Stake { warning, outcome: "No new {name} can ever be made here." }]
  }

  doubts = verdicts.filter(row => row is (_, _, :in_doubt))
  (name, _, _) = doubts.first_where(row => row is not (_, :in_doubt, _)) else return []
  warning = "{roofs} the adviser would see no way to make a new {name}."
  names = doubts.reversed().map(row => row.0).join(", ")
  [Stake { warning, outcome: "The adviser sees no way to make: {names}" }]
}

pub fn has_to_melt(stock: Stock) -> Bool {
  only_by_melting(stock).any(item => forge_first.has(item))
}
