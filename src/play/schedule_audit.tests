// Checks a schedule by typing it in, and works out when it should have been plan's chain.
import ../adviser
import ../game { Session }
import ../goods { Item, Material }
import ../reader { printed_jobs, unwrapped }
import ../scheduler
import ./audit { Audit, has_to_melt, job_warning }
import ./phrases { ask_again, can_undo, none_found }

// Asks for a schedule, types its orders one by one beside the plain model, and checks each of the
// rules for a schedule. Then follows it. Returns its heading, or none if none was shown.
pub fn audit_schedule(take game: Session, asked: Str) -> Text? {
  (start, before) = (game.colony(), copy game)
  text = game.reply("schedule {asked}")
  expect game.has_phase_of(before)
  if text.starts_with(none_found) or text.contains("LOST") { return none }

  expect not has_to_melt(start.stock)
  expect text.lines().all(line => line.size <= 80)
  joined = text.replace("\n  ", " ")
  lines = joined.lines()
  rows = lines[1..lines.size - 1]
  var audit = Audit(start), jobs = 0, last_age: Int? = none
  for row in rows {
    (date, some(orders)) = row.cut_text(": ") else panic("a row has a date")
    expect audit.ledger.prompt().starts_with("[{date}:")
    expect last_age is not some(age) or audit.ledger.age <= age

    audit.transcript.clear()
    for job in printed_jobs("  {orders.trim_suffix("end")}") {
      earlier = audit.ledger.stock()
      report = audit.ledger.work(job) else panic("the model refuses the job")
      expect job_warning(earlier, audit.ledger.stock()) is none
      expect audit.reply(job.title()).starts_with(report)
      expect not audit.transcript.contains(can_undo)
      jobs += 1
      if job.item().title() == asked and last_age is none {
        last_age = audit.ledger.age + if date.ends_with("autumn") { 1 } else { 0 }
      }
    }

    if orders.ends_with("end") {
      report = audit.ledger.end()
      expect audit.reply("end").starts_with(report) and not report.contains("dead")
    }

    typed = without_prompts(audit.transcript)
    seasons = audit.ledger.age + 1
    credit =
      " The adviser gave orders in {game.rows_followed() + 1} of {seasons.with_noun("season")}."
    expect without_prompts(game.reply("follow"))
      == typed + if audit.game.is_over() { credit } else { "" }
  }

  expect game.has_phase_of(audit.game) and game.schedule() is none
  has_won = audit.transcript.contains("VICTORY")
  if not has_won {
    expect last_age == audit.ledger.age - 1 and not game.is_over()
    doubts = adviser.endangered(start.stock)
    expect adviser.endangered(audit.ledger.stock()).all(item => doubts.has(item))
    expect not has_to_melt(audit.ledger.stock())
    if audit.ledger.age % 4 == 2 { audit.see_winter_out() }
  }

  name = if has_won { "victory" } else { asked }
  expect lines[0] == "{name}: {jobs.with_noun("job")} in {rows.size.with_noun("season")}."
  lines[0]
}

// Types the orders that she finds for the autumn and the winter, but doesn't show.
fn Audit.see_winter_out(edit self) {
  sequel = scheduler.find(@game.colony(), :spring) else panic("she has a way through the winter")
  @transcript.clear()
  for order in sequel.orders {
    match order {
      :job(recipe) => @work(recipe, 1)
      :end => @end()
    }
  }

  expect not @transcript.contains(can_undo) and not @transcript.contains(ask_again)
  expect @transcript.contains("VICTORY") or @transcript.contains(", spring: ")
}

fn without_prompts(text: Str) -> Text {
  unwrapped(text.split_text(" free]").map(part => part.cut_text("[Year").0).join(" "))
}

// Types plan's chain, with each job as early as it can be done. Returns the game that this leads
// to, or none if it breaks one of the rules for a schedule, or leaves a winter that isn't easy.
pub fn typed_plan(take game: Session, item: Item) -> Session? {
  doubts = adviser.endangered(game.colony().stock)
  text = game.reply("plan {item.title()}")
  if text.contains("LOST") or text.contains("IN DOUBT") { return none }

  var jobs = printed_jobs(text), is_made = false
  loop {
    var report: Text = ""
    if jobs.first() is some(job) { report = game.reply(job.title()) }
    if report.starts_with("Made") {
      if jobs.remove(0).item() == item { is_made = true }
    } else {
      report = unwrapped(game.reply("end"))
    }

    if report.contains("VICTORY") { return game }
    if game.is_over() or report.contains(can_undo) or report.contains(ask_again) { return none }
    if is_made and report.starts_with("The settlers eat") and not report.contains("winter:") {
      break
    }
  }

  if has_to_melt(game.colony().stock) { return none }
  if game.colony().season() == :autumn and not has_easy_winter(game) { return none }
  if adviser.endangered(game.colony().stock).all(other => doubts.has(other)) { game } else { none }
}

// Whether tilling, chopping and sawing get an autumn's colony to spring, with nothing to warn of.
fn has_easy_winter(take game: Session) -> Bool {
  for (material, share) in [(Material.food, 4), (:planks, 1)] {
    while game.colony().stock.amount(material) < share * game.colony().settlers {
      has_timber = game.colony().stock.has(:material(:timber))
      job = if material == :food { "till" } else if has_timber { "saw planks" } else { "chop" }
      report = game.reply(job)
      if game.is_over() { return true }
      if not report.starts_with("Made") or report.contains(can_undo) { return false }
    }

    if unwrapped(game.reply("end")).contains(ask_again) { return false }
  }

  game.is_over() or not has_to_melt(game.colony().stock)
}
