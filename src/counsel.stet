// The adviser's words.
import ./adviser { Verdict, judge }
import ./chain { Chain, melts_nothing }
import ./chronicle
import ./colony { Colony }
import ./goods { Item, essentials }
import ./page { Page, counted, graded, listed, tool_name }
import ./reach { Reach }
import ./risks { Risk }
import ./schedule { Order, Schedule, is_safe_stop }
import ./stock { Stock }

pub fn advise(edit page: Page, stock: Stock) {
  page.say("The adviser unrolls her ledger.")
  verdicts = essentials.map(model => (model, judge(stock, :tool(model))))
  page.columns(verdicts.map(((model, verdict)) => ["  {model.title()}", summary(verdict)]))
  if verdicts.all(pair => pair.1 is :replaceable(_)) {
    page.say("She has no one chain for all five yet. Spare tools and materials would help.")
  }

  page.say("""
    A tool is replaceable once you have one, and can make another without the ship's tools. To see a
    chain, ask for it, as in 'plan forge'.
    """)
  page.gap()
  found = risks.find(stock)
  if found.is_empty() { page.say("Nothing is one breakage from being lost.") }
  for risk in found { explain(edit page, stock, risk) }
}

fn summary(verdict: Verdict) -> Text {
  match verdict {
    :replaceable(chain) => "replaceable, in {chain.steps.size.with_noun("job")}"
    :within_reach(chain) => {
      whose = if chain.leans_on_ship() { "the ship's" } else { "your own" }
      "within reach, in {chain.steps.size.with_noun("job")} with {whose} tools"
    }
    :in_doubt => "IN DOUBT: she finds no chain that your supplies would last for"
    :lost => "LOST: no chain can ever make it"
  }
}

fn explain(edit page: Page, stock: Stock, risk: Risk) {
  page.say("If the {at_stake(risk)} broke now,")

  // A paragraph gives one reason at most, just below the list that has its item. A plain doubt has
  // none to give.
  subject = risk.lost.first()
    else risk.in_doubt.first_where(item => risk.afterward.is_melting_only_hope(item))
  for (label, listed_items) in [
    ("  you could never make:", risk.lost[..]),
    ("  she would know no way to make:", risk.in_doubt[..]),
  ] {
    if not listed_items.is_empty() { page.comma_rows(titles(listed_items), label) }
    if subject is some(item) and listed_items.has(item) {
      say_why(edit page, risk.afterward, item, before_breakage: Reach(stock))
    }
  }
}

fn at_stake(risk: Risk) -> Text { "{tool_name(risk.tool)} ({risk.tool.left} left)" }

fn titles(items: [Item]) -> List<Text> { items.map(item => item.title()) }

// Says why an item is lost, or why melting is its only hope.
pub fn say_why(edit page: Page, reach: Reach, item: Item, before_breakage: read Reach? = none) {
  links = reach.trace(item, before_breakage).map(obstacle => {
    missing = match obstacle.lack {
      :site(resource) => resource.description
      :scrap(model) => "an {model.title()}"
      :material(input) => counted(input.count, input.material)
      :tool(need) if reach.stock.tools.any(tool => tool.is_too_worn_for(need)) =>
        "{graded(need)} with {need.wear} wear left"
      :tool(need) => graded(need)
    }

    "'{obstacle.recipe.title()}' needs {missing}"
  })

  reason = if links.is_empty() { "this planet has no source of it" } else { links.join("; ") }
  page.say("Why: {reason}.", indent: 2)
}

// The adviser's word at the start of each season, if she has one.
pub fn warn(edit page: Page, stock: Stock) {
  shaky = adviser.endangered(stock)
  if not shaky.is_empty() {
    page.comma_rows(titles(shaky), "The adviser sees no way to make:")
  }

  tools = risks.find(stock).map(risk => "the {at_stake(risk)}")
  if not tools.is_empty() {
    page.say("The adviser says you can't spare {listed(tools)}.")
  }
}

pub fn plan(edit page: Page, colony: Colony, item: Item) {
  verdict = judge(colony.stock, item)
  page.say("{item.title()}: {summary(verdict)}.")
  match verdict {
    :replaceable(chain) | :within_reach(chain) => {
      show_chain(edit page, chain)
      if chain.steps.any(step => colony.is_frozen_for(step.recipe)) {
        page.say("Nothing grows in winter, so this has to wait for spring.")
      }
    }
    :in_doubt => {}
    :lost => say_why(edit page, Reach(colony.stock), item)
  }
}

// Each row of jobs is a line that the player could type.
pub fn show_chain(edit page: Page, chain: Chain) {
  // Whether to give up a tool is the player's choice.
  proved require melts_nothing(chain)

  page.comma_rows(as_typed(chain.steps.map(step => Order.job(step.recipe))))

  ship_uses = chain.steps.flat_map(step => step.used).filter(use => use.tool.is_from_ship)
  var costs = List<Text>()
  for kind, used in ship_uses.group_by(use => use.tool.model.kind) {
    aboard = chain.stocks[0].tools.filter(tool => tool.is_from_ship and tool.model.kind == kind)
    costs.push("{kind} {used.sum(use => use.wear)} of {aboard.sum(tool => tool.left)}")
  }

  if not costs.is_empty() {
    page.say("Wear on the ship's tools, before meals and roofs: {costs.join(", ")}.")
  }
}

pub fn show_schedule(edit page: Page, schedule: Schedule) {
  proved require is_safe_stop(schedule.outcome())
  proved require schedule.goal is not :spring

  dated = List.filled_by(schedule.orders.size, at => {
    (chronicle.date(schedule.colonies[at]), schedule.orders[at])
  })

  rows = dated.group_by(((date, _)) => date)
  jobs = schedule.orders.count(order => order is :job(_))
  heading = if schedule.goal is :item(item) { item.title() } else { "victory" }
  page.say("{heading}: {jobs.with_noun("job")} in {rows.size.with_noun("season")}.")
  for date, row in rows {
    page.comma_rows(as_typed(row.map(((_, order)) => order)), "{date}:")
  }
}

fn as_typed(orders: [Order]) -> List<Text> {
  orders.chunks_by(order => order).map(run => {
    title = run[0].title()
    if run.size == 1 { title } else { "{title} x{run.size}" }
  })
}
