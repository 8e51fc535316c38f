import ./goods { Kind, items }
import ./optimist { only_by_melting }
import ./planet { Planet }
import ./reader { printed_jobs, unwrapped }
import ./recipes { Recipe }
import ./samples { Sample, gentle, harsh, hilly, lean_stock, made, shipped, stock_of, worn }
import ./stock { Tool }

fn plan_text(stock: Stock, item: Item) -> Text {
  var page = Page()
  plan(edit page, Colony(stock, 1), item)
  page.text
}

test "a plan lists its jobs, and what they cost the ship's tools" {
  expect plan_text(stock_of(gentle, [made(:stone_axe), shipped(:iron_saw, 5)]), :material(:planks))
    == """
      planks: within reach, in 2 jobs with the ship's tools.
        chop, saw planks
      Wear on the ship's tools, before meals and roofs: saw 1 of 5.

      """
}

test "it says when the planet never had something" {
  expect plan_text(stock_of(harsh, [made(:stone_axe)]), :material(:copper))
    .ends_with("Why: this planet has no source of it.\n")
}

test "a plan works when it's typed in just as it was printed" (sample: Sample, item: Item) {
  var stock = sample.stock()
  if judge(stock, item) is :in_doubt | :lost { return }

  jobs = printed_jobs(plan_text(stock, item))
  for job in jobs { _ = stock.run(job) }
  expect jobs.any(job => job.item() == item)
}

test "the advice traces a breakage to what it would cost" {
  var page = Page()
  advise(edit page, stock_of(gentle, [made(:stone_axe), made(:stone_axe), shipped(:iron_saw, 1)]))
  expect page.text.contains(
    "If the ship's saw (1 left) broke now,\n  you could never make: planks,"
  )
  expect page.text.contains("Why: 'saw planks' needs saw**;")
  expect not page.text.contains("replaceable, in")
}

fn advice_text(stock: Stock) -> Text {
  var page = Page()
  advise(edit page, stock)
  unwrapped(page.text)
}

// The ledger comes first, and then a paragraph for each risk, without its opening "If the".
fn advice_paragraphs(stock: Stock) -> List<Text> {
  advice_text(stock).split_text(" If the ").map(paragraph => copy paragraph)
}

test "a breakage's loss isn't blamed on copper that the planet never had" {
  tools = [made(:stone_axe), made(:iron_spade), made(:iron_hammer), made(:forge)]
  advice = advice_text(stock_of(harsh, tools, [(1, :iron), (1, :fuel)]))
  expect advice.contains("If the forge (30 left) broke now, you could never make: planks,")
  expect advice.contains("Why: 'saw planks' needs saw**; 'iron saw' needs hearth***;")
}

test "a breakage's explanation leads to the broken tool, by jobs that the breakage ruled out" {
  set_time_limit(120s)
  for seed in 0..300 {
    stock = lean_stock(seed)
    paragraphs = advice_paragraphs(stock)
    for at, risk in risks.find(stock) {
      if risk.lost.is_empty() { continue }

      links = read_links(paragraphs[at + 1])
      end = links.find_where(((job, missing)) => is_supplied_by(risk.tool, job, missing))
      expect end is some(last)
        and links[..=last].all(
          ((job, _)) => Reach(stock).open.has(job) and not risk.afterward.open.has(job)
        )
    }
  }
}

test "a paragraph with no loss ends with a reason just if melting would be an item's only hope" {
  set_time_limit(120s)
  var reasons = 0
  for seed in 0..200 {
    stock = if seed % 4 == 0 {
      stock_of(hilly, lean_stock(seed, essentials[..4]).tools)
    } else {
      lean_stock(seed)
    }

    paragraphs = advice_paragraphs(stock)
    for at, risk in risks.find(stock) {
      if not risk.lost.is_empty() { continue }

      (paragraph, hopes) = (paragraphs[at + 1], only_by_melting(risk.afterward.stock))
      first = risk.in_doubt.first_where(item => hopes.has(item))
      expect paragraph.contains("Why:") == (first is not none)
      if first is none { continue }

      links = read_links(paragraph)
      expect paragraph.ends_with(".") and links[0].0.item() == first
      expect links.any(((job, missing)) => is_supplied_by(risk.tool, job, missing))
      expect links.all(((job, _)) => not job.is_melting())
      reasons += 1
    }
  }

  expect reasons >= 10
}

test "she names melting only to say why a breakage would lose what nothing else could make" {
  set_time_limit(120s)
  expect advice_text(stock_of(harsh, [shipped(:iron_saw, 1), made(:furnace)], [(1, :fuel)]))
    .contains("(1 left) broke now, you could never make: iron Why: 'melt saw' needs an iron saw;")

  for seed in 0..300 {
    stock = lean_stock(seed)
    for item in items {
      expect not plan_text(stock, item).replace("smelt", "").contains("melt")
    }

    paragraphs = advice_paragraphs(stock)
    for at, risk in risks.find(stock) {
      if paragraphs[at + 1].contains("'melt") {
        expect Reach(stock).is_melting_only_hope(risk.lost[0])
      }
    }
  }
}

test "a reason names a job's wear just where the rack has a tool with enough stars" {
  set_time_limit(120s)
  var too_worn = 0
  for seed in 0..200 {
    stock = lean_stock(seed)
    for item in items.filter(item => Reach(stock).is_lost(item)) {
      too_worn += check_wear_named(unwrapped(plan_text(stock, item)), stock.tools)
    }

    paragraphs = advice_paragraphs(stock)
    for at, risk in risks.find(stock) {
      too_worn += check_wear_named(paragraphs[at + 1], risk.afterward.stock.tools)
    }
  }

  expect too_worn >= 10
}

// Returns how many of the reason's links name a wear.
fn check_wear_named(text: Str, rack: [Tool]) -> Int {
  if not text.contains("Why: '") { return 0 }

  for (job, missing) in read_links(text) {
    need = job.needs.first_where(need => missing.starts_with(graded(need))) else continue
    is_held = rack.any(
      tool => "{tool.model.kind}{"*".repeat(tool.model.quality)}".starts_with(graded(need))
    )
    expect missing == graded(need) + if is_held { " with {need.wear} wear left" } else { "" }
  }

  text.count("wear left")
}

fn is_supplied_by(tool: Tool, job: Recipe, missing: Str) -> Bool {
  job.needs.any(need => graded(need) == missing.cut_text(" with").0 and tool.serves(need))
    or (job.melts == tool.model and missing == "an {tool.model.title()}")
}

// Reads each "'job' needs something" that follows a paragraph's "Why:".
fn read_links(paragraph: Str) -> List<(Recipe, Text)> {
  why = paragraph.cut_text("Why: ").1 else panic("a loss has a reason")
  why.cut('.').0.split_text("; ").map(link => {
    (title, some(missing)) = link.trim_prefix("'").cut_text("' needs ") else panic("that's no link")
    (Recipe.from_name(title.replace(" ", "_")) else panic("that isn't a job"), copy missing)
  })
}

table opening_words(verdict: Verdict) -> Str {
  :replaceable(_)  => "replaceable,"
  :within_reach(_) => "within reach,"
  :in_doubt        => "IN DOUBT:"
  :lost            => "LOST:"
}

test "a plan gives the verdict in its own words, and speaks of loss only for what's lost" {
  set_time_limit(120s)
  var heard = Set<Text>()
  for seed in 0..100 {
    stock = lean_stock(seed)
    for item in items {
      (verdict, text) = (judge(stock, item), plan_text(stock, item))
      expect text.starts_with("{item.title()}: {opening_words(verdict)}")
      for word in ["lost", "ever", "why:"] {
        expect text.lower_ascii().contains(word) == (verdict is :lost)
      }

      if verdict is :replaceable(_) | :within_reach(_) { check_printed_chain(stock, item, text) }
      heard.add(opening_words(verdict))
    }
  }

  expect heard.size == 4
}

// Follows a plan, and compares what happens with all that the plan says.
fn check_printed_chain(stock: Stock, item: Item, text: Str) {
  (jobs, words) = (printed_jobs(text), unwrapped(text))
  var after = copy stock
  for job in jobs { _ = after.run(job) }
  expect jobs.any(job => job.item() == item) and words.contains(", in {jobs.size} job")

  var is_ship_worn = false
  for kind in Kind.all {
    (had, left) = (ship_wear(stock, kind), ship_wear(after, kind))
    expect words.contains("{kind} {had - left} of {had}") == (left < had)
    if left < had { is_ship_worn = true }
  }

  expect words.contains("with the ship's tools") == is_ship_worn
  expect words.contains("replaceable") == (stock.has(item) and not is_ship_worn)
}

fn ship_wear(stock: Stock, kind: Kind) -> Int {
  stock.tools.sum(tool => if tool.is_from_ship and tool.model.kind == kind { tool.left } else { 0 })
}

test "the ledger gives each essential's verdict, and keeps a breakage's doubts from its losses" {
  set_time_limit(120s)
  var doubts = 0
  for seed in 0..100 {
    stock = lean_stock(seed)
    paragraphs = advice_paragraphs(stock)
    for model in essentials {
      expect paragraphs[0].contains("{model.title()} {opening_words(judge(stock, :tool(model)))}")
    }

    found = risks.find(stock)
    expect paragraphs.size == 1 + found.size
    expect paragraphs[0].contains("Nothing is one breakage") == found.is_empty()
    for at, risk in found {
      paragraph = paragraphs[at + 1]
      expect paragraph.starts_with("{tool_name(risk.tool)} ({risk.tool.left} left) broke now,")
      expect listed_after(paragraph, "you could never make: ") == risk.lost
      expect listed_after(paragraph, "she would know no way to make: ") == risk.in_doubt
      doubts += risk.in_doubt.size
    }
  }

  expect doubts > 0
}

fn listed_after(paragraph: Str, label: Str) -> List<Item> {
  rest = paragraph.cut_text(label).1 else return []
  rest.cut_text(" Why:").0
    .split_text(", ")
    .map(name => items.first_where(item => item.title() == name) else panic("that isn't an item"))
}

test "she says when five chains don't add up to one" {
  missing = "She has no one chain for all five yet."
  tools = essentials.map(model => worn(model, 2))
  stock = stock_of(harsh, tools, [(2, :iron), (1, :fuel), (6, :bricks), (1, :bellows)])
  expect adviser.renewal(stock) is none and advice_text(stock).contains(missing)
  expect not advice_text(stock_of(harsh, tools, [(1, :iron), (1, :fuel)])).contains(missing)
}

// The bellows here take two jobs' worth of planks.
fn warning_with(saws: [Tool]) -> Text {
  planet = Planet { resources: [:clay_banks, :peat_moor, :waterfall, :native_copper, :bog_iron] }
  var page = Page()
  warn(edit page, stock_of(planet, saws + [made(:stone_axe), made(:stone_axe)]))
  unwrapped(page.text)
}

test "her warning names the essentials that she can't make, and the tools that can't be spared" {
  no_way = "The adviser sees no way to make: iron axe, iron spade, iron hammer, iron saw, forge"
  no_spare = "The adviser says you can't spare the iron saw"
  expect warning_with([made(:iron_saw), made(:iron_saw)]) == ""
  expect warning_with([made(:iron_saw)]) == "{no_spare} (30 left)."
  expect warning_with([worn(:iron_saw, 1)]) == "{no_way} {no_spare} (1 left)."
  expect warning_with([]) == no_way
}
