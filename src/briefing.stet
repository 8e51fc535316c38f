// What the player is told about the rules, the planet and the hold.
import ./colony { ration, roof_planks }
import ./hold { Cargo, Hold, capacity, household }
import ./page { Page, counted, graded, stars }
import ./planet { Planet }
import ./recipes { Recipe }

pub fn opening(edit page: Page, seed: u64, planet: Planet) {
  page.say("BEFORE THE LAST SAW BREAKS")
  page.gap()
  page.say("""
    Your whole kingdom is a household of {household} and a ship that can land once. Its tools are
    good iron, and nearly worn out. To last, you must build a forge, and be able to replace it and
    the iron axe, spade, hammer and saw with no help from the ship's tools. But a saw takes metal,
    metal takes bellows, bellows take planks, and planks take a saw.
    """)
  page.gap()
  page.say("Below lies planet {seed}. Besides trees, stone and soil, the lookout sees:")
  for resource in planet.resources { page.say("- {resource.description}", indent: 2) }
  if not planet.has_copper() {
    page.say("There's no copper, so the ship's hammer has to last until you can work iron.")
  }

  page.gap()
}

pub fn manifest(edit page: Page, hold: Hold) {
  var rows: List<List<Text>> = [["CARGO", "CRATES", "EACH BRINGS", "PACKED"]]
  for cargo in Cargo.all {
    brings = match cargo.contents {
      :tool(model, left) => "an {model.title()}{stars(model.quality)} with {left} wear left"
      :goods(count, material) => counted(count, material)
      :settler => "one more worker, and one more mouth"
    }

    packed = if hold.count(cargo) > 0 { "{hold.count(cargo)}" } else { "-" }
    rows.push([cargo.name, "{cargo.crates}", brings, packed])
  }

  page.columns(rows)
  page.gap()
  page.say(
    "The hold takes {capacity} crates. Try 'pack saw', 'pack 3 food' or 'suggest', and then 'land'. 'help' has the rules."
  )
}

pub fn packing_list(edit page: Page, hold: Hold) {
  aboard = Cargo.all.filter(cargo => hold.count(cargo) > 0)
  entries = aboard.map(cargo => "{cargo} x{hold.count(cargo)}")
  page.say(if entries.is_empty() { "The hold is empty." } else { "Aboard: {entries.join(", ")}." })
}

pub fn recipe_table(edit page: Page, recipes: [Recipe]) {
  var rows: List<List<Text>> = [["JOB", "MAKES", "FROM", "TOOLS AND WEAR"]]
  for recipe in recipes {
    makes = match recipe.product {
      :goods(count, material) => counted(count, material)
      :tool(model) => "{model.kind}{stars(model.quality)} {model.life}"
    }

    var inputs = recipe.inputs.map(input => counted(input.count, input.material))
    if recipe.melts is some(model) { inputs.insert(0, model.title()) }
    tools = recipe.needs.map(need => "{graded(need)} {need.wear}")
    rows.push([recipe.title(), makes, inputs.join(", "), tools.join(" ")])
  }

  page.columns(rows)
  page.gap()
  page.say(
    "Stars are quality, and a better tool will always do. The number after a tool is the wear that a new one can take, or that the job takes from it."
  )
}

pub fn help(edit page: Page) {
  page.columns([
    ["pack saw, unpack 2 food", "fill or empty the hold, before you land"],
    ["suggest", "let the quartermaster repack the hold for this planet"],
    ["land", "go down, for good"],
    ["till, stone axe 2", "set one worker, or several, to a job"],
    ["end", "end the season"],
    ["undo", "take back this season's last job"],
    ["jobs", "list the jobs that you could do now"],
    ["recipes", "list every job that this planet allows"],
    ["look", "show the hold, or the colony"],
    ["advise", "ask what's one breakage from being lost"],
    ["plan forge", "ask for a chain of recipes that makes something"],
    ["schedule forge", "ask for safe orders, by season, that make something"],
    ["schedule victory", "ask for safe orders that win"],
    ["follow, follow 3", "carry out the schedule's next season, or several"],
    ["quit", "give up the crown"],
  ])

  page.gap()
  page.say("""
    Put commas between commands to give several on a line. Each settler does one job a season, and
    what they make can be used at once. Each eats {ration} food a season, and needs
    {counted(roof_planks, :planks)} for their roof at the end of every winter. Half of those who go
    without die. Nothing grows in winter.
    """)
  page.gap()
  page.say("""
    You win when you have an iron axe, spade, hammer and saw, and a forge, and the adviser can show
    one chain that remakes all five without the ship's tools. You lose if a season ends with
    everyone dead, or with one of the five beyond making.
    """)
}
