import ./commands
import ./goods { Material, Model, Wear }
import ./samples { every_planet, gentle, harsh, shipped, stock_of, worn }
import ./stock { Tool }

test "every planet's recipes fit the screen" {
  for planet in every_planet() {
    var page = Page()
    recipe_table(edit page, planet.recipes())
    expect page.text.lines().all(row => row.size <= 80)
  }
}

// Reads the table at the top of a page by its headings, as a player would.
fn read_table(page: Page, headings: [Str]) -> List<List<Text>> {
  rows = page.text.cut_text("\n\n").0.lines()
  edges = headings.map(heading => rows[0].cut_text(heading).0.size) + [80]
  rows[1..].map(row => {
    padded = row.pad_end(80)
    List.filled_by(headings.size, at => copy padded[edges[at]..edges[at + 1]].trim())
  })
}

fn read_number(digits: Str) -> Int { digits.to_int() else panic("that isn't a number") }

// Reads "3 planks", "1 plank" or "bellows".
fn read_goods(phrase: Str) -> (Size, Material) {
  (count, some(name)) = phrase.cut(' ') else return read_goods("1 {phrase}")
  material = Material.from_name(name) else Material.from_name("{name}s") else panic("no such goods")
  (read_number(count), material)
}

// Reads "hearth** 2 hammer* 1", as tools of just that quality and with just that wear left.
fn read_tools(cell: Str) -> List<Tool> {
  cell.words().list().chunks(2).map(pair => worn(read_model(pair[0]), read_number(pair[1])))
}

fn read_model(word: Str) -> Model {
  (kind, grade) = (word.replace("*", ""), word.count("*"))
  Model.all.first_where(model => model.kind.name == kind and model.quality == grade)
    else panic("no such tool")
}

test "a job uses up just what its row says, and leaves just what its row promises" {
  for planet in every_planet() {
    var page = Page()
    recipe_table(edit page, planet.recipes())
    rows = read_table(page, ["JOB", "MAKES", "FROM", "TOOLS AND WEAR"])
    expect rows.map(row => row[0]) == planet.recipes().map(recipe => recipe.title())
    for row in rows {
      :ashore(:work(recipe, 1)) = commands.parse(row[0]) else panic("that isn't a job")
      inputs = row[2].split_text(", ").filter(part => not part.is_blank())
      scrap = inputs.filter_map(part => worn(try Model.from_name(part.replace(" ", "_")), 5))
      goods = inputs[scrap.size..].map(part => read_goods(part))
      var stock = stock_of(planet, read_tools(row[3]) + scrap, goods)

      // The stars don't ask for more than the job does.
      for at, tool in read_tools(row[3]) {
        cruder = Model.all.last_where(
          model => model.kind == tool.model.kind and model.quality < tool.model.quality
        ) else continue
        tools = stock.without_tool(at).tools + [worn(cruder, tool.left)]
        expect stock_of(planet, tools).lacks(recipe).any(lack => lack is :tool(_))
      }

      _ = stock.run(recipe)
      expect stock
        == if row[1].has('*') {
          stock_of(planet, read_tools(row[1]))
        } else {
          stock_of(planet, [], [read_goods(row[1])])
        }
    }
  }
}

test "cargo takes the room and brings the things that its row says" {
  for at, cargo in Cargo.all {
    var hold = Hold(gentle), page = Page()
    expect hold.pack(cargo)
    manifest(edit page, hold)
    rows = read_table(page, ["CARGO", "CRATES", "EACH BRINGS", "PACKED"])
    [name, crates, brings, packed] = rows[at] else panic("a row has four cells")
    expect name == cargo.name and hold.room() == 30 - read_number(crates)
    expect packed == "1" and rows.count(row => row[3] != "-") == 1

    colony = hold.land()
    expect (colony.settlers, colony.stock) == match brings.words().list() {
      ["an", "iron", tool, "with", left, "wear", "left"] =>
        (4, stock_of(gentle, [shipped(read_model(tool), read_number(left))]))
      ["one", "more", "worker,", ..] => (5, stock_of(gentle, []))
      else => (4, stock_of(gentle, [], [read_goods(brings)]))
    }
  }
}

test "the lookout reports this planet's resources, and warns if it has no copper" {
  planet = each(gentle, harsh)
  var page = Page()
  opening(edit page, 7, planet)
  expect page.text.lines().filter_map(row => row.strip_prefix("  - "))
    == planet.resources.map(resource => resource.description)
  expect page.text.contains("There's no copper") == (planet == harsh)
}
