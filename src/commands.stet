// Reads what the player types.
import ./goods { Item, Kind, essentials, items }
import ./hold { Cargo }
import ./recipes { Recipe }
import ./schedule { Request }

pub type Times = Int where it >= 1

pub type Command =
  | help
  | look
  | recipes
  | advise
  | plan(Item)
  | schedule(Request)
  | follow(Times)
  | quit
  | aboard(ShipOrder)
  | ashore(ColonyOrder)

pub type ShipOrder = pack(Cargo, Times) | unpack(Cargo, Times) | suggest | land
pub type ColonyOrder = work(Recipe, Times) | jobs | undo | end

pub table Mistake | message: Str {
  unknown_command | "Nobody knows what that means. Try 'help', or 'recipes' for the names of jobs."
  unknown_cargo   | "Name something from the list, as in 'pack saw'. 'look' shows the list."
  unknown_item    | "Name a tool or a material, as in 'plan forge' or 'plan planks'."
  unknown_goal    | "Name a tool, a material or victory, as in 'schedule forge'."
  bad_number      | "That isn't a number of times that anyone could do it."
}

pub fn parse(text: Str) -> Command {
  plain = text.lower_ascii().replace("_", " ")
  words = plain.words().list()
  match words {
    ["help" | "?"] => :help
    ["look" | "status"] => :look
    ["recipes"] => :recipes
    ["advise" | "advice" | "adviser"] => :advise
    ["plan", ..] => :plan(parse_item(words[1..].join(" ")) else fail Mistake.unknown_item)
    ["schedule", "victory"] => :schedule(:victory)
    ["schedule", ..] =>
      :schedule(:item(parse_item(words[1..].join(" ")) else fail Mistake.unknown_goal))
    ["quit" | "exit"] => :quit
    ["pack" | "unpack", ..] => {
      (name, times) = split_count(words[1..])
      cargo =
        Cargo.all.first_where(cargo => is_named(cargo.name, name)) else fail Mistake.unknown_cargo
      :aboard(if words[0] == "pack" { :pack(cargo, times) } else { :unpack(cargo, times) })
    }
    ["suggest"] => :aboard(:suggest)
    ["land"] => :aboard(:land)
    ["jobs"] => :ashore(:jobs)
    ["undo"] => :ashore(:undo)
    ["end"] => :ashore(:end)
    else => {
      (name, times) = split_count(words)
      if name == "follow" { return :follow(times) }

      recipe = Recipe.all.first_where(recipe => is_named(recipe.title(), name))
        else fail Mistake.unknown_command
      :ashore(:work(recipe, times))
    }
  }
}

// A kind of tool, such as "saw", stands for the essential of that kind.
fn parse_item(name: Str) -> Item? {
  if Kind.from_name(name) is some(kind) {
    return :tool(
      essentials.first_where(model => model.kind == kind) else panic("each kind has one")
    )
  }

  items.first_where(item => is_named(item.title(), name))
}

fn is_named(title: Str, typed: Str) -> Bool { title.trim_suffix("s") == typed.trim_suffix("s") }

// A count can come first or last, as in "2 saws", "till 2" or the adviser's "till x2".
fn split_count(words: [Str]) -> (Text, Times) {
  if words.size >= 2 {
    last = words.size - 1
    if is_number(words[0]) { return (words[1..].join(" "), parse_times(words[0])) }
    if is_number(words[last]) { return (words[..last].join(" "), parse_times(words[last])) }
  }

  (words.join(" "), 1)
}

fn is_number(word: Str) -> Bool { word.bytes.any(byte => byte.is_digit()) }

fn parse_times(word: Str) -> Times {
  number = word.trim_prefix("x").to_int() else fail Mistake.bad_number
  Times.of(number) else fail Mistake.bad_number
}
