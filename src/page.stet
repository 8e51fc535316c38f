// One reply's text, laid out for a terminal, and the phrases that replies share.
import unicode
import unicode/wrapping
import ./goods { Material, Quality }
import ./recipes { Need }
import ./stock { Tool }

const width = 80

pub type Page { pub readonly text: Text = "" }

pub fn Page.new() -> Page { Page {} }

pub fn Page.say(edit self, paragraph: Str, indent: Size = 0) {
  one_line = paragraph.replace("\n", " ")
  for row in wrapping.at_spaces(one_line, F64(width - indent), word => F64(word.size)) {
    @text.add(" ".repeat(indent) + row + "\n")
  }
}

// Prints a list with a hanging indent, and never splits a phrase between two rows.
pub fn Page.comma_rows(edit self, phrases: [Text], label: Str = " ") {
  var row: Text = label
  for at, phrase in phrases {
    entry = if at + 1 < phrases.size { " {phrase}," } else { " {phrase}" }
    if row.size + entry.size > width { @text.add(replace(edit row, " ") + "\n") }
    row.add(entry)
  }

  @text.add(row + "\n")
}

pub fn Page.gap(edit self) { @text.add("\n") }

pub fn Page.columns(edit self, rows: [List<Text>]) { @text.add(unicode.format_table(rows, [])) }

pub fn listed(phrases: [Text]) -> Text {
  [_, .., last] = phrases else return phrases.join("")
  "{phrases[..phrases.size - 1].join(", ")} and {last}"
}

pub fn stars(quality: Quality) -> Text { "*".repeat(quality) }

pub fn graded(need: Need) -> Text { "{need.kind}{stars(need.quality)}" }

pub fn counted(count: Int, material: Material) -> Text {
  match (count, material) {
    (1, :bellows) => "bellows"
    (1, _) => "1 {material.name.trim_suffix("s")}"
    else => "{count} {material}"
  }
}

pub fn tool_name(tool: Tool) -> Text {
  if tool.is_from_ship { "ship's {tool.model.kind}" } else { tool.model.title() }
}

expect listed(["a"]) == "a" and listed(["a", "b", "c"]) == "a, b and c"
expect counted(1, :planks) == "1 plank" and counted(2, :bellows) == "2 bellows"
