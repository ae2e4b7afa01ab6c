// Helpers for putting words together, and laying them out for an 80-column terminal.
import unicode/wrapping

const width = 79

pub fn capitalized(text: Str) -> Text {
  first = text.first_bytes(1)
  "{first.upper_ascii()}{text[first.size..]}"
}

expect capitalized("the Bear exits") == "The Bear exits" and capitalized("") == ""

pub fn listed(items: [Text]) -> Text {
  if items.size < 2 { return items.join("") }
  "{items[..items.size - 1].join(", ")} and {items[items.size - 1]}"
}

expect listed(["a"]) == "a" and listed(["a", "b", "c"]) == "a, b and c"

pub fn money(amount: Int) -> Text { "${amount.with_commas()}" }

// The player numbers things from 1, and knows plays by letters.
pub fn letter(position: Int) -> Text { "{Char(u8('A' + position))}" }

pub fn numbers(scenes: [Size]) -> Text { listed(scenes.map(at => "{at + 1}")) }

pub fn scenes_named(scenes: [Size]) -> Text {
  "{if scenes.size == 1 { "scene" } else { "scenes" }} {numbers(scenes)}"
}

// Returns a whole line, ruled across the screen.
pub fn banner(title: Str) -> Text { "== {title} ".pad_end(width, '=') + "\n" }

// Returns whole lines. Each starts with the margin. The label comes next on the first, and the
// others are indented to match.
pub fn paragraph(text: Str, label: Str = "", margin: Str = "") -> Text {
  room = width - margin.size - label.size
  var lines = ""
  for at, row in wrapping.at_spaces(text, F64(room), word => F64(word.size)) {
    lines.add(margin)
    if at == 0 { lines.add(label) } else { lines.add(" ".repeat(label.size)) }
    lines.add(row)
    lines.push('\n')
  }

  lines
}

expect paragraph("{"x".repeat(75)} y z", "1. ") == "1. {"x".repeat(75)}\n   y z\n"
expect paragraph("{"x".repeat(73)} y z", "1. ", "| ") == "| 1. {"x".repeat(73)}\n|    y z\n"
