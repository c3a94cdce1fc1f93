// Small helpers for laying out English.
import unicode/wrapping

const line_width = 78

fn wrap(text: Str, width: Int) -> List<Text> {
  wrapping.at_spaces(text, F64(width), word => F64(word.char_count()))
}

pub fn paragraph(text: Str) -> Text { wrap(text, line_width).join("\n") }

pub fn numbered(number: Int, text: Str) -> Text { with_margin("{"{number}".pad_start(3)}  ", text) }
pub fn bulleted(text: Str) -> Text { with_margin("  - ", text) }

fn with_margin(margin: Str, text: Str) -> Text {
  margin + wrap(text, line_width - margin.size).join("\n" + " ".repeat(margin.size))
}

expect numbered(7, "egg ".repeat(19)) == "  7  {"egg ".repeat(17)}egg\n     egg"

// Returns a phrase such as "Meg, Pickle and Dippy".
pub fn listed(items: [Str]) -> Text {
  if items.size <= 1 { return items.join("") }
  "{items[..items.size - 1].join(", ")} and {items[items.size - 1]}"
}

pub fn capitalized(text: Str) -> Text {
  text.first_bytes(1).upper_ascii() + text[text.first_bytes(1).size..]
}

pub fn span(from: Int, to: Int) -> Text {
  if from == to { "on beat {from}" } else { "from beat {from} to {to}" }
}

expect listed(["a"]) == "a" and listed(["a", "b"]) == "a and b"
expect listed(["a", "b", "c"]) == "a, b and c"
expect capitalized("the cat") == "The cat"
