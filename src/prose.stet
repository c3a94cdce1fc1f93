// Small helpers for laying out English.
import unicode/wrapping

const line_width = 78

fn wrap(text: Str, width: Int) -> List<Text> {
  wrapping.at_spaces(text, F64(width), word => F64(word.char_count()))
}

pub fn paragraph(text: Str) -> Text { wrap(text, line_width).join("\n") }

// Returns a paragraph with a number in its margin.
pub fn numbered(number: Int, text: Str) -> Text {
  margin = "{"{number}".pad_start(3)}  "
  margin + wrap(text, line_width - margin.size).join("\n" + " ".repeat(margin.size))
}

expect numbered(7, "egg ".repeat(19)) == "  7  {"egg ".repeat(17)}egg\n     egg"
