// Lays out sentences and tables for a terminal of 80 columns.
import unicode
import unicode/wrapping

const width = 78.0

// Joins items as in "a, b and c".
pub fn series(items: [Text], conjunction: Str = "and") -> Text {
  if items.size < 2 { return items.join("") }
  "{items[..items.size - 1].join(", ")} {conjunction} {items[items.size - 1]}"
}

pub fn paragraph(text: Str) -> Text {
  wrapping.at_spaces(text, width, word => F64(word.size)).join("\n") + "\n"
}

// An indented paragraph, whose later lines are indented further.
pub fn item(text: Str) -> Text {
  "  " + wrapping.at_spaces(text, width - 4.0, word => F64(word.size)).join("\n    ") + "\n"
}

pub fn columns(rows: [List<Text>]) -> Text {
  unicode.format_table(rows, []).lines().map(line => "  {line.trim_end()}\n").join("")
}

pub fn signed(number: Int) -> Text {
  if number > 0 { "+{number}" } else { "{number}" }
}

pub fn crowns(count: Int) -> Text { count.with_noun("crown", "crowns") }
pub fn days(count: Int) -> Text { count.with_noun("day", "days") }

expect series(["a"]) == "a" and series(["a", "b", "c"], "or") == "a, b or c"
