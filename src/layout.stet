// Formats money and lists, and fits text to an ordinary terminal.
import unicode/wrapping

const width = 79

pub fn dollars(amount: Int) -> Text {
  if amount < 0 { "-${amount.abs().with_commas()}" } else { "${amount.with_commas()}" }
}

pub fn join_with_and(items: [Text]) -> Text {
  if items.size <= 1 { return items.join("") }
  "{items[..items.size - 1].join(", ")} and {items[items.size - 1]}"
}

// Breaks each long line at spaces, and keeps its indent. Short lines, such as a table's, stay as
// they are.
pub fn wrap(text: Str) -> Text { text.lines().flat_map(line => wrap_line(line)).join("\n") }

fn wrap_line(line: Str) -> List<Text> {
  if line.char_count() <= width { return [line] }
  indent = line.size - line.trim_start().size
  rows = wrapping.at_spaces(line, F64(width - indent), word => F64(word.char_count()))
  rows.map(row => " ".repeat(indent) + row)
}

expect wrap("a  b\n\nc") == "a  b\n\nc"
expect wrap("  {"x".repeat(75)} y z") == "  {"x".repeat(75)} y\n  z"
expect dollars(-1250) == "-$1,250"
expect join_with_and(["a"]) == "a" and join_with_and(["a", "b", "c"]) == "a, b and c"
