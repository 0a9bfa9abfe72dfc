// Fits text to the terminal.
import unicode/wrapping

const page_width = 79

// Breaks a long line at its spaces, and indents each row as the line was. A line that fits is left
// as it is, so that columns stay lined up.
pub fn wrap(line: Str) -> List<Text> {
  if line.char_count() <= page_width { return [line] }
  indent = " ".repeat(line.size - line.trim_start().size)
  wrapping
    .at_spaces(line, F64(page_width - indent.size), word => F64(word.char_count()))
    .map(row => "{indent}{row}")
}

expect wrap("") == [""]
expect wrap("  a   b") == ["  a   b"]
expect wrap("  " + "loaf ".repeat(16)) == ["  " + "loaf ".repeat(14) + "loaf", "  loaf"]

pub fn capitalize(text: Str) -> Text {
  first = text.first_bytes(1)
  "{first.upper_ascii()}{text[first.size..]}"
}

expect capitalize("the Abbot") == "The Abbot"
expect capitalize("") == ""

pub fn lines_of(passage: Str) -> List<Text> { passage.lines().map(line => "{line}") }
