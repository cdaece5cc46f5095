// Fits text to the terminal.
import unicode/wrapping

const line_width = 80

// Wraps a paragraph. `lead` begins its first line, and the others are indented to match.
pub fn paragraph(text: Str, lead: Str = "") -> List<Text> {
  var lines = List<Text>()
  for row in wrapping.at_spaces(text, F64(line_width - lead.size), word => F64(word.size)) {
    lines.push(if lines.is_empty() { "{lead}{row}" } else { " ".repeat(lead.size) + row })
  }

  lines
}

test "a paragraph hangs from its lead" {
  lines = paragraph("word ".repeat(20), lead: "  - ")
  expect lines == ["  -" + " word".repeat(15), "   " + " word".repeat(5)]
}
