// Fits text to the terminal.
import unicode { Align }
import unicode/wrapping
import ./schedule { Screen, Showing }
import ./times { Day, clock }

const line_width = 80

// Wraps a paragraph. `lead` begins its first line, and the others are indented to match.
pub fn paragraph(text: Str, lead: Str = "") -> List<Text> {
  var lines = List<Text>()
  for row in wrapping.at_spaces(text, F64(line_width - lead.size), word => F64(word.size)) {
    lines.push(if lines.is_empty() { "{lead}{row}" } else { " ".repeat(lead.size) + row })
  }

  lines
}

// Lines up a table, with the first column to the left and the others to the right.
pub fn columns(rows: [List<Text>]) -> List<Text> {
  alignments = List.filled_by(rows[0].size, at => if at == 0 { Align.left } else { Align.right })
  unicode.format_table(rows, alignments).lines().map(line => "  {line}")
}

// Puts each showing's cell in a grid, with a column for each day and a row for each time and film.
pub fn week_grid(cells: [(Showing, Text)]) -> List<Text> {
  Screen.all.flat_map(screen => screen_grid(screen, cells.filter(cell => cell.0.screen == screen)))
}

fn screen_grid(screen: Screen, cells: [(Showing, Text)]) -> List<Text> {
  name = "{screen.name} screen, {screen.seats} seats"
  if cells.is_empty() { return ["  {name}: dark"] }

  var lines: List<Text> = [grid_row(name, Day.all.map(day => "{day.label}"))]
  for row in Set.of(cells.map(cell => row_key(cell.0))).keys().sorted() {
    (start, film, end) = row
    label = "{clock(start).pad_start(9)}-{clock(end).pad_end(8)}#{film}"
    lines.push(grid_row(label, Day.all.map(day => {
      cells.first_where(cell => row_key(cell.0) == row and cell.0.day == day)?.1 else "."
    })))
  }

  lines
}

fn row_key(showing: Showing) -> (Int, Int, Int) {
  (showing.start, Int(showing.film), showing.end())
}

fn grid_row(label: Str, cells: [Text]) -> Text {
  "  " + label.pad_end(24) + cells.map(cell => cell.pad_start(6)).join("")
}

test "a paragraph hangs from its lead" {
  lines = paragraph("word ".repeat(20), lead: "  - ")
  expect lines == ["  -" + " word".repeat(15), "   " + " word".repeat(5)]
}
