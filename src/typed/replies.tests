// Types lines at a new game, for tests of what the player reads. Each call names its town.
import ../session { Session }

// Returns the reply to the last line.
pub fn reply_in(town: Int, lines: [Str]) -> Text {
  var session = Session.new(town), reply = List<Text>()
  for line in lines { reply = session.respond(line) }
  reply.join("\n")
}

// Runs a page's lines together and closes up its columns, so that a test needn't know where it
// wraps.
pub fn flatten(page: Str) -> Text { page.words().list().join(" ") }

pub fn flat_reply_in(town: Int, lines: [Str]) -> Text { flatten(reply_in(town, lines)) }

// A film's row in a week's report. `cut` is the distributor's percentage.
pub data FilmRow { week: Int, tickets: Int, cut: Int }

// Reads a film's row from the reply to the last line.
pub fn film_row_in(town: Int, lines: [Str], film: Str) -> FilmRow? {
  row = try reply_in(town, lines).cut_text("you keep").1?.cut_text(film).1
  [week, tickets, _, _, cut, ..] = row.words().list() else return none
  FilmRow {
    week: try week.to_int(),
    tickets: try tickets.to_int(),
    cut: try cut.strip_suffix("%")?.to_int(),
  }
}

// After the lines in `before`, `line` is refused for this reason, and changes nothing.
pub fn expect_refused_in(town: Int, before: [Str], line: Str, reason: Str) {
  expect flat_reply_in(town, before + [line]).contains(reason)
  for page in ["films", "times", "offers"] {
    expect reply_in(town, before + [line, page]) == reply_in(town, before + [page])
  }
}
