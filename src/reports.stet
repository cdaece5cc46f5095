// The pages that look back: a week's figures, and the end of the season.
import ./accounts { Accounts, Statement, preview_fee, weekly_rent }
import ./buzz { Verdict }
import ./cinema { Cinema }
import ./layout
import ./money { Usd, dollars }
import ./previews { PlayedPreview }
import ./screenings { Screening }

// `week` is the one that was just played.
pub fn figures(cinema: Cinema, week: Accounts) -> List<Text> {
  var lines: List<Text> = ["WEEK {cinema.past_weeks.size} AT THE BOX OFFICE"]
  var cells = week.screenings.map(each => (each.showing, grid_cell(each)))
  if week.preview is some(played) { cells.push((played.screening.showing, "P")) }
  lines += layout.week_grid(cells)
  if week.screenings.any(each => each.turned_away > 0) { lines.push("  * people were turned away") }
  if week.preview is some(played) {
    lines.push("  P Sneak preview of {played.arranged.film.label()}")
    lines += cards(played)
  }

  if not week.statements.is_empty() { lines += [""] + film_table(cinema, week) }
  lines += [""] + profit_table(week)

  // The table has no room for another column.
  if week.preview is some(played) {
    lines.push("  The profit is after a preview fee of {dollars(preview_fee(played))}.")
  }

  lines
}

// Who came to a preview and what they thought, to go under the film's name.
pub fn cards(played: PlayedPreview) -> List<Text> {
  counts =
    Verdict.all.map(verdict => "{played.cards.count(card => card == verdict)} {verdict.name}")
  ["      Previewed for {guests(played)}.", "      Cards: {counts.join(", ")}."]
}

fn guests(played: PlayedPreview) -> Text {
  "{played.guests().with_noun("guest", "guests")} from the {played.arranged.invitation.crowd.name} crowd"
}

fn grid_cell(screening: Screening) -> Text {
  if screening.turned_away > 0 { "*{screening.headcount}" } else { "{screening.headcount}" }
}

fn film_table(cinema: Cinema, week: Accounts) -> List<Text> {
  var rows: List<List<Text>> = [["film", "week", "tickets", "change", "takings", "cut", "you keep"]]
  for statement in week.statements {
    rows.push([
      statement.film.label(),
      "{statement.week}",
      "{statement.tickets}",
      change(cinema.statements(statement.film.id)),
      "${statement.takings.to_int(:down).with_commas()}",
      "{statement.film.contract.cut(statement.week)}%",
      dollars(statement.split.house),
    ])
  }

  layout.columns(rows)
}

// Compares the last week of a run with the one before.
fn change(run: [Statement]) -> Text {
  [.., before, now] = run else return "new"
  if before.tickets == 0 { return "-" }
  percent = (now.tickets - before.tickets) * 100 / before.tickets
  if percent > 0 { "+{percent}%" } else { "{percent}%" }
}

fn profit_table(week: Accounts) -> List<Text> {
  layout.columns([
    ["to distributors", "your share", "snacks", "wages", "rent", "profit"],
    [
      dollars(week.statements.sum(statement => statement.split.distributor)),
      dollars(week.house_share()),
      dollars(week.snacks()),
      dollars(-week.wages()),
      dollars(-weekly_rent),
      dollars(week.profit()),
    ],
  ])
}

// Every film that has played, with its tickets week by week.
pub fn ledger(cinema: Cinema) -> List<Text> {
  var lines: List<Text> = ["THE LEDGER"]
  for statement in cinema.past_weeks.flat_map(week => week.statements) {
    if statement.week > 1 { continue }
    run = cinema.statements(statement.film.id)
    kept = dollars(run.sum(each => each.split.house))
    paid = dollars(run.sum(each => each.split.distributor))
    lines.push("  {statement.film.label()}: kept {kept}, paid {paid}")
    lines += layout.paragraph(run.map(each => "{each.tickets}").join(", "), lead: "      tickets: ")
  }

  for at, week in cinema.past_weeks {
    played = week.preview else continue
    lines.push("  Preview of {played.arranged.film.label()} in week {at + 1}")
    lines.push("      {guests(played)}, fee {dollars(preview_fee(played))}")
  }

  if lines.size == 1 { lines.push("  Nothing has played.") }
  lines
}

pub fn ending(cinema: Cinema) -> List<Text> {
  weeks = cinema.past_weeks.size.with_noun("week", "weeks")
  ledger(cinema)
    + ["", "THE END, after {weeks}, with {dollars(cinema.cash())}"]
    + layout.paragraph(closing_words(cinema.cash()))
}

fn closing_words(cash: Usd) -> Str {
  match cash.to_int(:floor) {
    ..0 => "The bank chains the doors. They say it's going to be a mattress showroom."
    0..5_000 => "You made it to the end, but with less than you began. The roof will have to wait."
    5_000..15_000 => "The lights stay on for another season, and you can fix the roof."
    15_000..25_000 => "A fine season. There's enough for new seats, and the town has noticed."
    else => "People drive in from three counties to see what you'll book next."
  }
}
