// The pages that the player reads while planning a week.
import ./cinema { Booking, Cinema, Refusal, evenings_per_week }
import ./contracts { Contract, RunWeek }
import ./films { Film }
import ./layout { paragraph }
import ./money { dollars }
import ./previews { Invitation, Preview }
import ./reports
import ./runs { Run }
import ./schedule { Clash, Schedule, Showing, first_evening_start, last_evening_start }
import ./slate { Offer, season_weeks }
import ./times { clock }

pub fn new_week(cinema: Cinema) -> List<Text> {
  var lines = offers(
    cinema,
    "NEW ON OFFER",
    cinema.offers().filter(offer => offer.first_week == cinema.week()),
  )
  lines += ["", "WEEK {cinema.week()} OF {season_weeks}, with {dollars(cinema.cash())} in the bank"]
  for run in cinema.runs {
    share = 100 - run.film.contract.cut(run.weeks_played + 1)
    choice = if run.is_binding() { "It has to stay." } else { "Hold it over?" }
    lines.push("  {run.film.label()}: you'd keep {share}%. {choice}")
  }

  lines
}

pub fn offers(cinema: Cinema, heading: Str, listed: [Offer]) -> List<Text> {
  var lines: List<Text> = [heading]
  for offer in listed {
    film = offer.film
    lines.push(headline(film))
    lines += details("{film.premise} Critics: {film.stars}/5.")
    lines += details(
      "From {film.distributor}, with {campaign(film)}. Book by week {offer.last_week()}."
    )
    lines += details("Minimum {minimum(film.contract)}. You keep {shares(film.contract, 1)}.")
    if cinema.played_preview(film.id) is some(played) { lines += reports.cards(played) }
  }

  if listed.is_empty() { lines.push("  Nothing more until next week.") }
  lines
}

pub fn bookings(cinema: Cinema) -> List<Text> {
  if cinema.runs.is_empty() {
    return ["You have no films. Type offers to see what you can book."]
  }

  var lines: List<Text> = ["YOUR FILMS"]
  for run in cinema.runs {
    lines.push(headline(run.film))
    lines += details(standing(run))
    lines += details("From this week you keep {shares(run.film.contract, run.weeks_played + 1)}.")
    if cinema.played_preview(run.film.id) is some(played) { lines += reports.cards(played) }
  }

  lines.push("Contracts claim {cinema.evenings_owed()} of your {evenings_per_week} evening slots.")
  lines
}

pub fn showtimes(cinema: Cinema) -> List<Text> {
  var lines: List<Text> = ["SHOWTIMES FOR WEEK {cinema.week()}"]
  screened = cinema.this_weeks_schedule()
  set_aside = cinema.schedule.showings.filter(showing => not screened.showings.has(showing))
  var cells: List<(Showing, Text)> = screened.showings.map(showing => (showing, "x"))
  for showing in set_aside { cells.push((showing, "-")) }
  if cinema.preview is some(preview) { cells.push((preview.showing(), "P")) }

  lines += layout.week_grid(cells)
  if cinema.preview is some(preview) { lines += preview_key(preview, set_aside) }
  for run in cinema.runs {
    lines.push("  {run.film.label()}: {coverage(cinema, run, screened)}")
  }

  lines
}

// Explains the grid's marks for the preview, and for the showings that it sets aside.
fn preview_key(preview: Preview, set_aside: [Showing]) -> List<Text> {
  lines = paragraph("Sneak preview of {arrangement(preview)}.", lead: "  P ")
  if set_aside.is_empty() { return lines }
  listed = set_aside
    .sorted_by(showing => showing.start)
    .map(showing => "#{Int(showing.film)} on {showing.day.label} at {clock(showing.start)}")
  lines + paragraph("Showings set aside this week: {listed.join(", ")}.", lead: "  - ")
}

fn arrangement(preview: Preview) -> Text {
  Invitation { screen, day, start, crowd } = preview.invitation
  "{preview.film.label()} for the {crowd.name} crowd, "
    + "on {day.label} at {clock(start)} on the {screen.name} screen"
}

pub fn replaced(preview: Preview) -> List<Text> {
  paragraph("This replaces the preview of {arrangement(preview)}.")
}

pub fn called_off(film: Film) -> Text { "The preview of {film.label()} is called off." }

fn coverage(cinema: Cinema, run: Run, screened: Schedule) -> Text {
  count = screened.showings.count(showing => showing.film == run.film.id)
  showings = count.with_noun("showing", "showings")
  match cinema.coverage(run, screened) {
    :enough => showings
    :too_few_evenings(scheduled, _) =>
      "{showings}, and OWES {run.evenings_owed() - scheduled} more in the evening"
    :all_set_aside => "all set aside, so you can't open"
    :no_showings => "no showings, so it goes back when you open"
  }
}

pub fn clash(problem: Clash) -> List<Text> {
  Clash { wanted, existing } = problem
  paragraph(
    "Nothing was changed. On {wanted.day.label}, {occupancy(wanted)} would overlap "
      + "{occupancy(existing)} on the {wanted.screen.name} screen. That includes cleaning up."
  )
}

fn occupancy(showing: Showing) -> Text {
  "#{Int(showing.film)} ({clock(showing.start)} to {clock(showing.cleared())})"
}

pub fn booked(booking: Booking) -> List<Text> {
  film = booking.film
  lines = paragraph("Booked {film.label()}, for at least {minimum(film.contract)}.")
  if booking.called_off_preview { lines + [called_off(film)] } else { lines }
}

pub fn returned(film: Film) -> Text { "{film.label()} goes back to {film.distributor}." }

pub fn refusal(reason: Refusal) -> List<Text> {
  paragraph(match reason {
    :not_on_offer(id) => "Film #{Int(id)} isn't on offer this week. Type offers for the list."
    :not_booked(id) => "You haven't booked film #{Int(id)}. Type films for the ones that you have."
    :already_booked(film) => "You already have {film.label()}."
    :overbooked(film, free) =>
      "{film.label()} needs {film.contract.evenings} evening showings a week, "
        + "and your other contracts leave room for {free}."
    :minimum_not_served(run) => "{run.film.label()} has played {run.weeks_played} of the "
      + "{run.film.contract.minimum_weeks} weeks that you signed for, so it has to stay."
    :replaces_itself(film) => "{film.label()} can't replace itself."
    :no_showings(film) => "{film.label()} has no showings to take over."
    :too_few_evenings(
      run, scheduled, set_aside,
    ) => "You can't open yet. The contract for {run.film.label()} demands {run.evenings_owed()} "
      + "showings that start from {clock(first_evening_start)} to {clock(last_evening_start)}, "
      + "and you have {scheduled}."
      + if set_aside > 0 { " The preview sets aside {set_aside} more." } else { "" }
    :all_set_aside(film) =>
      "You can't open yet. The preview sets aside every showing of {film.label()}."
    :booked_before_preview(film) => "You've already booked {film.label()}, so you can't preview it."
    :already_previewed(film) => "{film.label()} has already had its one preview."
    :offer_ends_this_week(film) =>
      "The offer for {film.label()} ends this week, so it's too late for a preview."
    :too_young(film, crowd) =>
      "{film.label()} is rated {film.rating.label}, so the {crowd.name} crowd is too young for it."
  })
}

fn details(text: Str) -> List<Text> { paragraph(text, lead: "      ") }

fn headline(film: Film) -> Text {
  "  {film.label()} ({film.genre.name}, {film.rating.label}, {film.runtime} min)"
}

fn campaign(film: Film) -> Str {
  match film.publicity {
    ..20 => "hardly any ads"
    20..34 => "a fair campaign"
    else => "ads everywhere"
  }
}

fn minimum(contract: Contract) -> Text {
  "{contract.minimum_weeks} weeks of {contract.evenings} evening showings"
}

// Lists the house's share in each week from `first` on, until it stops rising.
fn shares(contract: Contract, first: RunWeek) -> Text {
  var week = first, listed = "{100 - contract.cut(first)}"
  while contract.cut(week) > contract.final_cut {
    week += 1
    listed.add("/{100 - contract.cut(week)}")
  }

  "{listed}%"
}

fn standing(run: Run) -> Text {
  week = run.weeks_played + 1
  if run.evenings_owed() == 0 {
    return "Week {week}, held over. You can drop it when you like."
  }

  "Week {week} of at least {run.film.contract.minimum_weeks}, "
    + "with {run.evenings_owed()} evening showings owed."
}
