import ./times { Day, Showtime, hour }

// In week 1, film 1 owes 14 evenings, films 2 and 3 owe 7 each, and films 4 and 5 owe 4 each.
fn cinema_with(numbers: [Int]) -> Cinema {
  var cinema = Cinema.new(1)
  for number in numbers { _ = cinema.book(FilmId(number)) }
  cinema
}

fn numbers_on_offer(cinema: Cinema) -> List<Int> {
  cinema.offers().map(offer => Int(offer.film.id))
}

fn Cinema.show_daily(edit self, number: Int, screen: Screen, start: Showtime) {
  @show(FilmId(number), Slots { screen, days: copy Day.all[..], starts: [start] })
}

fn sunday_at(start: Showtime, screen: Screen = :small, crowd: Crowd = :young) -> Invitation {
  Invitation { screen, day: :sunday, start, crowd }
}

fn Cinema.invite(edit self, number: Int, invitation: Invitation = sunday_at(19 * hour)) {
  _ = @arrange_preview(FilmId(number), invitation)
}

test "a film can be booked once, and only while it's on offer" {
  var cinema = cinema_with([2])
  expect numbers_on_offer(cinema) == [1, 3, 4, 5]
  expect cinema.book(FilmId(2)) fails :already_booked(_)
  expect cinema.book(FilmId(each(-1, 0, 6, 999))) fails :not_on_offer(_)
}

test "contracts can fill every evening, but no more" {
  var cinema = cinema_with([1, 2, 3])
  expect cinema.evenings_owed() == 28
  expect cinema.book(FilmId(4)) fails :overbooked(_, 0)
}

test "a booking can be called off before the film opens" {
  var cinema = cinema_with([1, 2])
  _ = cinema.drop(FilmId(1))
  expect numbers_on_offer(cinema) == [1, 3, 4, 5]
  expect cinema.drop(FilmId(1)) fails :not_booked(_)
}

test "the doors stay shut until each contract has its evenings" {
  var cinema = cinema_with([2])
  cinema.show_daily(2, :large, 14 * hour)
  cinema.show_daily(2, :small, 22 * hour)
  expect cinema.play_week() fails :too_few_evenings(_, 0, 0)
  cinema.show_daily(2, :large, 19 * hour)
  _ = cinema.cancel(Selection { days: [:monday] })
  expect cinema.play_week() fails :too_few_evenings(_, 6, 0)
  expect cinema.week() == 1 and cinema.cash() == opening_cash
}

test "a film can leave after its minimum run, and isn't offered again" {
  var cinema = cinema_with([2])
  expect cinema.runs[0].film.contract.minimum_weeks == 2
  cinema.show_daily(2, :large, 19 * hour)
  _ = cinema.play_week()
  expect cinema.drop(FilmId(2)) fails :minimum_not_served(_)
  _ = cinema.play_week()
  if each(true, false) {
    _ = cinema.drop(FilmId(2))
  } else {
    _ = cinema.cancel(Selection {})
    expect cinema.play_week().map(film => film.id) == [FilmId(2)]
  }

  expect cinema.runs.is_empty()
  expect cinema.book(FilmId(2)) fails :not_on_offer(_)
}

test "each film ages from its own opening, and only when a week is played" {
  var cinema = cinema_with([2])
  cinema.show_daily(2, :large, 19 * hour)
  _ = cinema.play_week()
  _ = cinema.book(FilmId(4))
  expect cinema.play_week() fails :too_few_evenings(_, 0, 0)
  cinema.show_daily(4, :small, 19 * hour)
  cinema.swap_screens()
  expect cinema.runs.map(run => run.weeks_played) == [1, 0]
  _ = cinema.play_week()
  expect cinema.runs.map(run => run.weeks_played) == [2, 1]
  expect cinema.past_weeks.map(week => week.statements.map(each => each.week)) == [[1], [2, 1]]
}

test "a cinema that shows nothing goes broke" {
  var cinema = cinema_with([])
  while not cinema.is_over() { _ = cinema.play_week() }
  expect cinema.week() == 5 and cinema.cash() < 0
}

test "the longest films can fill all 28 evenings" {
  var cinema = cinema_with([1, 2, 3])
  for edit run in cinema.runs { run.film.runtime = 160 }
  for (number, screen, start) in [
    (1, Screen.large, 18),
    (1, :large, 21),
    (2, :small, 18),
    (3, :small, 21),
  ] {
    cinema.show_daily(number, screen, start * hour)
  }

  _ = cinema.play_week()
  expect cinema.past_weeks[0].screenings.size == 28
}

test "a second preview replaces the first, and one can be called off" {
  var cinema = cinema_with([])
  expect cinema.arrange_preview(FilmId(4), sunday_at(19 * hour)) is none
  expect cinema.arrange_preview(FilmId(5), sunday_at(14 * hour))?.film.id == FilmId(4)
  expect cinema.call_off_preview()?.invitation == sunday_at(14 * hour)
  expect cinema.call_off_preview() is none
}

test "only booking the film itself calls its preview off" {
  var cinema = cinema_with([1, 2])
  cinema.invite(4)
  _ = cinema.book(FilmId(3))
  expect cinema.book(FilmId(4)) fails :overbooked(_, _)
  _ = cinema.drop(FilmId(3))
  expect cinema.preview?.film.id == FilmId(4)
  _ = cinema.book(FilmId(4))
  expect cinema.preview is none
  expect cinema.invite(4) fails :booked_before_preview(_)
}

test "a crowd is refused if any of it may be too young for the film" {
  // In town 7, these are rated for all ages, 13+ and 18+.
  (number, crowds_refused) = each((1, 0), (5, 1), (4, 2))
  var cinema = Cinema.new(7)
  for at, crowd in Crowd.all {
    if at < crowds_refused {
      expect cinema.invite(number, sunday_at(19 * hour, crowd: crowd)) fails :too_young(_, _)
    } else {
      cinema.invite(number, sunday_at(19 * hour, crowd: crowd))
    }
  }
}

test "a film can be previewed in the first two weeks of its offer" {
  var cinema = cinema_with([])
  expect cinema.invite(6) fails :not_on_offer(_)
  for _ in 0..2 {
    _ = cinema.play_week()
    cinema.invite(6)
    _ = cinema.call_off_preview()
  }

  _ = cinema.play_week()
  expect cinema.invite(6) fails :offer_ends_this_week(_)
  expect cinema.invite(5) fails :not_on_offer(_)
}

test "a preview plays once, and leaves the film on offer as it was" {
  var cinema = cinema_with([])
  before = cinema.offers()[3]
  cinema.invite(4)
  _ = cinema.play_week()
  after = cinema.offers()[3]
  expect after.film == before.film and after.last_week() == 3 and cinema.runs.is_empty()
  expect cinema.invite(4) fails :already_previewed(_)
  _ = cinema.play_week()
  expect cinema.past_weeks.map(week => week.preview is not none) == [true, false]
}

test "showings are set aside for one week, whichever was arranged first" {
  var cinema = cinema_with([5])
  is_preview_first = each(true, false)
  if is_preview_first { cinema.invite(4) }
  cinema.show_daily(5, :small, 20 * hour)
  if not is_preview_first { cinema.invite(4) }
  for _ in 0..2 { _ = cinema.play_week() }
  expect cinema.past_weeks.map(week => Int(week.screenings.size)) == [6, 7]
}

test "the doors stay shut if the preview takes a contract's evening, or a film's last showing" {
  var cinema = cinema_with([2])
  cinema.show_daily(2, :small, 19 * hour)
  cinema.invite(4)
  expect cinema.play_week() fails :too_few_evenings(_, 6, 1)
  _ = cinema.call_off_preview()
  for _ in 0..2 { _ = cinema.play_week() }

  _ = cinema.cancel(Selection { days: Day.all.filter(day => day is not :sunday) })
  cinema.invite(6)
  expect cinema.play_week() fails :all_set_aside(_)
  _ = cinema.cancel(Selection {})
  expect cinema.play_week().map(film => film.id) == [FilmId(2)]
  expect cinema.played_preview(FilmId(6)) is not none
}

test "the talk spreads while the film is unbooked, and outlives a booking that's dropped" {
  var cinema = cinema_with([])
  cinema.invite(4)
  _ = cinema.play_week()
  heard_at_first = cinema.offers()[3].buzz.heard.size
  _ = cinema.play_week()
  talk = cinema.offers()[3].buzz
  expect talk.heard.size > heard_at_first > 0

  _ = cinema.book(FilmId(4))
  _ = cinema.drop(FilmId(4))
  _ = cinema.book(FilmId(4))
  run = cinema.runs[0]
  expect run.buzz.heard == talk.heard and run.buzz.verdicts == talk.verdicts
  expect run.weeks_played == 0 and run.publicity() == run.film.publicity
}

test "a film can be replaced before it opens or after its minimum run, but not in between" {
  weeks = each(0, 1, 2)
  var cinema = cinema_with([2])
  cinema.show_daily(2, :large, 19 * hour)
  for _ in 0..weeks { _ = cinema.play_week() }
  _ = cinema.book(FilmId(4))
  if weeks == 1 {
    expect cinema.change_over(FilmId(2), FilmId(4)) fails :minimum_not_served(_)
    expect cinema.runs.size == 2 and cinema.schedule.evenings(FilmId(2)) == 7
    return
  }

  expect cinema.change_over(FilmId(2), FilmId(4)).id == FilmId(2)
  expect cinema.runs.map(run => run.film.id) == [FilmId(4)]
  expect cinema.schedule.evenings(FilmId(4)) == 7
  expect numbers_on_offer(cinema).has(2) == (weeks == 0)
}

test "a changeover needs two booked films, and showings to take over" {
  var cinema = cinema_with([2, 5])
  cinema.show_daily(2, :large, 19 * hour)
  expect cinema.change_over(FilmId(2), FilmId(4)) fails :not_booked(_)
  expect cinema.change_over(FilmId(4), FilmId(5)) fails :not_booked(_)
  expect cinema.change_over(FilmId(2), FilmId(2)) fails :replaces_itself(_)
  expect cinema.change_over(FilmId(5), FilmId(2)) fails :no_showings(_)
}

test "each film keeps its own talk in a changeover, and neither gets the other's" {
  var cinema = cinema_with([2])
  cinema.show_daily(2, :large, 19 * hour)
  cinema.invite(4)
  _ = cinema.play_week()
  _ = cinema.book(FilmId(4))
  (playing, previewed) = (cinema.runs[0].buzz, cinema.runs[1].buzz)
  expect playing.heard.size > 0 and previewed.heard.size > 0

  cinema.show_daily(4, :small, 19 * hour)
  _ = cinema.change_over(FilmId(4), FilmId(2))
  _ = cinema.book(FilmId(4))
  expect cinema.runs.map(run => run.weeks_played) == [1, 0]
  expect cinema.runs.map(run => run.buzz.heard) == [playing.heard, previewed.heard]
  expect cinema.runs.map(run => run.buzz.verdicts) == [playing.verdicts, previewed.verdicts]
}
