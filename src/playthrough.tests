// Types generated commands at the game, and checks the rules after each.
import random
import ./cinema { Cinema }
import ./films { FilmId }
import ./previews { Invitation, Preview }
import ./schedule { Screen, Selection, Showing, Slots }
import ./session { Session }
import ./times { Day, Showtime, hour }

type Pick = Int where 0 <= it <= 4

type Move =
  | book(Pick)
  | drop(Pick)
  | replace(Pick, Pick)
  | dedicate(Pick, Screen)
  | show(Pick, Screen, Day, Showtime)
  | cancel(Screen, Day)
  | swap
  | preview(Pick, Invitation)
  | call_off_preview
  | try_to_open
  | honor_contracts_and_open

fn pick(ids: [FilmId], choice: Pick) -> FilmId {
  if ids.is_empty() { FilmId(0) } else { ids[choice % ids.size] }
}

// A move may be refused, which is part of the game.
fn attempt(edit cinema: Cinema, move: Move) {
  booked = cinema.runs.map(run => run.film.id)
  offered = cinema.offers().map(offer => offer.film.id)
  match move {
    :book(choice) => { _ = cinema.book(pick(offered, choice)) }
    :drop(choice) => { _ = cinema.drop(pick(booked, choice)) }
    :replace(first, second) => {
      _ = cinema.change_over(pick(booked, first), pick(booked, second))
    }
    :dedicate(choice, screen) => cinema.dedicate(pick(booked, choice), screen)
    :show(choice, screen, day, start) =>
      cinema.show(pick(booked, choice), Slots { screen, days: [day], starts: [start] })
    :cancel(screen, day) => { _ = cinema.cancel(Selection { screen, days: [day] }) }
    :swap => cinema.swap_screens()
    :preview(choice, invitation) => {
      _ = cinema.arrange_preview(pick(offered, choice), invitation)
    }
    :call_off_preview => { _ = cinema.call_off_preview() }
    :try_to_open | :honor_contracts_and_open => { _ = cinema.play_week() }
  }
}

// What a refused move has to leave as it was.
fn plans_of(cinema: Cinema) -> (Int, List<FilmId>, List<Showing>, Preview?) {
  (cinema.week(), cinema.runs.map(run => run.film.id), cinema.schedule.showings, cinema.preview)
}

// Deals out the 6pm and 9pm slots to the films that are owed them, and calls off a preview that's
// in their way.
fn honor_contracts(edit cinema: Cinema) {
  _ = cinema.cancel(Selection {})
  var slot = 0
  for run in copy cinema.runs {
    for _ in 0..run.evenings_owed() {
      start = if slot / 7 % 2 == 0 { 18 * hour } else { 21 * hour }
      cinema.show(run.film.id, Slots {
        screen: Screen.all[slot / 14],
        days: [Day.all[slot % 7]],
        starts: [start],
      })

      slot += 1
    }
  }

  if cinema.this_weeks_schedule().showings.size < slot { _ = cinema.call_off_preview() }
}

// Checks a past week's preview, if it had one.
fn expect_sound_preview(cinema: Cinema, at: Int) {
  week = cinema.past_weeks[at]
  played = week.preview else return
  (film, invitation) = (played.arranged.film, played.arranged.invitation)
  end = invitation.start + film.runtime
  expect cinema.past_weeks.count(other => other.preview?.arranged.film.id == film.id) == 1
  expect cinema.past_weeks[..at + 1].all(other => other.statements.all(each => each.film != film))
  for screening in week.screenings {
    other = screening.showing
    if other.screen != invitation.screen or other.day != invitation.day { continue }
    expect other.start >= end + 20 or other.start + other.runtime + 20 <= invitation.start
  }

  paying = week.screenings.flat_map(each => each.parties).flat_map(party => party.members)
  for id in played.screening.parties.flat_map(party => party.members) {
    guest = cinema.town.people[id]
    expect not paying.has(id) and guest.age >= film.rating.minimum_age
    expect guest.taste(film.genre) + film.publicity >= 30
    expect guest.window(invitation.day) is some(free)
      and free.from <= invitation.start
      and end <= free.until
  }
}

test "whatever the player does, the contracts can be honored, and are" (
  seed: u8,
  moves: List<Move>,
) {
  var cinema = Cinema.new(seed)
  for move in moves {
    if cinema.is_over() { break }
    if move is :honor_contracts_and_open {
      honor_contracts(edit cinema)
      attempt(edit cinema, move)
    } else {
      before = plans_of(cinema)
      attempt(edit cinema, move) catch _ { expect plans_of(cinema) == before }
    }

    for showing in cinema.schedule.showings {
      expect cinema.runs.count(
        run => run.film.id == showing.film and run.film.runtime == showing.runtime
      ) == 1
    }
  }

  for at, week in cinema.past_weeks {
    expect week.tickets() == week.screenings.sum(screening => screening.headcount)
    expect_sound_preview(cinema, at)
    for statement in week.statements {
      film = statement.film
      expect cinema.statements(film.id).count(each => each.week == statement.week) == 1
      if statement.week <= film.contract.minimum_weeks {
        expect week.screenings.count(
          each => each.showing.film == film.id and each.showing.is_evening()
        ) >= film.contract.evenings
      }

      if statement.week < film.contract.minimum_weeks
          and cinema.past_weeks.get(at + 1) is some(next) {
        expect next.statements.any(each => each.film == film and each.week == statement.week + 1)
      }
    }
  }
}

// A changeover as it's done without `replace`, or none if any step of that is refused.
fn retyped(take cinema: Cinema, old_id: FilmId, new_id: FilmId) -> Cinema? {
  inherited = cinema.schedule.showings.filter(showing => showing.film == old_id)
  if inherited.is_empty() { return none }
  _ = cinema.drop(old_id) catch _ { return none }
  for each in inherited {
    slots = Slots { screen: each.screen, days: [each.day], starts: [each.start] }
    cinema.show(new_id, slots) catch _ { return none }
  }

  cinema
}

test "a changeover is the same as dropping one film and typing its times in for another" (
  seed: u8,
  showings: List<(Pick, Screen, Showtime)>,
) {
  // They're all on one day, so that a longer film often won't fit.
  var before = Cinema.new(seed)
  for number in 2..=4 { _ = before.book(FilmId(number)) }
  for (choice, screen, start) in showings {
    attempt(edit before, :show(choice, screen, :friday, start)) catch _ {}
  }

  for old_number in 2..=5 {
    for new_number in 2..=5 {
      (old_id, new_id) = (FilmId(old_number), FilmId(new_number))
      by_hand = retyped(before, old_id, new_id)
      var cinema = copy before
      returned = cinema.change_over(old_id, new_id).id catch _ { FilmId(0) }
      expect (returned == old_id) == (by_hand is not none)
      wanted = by_hand else before
      expect cinema.schedule.showings == wanted.schedule.showings
      expect cinema.runs.map(run => run.film) == wanted.runs.map(run => run.film)
    }
  }
}

type StartHour = Int where 12 <= it <= 23

fn show_command(showing: Showing, is_swapped: Bool = false) -> Text {
  screen = if (showing.screen is :large) == is_swapped { "small" } else { "large" }
  "show {Int(showing.film)} {screen} {times.clock(showing.start)} {showing.day.name}"
}

test "the order in which showings were added or moved changes no figures or gossip" (
  seed: u8,
  extras: List<(Pick, Screen, Day, StartHour)>,
) {
  // They all start on the hour, so that the two screens often tie.
  var cinema = Cinema.new(seed), in_order = Session.new(seed), rng = random.new(seed)
  for number in 2..=4 {
    _ = cinema.book(FilmId(number))
    _ = in_order.respond("book {number}")
  }

  honor_contracts(edit cinema)
  for (choice, screen, day, start) in extras {
    attempt(edit cinema, :show(choice, screen, day, start * hour)) catch _ {}
  }

  var jumbled = copy in_order, showings = copy cinema.schedule.showings
  for showing in showings { _ = in_order.respond(show_command(showing)) }

  // Some go on the wrong screen at first, and are moved by a swap.
  rng.shuffle(edit showings)
  moved = rng.below(showings.size + 1)
  for showing in showings[..moved] { _ = jumbled.respond(show_command(showing, is_swapped: true)) }
  _ = jumbled.respond("swap")
  for showing in showings[moved..] { _ = jumbled.respond(show_command(showing)) }

  for week in 1..=2 {
    report = in_order.respond("next")
    expect report[0] == "WEEK {week} AT THE BOX OFFICE"
    expect jumbled.respond("next") == report
  }
}

test "a season can have a preview in every week but the last" {
  var cinema = Cinema.new(each(1, 2, 7))
  while cinema.week() < 20 {
    for run in copy cinema.runs {
      if not run.is_binding() { _ = cinema.drop(run.film.id) }
    }

    if cinema.runs.is_empty() {
      cinema.dedicate(cinema.book(cinema.offers()[0].film.id).film.id, :large)
    }

    newest = cinema.offers().last() else panic("every week has a new offer")
    invitation = Invitation {
      screen: :small,
      day: Day.all[cinema.week() % 7],
      start: 19 * hour,
      crowd: :workers,
    }

    _ = cinema.arrange_preview(newest.film.id, invitation)
    _ = cinema.play_week()
  }

  for at, week in cinema.past_weeks {
    expect week.preview is not none
    expect_sound_preview(cinema, at)
  }

  expect cinema.offers().any(offer => offer.first_week == 20)
  for offer in cinema.offers() {
    invitation = Invitation { screen: :small, day: :sunday, start: 19 * hour, crowd: :young }
    expect cinema.arrange_preview(offer.film.id, invitation) fails :offer_ends_this_week(_)
      | :already_previewed(_)
  }
}

const vocabulary = """
  book drop run show cancel swap times next report ledger films offers rules help
  preview off young families replace
  1 2 4 #5 0 99999999999999999999 large small 7 9:30pm 23:00 noon sat mon-thu - : é
  """

test "no line crashes the game, or gets a reply that's wider than a terminal" (
  lines: List<List<u8>>,
) {
  words = vocabulary.words().list()
  var session = Session.new(1)
  for line in ["book 1", "book 4", "run 1 large", "run 4 small"] { _ = session.respond(line) }
  for picks in lines {
    if session.is_over() { break }
    reply = session.respond(picks.map(at => words[Int(at) % words.size]).join(" "))
    expect reply.all(line => line.size <= 80)
  }
}
