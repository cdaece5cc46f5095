// Checks that the numbers add up to the game that SPEC.md describes.
import random
import ./census
import ./cinema { Cinema, opening_cash }
import ./films { Film }
import ./fixtures { plain_run, regular_week }
import ./lobby { Lobby }
import ./previews { Invitation }
import ./runs { Run }
import ./schedule { Schedule, Screen }

// The tickets that a romance sells in each of six weeks, alone on the large screen.
fn weekly_tickets(seed: Int, publicity: Int, appeal: Int) -> List<Int> {
  var rng = random.new(seed), schedule = Schedule.new(), sold = List<Int>()
  var runs: List<Run> = [plain_run(1, :romance)]
  runs[0].film.publicity = publicity
  runs[0].film.appeal = appeal
  town = census.invent(edit rng)
  schedule.dedicate(runs[0].film, :large)
  for _ in 0..6 {
    sold.push(regular_week(edit rng, town, schedule, edit runs).sum(each => each.headcount))
    runs[0].weeks_played += 1
  }

  sold
}

test "a good quiet film needs time to find its audience, and a bad one never does" {
  seed = each(1, 2, 3)
  (good, bad) = (weekly_tickets(seed, 10, 90), weekly_tickets(seed, 10, 30))
  expect good[4] > 2 * good[0] and bad[4] < bad[0] / 4
}

test "a loud film opens big whatever its appeal, and a bad one then collapses" {
  seed = each(1, 2, 3)
  (good, bad) = (weekly_tickets(seed, 40, 90), weekly_tickets(seed, 40, 30))
  expect good[0] > 700 and bad[0] > 700
  expect bad[2] < bad[0] / 5 and good[2] > 3 * bad[2]
}

// The tickets that a film sells when it opens in week 2.
fn opening_tickets(take cinema: Cinema, film: Film) -> Int {
  _ = cinema.play_week()
  if cinema.played_preview(film.id) is some(played) { expect played.guests() >= 39 }
  cinema.dedicate(cinema.book(film.id).film.id, :large)
  _ = cinema.play_week()
  cinema.past_weeks[1].tickets()
}

test "on average, a good quiet film opens better after a full preview" {
  var films = 0, cold = 0, previewed = 0
  for seed in 1..=40 {
    var cinema = Cinema.new(seed)
    offers = cinema.offers()
    film = offers.first_where(each => each.film.publicity < 20 and each.film.appeal >= 70)?.film
      else continue
    films += 1
    cold += opening_tickets(cinema, film)
    invitation = Invitation { screen: :small, day: :sunday, start: 19 * 60, crowd: :young }
    _ = cinema.arrange_preview(film.id, invitation)
    previewed += opening_tickets(cinema, film)
  }

  expect films >= 15 and previewed * 10 > cold * 11
}

test "minding the figures and the gossip beats chasing openings, and doing nothing goes broke" {
  set_time_limit(120s)
  seeds = [1, 2, 3, 4, 5, 6, 7, 8, 9, 10]
  attentive = seeds.sum(seed => play_season(:attentive, seed).cash() - opening_cash)
  restless = seeds.sum(seed => play_season(:restless, seed).cash() - opening_cash)
  expect restless > 0 and attentive * 4 > restless * 5
  expect seeds.all(seed => play_season(:stubborn, seed).cash() < 0)
}

// These play a whole season from what a player can see, and give each film a whole screen.
type Manager =
  | stubborn   // never changes the bill
  | restless   // books the loudest film, and drops it as soon as the contract allows
  | attentive  // reads the critics, and holds over what's earning, or what the lobby loves

fn play_season(manager: Manager, seed: Int) -> Cinema {
  var cinema = Cinema.new(seed)
  while not cinema.is_over() {
    for run in copy cinema.runs {
      if not run.is_binding() and not holds_over(manager, cinema, run) {
        _ = cinema.drop(run.film.id)
      }
    }

    while cinema.runs.size < 2 {
      offers = cinema.offers()
      offer = offers.max_by(each => promise(manager, each.film)) else break
      _ = cinema.book(offer.film.id)
    }

    for at, run in cinema.runs.sorted_by(each => -expected_tickets(cinema, each)) {
      cinema.dedicate(run.film.id, Screen.all[at])
    }

    _ = cinema.play_week()
  }

  cinema
}

fn promise(manager: Manager, film: Film) -> Int {
  if manager is :attentive { film.publicity + 12 * film.stars } else { film.publicity }
}

fn holds_over(manager: Manager, cinema: Cinema, run: Run) -> Bool {
  [.., now] = cinema.statements(run.film.id) else panic("every film has opened by now")
  match manager {
    :stubborn => true
    :restless => false
    :attentive => now.tickets >= 150 or (now.week < 5 and is_well_liked(cinema, run))
  }
}

fn expected_tickets(cinema: Cinema, run: Run) -> Int {
  cinema.statements(run.film.id).last()?.tickets else run.film.publicity * 15
}

fn is_well_liked(cinema: Cinema, run: Run) -> Bool {
  var rng = random.new(cinema.week())
  Lobby.after_week(cinema)
    .overhear(edit rng, run)
    .any(remark => remark is :exit_poll(_, pleased, _) and pleased >= 10)
}
