import ./census
import ./films { Genre }
import ./fixtures { easygoing, friday_showing, id_in, offer_of, plain_run, regular_week, town_of }
import ./previews { Invitation }
import ./schedule { Screen, Slots }
import ./times { Showtime }

fn advertised(number: Int, publicity: Int) -> Run {
  var run = plain_run(number, if number == 1 { :comedy } else { :horror })
  run.film.publicity = publicity
  run
}

data Played { town: Town, runs: List<Run>, week: List<Screening> }

// Plays the first film on the large screen and the second on the small one. Any others aren't
// shown.
fn played(seed: Int, take runs: List<Run>) -> Played {
  var rng = random.new(seed), schedule = Schedule.new()
  town = census.invent(edit rng)
  for at, screen in Screen.all {
    starts: List<Showtime> = [13 * hour, 18 * hour, 22 * hour]
    schedule.fill(runs[at].film, Slots { screen, days: copy Day.all[..], starts })
  }

  week = regular_week(edit rng, town, schedule, edit runs)
  Played { town, runs, week }
}

fn audience(week: [Screening]) -> List<PersonId> {
  week.flat_map(screening => screening.parties.flat_map(party => party.members))
}

test "nobody goes out twice in a week, even with another party" {
  everyone = audience(played(each(1, 2), [advertised(1, 50), advertised(2, 50)]).week)
  expect everyone.size > 500 and Set.of(everyone).size == everyone.size
}

test "a film's viewers are exactly the people who had tickets for it" {
  result = played(each(1, 2), [advertised(1, 40), advertised(2, 30), advertised(3, 60)])
  for run in result.runs {
    ticketed = audience(result.week.filter(screening => screening.showing.film == run.film.id))
    expect Set.of(run.buzz.verdicts.keys()) == Set.of(ticketed)
    expect run.buzz.heard.is_empty() == (Int(run.film.id) == 3)
  }
}

test "everyone in the audience is old enough, and free for the whole showing" {
  var runs: List<Run> = [advertised(1, 60), advertised(2, 60)]
  runs[1].film.rating = :adult
  Played { town, week, .. } = played(3, runs)
  for screening in week {
    showing = screening.showing
    for id in audience([screening]) {
      expect town.people[id].window(showing.day) is some(window)
        and window.from <= showing.start
        and showing.start + 100 <= window.until
      expect showing.screen is :large or town.people[id].age >= 18
    }
  }
}

test "a hit fills the small screen, and only a full house turns people away" {
  week = played(4, [advertised(1, 0), advertised(2, 70)]).week
  crowded = week.filter(screening => screening.turned_away > 0)
  expect crowded.size > 3 and crowded.all(screening => 36 <= screening.headcount <= 40)
}

test "a party gets its best choice that has room, or is turned away from its favorite" {
  // They like comedy best, then horror, then drama. Forty people fill a showing.
  var fan = easygoing(80), rng = random.new(1)
  fan.tastes[Int(Genre.comedy)] = 100
  fan.tastes[Int(Genre.horror)] = 90
  town = town_of(List.filled(160, fan))
  var runs: List<Run> = [plain_run(1, :drama), plain_run(2, :comedy), plain_run(3, :horror)]
  var today = [1, 2, 3].map(number => Screening.new(friday_showing(number, 19 * hour)))
  for at, sold in [[0, 40, 0], [0, 40, 40], [40, 40, 40], [40, 40, 40]] {
    party = Party.new(:friends, List.filled_by(40, seat => id_in(town, 40 * at + seat)))
    expect go_out(edit rng, town, party, edit today, edit runs) == (at < 3)
    for screening_at, screening in today { expect screening.headcount == sold[screening_at] }
  }

  expect today.map(screening => screening.turned_away) == [0, 40, 0]
}

data Previewed { offers: List<Offer>, week: List<Screening>, guests: List<PersonId> }

// Plays film 1 daily, with films 2 and 3 on offer, and previews film 3 for the young.
fn previewed_on(day: Day) -> Previewed {
  var rng = random.new(1), schedule = Schedule.new(), runs: List<Run> = [advertised(1, 60)]
  var offers = [2, 3].map(number => offer_of(advertised(number, 20).film))
  town = census.invent(edit rng)
  schedule.dedicate(runs[0].film, :small)
  invitation = Invitation { screen: :large, day, start: 20 * hour, crowd: :young }
  preview = Preview { film: offers[1].film, invitation }
  (week, some(held)) = screen_week(edit rng, town, schedule, preview, edit runs, edit offers)
    else panic("the preview wasn't held")
  Previewed { offers, week, guests: audience([held.screening]) }
}

test "a guest has no ticket in the same week, before the preview or after it" {
  Previewed { week, guests, .. } = previewed_on(each(Day.all))
  everyone = audience(week) + guests
  expect guests.size >= 119 and everyone.size > 500 and Set.of(everyone).size == everyone.size
}

test "guests talk from the day of the preview, and only of that film" {
  (early, late) = (previewed_on(:friday), previewed_on(:thursday))
  for result in [early, late] {
    expect result.offers[1].buzz.verdicts.keys() == result.guests
    expect result.offers[0].buzz.verdicts.is_empty() and result.offers[0].buzz.heard.is_empty()
  }

  expect 0 < late.offers[1].buzz.heard.size < late.guests.size
  expect early.offers[1].buzz.heard.size > early.guests.size
}
