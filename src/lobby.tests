import ./callers { Wish }
import ./census
import ./films { FilmId, Genre, Rating }
import ./fixtures {
  easygoing, friday_showing, id_in, plain_run, regular_week, town_of, town_of_parties,
}
import ./schedule { Schedule, Screen, Slots }
import ./times { Day, hour }
import ./town { Party, Person, Taste }

// --- A whole week's talk

// The showings and the audience are those of the first film.
data Overheard {
  town: Town,
  runs: List<Run>,
  showings: List<Showing>,
  audience: List<Party>,
  compromises: List<Compromise>,
  remarks: List<Remark>,
}

// Listens ten times to the talk about a drama, after a week of it at 7pm beside a horror film.
fn after_a_week(appeal: Int, days: [Day] = Day.all) -> Overheard {
  var rng = random.new(1), schedule = Schedule.new(), remarks = List<Remark>()
  var runs: List<Run> = [plain_run(1, :drama), plain_run(2, :horror)]
  for edit run in runs {
    run.film.publicity = 25
    run.film.appeal = appeal
  }

  runs[1].film.publicity = 10

  town = census.invent(edit rng)
  schedule.fill(runs[0].film, Slots { screen: :large, days: copy days, starts: [19 * hour] })
  schedule.fill(runs[1].film, Slots { screen: :small, days: copy Day.all[..], starts: [19 * hour] })
  week = regular_week(edit rng, town, schedule, edit runs)
  lobby = Lobby { town, week, regular: schedule.showings }
  for _ in 0..10 { remarks += lobby.overhear(edit rng, runs[0]) }

  own = week.filter(screening => screening.showing.screen is :large)
  showings = own.map(screening => screening.showing)
  Overheard {
    town,
    runs,
    showings,
    audience: own.flat_map(screening => screening.parties),
    compromises: own.flat_map(screening => screening.compromises),
    remarks,
  }
}

fn is_free(town: Town, party: Party, day: Day, start: Int, runtime: Int) -> Bool {
  party.members.all(id => {
    town.people[id].windows[Int(day)] is some(window)
      and window.from <= start
      and start + runtime <= window.until
  })
}

fn days_of(wish: Wish) -> List<Day> {
  Day.all.filter(day => (day is :saturday | :sunday) == wish.on_weekend)
}

// Whether they'd all see the drama, and could make the wish but no showing on such a day now.
fn is_kept_away(heard: Overheard, party: Party, wish: Wish) -> Bool {
  Overheard { town, runs, showings, .. } = heard
  days = days_of(wish)
  outings.enthusiasm(town, party, runs[0]) is not none
    and days.any(day => is_free(town, party, day, wish.start, runs[0].film.runtime))
    and not showings.any(showing => {
      days.has(showing.day) and is_free(town, party, showing.day, showing.start, showing.runtime)
    })
}

test "only viewers have opinions, and each remark is true of whoever it names" {
  heard = after_a_week(each(20, 55, 90), each([Day.friday, :monday], [:saturday, :sunday]))
  Overheard { town, runs, audience, compromises, remarks, .. } = heard
  seen = runs[0].buzz.verdicts
  expect remarks.any(remark => remark is :compromise(_)) == (compromises.size > 0)
  expect remarks.any(remark => remark is :request(_))
  for remark in remarks {
    match remark {
      :exit_poll(asked, pleased, heard_praise) => {
        expect asked == 12 and pleased <= 12 and heard_praise <= 12
      }
      :review(viewer, verdict) => { expect seen.get(viewer) == verdict }
      :recommended(viewer, source) => {
        expect seen.has(viewer) and seen.get(source) == :loved
        expect town.people[source].friends.has(viewer)
      }
      :warned_off(listener, source) => {
        expect not seen.has(listener) and seen.get(source) == :disliked
        expect town.people[source].friends.has(listener)
      }
      :compromise(Compromise { fan: viewer, wanted, objector }) => {
        expect seen.has(viewer) and seen.has(objector) and wanted == runs[1].film
        expect outings.accepts(town, viewer, runs[1])
          and not outings.accepts(town, objector, runs[1])
        expect audience.any(party => party.members.has(viewer) and party.members.has(objector))
        expect town.people[viewer].taste(:horror) > town.people[viewer].taste(:drama)
      }
      :request(Request { caller, wish, day }) => {
        expect outings.accepts(town, caller, runs[0])
        kept_away = town.parties.filter(party => is_kept_away(heard, party, wish))
        expect kept_away.size >= 25 and kept_away.any(party => party.members.has(caller))
        expect (day is :saturday | :sunday) == wish.on_weekend
        for other_day in days_of(wish) {
          expect kept_away.count(party => is_free(town, party, other_day, wish.start, 100))
            <= kept_away.count(party => is_free(town, party, day, wish.start, 100))
        }

        for other in Wish.all {
          expect town.parties.count(party => is_kept_away(heard, party, other)) <= kept_away.size
        }
      }
    }
  }
}

test "the talk tells a good film from a bad one" {
  (good, bad) = (after_a_week(90).remarks, after_a_week(10).remarks)
  expect good.all(remark => remark is not :warned_off(_, _))
  expect good.any(remark => remark is :recommended(_, _))
  expect good.count(remark => remark is :exit_poll(_, pleased, _) and pleased >= 9) == 10
  expect bad.all(remark => remark is not :recommended(_, _))
  expect bad.any(remark => remark is :warned_off(_, _))
  expect bad.count(remark => remark is :exit_poll(_, 0, 0)) == 10
}

test "people ask for the days that are missing" {
  weekdays_only = after_a_week(70, [:monday, :tuesday]).remarks
  weekend_only = after_a_week(70, [:saturday, :sunday]).remarks
  expect weekdays_only.count(remark => remark is :request(asked) and asked.wish.on_weekend) == 10
  expect weekend_only.count(remark => remark is :request(asked) and not asked.wish.on_weekend) == 10
}

test "nobody reviews a film that nobody saw" {
  expect after_a_week(90, []).remarks.all(remark => remark is :request(_))
}

test "someone is warned off a film only from the age at which they'd be let in" {
  (rating, youngest) = each((Rating.teen, 13), (Rating.adult, 18))
  age = each(youngest - 1, youngest)
  var town = town_of([easygoing(60), Person { ..easygoing(60), age }])
  var rng = random.new(1), run = plain_run(1)
  (critic, listener) = (id_in(town, 0), id_in(town, 1))
  town.people[critic].friends = [listener]
  run.film.rating = rating
  run.buzz.watch(critic, :disliked)
  for _ in 0..21 { run.buzz.spread(edit rng, town) }
  expect Lobby { town }.overhear(edit rng, run).has(:warned_off(listener, critic))
    == (age == youngest)
}

// --- The usher's poll

// `tip` is what a friend who saw the film last week told them about it.
data Viewer { verdict: Verdict, tip: Verdict? }

fn viewers_in(couples: [(Viewer, Viewer)]) -> List<Viewer> {
  couples.flat_map(couple => [couple.0, couple.1])
}

// Seats the couples at a film, with one more couple at another film, and returns the usher's poll.
fn poll_of(seed: Int, couples: [(Viewer, Viewer)]) -> Remark? {
  viewers = viewers_in(couples)
  var town = Town { people: List.filled(2 * viewers.size + 2, easygoing(60)) }
  var rng = random.new(seed), run = plain_run(1), other = plain_run(2)
  for at, viewer in viewers {
    friend = id_in(town, viewers.size + at)
    town.people[friend].friends = [id_in(town, at)]
    if viewer.tip is some(verdict) { run.buzz.watch(friend, verdict) }
  }

  for _ in 0..30 { run.buzz.spread(edit rng, town) }
  for at, viewer in viewers { run.buzz.watch(id_in(town, at), viewer.verdict) }

  var week: List<Screening> = [Screening.new(friday_showing(2, 13 * hour))]
  week[0].admit(edit rng, town, couple_at(town, 2 * viewers.size), edit other)
  for at in 0..couples.size {
    week.push(Screening.new(friday_showing(1, 19 * hour)))
    week[at + 1].admit(edit rng, town, couple_at(town, 2 * at), edit run)
  }

  Lobby { town, week }.overhear(edit rng, run).first_where(remark => remark is :exit_poll(_, _, _))
}

fn couple_at(town: Town, first: Int) -> Party {
  Party.new(:couple, [id_in(town, first), id_in(town, first + 1)])
}

test "the usher asks up to twelve of this week's viewers, and counts their answers" (
  seed: u8,
  couples: List<(Viewer, Viewer)>,
) {
  viewers = viewers_in(couples)
  :exit_poll(asked, pleased, heard_praise) = poll_of(seed, couples) else {
    expect viewers.is_empty()
    return
  }

  // With twelve viewers or fewer, nobody is left out and the counts are exact.
  left_out = viewers.size - asked
  all_pleased = viewers.count(viewer => viewer.verdict is :loved | :liked)
  all_heard_praise = viewers.count(viewer => viewer.tip is some(:loved | :liked))
  expect asked == min(viewers.size, 12)
  expect all_pleased - left_out <= pleased <= min(all_pleased, asked)
  expect all_heard_praise - left_out <= heard_praise <= min(all_heard_praise, asked)
}

test "the usher doesn't just ask the first to arrive" {
  (fan, critic) =
    (Viewer { verdict: :loved, tip: :liked }, Viewer { verdict: :disliked, tip: none })
  couples = List.filled(6, (fan, fan)) + List.filled(6, (critic, critic))
  for seed in 0..20 {
    expect poll_of(seed, couples) is some(:exit_poll(12, pleased, heard_praise))
      and 0 < pleased < 12
      and heard_praise == pleased
  }
}

// --- Compromises

fn with_tastes(drama: Taste, horror: Taste) -> Person {
  var person = easygoing(0)
  person.tastes[Int(Genre.drama)] = drama
  person.tastes[Int(Genre.horror)] = horror
  person
}

// Whether the drama's audience talks of a compromise, after its opening week beside a horror film
// in a town of twenty such couples. Nobody there has friends, so only tastes and ads count.
fn is_compromise_heard(couple: [Person], drama_ads: Int, horror_ads: Int) -> Bool {
  town = town_of_parties(List.filled(20, copy couple))
  var rng = random.new(1), schedule = Schedule.new()
  var runs: List<Run> = [plain_run(1, :drama), plain_run(2, :horror)]
  for at, ads in [drama_ads, horror_ads] {
    runs[at].film.publicity = ads
    schedule.dedicate(runs[at].film, Screen.all[at])
  }

  week = regular_week(edit rng, town, schedule, edit runs)
  for edit run in runs { run.weeks_played += 1 }
  expect not runs[0].buzz.verdicts.is_empty()
  Lobby { town, week, regular: schedule.showings }.overhear(edit rng, runs[0])
    .any(remark => remark is :compromise(_))
}

test "a companion who was willing that week isn't blamed once the ads have faded" {
  // The horror film's ads add 16 in this week, and 14 in the next.
  fan = with_tastes(drama: 55, horror: 60)
  expect is_compromise_heard([fan, with_tastes(drama: 90, horror: 13)], 0, 16)
  expect not is_compromise_heard([fan, with_tastes(drama: 90, horror: 14)], 0, 16)
}

test "nobody pines for another film if they were keener on the one that they saw" {
  // The fan likes horror better than drama, but the drama's ads can outweigh that.
  couple = [with_tastes(drama: 50, horror: 60), with_tastes(drama: 90, horror: 0)]
  expect is_compromise_heard(couple, 9, 0)
  expect not is_compromise_heard(couple, each(10, 40), 0)
}

// A film before and after a week.
data FilmWeek { before: Run, after: Run }

// Every level that a newcomer's interest passed through in the week, as the talk reached them.
fn FilmWeek.interests(self, town: Town, id: PersonId) -> List<Int> {
  film = @before.film
  ads = film.publicity * 8 / (8 + @before.weeks_played)
  words = @after.buzz.heard.get(id) else []
  var levels = List<Int>()
  for known in (@before.buzz.heard.get(id)?.size else 0)..=words.size {
    talk = words[..known].sum(word => word.verdict.sway / if word.is_secondhand { 2 } else { 1 })
    levels.push(town.people[id].taste(film.genre) + ads + min(talk, 40))
  }

  levels
}

test "in a real game, a compromise is true of the week that it's told of" (seed: u8) {
  var cinema = Cinema.new(seed), rng = random.new(seed)
  for at, number in [1, 2 + seed % 4] {
    cinema.dedicate(cinema.book(FilmId(number)).film.id, Screen.all[at])
  }

  town = copy cinema.town
  for _ in 0..3 {
    before = copy cinema.runs
    _ = cinema.play_week()
    films = [0, 1].map(at => FilmWeek { before: before[at], after: cinema.runs[at] })
    for (seen, other) in [(films[0], films[1]), (films[1], films[0])] {
      for _ in 0..5 {
        for remark in Lobby.after_week(cinema).overhear(edit rng, seen.after) {
          :compromise(Compromise { fan, wanted, objector }) = remark else continue
          expect wanted == other.before.film and town.people[fan].age >= wanted.rating.minimum_age
          expect other.interests(town, fan).any(level => level >= 30)
          expect town.people[objector].age < wanted.rating.minimum_age
            or other.interests(town, objector).any(level => level < 30)
        }
      }
    }
  }
}
