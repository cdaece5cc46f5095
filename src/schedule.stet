// The week's showings. Only this module can change a Schedule, and it never lets two overlap.
import ./films { Film, FilmId, Runtime }
import ./times { Day, Showtime, hour }

pub table Screen | seats: Size {
  large          | 120
  small          | 40
}

fn Screen.other(self) -> Screen {
  if self is :large { :small } else { :large }
}

// The time that it takes to empty and sweep a screen.
pub const cleaning_minutes = 20

// The showings that count toward a contract begin between these times.
pub const first_evening_start = 18 * hour
pub const last_evening_start = 21 * hour + 30

pub data Showing { film: FilmId, runtime: Runtime, screen: Screen, day: Day, start: Showtime }

// The showing is of this film, and lasts as long as the film does.
pub spec fn Showing.is_of(self, film: Film) -> Bool {
  @film == film.id and @runtime == film.runtime
}

pub fn Showing.end(self) -> Int { @start + @runtime }

// When the screen is ready for its next showing.
pub fn Showing.cleared(self) -> Int { @end() + cleaning_minutes }

pub fn Showing.is_evening(self) -> Bool { first_evening_start <= @start <= last_evening_start }

// Puts a day's showings in order: the earlier first, and at the same time the large screen first.
pub fn Showing.place_in_day(self) -> (Int, Int) { (@start, Int(@screen)) }

fn clashes(a: Showing, b: Showing) -> Bool {
  a.screen == b.screen and a.day == b.day and a.start < b.cleared() and b.start < a.cleared()
}

// This counts from the start of the week, so it would notice a film that ran into the next day.
spec fn minute_of_week(showing: Showing) -> Int { Int(showing.day) * 24 * 60 + showing.start }

pub spec fn are_apart(a: Showing, b: Showing) -> Bool {
  a.screen != b.screen
    or minute_of_week(a) + a.runtime + 20 <= minute_of_week(b)
    or minute_of_week(b) + b.runtime + 20 <= minute_of_week(a)
}

pub type Schedule { pub readonly showings: List<Showing> = [] }
  // Showings never overlap on a screen, and there's always time to clean between them.
  claim every i in 0..@showings.size {
    every j in 0..i { are_apart(@showings[i], @showings[j]) }
  }

pub fn Schedule.new() -> Schedule { Schedule {} }

pub data Clash { wanted: Showing, existing: Showing }

pub fn Schedule.add(edit self, wanted: Showing) {
  // A showing is refused only if its screen is in use.
  claim succeeds == every existing in old @showings { are_apart(wanted, existing) }
  claim @showings == if succeeds { old @showings + [wanted] } else { old @showings }

  if @showings.first_where(each => clashes(wanted, each)) is some(existing) {
    fail Clash { wanted, existing }
  }

  @showings.push(wanted)
}

// Each of these times, on each of these days.
pub data Slots { screen: Screen, days: List<Day>, starts: List<Showtime> }

// Adds a showing in every slot, or in none of them.
pub fn Schedule.fill(edit self, film: Film, slots: Slots) {
  claim if fails { @showings == old @showings }
  claim every showing in @showings { (old @showings).has(showing) or showing.is_of(film) }
  claim every showing in old @showings { @showings.has(showing) }

  var filled = copy self
  for day in slots.days {
    for start in slots.starts {
      filled.add(Showing { film: film.id, runtime: film.runtime, screen: slots.screen, day, start })
    }
  }

  self = filled
}

// Gives a film a screen to itself, with two showings each evening and a matinee at weekends.
pub fn Schedule.dedicate(edit self, film: Film, screen: Screen) {
  claim every showing in @showings { (old @showings).has(showing) or showing.is_of(film) }

  early = 18 * hour + 30
  late = (early + film.runtime + cleaning_minutes).round_up(15)
  _ = @cancel(Selection { screen })
  @fill(film, Slots { screen, days: copy Day.all[..], starts: [early, late] })
  @fill(film, Slots { screen, days: [:saturday, :sunday], starts: [14 * hour] })
}

// The other films' showings, and then the leaving film's, as showings of the new one.
pub spec fn handed_over(showings: [Showing], leaving: FilmId, film: Film) -> [Showing] {
  showings.filter(each => each.film != leaving)
    + showings
      .filter(each => each.film == leaving)
      .map(each => Showing { ..each, film: film.id, runtime: film.runtime })
}

pub spec fn are_all_apart(showings: [Showing]) -> Bool {
  every i in 0..showings.size {
    every j in 0..i { are_apart(showings[i], showings[j]) }
  }
}

// Gives all of one film's showings to another, or none of them if it's too long for their times.
pub fn Schedule.hand_over(edit self, leaving: FilmId, film: Film) {
  spec wanted = handed_over(old @showings, leaving, film)
  claim succeeds == are_all_apart(wanted)
  claim @showings == if succeeds { wanted } else { old @showings }

  var changed = Schedule { showings: @showings.filter(showing => showing.film != leaving) }
  for showing in @showings.filter(each => each.film == leaving) {
    changed.add(Showing { ..showing, film: film.id, runtime: film.runtime })
  }

  self = changed
}

// Moves every showing to the other screen.
pub fn Schedule.swap_screens(edit self) {
  @showings = @showings.map(showing => Showing { ..showing, screen: showing.screen.other() })
}

// The schedule without the showings that would overlap this one.
pub fn Schedule.with_room_for(self, wanted: Showing) -> Schedule {
  claim result.showings == @showings.filter(each => are_apart(each, wanted))

  Schedule { showings: @showings.filter(each => not clashes(each, wanted)) }
}

// Picks out some showings. A part that's none or empty matches all of them.
pub data Selection {
  film: FilmId? = none,
  screen: Screen? = none,
  days: List<Day> = [],
  starts: List<Showtime> = [],
}

fn Selection.has(self, showing: Showing) -> Bool {
  (@film is none or @film == showing.film)
    and (@screen is none or @screen == showing.screen)
    and (@days.is_empty() or @days.has(showing.day))
    and (@starts.is_empty() or @starts.has(showing.start))
}

// Returns how many showings it removed.
pub fn Schedule.cancel(edit self, selection: Selection) -> Int {
  size_before = @showings.size
  @showings.retain(showing => not selection.has(showing))
  size_before - @showings.size
}

// A day's showings, in an order that doesn't depend on how they were added.
pub fn Schedule.showings_on(self, day: Day) -> List<Showing> {
  @showings.filter(showing => showing.day == day).sorted_by(showing => showing.place_in_day())
}

pub proof fn order_added_is_ignored(a: Schedule, b: Schedule, day: Day) {
  require is_permutation(a.showings, b.showings)

  claim a.showings_on(day) == b.showings_on(day)

  permutation_filter(a.showings, b.showings, showing => showing.day == day)
  prove every x in b.showings_on(day) { b.showings.has(x) and x.day == day }

  // No two showings tie, since they'd overlap.
  prove every x in b.showings {
    every y in b.showings {
      if x.day == y.day and x.place_in_day() == y.place_in_day() { x == y }
    }
  }

  permutation_sorted(
    a.showings_on(day),
    b.showings_on(day),
    (x, y) => x.place_in_day() < y.place_in_day(),
  )
}

pub fn Schedule.evenings(self, film: FilmId) -> Int {
  // A contract's evenings are the film's showings that start from 6pm to 9:30pm.
  claim result
    == @showings.count(each => each.film == film and 18 * 60 <= each.start <= 21 * 60 + 30)

  @showings.count(showing => showing.film == film and showing.is_evening())
}

pub fn Schedule.has_film(self, film: FilmId) -> Bool {
  // Any showing at all keeps a film here, and counts as a week of its run.
  claim result == any showing in @showings { showing.film == film }

  @showings.any(showing => showing.film == film)
}
