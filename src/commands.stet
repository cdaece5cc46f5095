// Turns a line that the player typed into a command.
import ./films { FilmId }
import ./previews { Crowd, Invitation }
import ./schedule { Screen, Selection, Slots }
import ./times { Day, Showtime }

pub type Command =
  | nothing
  | help
  | rules
  | quit
  | offers
  | films
  | book(FilmId)
  | drop(FilmId)
  | replace(old_id: FilmId, new_id: FilmId)
  | times
  | show(FilmId, Slots)
  | run(FilmId, Screen)
  | swap
  | cancel(Selection)
  | preview(FilmId, Invitation)
  | preview_off
  | next
  | report
  | ledger

// A line that isn't a command. The advice says what to type instead.
pub data Mistake { advice: Text }

pub fn parse(line: Str) -> Command {
  lowered = line.lower_ascii()
  words = lowered.words().list()
  match words {
    [] => :nothing
    ["help"] | ["?"] => :help
    ["rules"] => :rules
    ["quit"] => :quit
    ["offers"] => :offers
    ["films"] => :films
    ["book", film] => :book(parse_film(film))
    ["drop", film] => :drop(parse_film(film))
    ["replace", first, second]
      if film_number(first) is some(old_id) and film_number(second) is some(new_id) =>
        :replace(old_id, new_id)
    ["next"] => :next
    ["report"] => :report
    ["ledger"] => :ledger
    ["times"] => :times
    ["show", film, screen, _, ..] => :show(parse_film(film), parse_slots(screen, words[3..]))
    ["run", film, screen] => :run(parse_film(film), parse_screen(screen))
    ["swap"] => :swap
    ["cancel", _, ..] => :cancel(parse_selection(words[1..]))
    ["preview", "off"] => :preview_off
    ["preview", film, screen, _, _, crowd] =>
      :preview(parse_film(film), parse_invitation(screen, words[3..5], crowd))
    ["preview", ..] => fail Mistake {
      advice: "Give a film, screen, time, day and crowd, as in: preview 5 small 7pm sun young",
    }
    ["show", ..] => fail usage("show 3 large 6:30 9:30, or show 3 small 2pm sat sun")
    ["cancel", ..] => fail usage("cancel 3, or cancel small, or cancel large 9:30 mon-thu")
    ["run", ..] => fail usage("run 3 large")
    ["book", ..] => fail usage("book 3")
    ["drop", ..] => fail usage("drop 3")
    ["replace", ..] => fail usage("replace 3 6")
    else => fail Mistake { advice: "That isn't a command. Type help for the list." }
  }
}

fn usage(example: Str) -> Mistake { Mistake { advice: "Write it like this: {example}" } }

fn film_number(word: Str) -> FilmId? { FilmId(try word.trim_prefix("#").parse_digits(10)) }

fn parse_film(word: Str) -> FilmId {
  film_number(word) else fail Mistake { advice: "Call a film by its number, as in 3 or #3." }
}

fn parse_screen(word: Str) -> Screen {
  Screen.from_name(word) else fail Mistake { advice: "The screens are called large and small." }
}

fn parse_slots(screen_name: Str, words: [Str]) -> Slots {
  screen = parse_screen(screen_name)
  (days, starts) = parse_days_and_times(words)
  if starts.is_empty() {
    fail Mistake { advice: "Give at least one time, such as 7pm." }
  }

  Slots { screen, days: if days.is_empty() { copy Day.all[..] } else { days }, starts }
}

fn parse_invitation(screen_name: Str, words: [Str], crowd_name: Str) -> Invitation {
  screen = parse_screen(screen_name)
  ([day], [start]) = parse_days_and_times(words)
    else fail Mistake { advice: "A preview has one time and one day, as in 7pm sun." }
  crowd = Crowd.from_name(crowd_name)
    else fail Mistake { advice: "The crowds are families, teens, young, workers and retirees." }
  Invitation { screen, day, start, crowd }
}

// Reads "FILM SCREEN TIMES DAYS", of which any may be left out. A number at the front is a film.
fn parse_selection(words: [Str]) -> Selection {
  var film: FilmId? = none, screen: Screen? = none, at = 0
  if words.first() is some(word) and film_number(word) is some(id) {
    film = id
    at += 1
  }

  if words.get(at) is some(word) and Screen.from_name(word) is some(named) {
    screen = named
    at += 1
  }

  (days, starts) = parse_days_and_times(words[at..])
  Selection { film, screen, days, starts }
}

type WordKind = day | time

fn parse_days_and_times(words: [Str]) -> (List<Day>, List<Showtime>) {
  var days = List<Day>(), starts = List<Showtime>(), kinds = List<WordKind>()
  for word in words {
    if times.parse_days(word) is some(named) {
      for day in named { days.push_unique(day) }
      kinds.push(:day)
    } else if times.parse_showtime(word) is some(start) {
      starts.push_unique(start)
      kinds.push(:time)
    } else {
      fail Mistake {
        advice: "Times run from noon to 11pm, as in 7:30. Days look like sat or mon-thu.",
      }
    }
  }

  // The days have to come together, and so do the times. "7 fri 2 sat" looks like two showings,
  // but would be four.
  kinds.dedup()
  if kinds.size > 2 {
    fail Mistake { advice: "Every time goes with every day, so use a command for each pairing." }
  }

  (days, starts)
}
