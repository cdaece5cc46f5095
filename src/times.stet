// Days and times of day, as they're read and written.

// A cinema's week runs from Friday to Thursday.
pub table Day | label: Str | title: Str {
  friday      | "Fri"      | "Friday"
  saturday    | "Sat"      | "Saturday"
  sunday      | "Sun"      | "Sunday"
  monday      | "Mon"      | "Monday"
  tuesday     | "Tue"      | "Tuesday"
  wednesday   | "Wed"      | "Wednesday"
  thursday    | "Thu"      | "Thursday"
}

pub fn Day.is_weekend(self) -> Bool { self is :saturday | :sunday }

// Times are minutes after the day's first midnight, so a late show can end after 24 * hour.
pub const hour = 60
pub const noon = 12 * hour

// When a showing may begin.
pub type Showtime = Int where noon <= it <= 23 * hour

// Writes a time as in "7:30pm".
pub fn clock(time: Int) -> Text {
  hours = time / hour % 24
  half = if hours < 12 { "am" } else { "pm" }
  "{(hours + 11) % 12 + 1}:{(time % hour).zero_pad(2)}{half}"
}

// Reads "7", "7pm", "7:30pm", "19:30" or "noon". The doors are shut all morning, so "7" is 7pm.
pub fn parse_showtime(word: Str) -> Showtime? {
  if word == "noon" { return noon }
  (hour_digits, minute_digits) = word.trim_suffix("pm").cut(':')
  hours = try hour_digits.parse_digits(10)
  minutes = try parse_minutes(minute_digits else "00")
  match hours {
    1..=11 => Showtime.of(noon + hours * hour + minutes)
    12..=23 => Showtime.of(hours * hour + minutes)
    else => none
  }
}

fn parse_minutes(digits: Str) -> Int? {
  minutes = try digits.parse_digits(10)
  if digits.size == 2 and minutes < hour { minutes } else { none }
}

// Reads "fri", "friday", "mon-thu", "weekend", "weekdays" or "daily".
pub fn parse_days(word: Str) -> List<Day>? {
  if word == "daily" { return copy Day.all[..] }
  if word == "weekend" { return Day.all.filter(day => day.is_weekend()) }
  if word == "weekdays" { return Day.all.filter(day => not day.is_weekend()) }
  (first_name, last_name) = word.cut('-')
  first = Int(try parse_day(first_name))
  last = Int(try parse_day(last_name else first_name))

  // A range may wrap around the end of the week, as "mon-fri" does.
  Day.all.filter(day => (Int(day) - first).floor_mod(7) <= (last - first).floor_mod(7))
}

fn parse_day(word: Str) -> Day? {
  if word.size < 3 { return none }
  Day.all.first_where(day => day.name.starts_with(word))
}
