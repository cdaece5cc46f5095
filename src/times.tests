test "a showtime can be written in several ways" {
  expect parse_showtime(each("7", "7pm", "7:00", "7:00pm", "19:00")) == 19 * hour
  expect parse_showtime(each("noon", "12", "12pm")) == noon
  expect parse_showtime("12:45pm") == noon + 45
}

test "a time that's malformed or out of hours isn't a showtime" {
  expect parse_showtime(each("", "pm", "9am", "0:30", "11:01pm", "24", "7:5", "7:60", "-7")) is none
  expect parse_showtime("9223372036854775807") is none
}

test "a showtime reads back as it's written" (time: Showtime) {
  expect parse_showtime(clock(time)) == time
}

test "a late show ends in the morning" {
  expect clock(24 * hour + 5) == "12:05am" and clock(26 * hour) == "2:00am"
}

test "days can be named alone or as a range" {
  expect parse_days(each("tue", "tues", "tuesday", "tue-tue")) == [Day.tuesday]
  expect parse_days(each("weekend", "sat-sun")) == [Day.saturday, :sunday]
  expect parse_days("mon-fri") == parse_days("weekdays")
  expect parse_days("fri-thu") == parse_days("daily")
  expect parse_days(each("", "t", "mon-", "mon-tue-wed", "someday")) is none
}
