import ./fixtures { friday_showing, plain_run }

fn schedule_of(showings: [Showing]) -> Schedule {
  var schedule = Schedule.new()
  for showing in showings { schedule.add(showing) }
  schedule
}

test "a screen is taken until it has been cleaned" {
  var schedule = schedule_of([friday_showing(1, 18 * hour)])
  expect schedule.add(
    friday_showing(1, each(16 * hour + 1, 18 * hour, 20 * hour - 1))
  ) fails Clash { .. }
  schedule.add(friday_showing(1, 16 * hour))
  schedule.add(friday_showing(1, 20 * hour))
}

test "the same time is free on the other screen, and on another day" {
  first = friday_showing(1, 18 * hour)
  _ = schedule_of([first, Showing { ..first, screen: :large }, Showing { ..first, day: :monday }])
}

test "canceling removes the showings that match every part of the selection" {
  early = friday_showing(1, 18 * hour)
  kept = [
    friday_showing(1, 21 * hour),
    Showing { ..early, screen: :large },
    Showing { ..early, day: :monday },
  ]
  var schedule = schedule_of(kept + [early])
  expect schedule.cancel(Selection { film: FilmId(2) }) == 0
  expect schedule.cancel(Selection { screen: :small, days: [:friday], starts: [18 * hour] }) == 1
  expect schedule.showings == kept
}

test "evenings run from 6pm to 9:30pm" {
  expect friday_showing(1, each(18 * hour, 21 * hour + 30)).is_evening()
  expect not friday_showing(1, each(18 * hour - 1, 21 * hour + 31)).is_evening()
}

test "a screen of its own meets any film's contract, and leaves the other screen alone" (
  runtime: Runtime,
) {
  other = Showing { ..friday_showing(1, 19 * hour), screen: :large }
  var schedule = schedule_of([friday_showing(1, 19 * hour), other])
  schedule.dedicate(Film { ..plain_run(2).film, runtime }, :small)
  expect schedule.evenings(FilmId(2)) == 14
  expect schedule.showings.filter(showing => showing.film == FilmId(1)) == [other]
}

test "a screen of its own means 6:30pm and a later show daily, and 2pm at weekends" {
  var schedule = Schedule.new()
  schedule.dedicate(plain_run(1).film, :large)
  for day in Day.all {
    starts = schedule.showings.filter(showing => showing.day == day).map(showing => showing.start)
    evening: List<Showtime> = [18 * hour + 30, 20 * hour + 30]
    expect starts == if day is :saturday | :sunday { evening + [14 * hour] } else { evening }
  }
}

type TwoHourSlot = Int where 0 <= it <= 3

// The slots are two hours apart, so a 100-minute film only clashes with itself in the same one.
fn starts_of(slots: [TwoHourSlot]) -> List<Showtime> {
  Set.of(slots).keys().map(slot => Showtime(14 * hour + slot * 2 * hour))
}

type Step =
  | show(Screen, List<Day>, List<TwoHourSlot>)
  | cancel(Screen?, List<Day>, List<TwoHourSlot>)

test "showing and canceling agree with a plain set of places" (steps: List<Step>) {
  var schedule = Schedule.new(), taken = Set<(Screen, Day, Showtime)>()
  for step in steps {
    match step {
      :show(screen, named_days, slots) => {
        (days, starts) = (Set.of(named_days).keys(), starts_of(slots))
        wanted = Set.of(days.flat_map(day => starts.map(start => (screen, day, start))))
        if taken.has_any(wanted) {
          expect schedule.fill(plain_run(1).film, Slots { screen, days, starts }) fails Clash { .. }
        } else {
          schedule.fill(plain_run(1).film, Slots { screen, days, starts })
          taken.add_all(wanted)
        }
      }
      :cancel(screen, days, slots) => {
        starts = starts_of(slots)
        _ = schedule.cancel(Selection { screen, days, starts })
        taken.retain(((its_screen, day, start)) => {
          (screen is some(named) and named != its_screen)
            or (days.size > 0 and not days.has(day))
            or (starts.size > 0 and not starts.has(start))
        })
      }
    }

    expect Set.of(schedule.showings.map(each => (each.screen, each.day, each.start))) == taken
  }
}

test "swapping the screens keeps the times" {
  (early, late) = (friday_showing(1, 18 * hour), friday_showing(1, 19 * hour))
  var schedule = schedule_of([early, Showing { ..late, screen: :large }])
  schedule.swap_screens()
  expect schedule.showings == [Showing { ..early, screen: :large }, late]
}

test "making room removes just the showings that overlap, cleaning included" {
  (early, late) = (friday_showing(1, 16 * hour), friday_showing(1, 20 * hour))
  elsewhere: List<Showing> = [Showing { ..early, screen: :large }, Showing { ..late, day: :monday }]
  schedule = schedule_of(elsewhere + [early, late])
  expect schedule.with_room_for(friday_showing(1, 18 * hour)).showings == schedule.showings
  expect schedule.with_room_for(friday_showing(1, 18 * hour - 1)).showings == elsewhere + [late]
  expect schedule.with_room_for(friday_showing(1, 18 * hour + 1)).showings == elsewhere + [early]
}

fn second_film(runtime: Runtime) -> Film { Film { ..plain_run(2).film, runtime } }

test "showings that are handed over keep their places, and take the new film's length" (
  runtime: Runtime,
) {
  (early, late) =
    (friday_showing(1, 18 * hour), Showing { ..friday_showing(1, 21 * hour), screen: :large })
  own = Showing { ..early, film: FilmId(2), runtime, day: :monday }
  third = Showing { ..early, film: FilmId(3), start: 21 * hour }
  var schedule = schedule_of([early, own, late, third])
  schedule.hand_over(FilmId(1), second_film(runtime))
  expect schedule.showings == [
    own,
    third,
    Showing { ..early, film: FilmId(2), runtime },
    Showing { ..late, film: FilmId(2), runtime },
  ]
}

test "nothing is handed over unless there's time to clean before the next showing, whoever's it is" {
  next = Showing { ..friday_showing(1, 20 * hour + 30), film: FilmId(each(1, 2, 3)) }
  before = [friday_showing(1, 12 * hour), next, friday_showing(1, 18 * hour)]
  var schedule = schedule_of(before)
  expect schedule.hand_over(FilmId(1), second_film(131)) fails Clash { .. }
  expect schedule.showings == before
  schedule.hand_over(FilmId(1), second_film(130))
  expect schedule.showings.size == 3 and not schedule.has_film(FilmId(1))
}
