import ./census
import ./fixtures { plain_run }
import ./schedule { Schedule, Slots }
import ./turnout

data Overheard { town: Town, runs: List<Run>, remarks: List<Remark> }

// Listens ten times to the talk about a drama, after a week of it at 7pm beside a horror film.
fn after_a_week(appeal: Int, days: [Day] = Day.all) -> Overheard {
  var rng = random.new(1), schedule = Schedule.new(), remarks = List<Remark>()
  var runs: List<Run> = [plain_run(1, :drama), plain_run(2, :horror)]
  for edit run in runs {
    run.film.publicity = 25
    run.film.appeal = appeal
  }

  runs[1].film.publicity = 10

  town = census.invent(edit rng)
  schedule.fill(runs[0].film, Slots { screen: :large, days: copy days, starts: [19 * hour] })
  schedule.fill(runs[1].film, Slots { screen: :small, days: copy Day.all[..], starts: [19 * hour] })
  week = turnout.play_week(edit rng, town, schedule, edit runs)
  for _ in 0..10 { remarks += overhear(edit rng, town, runs[0], runs, week) }
  Overheard { town, runs, remarks }
}

test "only viewers have opinions, and each remark is true of whoever it names" {
  Overheard { town, runs, remarks } = after_a_week(each(20, 55, 90), [:friday, :monday])
  seen = runs[0].buzz.verdicts
  for remark in remarks {
    match remark {
      :exit_poll(asked, pleased, sent) => { expect asked == 12 and pleased <= 12 and sent <= 12 }
      :review(viewer, verdict) => { expect seen.get(viewer) == verdict }
      :recommended(viewer, source) => {
        expect seen.has(viewer) and seen.get(source) == :loved
        expect town.people[source].friends.has(viewer)
      }
      :warned_off(listener, source) => {
        expect not seen.has(listener) and seen.get(source) == :disliked
      }
      :compromise(viewer, wanted, objector) => {
        expect seen.has(viewer) and seen.has(objector) and wanted == runs[1].film
        expect outings.accepts(town, viewer, runs[1])
          and not outings.accepts(town, objector, runs[1])
      }
      :request(caller, _) => { expect outings.accepts(town, caller, runs[0]) }
    }
  }
}

test "the talk tells a good film from a bad one" {
  (good, bad) = (after_a_week(90).remarks, after_a_week(10).remarks)
  expect good.all(remark => remark is not :warned_off(_, _))
  expect good.any(remark => remark is :recommended(_, _))
  expect good.count(remark => remark is :exit_poll(_, pleased, _) and pleased >= 9) == 10
  expect bad.all(remark => remark is not :recommended(_, _))
  expect bad.any(remark => remark is :warned_off(_, _))
  expect bad.count(remark => remark is :exit_poll(_, 0, 0)) == 10
}

test "people ask for the days that are missing" {
  weekdays_only = after_a_week(70, [:monday, :tuesday]).remarks
  weekend_only = after_a_week(70, [:saturday, :sunday]).remarks
  expect weekdays_only.count(remark => remark is :request(_, wish) and wish.on_weekend) == 10
  expect weekend_only.count(remark => remark is :request(_, wish) and not wish.on_weekend) == 10
}

test "nobody reviews a film that nobody saw" {
  expect after_a_week(90, []).remarks.all(remark => remark is :request(_, _))
}
