// Listens in the lobby after a week. Every remark is true of real townspeople, but it's a small
// sample, so it can still mislead.
import random { Rng }
import ./accounts { Accounts }
import ./buzz { Verdict }
import ./callers { Request }
import ./cinema { Cinema }
import ./films { Film }
import ./outings { Compromise }
import ./previews { was_guest }
import ./runs { Run }
import ./schedule { Showing }
import ./screenings { Screening, had_ticket }
import ./town { PersonId, Town }

// All that the talk after a week can draw on, besides each film's own word of mouth.
pub data Lobby {
  town: read Town,
  // The screenings of the week that was just played.
  week: [Screening] = [],
  // The whole schedule, with any showings that a preview set aside.
  regular: [Showing] = [],
  // The weeks before this one.
  earlier: [Accounts] = [],
}

// The lobby as it is when a week has just been played.
pub fn Lobby.after_week(cinema: Cinema) -> Lobby {
  require not cinema.past_weeks.is_empty()

  last = cinema.past_weeks.size - 1
  Lobby {
    town: cinema.town,
    week: cinema.past_weeks[last].screenings,
    regular: cinema.schedule.showings,
    earlier: cinema.past_weeks[..last],
  }
}

pub type Remark =
  | exit_poll(asked: Int, pleased: Int, heard_praise: Int)
  | review(viewer: PersonId, Verdict)
  | recommended(viewer: PersonId, source: PersonId)
  | warned_off(listener: PersonId, source: PersonId)
  | compromise(Compromise)
  | request(Request)

const poll_size = 12

spec fn was_told(run: Run, listener: PersonId, source: PersonId, verdict: Verdict) -> Bool {
  run.buzz.verdicts.get(source) == verdict
    and run.buzz.heard.get(listener) is some(words)
    and any word in words { word.source == source and not word.is_secondhand }
}

spec fn is_first_viewing(film: Film, id: PersonId, week: [Screening], earlier: [Accounts]) -> Bool {
  had_ticket(week, film.id, id) and every past in earlier {
    not had_ticket(past.screenings, film.id, id) and not was_guest(past.preview, film.id, id)
  }
}

spec fn is_old_enough(town: Town, film: Film, id: PersonId) -> Bool {
  0 <= Int(id) < town.people.size and town.people[id].age >= film.rating.minimum_age
}

// A party made this compromise on its way in to this film.
spec fn was_made(week: [Screening], film: Film, made: Compromise) -> Bool {
  any screening in week {
    screening.showing.film == film.id and screening.compromises.has(made)
  }
}

spec fn Lobby.is_true(self, remark: Remark, run: Run) -> Bool {
  match remark {
    :exit_poll(_, _, _) => true  // The usher's counts are only tested.
    :review(viewer, verdict) => run.buzz.verdicts.get(viewer) == verdict
    :recommended(viewer, source) => run.buzz.verdicts.has(viewer)
      and is_first_viewing(run.film, viewer, @week, @earlier)
      and was_told(run, viewer, source, :loved)
    :warned_off(listener, source) => not run.buzz.verdicts.has(listener)
      and is_old_enough(@town, run.film, listener)
      and was_told(run, listener, source, :disliked)
    :compromise(made) => was_made(@week, run.film, made)
    :request(asked) => asked.is_real(@town, run, @regular)
  }
}

// Returns what's being said about one of the films that just played.
pub fn Lobby.overhear(self, edit rng: Rng, run: Run) -> List<Remark> {
  claim every remark in result { @is_true(remark, run) }

  own = @week.filter(screening => screening.showing.film == run.film.id)
  polled = pick_viewers(edit rng, own)

  var remarks = List<Remark>()
  if polled.first() is some(viewer) {
    remarks.push(exit_poll(run, polled))
    remarks.push(:review(viewer, verdict_of(run, viewer)))
  }

  compromises = own.flat_map(screening => screening.compromises)
  if @anecdote(edit rng, run, polled, compromises) is some(told) { remarks.push(told) }

  if callers.commonest_request(edit rng, @town, run, @regular) is some(asked) {
    remarks.push(:request(asked))
  }

  remarks
}

// Picks the people whom the usher asks.
fn pick_viewers(edit rng: Rng, screenings: [Screening]) -> List<PersonId> {
  claim every id in result {
    any each in screenings { each.audience().has(id) }
  }

  parties = screenings.flat_map(screening => screening.parties)
  rng.sample(parties.flat_map(party => party.members), poll_size)
}

// Finds a story of each kind, where there is one, and picks one of those.
fn Lobby.anecdote(
  self,
  edit rng: Rng,
  run: Run,
  polled: [PersonId],
  compromises: [Compromise],
) -> Remark? {
  proved require every id in polled {
    had_ticket(@week, run.film.id, id) and run.buzz.verdicts.has(id)
  }

  proved require every made in compromises { was_made(@week, run.film, made) }

  claim if result is some(remark) { @is_true(remark, run) }

  recommended = rng.choice(polled.filter_map(id => recommendation(run, id, @earlier)))
  listeners = rng.sample(run.buzz.heard.keys(), poll_size)
  warned = rng.choice(listeners.filter_map(id => warning(@town, run, id)))
  compromised = rng.choice(compromises).map(made => Remark.compromise(made))
  stories = [recommended, warned, compromised]
  prove every found in stories {
    if found is some(remark) { @is_true(remark, run) }
  }

  rng.choice(stories.filter_map(found => found))
}

fn verdict_of(run: Run, viewer: PersonId) -> Verdict {
  run.buzz.verdicts.get(viewer) else panic("everyone who's admitted gets a verdict")
}

fn exit_poll(run: Run, polled: [PersonId]) -> Remark {
  pleased = polled.count(viewer => verdict_of(run, viewer) is :loved | :liked)
  :exit_poll(polled.size, pleased, polled.count(viewer => run.buzz.sway(viewer) > 0))
}

fn told_firsthand(run: Run, listener: PersonId, verdict: Verdict) -> PersonId? {
  words = try run.buzz.heard.get(listener)
  words.first_where(word => word.verdict == verdict and not word.is_secondhand)?.source
}

fn recommendation(run: Run, viewer: PersonId, earlier: [Accounts]) -> Remark? {
  if earlier.any(past => past.has_viewer(run.film.id, viewer)) { return none }
  :recommended(viewer, try told_firsthand(run, viewer, :loved))
}

fn warning(town: Town, run: Run, listener: PersonId) -> Remark? {
  if town.people[listener].age < run.film.rating.minimum_age { return none }
  if run.buzz.verdicts.has(listener) or run.buzz.sway(listener) >= 0 { return none }
  :warned_off(listener, try told_firsthand(run, listener, :disliked))
}
