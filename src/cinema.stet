// The state of a game, and each thing that the player can do to it.
import random { Rng }
import ./accounts { Accounts, Statement }
import ./census
import ./films { Film, FilmId }
import ./money { Usd }
import ./previews { Crowd, Invitation, PlayedPreview, Preview, guest_seats, was_guest }
import ./runs { Run, are_distinct }
import ./schedule {
  Schedule, Screen, Selection, Showing, Slots, are_all_apart, are_apart, handed_over,
}
import ./screenings { had_ticket, showings_of, tickets_held }
import ./slate { Offer, season_weeks }
import ./town { PersonId, Town }
import ./turnout

// Any film fits at both 6pm and 9pm, on two screens, seven nights a week.
pub const evenings_per_week = 28

pub const opening_cash: Usd = 5_000

pub type Refusal =
  | not_on_offer(FilmId)
  | not_booked(FilmId)
  | already_booked(Film)
  | overbooked(Film, evenings_free: Int)
  | minimum_not_served(Run)
  | replaces_itself(Film)
  | no_showings(Film)
  | too_few_evenings(Run, scheduled: Int, set_aside: Int)
  | all_set_aside(Film)
  | booked_before_preview(Film)
  | already_previewed(Film)
  | offer_ends_this_week(Film)
  | too_young(Film, Crowd)

// Whether a booked film has the showings that it needs for the coming week.
pub type Coverage =
  | enough
  | too_few_evenings(scheduled: Int, set_aside: Int)
  | all_set_aside
  | no_showings

pub type Cinema {
  pub readonly town: Town,
  pub readonly runs: List<Run> = [],
  pub readonly schedule: Schedule = Schedule.new(),
  // This week's preview, which isn't part of the schedule.
  pub readonly preview: Preview? = none,
  pub readonly past_weeks: List<Accounts> = [],
  slate: List<Offer>,
  rng: Rng,
}
  // The contracts never demand more evenings than the screens have.
  claim @runs.sum(run => run.evenings_owed()) <= evenings_per_week

  // No film is booked twice, or offered twice.
  claim are_distinct(@runs)
  claim @slate.all_distinct(offer => offer.film.id)

  // Every showing is of a booked film, and has that film's running time.
  claim every showing in @schedule.showings {
    any run in @runs { showing.is_of(run.film) }
  }

  // A film's age is the number of weeks that it has been settled for. One that has played is never
  // offered again, so it can't start over on its opening terms.
  claim every run in @runs {
    run.weeks_played == @past_weeks.count(week => week.has_film(run.film.id))
  }
  claim every offer in @slate {
    every week in @past_weeks { not week.has_film(offer.film.id) }
  }

  // Nobody has ever had two seats in one week, counting the preview's.
  claim every week in @past_weeks {
    every id: PersonId {
      tickets_held(week.screenings, id) + guest_seats(week.preview, id) <= 1
    }
  }

  // Nothing has ever been screened over a preview.
  claim every week in @past_weeks {
    if week.preview is some(played) {
      every each in week.screenings { are_apart(each.showing, played.screening.showing) }
    }
  }

  // A film's viewers are just the people who have had a ticket for it, and its preview's guests.
  claim every run in @runs {
    every id: PersonId {
      run.buzz.verdicts.has(id) == any week in @past_weeks {
        had_ticket(week.screenings, run.film.id, id) or was_guest(week.preview, run.film.id, id)
      }
    }
  }
  claim every offer in @slate {
    every id: PersonId {
      offer.buzz.verdicts.has(id)
        == any week in @past_weeks { was_guest(week.preview, offer.film.id, id) }
    }
  }

  // A preview is of a film that isn't booked, and can still be booked next week.
  claim if @preview is some(due) {
    (every run in @runs { run.film.id != due.film.id }) and any offer in @slate {
      offer.film == due.film and outlasts(offer, @past_weeks.size + 1)
    }
  }

  // No film is previewed twice.
  claim every id: FilmId {
    @past_weeks.count(week => week.has_preview(id))
        + Int(@preview is some(due) and due.film.id == id)
      <= 1
  }

  // Whatever the player does, a film that has opened stays until its minimum run is over.
  claim every method {
    every run in old @runs {
      if 0 < run.weeks_played < run.film.contract.minimum_weeks {
        any kept in @runs { kept.film.id == run.film.id }
      }
    }
  }

  // Only playing a week ages a film, changes its word of mouth or adds to the accounts. No command
  // changes a contract: a run is either just as it was, or a new booking on the terms offered,
  // with any talk from its preview.
  claim every method except [play_week] {
    identical(@past_weeks, old @past_weeks)
      and identical(@slate, old @slate)
      and every run in @runs {
        (any was in old @runs { identical(run, was) })
          or (run.weeks_played == 0 and any offer in old @slate {
            offer.film == run.film and identical(offer.buzz, run.buzz)
          })
      }
  }

  // Nothing changes the townspeople.
  claim every method { identical(@town, old @town) }

// The offer is open in this week and the next.
spec fn outlasts(offer: Offer, week: Int) -> Bool { 0 <= week - offer.first_week < 2 and week < 20 }

pub fn Cinema.new(seed: Int) -> Cinema {
  var rng = random.new(seed)
  offers = slate.invent(edit rng)
  town = census.invent(edit rng)
  Cinema { town, slate: offers, rng }
}

// The week that's being planned, counting from 1.
pub fn Cinema.week(self) -> Int { @past_weeks.size + 1 }

pub fn Cinema.cash(self) -> Usd { opening_cash + @past_weeks.sum(week => week.profit()) }

// A film's weeks so far, in order.
pub fn Cinema.statements(self, id: FilmId) -> List<Statement> {
  @past_weeks.flat_map(week => week.statements.filter(statement => statement.film.id == id))
}

// The film's preview, if it has played.
pub fn Cinema.played_preview(self, id: FilmId) -> PlayedPreview? {
  claim (result is not none) == any week in @past_weeks { week.has_preview(id) }

  @past_weeks.first_where(week => week.preview?.arranged.film.id == id)?.preview
}

pub fn Cinema.is_over(self) -> Bool { @week() > season_weeks or @cash() < 0 }

pub fn Cinema.offers(self) -> List<Offer> {
  @slate.filter(offer => offer.is_open(@week()) and @find_run(offer.film.id) is none)
}

pub fn Cinema.evenings_owed(self) -> Int { @runs.sum(run => run.evenings_owed()) }

fn Cinema.find_run(self, id: FilmId) -> Size? { @runs.find_where(run => run.film.id == id) }

pub data Booking { film: Film, called_off_preview: Bool }

pub fn Cinema.book(edit self, id: FilmId) -> Booking {
  // An offer can be taken up for three weeks.
  claim if succeeds {
    any offer in @slate {
      offer.film == result.film and 0 <= @past_weeks.size + 1 - offer.first_week < 3
    }
  }

  // A film on offer is refused only if its evenings don't fit beside those that are already owed.
  claim if (old self).offers().first_where(offer => offer.film.id == id) is some(offer) {
    succeeds == (offer.film.contract.evenings + (old @runs).sum(run => run.evenings_owed()) <= 28)
  } else {
    fails
  }

  // Booking a film calls off its own preview, and no other.
  claim @preview == if succeeds and (old @preview)?.film.id == id { none } else { old @preview }
  claim if succeeds { result.called_off_preview == (@preview != old @preview) }

  if @find_run(id) is some(at) { fail Refusal.already_booked(@runs[at].film) }
  offers = @offers()
  offer = offers.first_where(each => each.film.id == id) else fail Refusal.not_on_offer(id)
  run = offer.opening()
  evenings_free = evenings_per_week - @evenings_owed()
  if run.evenings_owed() > evenings_free { fail Refusal.overbooked(offer.film, evenings_free) }
  @runs.push(run)
  called_off_preview = @preview?.film.id == id
  if called_off_preview { @preview = none }
  Booking { film: offer.film, called_off_preview }
}

// Sends a film back to its distributor.
pub fn Cinema.drop(edit self, id: FilmId) -> Film {
  // A booked film can always leave before it opens, or once its minimum is over.
  claim succeeds == any run in old @runs {
    run.film.id == id
      and (run.weeks_played == 0 or run.weeks_played >= run.film.contract.minimum_weeks)
  }

  claim if succeeds {
    identical(@runs, (old @runs).filter(run => run.film.id != id))
  }

  // Its showings go with it, and the other films keep theirs.
  claim if succeeds {
    @schedule.showings == (old @schedule.showings).filter(each => each.film != id)
  }

  at = @find_run(id) else fail Refusal.not_booked(id)
  if @runs[at].is_binding() { fail Refusal.minimum_not_served(@runs[at]) }
  _ = @schedule.cancel(Selection { film: id })
  @runs.remove(at).film
}

// Gives one film's showings to another. Returns the first, which goes back to its distributor.
pub fn Cinema.change_over(edit self, old_id: FilmId, new_id: FilmId) -> Film {
  // It's accepted exactly when the old film is free to leave and has showings, and the new one is
  // another booked film that fits their times.
  spec before = old @schedule.showings
  claim succeeds
    == (old_id != new_id
      and (any showing in before { showing.film == old_id })
      and (any run in old @runs {
        run.film.id == old_id
          and (run.weeks_played == 0 or run.weeks_played >= run.film.contract.minimum_weeks)
      })
      and any run in old @runs {
        run.film.id == new_id and are_all_apart(handed_over(before, old_id, run.film))
      })

  claim if fails { identical(self, old self) }

  // The old film leaves and the new one has its showings. Nothing else changes.
  claim identical(self, Cinema { ..old self, runs: @runs, schedule: @schedule })
  claim if succeeds {
    result.id == old_id
      and identical(@runs, (old @runs).filter(run => run.film.id != old_id))
      and any run in @runs {
        run.film.id == new_id and @schedule.showings == handed_over(before, old_id, run.film)
      }
  }

  // No start time is moved, added or lost.
  claim @schedule.showings.size == before.size
  claim every was in before {
    any now in @schedule.showings {
      (now.screen, now.day, now.start) == (was.screen, was.day, was.start)
    }
  }

  // A third film has just the showings that it had.
  claim every showing: Showing {
    if showing.film != old_id and showing.film != new_id {
      @schedule.showings.has(showing) == before.has(showing)
    }
  }

  old_at = @find_run(old_id) else fail Refusal.not_booked(old_id)
  new_at = @find_run(new_id) else fail Refusal.not_booked(new_id)
  if old_id == new_id { fail Refusal.replaces_itself(@runs[old_at].film) }
  if @runs[old_at].is_binding() { fail Refusal.minimum_not_served(@runs[old_at]) }
  if not @schedule.has_film(old_id) { fail Refusal.no_showings(@runs[old_at].film) }
  @schedule.hand_over(old_id, @runs[new_at].film)
  @runs.remove(old_at).film
}

pub fn Cinema.show(edit self, id: FilmId, slots: Slots) {
  at = @find_run(id) else fail Refusal.not_booked(id)
  @schedule.fill(@runs[at].film, slots)
}

pub fn Cinema.dedicate(edit self, id: FilmId, screen: Screen) {
  at = @find_run(id) else fail Refusal.not_booked(id)
  @schedule.dedicate(@runs[at].film, screen)
}

pub fn Cinema.swap_screens(edit self) { @schedule.swap_screens() }

// Returns how many showings it removed.
pub fn Cinema.cancel(edit self, selection: Selection) -> Int { @schedule.cancel(selection) }

// Returns the preview that this one replaces.
pub fn Cinema.arrange_preview(edit self, id: FilmId, invitation: Invitation) -> Preview? {
  // It's refused unless the film is unbooked, has had no preview, is on offer this week and next,
  // and has a rating that admits the whole crowd.
  claim succeeds
    == ((every run in old @runs { run.film.id != id })
      and (every week in old @past_weeks { not week.has_preview(id) })
      and any offer in old @slate {
        offer.film.id == id
          and outlasts(offer, (old @past_weeks).size + 1)
          and match offer.film.rating {
            :everyone => true
            :teen => invitation.crowd is not :families
            :adult => invitation.crowd is :young | :workers | :retirees
          }
      })

  claim if fails { identical(self, old self) }
  claim identical(self, Cinema { ..old self, preview: @preview })
  claim if succeeds {
    result == old @preview
      and @preview is some(due)
      and due.film.id == id
      and due.invitation == invitation
  }

  if @find_run(id) is some(at) { fail Refusal.booked_before_preview(@runs[at].film) }
  offers = @offers()
  offer = offers.first_where(each => each.film.id == id) else fail Refusal.not_on_offer(id)
  film = offer.film
  if @played_preview(id) is not none { fail Refusal.already_previewed(film) }
  if not offer.is_open(@week() + 1) { fail Refusal.offer_ends_this_week(film) }
  if invitation.crowd.youngest < film.rating.minimum_age {
    fail Refusal.too_young(film, invitation.crowd)
  }

  replace(edit @preview, Preview { film, invitation })
}

// Returns the preview, if there was one.
pub fn Cinema.call_off_preview(edit self) -> Preview? {
  claim result == old @preview and identical(self, Cinema { ..old self, preview: none })

  @preview.take()
}

// The regular showings that will be screened, which leaves out any that the preview sets aside.
pub fn Cinema.this_weeks_schedule(self) -> Schedule {
  claim result.showings == match @preview {
    some(due) => @schedule.showings.filter(each => are_apart(each, due.showing()))
    none => @schedule.showings
  }

  if @preview is some(due) { @schedule.with_room_for(due.showing()) } else { @schedule }
}

// `screened` is this week's schedule, which the caller works out once for all the films.
pub fn Cinema.coverage(self, run: Run, screened: Schedule) -> Coverage {
  id = run.film.id
  evenings = screened.evenings(id)
  if evenings < run.evenings_owed() {
    return :too_few_evenings(evenings, @schedule.evenings(id) - evenings)
  }

  if screened.has_film(id) { return :enough }
  if @schedule.has_film(id) { :all_set_aside } else { :no_showings }
}

// Opens the doors for a week. Returns the films that went back because they had no showings.
pub fn Cinema.play_week(edit self) -> List<Film> {
  // A week is played exactly when every film in its minimum run has the evenings that it's owed,
  // and the preview leaves each film that's scheduled something to screen.
  spec left = (old self).this_weeks_schedule()
  claim succeeds == every run in old @runs {
    left.has_film(run.film.id) == (old @schedule).has_film(run.film.id)
      and if run.weeks_played < run.film.contract.minimum_weeks {
        left.evenings(run.film.id) >= run.film.contract.evenings
      }
  }

  claim if fails { identical(self, old self) }
  claim @schedule.showings == old @schedule.showings

  // The films that have showings each age by one week and keep their contracts. The rest go back.
  spec shown = (old @runs).filter(run => (old @schedule).has_film(run.film.id))
  claim if succeeds {
    @runs.size == shown.size and every at, was in shown {
      @runs[at].film == was.film and @runs[at].weeks_played == was.weeks_played + 1
    }
  }

  claim if succeeds {
    result == (old @runs).filter(run => not @schedule.has_film(run.film.id)).map(run => run.film)
  }

  // The accounts gain one week, which settles each of those films at its new age.
  claim if succeeds {
    @past_weeks.last() is some(week)
      and identical(@past_weeks, old @past_weeks + [week])
      and week.statements.size == @runs.size
      and every at, run in @runs {
        week.statements[at].film == run.film and week.statements[at].week == run.weeks_played
      }
  }

  // What's screened is just what was scheduled and not set aside, and the preview, which is used
  // up.
  claim if succeeds {
    @past_weeks.last() is some(week)
      and is_permutation(showings_of(week.screenings), left.showings)
      and week.preview?.arranged == old @preview
      and @preview is none
  }

  // Every film that isn't booked keeps its offer's terms and deadline, even if it was previewed.
  claim every was in old @slate {
    (any run in old @runs { run.film.id == was.film.id }) or any offer in @slate {
      offer.film == was.film and offer.first_week == was.first_week
    }
  }

  screened = @this_weeks_schedule()
  @check_coverage(screened)

  returned = send_back_unscheduled(edit @runs, @schedule)
  prove every showing in @schedule.showings {
    any run in @runs { showing.is_of(run.film) }
  }

  withdraw_offers(edit @slate, @runs)
  prove every run in @runs {
    any was in old @runs { identical(run, was) }
  }

  preview = @preview.take()
  (screenings, played) =
    turnout.screen_week(edit @rng, @town, screened, preview, edit @runs, edit @slate)
  prove every showing in screened.showings { @schedule.showings.has(showing) }
  prove every each in screenings { screened.showings.has(each.showing) }
  prove @runs.sum(run => run.evenings_owed()) <= evenings_per_week

  @past_weeks.push(Accounts.new(@runs, screenings, played))
  age_by_a_week(edit @runs)
  returned
}

// Refuses to open if any film lacks the showings that it needs.
fn Cinema.check_coverage(self, screened: Schedule) {
  for run in @runs {
    match @coverage(run, screened) {
      :too_few_evenings(scheduled, set_aside) =>
        fail Refusal.too_few_evenings(run, scheduled, set_aside)
      :all_set_aside => fail Refusal.all_set_aside(run.film)
      :enough | :no_showings => {}
    }
  }
}

// The next three take just the fields that they change, since Cinema's claims don't hold partway
// through a week.

// Removes the films that have no showings, and returns them.
fn send_back_unscheduled(edit runs: List<Run>, schedule: Schedule) -> List<Film> {
  returned = runs.filter(run => not schedule.has_film(run.film.id)).map(run => run.film)
  runs.retain(run => schedule.has_film(run.film.id))
  returned
}

// A film only gets one run, so its offer ends when it opens.
fn withdraw_offers(edit offers: List<Offer>, playing: [Run]) {
  offers.retain(offer => not playing.any(run => run.film.id == offer.film.id))
}

fn age_by_a_week(edit runs: [Run]) {
  claim every at, run in runs {
    identical(run, Run { ..(old runs)[at], weeks_played: (old runs)[at].weeks_played + 1 })
  }

  for edit run in runs { run.weeks_played += 1 }
}
