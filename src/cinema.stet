// The state of a game, and each thing that the player can do to it.
import random
import ./films { Film, FilmId }
import ./runs { Run }
import ./schedule { Schedule, Selection, Slots }
import ./slate { Offer }

// Any film fits at both 6pm and 9pm, on two screens, seven nights a week.
pub const evenings_per_week = 28

pub type Refusal =
  | not_on_offer(FilmId)
  | not_booked(FilmId)
  | already_booked(Film)
  | overbooked(Film, evenings_free: Int)
  | minimum_not_served(Run)

pub type Cinema {
  pub readonly week: Int = 1,
  pub readonly runs: List<Run> = [],
  pub readonly schedule: Schedule = Schedule.new(),
  slate: List<Offer>,
}
  // The contracts never demand more evenings than the screens have.
  claim @runs.sum(run => run.evenings_owed()) <= evenings_per_week

pub fn Cinema.new(seed: Int) -> Cinema {
  var rng = random.new(seed)
  Cinema { slate: slate.invent(edit rng) }
}

pub fn Cinema.offers(self) -> List<Offer> {
  @slate.filter(offer => offer.is_open(@week) and @find_run(offer.film.id) is none)
}

pub fn Cinema.evenings_owed(self) -> Int { @runs.sum(run => run.evenings_owed()) }

fn Cinema.find_run(self, id: FilmId) -> Size? { @runs.find_where(run => run.film.id == id) }

pub fn Cinema.book(edit self, id: FilmId) -> Film {
  if @find_run(id) is some(at) { fail Refusal.already_booked(@runs[at].film) }
  offers = @offers()
  offer = offers.first_where(each => each.film.id == id) else fail Refusal.not_on_offer(id)
  run = Run { film: offer.film }
  evenings_free = evenings_per_week - @evenings_owed()
  if run.evenings_owed() > evenings_free { fail Refusal.overbooked(offer.film, evenings_free) }
  @runs.push(run)
  offer.film
}

// Sends a film back to its distributor.
pub fn Cinema.drop(edit self, id: FilmId) -> Film {
  // A film that has opened stays until its minimum run is over.
  claim every run in old @runs {
    if 0 < run.weeks_played < run.film.contract.minimum_weeks { @runs.has(run) }
  }

  at = @find_run(id) else fail Refusal.not_booked(id)
  if @runs[at].is_binding() { fail Refusal.minimum_not_served(@runs[at]) }
  _ = @schedule.cancel(Selection { film: id })
  @runs.remove(at).film
}

pub fn Cinema.show(edit self, id: FilmId, slots: Slots) {
  at = @find_run(id) else fail Refusal.not_booked(id)
  @schedule.fill(@runs[at].film, slots)
}

// Returns how many showings it removed.
pub fn Cinema.cancel(edit self, selection: Selection) -> Int { @schedule.cancel(selection) }
