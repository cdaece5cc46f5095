// A film that's booked.
import ./buzz { Buzz }
import ./films { Film }

pub data Run { film: Film, weeks_played: Size = 0, buzz: Buzz = Buzz.new() }

pub fn Run.evenings_owed(self) -> Int {
  claim result
    == if @weeks_played < @film.contract.minimum_weeks { @film.contract.evenings } else { 0 }

  @film.contract.evenings_owed(@weeks_played + 1)
}

// A booking can be called off until the film opens. After that, it has to play out its minimum.
pub fn Run.is_binding(self) -> Bool { 0 < @weeks_played < @film.contract.minimum_weeks }

// The campaign fades as the run goes on, and leaves the film to its reputation.
pub fn Run.publicity(self) -> Int { @film.publicity * 8 / (8 + @weeks_played) }

pub spec fn are_distinct(runs: [Run]) -> Bool { runs.all_distinct(run => run.film.id) }
