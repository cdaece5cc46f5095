// What a week earned and cost.
import ./contracts { RunWeek, Split }
import ./films { Film, FilmId }
import ./money { Usd }
import ./previews { PlayedPreview, was_guest }
import ./runs { Run, are_distinct }
import ./schedule { Showing }
import ./screenings { Screening, had_ticket }
import ./times { hour }
import ./town { PersonId }

// Ticket prices are in whole dollars.
pub const full_price = 9
pub const matinee_price = 6
pub const matinees_end = 17 * hour

pub const snacks_per_ticket: Usd = 1
pub const wages_per_showing: Usd = 20
pub const weekly_rent: Usd = 1_400

pub const preview_base_fee: Usd = 150
pub const preview_fee_per_guest: Usd = 3

fn ticket_price(showing: Showing) -> Size {
  if showing.start < matinees_end { matinee_price } else { full_price }
}

// One film's week at the box office.
pub data Statement { film: Film, week: RunWeek, tickets: Size, takings: Usd, split: Split }

// `week` is all of the week's screenings, including those of other films.
fn settle(run: Run, week: [Screening]) -> Statement {
  claim result.film == run.film and result.week == run.weeks_played + 1
  claim result.is_exact(week)

  own = week.filter(each => each.showing.film == run.film.id)
  dollars = own.sum(each => each.headcount * ticket_price(each.showing))
  Statement {
    film: run.film,
    week: run.weeks_played + 1,
    tickets: own.sum(each => each.headcount),
    takings: Usd.units(100 * dollars),
    split: run.film.contract.split(run.weeks_played + 1, dollars),
  }
}

// The takings are the price of each ticket that was sold for this film. The distributor gets its
// percentage for this week of the run, and the house gets the rest. This has its own prices, and
// works out the cut for itself, so that a slip in the code can't change both.
spec fn Statement.is_exact(self, week: [Screening]) -> Bool {
  own = week.filter(each => each.showing.film == @film.id)
  dollars = own.sum(each => each.headcount * if each.showing.start < 17 * 60 { 6 } else { 9 })
  terms = @film.contract
  cut = max(terms.opening_cut - terms.weekly_drop * (@week - 1), terms.final_cut)
  @tickets == own.sum(each => each.headcount)
    and @takings.units == dollars * 100
    and @split.distributor.units == dollars * cut
    and @split.house.units == dollars * (100 - cut)
}

// What the distributor charges for a preview.
pub fn preview_fee(preview: PlayedPreview) -> Usd {
  claim result.units == 100 * (150 + 3 * preview.screening.parties.sum(party => party.members.size))

  preview_base_fee + preview_fee_per_guest * preview.guests()
}

pub type Accounts {
  pub readonly statements: List<Statement>,
  pub readonly screenings: List<Screening>,
  // The preview isn't among the screenings, so its guests are in no film's statement.
  pub readonly preview: PlayedPreview?,
}
  claim every statement in @statements { statement.is_exact(@screenings) }

  // No ticket goes unsettled, or is settled twice.
  claim every each in @screenings {
    any statement in @statements { each.showing.is_of(statement.film) }
  }
  claim @statements.all_distinct(statement => statement.film.id)

pub fn Accounts.new(
  runs: [Run],
  take screenings: List<Screening>,
  take preview: PlayedPreview? = none,
) -> Accounts {
  proved require are_distinct(runs)
  proved require every each in screenings {
    any run in runs { each.showing.is_of(run.film) }
  }

  // Every film is settled, by its own contract.
  claim result.statements == runs.map(run => settle(run, old screenings))

  Accounts { statements: runs.map(run => settle(run, screenings)), screenings, preview }
}

pub spec fn Accounts.has_film(self, id: FilmId) -> Bool {
  any statement in @statements { statement.film.id == id }
}

pub spec fn Accounts.has_preview(self, id: FilmId) -> Bool {
  @preview is some(played) and played.arranged.film.id == id
}

// Whether this person saw the film in this week, with a ticket or as a guest.
pub fn Accounts.has_viewer(self, film: FilmId, id: PersonId) -> Bool {
  claim result == (had_ticket(@screenings, film, id) or was_guest(@preview, film, id))

  @screenings.any(each => each.has_viewer(film, id))
    or (@preview is some(played) and played.screening.has_viewer(film, id))
}

pub fn Accounts.tickets(self) -> Int { @statements.sum(statement => statement.tickets) }

pub fn Accounts.house_share(self) -> Usd { @statements.sum(statement => statement.split.house) }

// Distributors get none of this.
pub fn Accounts.snacks(self) -> Usd {
  snacks_per_ticket * (@tickets() + (@preview?.guests() else 0))
}

pub fn Accounts.wages(self) -> Usd {
  wages_per_showing * (@screenings.size + Int(@preview is not none))
}

pub fn Accounts.profit(self) -> Usd {
  fee: Usd = if @preview is some(played) { preview_fee(played) } else { 0 }
  @house_share() + @snacks() - @wages() - weekly_rent - fee
}
