// Invents the season's films, and says when each is on offer.
import random { Rng }
import ./buzz { Buzz }
import ./contracts { Contract }
import ./films { Film, FilmId, Genre, Rating }
import ./runs { Run }
import ./titles

pub const season_weeks = 20
const weeks_on_offer = 3

// The louder a distributor's campaigns, the harder its terms.
table Distributor | title: Str        | publicity: Int | opening_cut: Int | evenings: Int {
  studio          | "Monolith"        | 40             | 85               | 14
  midsize         | "Harbor Pictures" | 24             | 75               | 7
  independent     | "Lantern Films"   | 10             | 60               | 4
}

// A film on offer only has word of mouth if it has been previewed.
pub data Offer { film: Film, first_week: Int, buzz: Buzz = Buzz.new() }

// The film as it would open this week. The offer keeps the talk too, in case it's dropped unopened.
pub fn Offer.opening(self) -> Run { Run { film: @film, buzz: @buzz } }

pub fn Offer.last_week(self) -> Int {
  // The player is given this as a deadline, so it has to be a week that they'll get to play.
  claim if @first_week <= season_weeks { @first_week <= result <= season_weeks }

  min(@first_week + weeks_on_offer - 1, season_weeks)
}

pub fn Offer.is_open(self, week: Int) -> Bool { @first_week <= week <= @last_week() }

// Returns every offer of the season, with its films numbered from 1.
pub fn invent(edit rng: Rng) -> List<Offer> {
  claim every at, offer in result {
    Int(offer.film.id) == at + 1 and offer.buzz.verdicts.is_empty()
  }

  var offers = List<Offer>()
  for week in 1..=season_weeks {
    for distributor in releasing(week) {
      film = invent_film(edit rng, distributor, offers)
      offers.push(Offer { film, first_week: week })
    }
  }

  offers
}

fn releasing(week: Int) -> List<Distributor> {
  if week == 1 {
    return [:studio, :midsize, :midsize, :independent, :independent]
  }

  match week % 3 {
    0 => [:studio, :independent]
    1 => [:midsize, :independent]
    else => [:midsize]
  }
}

fn invent_film(edit rng: Rng, distributor: Distributor, earlier: [Offer]) -> Film {
  genre = pick_genre(edit rng, distributor, earlier)
  var title = titles.invent_title(edit rng, genre)
  while earlier.any(offer => offer.film.title == title) {
    title = titles.invent_title(edit rng, genre)
  }

  var premise = titles.invent_premise(edit rng, genre)
  while earlier.any(offer => offer.film.premise == premise) {
    premise = titles.invent_premise(edit rng, genre)
  }

  // A quiet film has nothing else to sell it, so the ones that get distributed tend to be better.
  appeal = rng.between(15, 85) + if distributor is :independent { 12 } else { 0 }
  Film {
    id: FilmId(earlier.size + 1),
    title,
    premise,
    genre,
    rating: pick_rating(edit rng, genre),
    runtime: if genre is :cartoon { 5 * rng.between(16, 20) } else { 5 * rng.between(18, 32) },
    distributor: distributor.title,
    publicity: distributor.publicity + rng.between(-3, 3),
    stars: (1 + (appeal + rng.between(-30, 30)) / 22).clamp(1, 5),
    appeal,
    contract: invent_contract(edit rng, distributor),
  }
}

// Avoids the genres of the last two films. That gives the player a choice, and keeps any one genre
// from running out of titles or premises.
fn pick_genre(edit rng: Rng, distributor: Distributor, earlier: [Offer]) -> Genre {
  usual: List<Genre> = match distributor {
    :studio => [:action, :action, :cartoon, :comedy]
    :midsize => [:action, :comedy, :romance, :horror, :mystery, :cartoon]
    :independent => [:drama, :drama, :comedy, :romance, :horror, :mystery]
  }

  fresh = usual.filter(genre => not earlier.last_items(2).any(offer => offer.film.genre == genre))
  rng.choice(fresh) else panic("each distributor has at least three genres")
}

fn pick_rating(edit rng: Rng, genre: Genre) -> Rating {
  match genre {
    :cartoon => :everyone
    :action | :comedy => if rng.chance(0.5) { :everyone } else { :teen }
    :romance | :mystery => :teen
    :drama | :horror => if rng.chance(0.6) { :teen } else { :adult }
  }
}

fn invent_contract(edit rng: Rng, distributor: Distributor) -> Contract {
  Contract {
    minimum_weeks: rng.between(2, 3) + if distributor is :studio { 1 } else { 0 },
    evenings: distributor.evenings,
    opening_cut: distributor.opening_cut + 5 * rng.between(-1, 1),
    weekly_drop: rng.between(10, 12),
    final_cut: 5 * rng.between(5, 7),
  }
}
