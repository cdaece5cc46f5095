// What there is to know about a film.
import ./contracts { Contract }

// The number that the player calls a film by.
pub type FilmId = distinct Int

pub type Runtime = Int where 80 <= it <= 160  // in minutes

pub type Genre = action | comedy | drama | romance | horror | mystery | cartoon

pub table Rating | label: Str | minimum_age: Int {
  everyone       | "all ages" | 0
  teen           | "13+"      | 13
  adult          | "18+"      | 18
}

pub data Film {
  id: FilmId,
  title: Text,
  premise: Text,
  genre: Genre,
  rating: Rating,
  runtime: Runtime,
  distributor: Text,
  // How much the advertising adds to everyone's interest in the opening week.
  publicity: Int where 0 <= it <= 100,
  // The critics' stars, which are a rough guide to the appeal.
  stars: Int where 1 <= it <= 5,
  // How much people enjoy it once they're in their seats. The player is never shown this.
  appeal: Int,
  contract: Contract,
}

pub fn Film.label(self) -> Text { "#{Int(@id)} {@title}" }
