// Invents titles and premises. A genre's phrases are separated by slashes, and any first half fits
// any second half.
import random { Rng }
import ./draw
import ./films { Genre }

pub fn invent_title(edit rng: Rng, genre: Genre) -> Text { combine(edit rng, title_halves(genre)) }

pub fn invent_premise(edit rng: Rng, genre: Genre) -> Text {
  "{combine(edit rng, premise_halves(genre))}."
}

fn combine(edit rng: Rng, halves: (Str, Str)) -> Text {
  first = draw.one_of(edit rng, halves.0.split('/').list())
  second = draw.one_of(edit rng, halves.1.split('/').list())
  "{first} {second}"
}

fn title_halves(genre: Genre) -> (Str, Str) {
  match genre {
    :action => (
      "Iron/Zero/Crimson/Maximum/Rogue/Midnight/Arctic/Final",
      "Convoy/Protocol/Velocity/Reckoning/Horizon/Payload/Pursuit/Voltage",
    )
    :comedy => (
      "The Wrong/My Other/Honk for the/The Accidental/Never Trust the/Bring Your Own/The Spare",
      "Mayor/Dentist/Best Man/Bishop/Llama/Landlord/Astronaut/Uncle",
    )
    :drama => (
      "The Salt/A Winter/The Last/Her Father's/The Quiet/A Borrowed/The Far/The Widow's",
      "Orchard/Ferry/Harvest/Piano/Country/Ledger/Shore/Kitchen",
    )
    :romance => (
      "Letters from/Meet Me in/One Night in/Rain over/Slow Train to/Two Tickets to/Almost",
      "Lisbon/April/Trieste/Duluth/Kyoto/October/Galway/Havana",
    )
    :horror => (
      "It Waits in the/Don't Open the/Beneath the/The Hungry/Whispers in the/The Thirteenth",
      "Cellar/Nursery/Well/Chapel/Attic/Motel/Cabin/Crypt",
    )
    :mystery => (
      "Death of a/The Vanishing/Alibi for a/The Second/Ask the/The Left-Handed/Exit the",
      "Botanist/Witness/Florist/Lodger/Colonel/Beekeeper/Notary/Twin",
    )
    :cartoon => (
      "Captain/Little/Professor/Hooray for/Here Comes/Brave Sir/Goodnight,",
      "Turnip/Wombat/Pickle/Moth/Biscuit/Puffin/Teapot/Noodle",
    )
  }
}

fn premise_halves(genre: Genre) -> (Str, Str) {
  match genre {
    :action => (
      "A disgraced pilot/A retired safecracker/An off-duty medic/A stunt double/A tugboat captain",
      "has six hours to stop a train/steals back a submarine/fights up ninety floors/outruns a war",
    )
    :comedy => (
      "A timid tax inspector/A failed magician/A wedding singer/A substitute teacher/A mailman",
      "is mistaken for royalty/inherits a circus/wins an election by mistake/fakes a famous twin",
    )
    :drama => (
      "An aging ferryman/A village doctor/A blind piano tuner/A miner's daughter/A proud farmer",
      "goes home after thirty years/takes in a stranger/sells the family land/keeps an old promise",
    )
    :romance => (
      "A jilted baker/A shy translator/A night porter/A widowed mapmaker/A touring cellist",
      "falls for a rival/answers a stray letter/misses the last boat on purpose/meets an old flame",
    )
    :horror => (
      "A new caretaker/A babysitter/A sleepless priest/A sound recordist/A lost hiker",
      "finds one door too many/hears the walls breathe/digs up the wrong thing/is followed home",
    )
    :mystery => (
      "A crossword setter/A bored coroner/A nosy librarian/A hotel detective/A chess champion",
      "doubts a perfect confession/gets mail from a corpse/is snowed in with nine liars",
    )
    :cartoon => (
      "A nervous dragon/A runaway robot/The smallest whale/A mouse with a map/A polite volcano",
      "sets out to fix the moon/opens a bakery/looks for a lost sock/enters the great balloon race",
    )
  }
}
