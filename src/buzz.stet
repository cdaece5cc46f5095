// Word of mouth about one film. Only this module can add to what people have heard.
import random { Rng }
import ./town { PersonId, Town }

// `sway` is how much a friend's verdict adds to someone's interest in the film.
pub table Verdict | sway: Int | is_worth_repeating: Bool {
  loved           | 16        | true
  liked           | 7         | false
  shrugged        | -1        | false
  disliked        | -8        | true
}

const days_of_talk = 21
const chance_of_talking = 0.5
const chance_of_repeating = 0.3

// What `source` thought of the film. It's secondhand if someone else is passing it on.
pub data Word { source: PersonId, verdict: Verdict, is_secondhand: Bool }

data Talker { person: PersonId, word: Word, days_left: Int = days_of_talk }

pub type Buzz {
  // Everyone who has seen the film.
  pub readonly verdicts: Map<PersonId, Verdict> = Map(),
  pub readonly heard: Map<PersonId, List<Word>> = Map(),
  talkers: List<Talker> = [],
}
  // All that's heard or being told is the real verdict of someone who saw the film.
  claim every _, words in @heard {
    every word in words { @verdicts.get(word.source) == word.verdict }
  }
  claim every talker in @talkers { @verdicts.get(talker.word.source) == talker.word.verdict }

pub fn Buzz.new() -> Buzz {
  claim result.verdicts.is_empty()

  Buzz {}
}

// Records a viewing. Someone who comes again keeps their first verdict.
pub fn Buzz.watch(edit self, viewer: PersonId, verdict: Verdict) {
  claim every id: PersonId {
    @verdicts.has(id) == (id == viewer or (old @verdicts).has(id))
  }

  if @verdicts.has(viewer) { return }
  @verdicts[viewer] = verdict
  @talkers.push(Talker {
    person: viewer,
    word: Word { source: viewer, verdict, is_secondhand: false },
  })
}

// Passes a day, in which each person with something to say may tell one friend.
pub fn Buzz.spread(edit self, edit rng: Rng, town: Town) {
  // Hearing about a film isn't seeing it.
  claim identical(@verdicts, old @verdicts)

  for talker in replace(edit @talkers, []) {
    if talker.days_left > 1 {
      @talkers.push(Talker { ..talker, days_left: talker.days_left - 1 })
    }

    if not rng.chance(chance_of_talking) { continue }
    friend = rng.choice(town.people[talker.person].friends) else continue
    @tell(edit rng, friend, talker.word)
  }
}

fn Buzz.tell(edit self, edit rng: Rng, listener: PersonId, word: Word) {
  proved require @verdicts.get(word.source) == word.verdict

  if @verdicts.has(listener) { return }
  edit words = @heard.get_or_insert(listener, [])
  if words.any(known => known.source == word.source) { return }
  words.push(word)
  if word.verdict.is_worth_repeating
      and not word.is_secondhand
      and rng.chance(chance_of_repeating) {
    @talkers.push(Talker { person: listener, word: Word { ..word, is_secondhand: true } })
  }
}

// How much all that this person has heard adds to their interest. Hearsay counts for half.
pub fn Buzz.sway(self, listener: PersonId) -> Int {
  // A film that nobody has seen has no reputation, good or bad.
  claim if @verdicts.is_empty() { result == 0 }

  words = @heard.get(listener) else return 0
  words.sum(word => if word.is_secondhand { word.verdict.sway / 2 } else { word.verdict.sway })
}
