// Draws from a fixed list of names or phrases.
import random { Rng }

pub fn one_of(edit rng: Rng, choices: [Str]) -> Text {
  require not choices.is_empty()

  choices[rng.below(choices.size)]
}
