// Puts the lobby's remarks into words.
import random { Rng }
import ./buzz { Verdict }
import ./callers { Request }
import ./draw
import ./films { Genre }
import ./layout
import ./lobby { Lobby, Remark }
import ./outings { Compromise }
import ./runs { Run }
import ./times { clock }
import ./town { Person, Town }

pub fn page(edit rng: Rng, lobby: Lobby, playing: [Run]) -> List<Text> {
  var lines: List<Text> = ["IN THE LOBBY"]
  for run in playing {
    lines.push("  {run.film.label()}")
    remarks = lobby.overhear(edit rng, run)
    if remarks.is_empty() { lines.push("    - Nobody mentions it.") }
    for remark in remarks {
      lines += layout.paragraph(
        wording(edit rng, lobby.town, run.film.genre, remark),
        lead: "    - ",
      )
    }
  }

  if playing.is_empty() { lines.push("  Only the hum of the drinks machine.") }
  lines
}

fn wording(edit rng: Rng, town: Town, genre: Genre, remark: Remark) -> Text {
  match remark {
    :exit_poll(asked, pleased, heard_praise) =>
      "The usher asked {asked}: {pleased} enjoyed it, and {heard_praise} had heard good things."
    :review(viewer, verdict) => quote(town.people[viewer], review(edit rng, genre, verdict))
    :recommended(viewer, source) => quote(
      town.people[viewer],
      "{town.people[source].name} wouldn't stop talking about it, so here we are.",
    )
    :warned_off(listener, source) => quote(
      town.people[listener],
      "{town.people[source].name} saw it, and told me to save my money.",
    )
    :compromise(Compromise { fan, wanted, objector }) => {
      companion = town.people[objector]
      reason = if companion.age < wanted.rating.minimum_age { "is too young" } else { "won't go" }
      quote(
        town.people[fan],
        "I wanted to see {wanted.title}, but {companion.first_name()} {reason}.",
      )
    }
    :request(Request { caller, wish, day }) => {
      time = clock(wish.start).trim_suffix(":00pm")
      "Several calls like this one, from "
        + quote(town.people[caller], "We could come if you had a {day.title} show at {time}.")
    }
  }
}

fn quote(speaker: Person, words: Str) -> Text { "{speaker.name}, {speaker.age}: \"{words}\"" }

fn review(edit rng: Rng, genre: Genre, verdict: Verdict) -> Text {
  lines: List<Str> = match verdict {
    :loved => [
      rave(genre),
      rave(genre),
      "I'm telling everyone I know.",
      "I'd sit through it again right now.",
      "Please say it's on next week.",
    ]
    :liked => [
      "Better than I expected.",
      "Worth getting my coat on for.",
      "A good night out.",
      "The ending made up for the start.",
      "I'd tell a friend, if they asked.",
    ]
    :shrugged => [
      "Well, it passed the time.",
      "I've forgotten it already.",
      "The popcorn was good.",
      "It could lose twenty minutes.",
      "It was fine. Where did we park?",
    ]
    :disliked => [
      pan(genre),
      pan(genre),
      "Who do I see about a refund?",
      "I counted the ceiling tiles.",
      "The poster was the best part.",
    ]
  }

  draw.one_of(edit rng, lines)
}

table rave(genre: Genre) -> Str {
  :action  => "I think I bent the armrest."
  :comedy  => "My ribs hurt. I missed half the jokes from laughing."
  :drama   => "I need to sit here a minute. Then I'm calling my sister."
  :romance => "I'm not crying. It's the salt on the popcorn."
  :horror  => "Could somebody walk me home?"
  :mystery => "It was right in front of us the whole time!"
  :cartoon => "I'll be singing that song for a month."
}

table pan(genre: Genre) -> Str {
  :action  => "I didn't know that explosions could be dull."
  :comedy  => "Someone coughed, and it got the biggest laugh."
  :drama   => "They looked out of a window for the whole second half."
  :romance => "I was hoping they'd both move away."
  :horror  => "You could see the zipper on the monster."
  :mystery => "I guessed it from the poster."
  :cartoon => "It's one long advertisement for a lunchbox."
}
