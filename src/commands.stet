// Turns a line that the player typed into a command.
import ./films { FilmId }

pub type Command = nothing | help | quit | offers | films | book(FilmId) | drop(FilmId)

// A line that isn't a command. The advice says what to type instead.
pub data Mistake { advice: Text }

pub fn parse(line: Str) -> Command {
  lowered = line.lower_ascii()
  match lowered.words().list() {
    [] => :nothing
    ["help"] | ["?"] => :help
    ["quit"] => :quit
    ["offers"] => :offers
    ["films"] => :films
    ["book", film] => :book(parse_film(film))
    ["drop", film] => :drop(parse_film(film))
    ["book", ..] => fail usage("book 3")
    ["drop", ..] => fail usage("drop 3")
    else => fail Mistake { advice: "That isn't a command. Type help for the list." }
  }
}

fn usage(example: Str) -> Mistake { Mistake { advice: "Write it like this: {example}" } }

fn parse_film(word: Str) -> FilmId {
  number = word.trim_prefix("#").parse_digits(10)
    else fail Mistake { advice: "Call a film by its number, as in 3 or #3." }
  FilmId(number)
}

expect parse("book #12") == :book(FilmId(12))
expect parse("drop twelve") fails Mistake { .. }
expect parse("  ") == :nothing
expect parse(" HELP ") == :help
expect parse("help me") fails Mistake { .. }
