// Turns a line that the player typed into a command.

pub type Command = nothing | help | quit

// A line that isn't a command. The advice says what to type instead.
pub data Mistake { advice: Text }

pub fn parse(line: Str) -> Command {
  lowered = line.lower_ascii()
  match lowered.words().list() {
    [] => :nothing
    ["help"] | ["?"] => :help
    ["quit"] => :quit
    else => fail Mistake { advice: "That isn't a command. Type help for the list." }
  }
}

expect parse("  ") == :nothing
expect parse(" HELP ") == :help
expect parse("help me") fails Mistake { .. }
