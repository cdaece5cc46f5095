// One sitting at the game: takes the player's lines, and returns the lines to print.
import ./commands { Command, Mistake }
import ./pages

pub type Session { has_quit: Bool = false }

pub fn Session.new() -> Session { Session {} }

pub fn Session.welcome(self) -> List<Text> { pages.welcome() }

pub fn Session.is_over(self) -> Bool { @has_quit }

pub fn Session.respond(edit self, line: Str) -> List<Text> {
  command = commands.parse(line) catch Mistake { advice } { return [advice] }
  @obey(command)
}

fn Session.obey(edit self, command: Command) -> List<Text> {
  match command {
    :nothing => []
    :help => pages.help()
    :quit => {
      @has_quit = true
      ["You switch off the marquee and go home."]
    }
  }
}
