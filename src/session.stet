// One sitting at the game: takes the player's lines, and returns the lines to print.
import ./cinema { Cinema, Refusal }
import ./commands { Command, Mistake }
import ./pages
import ./schedule { Clash }

pub type Session { seed: Int, cinema: Cinema, has_quit: Bool = false }

pub fn Session.new(seed: Int) -> Session { Session { seed, cinema: Cinema.new(seed) } }

pub fn Session.welcome(self) -> List<Text> { pages.welcome(@seed) }

pub fn Session.is_over(self) -> Bool { @has_quit }

pub fn Session.respond(edit self, line: Str) -> List<Text> {
  command = commands.parse(line) catch Mistake { advice } { return [advice] }
  @obey(command) catch e {
    match e {
      Refusal(reason) => pages.refusal(reason)
      Clash(clash) => pages.clash(clash)
    }
  }
}

fn Session.obey(edit self, command: Command) -> List<Text> {
  match command {
    :nothing => []
    :help => pages.help()
    :offers => pages.offers("ON OFFER", @cinema.offers())
    :films => pages.bookings(@cinema)
    :book(id) => pages.booked(@cinema.book(id))
    :drop(id) => ["{@cinema.drop(id).label()} goes back to its distributor."]
    :times => pages.showtimes(@cinema)
    :show(id, slots) => {
      @cinema.show(id, slots)
      pages.showtimes(@cinema)
    }
    :cancel(selection) => {
      if @cinema.cancel(selection) == 0 { return ["No showing matches that."] }
      pages.showtimes(@cinema)
    }
    :quit => {
      @has_quit = true
      ["You switch off the marquee and go home."]
    }
  }
}
