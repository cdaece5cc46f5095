// One sitting at the game: takes the player's lines, and returns the lines to print.
import random
import ./cinema { Cinema, Refusal }
import ./commands { Command, Mistake }
import ./gossip
import ./guide
import ./lobby { Lobby }
import ./pages
import ./reports
import ./schedule { Clash }

pub type Session {
  seed: Int,
  cinema: Cinema,
  last_report: List<Text> = ["There are no figures until you've played a week."],
  has_quit: Bool = false,
}

pub fn Session.new(seed: Int) -> Session { Session { seed, cinema: Cinema.new(seed) } }

pub fn Session.welcome(self) -> List<Text> { guide.welcome(@seed) + [""] + pages.new_week(@cinema) }

pub fn Session.is_over(self) -> Bool { @has_quit or @cinema.is_over() }

pub fn Session.respond(edit self, line: Str) -> List<Text> {
  command = commands.parse(line) catch Mistake { advice } { return [advice] }
  @obey(command) catch e {
    match e {
      Refusal(reason) => pages.refusal(reason)
      Clash(clash) => pages.clash(clash)
    }
  }
}

fn Session.obey(edit self, command: Command) -> List<Text> {
  match command {
    :nothing => []
    :help => guide.help()
    :rules => guide.rules()
    :offers => pages.offers(@cinema, "ON OFFER", @cinema.offers())
    :films => pages.bookings(@cinema)
    :book(id) => pages.booked(@cinema.book(id))
    :drop(id) => [pages.returned(@cinema.drop(id))]
    :replace(old_id, new_id) => {
      film = @cinema.change_over(old_id, new_id)
      [pages.returned(film)] + pages.showtimes(@cinema)
    }
    :times => pages.showtimes(@cinema)
    :show(id, slots) => {
      @cinema.show(id, slots)
      pages.showtimes(@cinema)
    }
    :run(id, screen) => {
      @cinema.dedicate(id, screen)
      pages.showtimes(@cinema)
    }
    :swap => {
      @cinema.swap_screens()
      pages.showtimes(@cinema)
    }
    :cancel(selection) => {
      if @cinema.cancel(selection) == 0 { return ["No showing matches that."] }
      pages.showtimes(@cinema)
    }
    :preview(id, invitation) => {
      replaced = @cinema.arrange_preview(id, invitation) else return pages.showtimes(@cinema)
      pages.replaced(replaced) + pages.showtimes(@cinema)
    }
    :preview_off => {
      preview = @cinema.call_off_preview() else return ["There's no preview to call off."]
      [pages.called_off(preview.film)]
    }
    :next => @play_and_report()
    :report => @last_report
    :ledger => reports.ledger(@cinema)
    :quit => {
      @has_quit = true
      ["You switch off the marquee and go home."]
    }
  }
}

fn Session.play_and_report(edit self) -> List<Text> {
  var lines = @cinema.play_week().map(film => pages.returned(film))
  week = @cinema.past_weeks.last() else panic("a week was just played")

  // The gossip has its own random numbers, so that its wording can't change the game.
  var rng = random.stream(@seed, @cinema.week())
  talk = gossip.page(edit rng, Lobby.after_week(@cinema), @cinema.runs)
  @last_report = reports.figures(@cinema, week) + [""] + talk

  lines += @last_report + [""]
  lines + if @cinema.is_over() { reports.ending(@cinema) } else { pages.new_week(@cinema) }
}
