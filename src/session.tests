// The tests of what each command prints are in typed/, by subject.
import ./schedule { Showing }

// For tests in other files, which can't see inside a Session.
pub fn regular_showings(session: Session) -> [Showing] { session.cinema.schedule.showings }

test "the welcome's first steps work in any town" (seed: Int) {
  var session = Session.new(seed)
  expect session.welcome().join("\n").contains("book 2, run 2 large, next")
  for line in ["book 2", "run 2 large", "next"] { _ = session.respond(line) }
  expect session.cinema.week() == 2
}
