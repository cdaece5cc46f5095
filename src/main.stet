// Reads the player's commands a line at a time, and prints the replies. Only this module uses
// ports.
import cli
import io
import ./session { Session }

// Run a small movie house for a season. Type help at any time for the commands.
data Options {
  seed: Int?,  // play town N, which has the same people and films every time
}

Options is cli.Cli

fn play(seed: Int) {
  var session = Session.new(seed), input = io.stdin()
  print_page(session.welcome())
  while not session.is_over() {
    line = input.read_line() else return
    print_page(session.respond(line.utf8_lossy()))
  }
}

fn print_page(lines: [Text]) {
  if lines.is_empty() { return }
  for line in lines { Console.print(line) }
  Console.print("")
}

fn main() -> u8 {
  options = cli.read<Options>("cinema") catch e { return cli.report(e) }
  play(options.seed else Random.below(100_000)) catch e { return io.report(1, "cinema: {e}") }
  0
}
