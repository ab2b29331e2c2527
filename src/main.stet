// The Room at Every Age: reads a line, and prints the answer, until the player leaves.
import cli
import io
import ./session { Session }
import ./speech { Speech }

// Explore one bedroom at four ages. Type one command on each line, or "help" for a list.
data Options {}

Options is cli.Cli

// The story is only printed as a Speech, which keeps to the character's words.
claim never uses Stdout except [tell, cli.read, cli.report]
claim never uses Log except [cli.read, cli.report, io.report]
claim never uses Stderr except [cli.read, cli.report, io.report]

fn tell(speech: Speech) {
  Console.print("")
  for line in speech.lines() { Console.print(line) }
  Console.print("")
}

fn main() -> u8 {
  _ = cli.read<Options>("room") catch e { return cli.report(e) }
  var session = Session.new(), input = io.stdin()
  tell(session.greeting())
  while not session.has_quit {
    line = input.read_line() catch e { return io.report(2, "room: {e}") }
    typed = line else break
    tell(session.respond(typed.utf8_lossy()))
  }

  0
}
