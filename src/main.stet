// Keep the Stokers Awake. This module reads and prints the lines, and the others use no ports.
import cli
import io
import ./command { Mistake }
import ./screen
import ./tale { Refusal, Tale }

// Tell a night-long serial to a boiler room crew. Type help once it has started.
data Options {}

Options is cli.Cli

// Returns false if the player has quit.
fn obey(edit tale: Tale, line: Str) -> Bool {
  match command.parse(line, tale.questions()) {
    :tell(event) => {
      closed = tale.tell(event)
      Console.print(screen.scene(tale, closed).text())
    }
    :help => Console.print(screen.help().text())
    :cast => Console.print(screen.cast().text())
    :questions => Console.print(screen.questions(tale).text())
    :blank => {}
    :quit => return false
  }

  true
}

fn play(edit tale: Tale) {
  var input = io.stdin()
  while input.read_line() is some(line) {
    goes_on = obey(edit tale, line.utf8_lossy()) catch e {
      Console.print(match e {
        Mistake(mistake) => screen.mistake(mistake)
        Refusal(refusal) => screen.refusal(refusal)
      })

      true
    }

    if not goes_on { return }
  }
}

fn main() -> u8 {
  _ = cli.read<Options>("stokers") catch e { return cli.report(e) }
  var tale = Tale.new()
  Console.print(screen.cast().text())
  play(edit tale) catch e { return io.report(1, "stokers: {e}") }
  0
}
