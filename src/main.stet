// Keep the Stokers Awake. This module reads and prints the lines, and the others use no ports.
import cli
import io
import ./account
import ./command { Mistake }
import ./night { Night }
import ./page { Page }
import ./screen
import ./tale { Refusal }

// Tell a night-long serial to a boiler room crew. Type help once it has started.
data Options {
  seed: Int?,  // play night number N, whose stokers always have the same favorites
}

Options is cli.Cli { seed as "--seed N" }

fn show(page: Page) { Console.print(page.text()) }

// Returns false if the player has quit.
fn obey(edit night: Night, line: Str) -> Bool {
  match command.parse(line, night.tale.questions()) {
    :tell(event) => {
      closed = night.tell(event)
      show(screen.scene(night, closed))
      if not night.is_over() { show(screen.status(night)) }
    }
    :help => show(screen.help())
    :cast => show(screen.cast(night))
    :questions => show(screen.questions(night))
    :blank => {}
    :quit => return false
  }

  true
}

fn play(edit night: Night) {
  var input = io.stdin()
  while not night.is_over() {
    line = input.read_line() else return
    goes_on = obey(edit night, line.utf8_lossy()) catch e {
      Console.print(match e {
        Mistake(mistake) => screen.mistake(mistake)
        Refusal(refusal) => screen.refusal(refusal)
      })

      true
    }

    if not goes_on { return }
  }
}

fn main() -> u8 {
  options = cli.read<Options>("stokers") catch e { return cli.report(e) }
  seed = options.seed else Random.below(10_000)
  var night = Night.new(seed)
  for page in [screen.welcome(seed), screen.cast(night), screen.help(), screen.status(night)] {
    show(page)
  }

  play(edit night) catch e { return io.report(1, "stokers: {e}") }
  show(account.account(night))
  0
}
