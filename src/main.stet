// Keep the Stokers Awake. This module reads and prints the lines, and the others use no ports.
import cli
import io
import ./account
import ./command { Mistake }
import ./night { Night, NoSuchScene }
import ./page { Page }
import ./screen
import ./tale { Refusal }
import ./words { Unfit }

// Tell a night-long serial to a boiler room crew. Type help once it has started.
data Options {
  seed: Int?,  // play night number N, whose stokers always have the same favorites
}

Options is cli.Cli { seed as "--seed N" }

fn show(page: Page) { Console.print(page.text()) }

// Returns false if the player has quit.
fn obey(edit night: Night, line: [u8]) -> Bool {
  proved require not night.is_over()

  // Only a line that's read as an event or a revision, and isn't refused, changes the night.
  claim if fails { identical(night, old night) }
  claim if command.parse returned :tale | :help | :cast | :questions | :blank | :quit {
    identical(night, old night)
  }

  claim before Night.reword(_, scene, typed) {
    last command.parse returned :reword(named, given) and named == scene and given == typed
  }

  claim Night.add_scene.calls.size <= 1
  claim if succeeds { result == not command.parse returned :quit }
  claim before Night.add_scene(_, event, typed) {
    last command.parse returned :tell(told, given) and told == event and given == typed
  }

  match command.parse(line, night.tale.questions()) {
    :tell(event, typed) => {
      closed = night.add_scene(event, typed)
      show(screen.scene(night, closed))
      if not night.is_over() { show(screen.status(night)) }
    }
    :reword(scene, typed) => {
      night.reword(scene, typed)
      show(account.excerpt(night, scene))
    }
    :back(named) => {
      scene = named else (night.tale.events.size - 1)
      longer = copy night
      night.take_back(scene)
      show(screen.taken_back(longer, scene))
      show(screen.status(night))
    }
    :tale => show(account.tale_so_far(night))
    :help => show(screen.help())
    :cast => show(screen.cast(night))
    :questions => show(screen.questions(night))
    :blank => {}
    :quit => return false
  }

  true
}

fn play(edit night: Night) {
  // It goes on until the night is over, the player quits or the input ends.
  claim if succeeds {
    night.is_over() or last obey returned false or last io.Reader.read_line returned none
  }

  var input = io.stdin()
  while not night.is_over() {
    line = input.read_line() else return
    goes_on = obey(edit night, line) catch e {
      Console.print(match e {
        Mistake(mistake) => screen.mistake(mistake)
        Refusal(refusal) => screen.refusal(refusal)
        Unfit(_) => screen.unfit_words
        NoSuchScene(_) => screen.no_such_scene
      })

      true
    }

    if not goes_on { return }
  }
}

fn main() -> u8 {
  // However the night ends, the last thing shown is the account of it.
  claim after play(night) returned _ {
    result == 0 and any account.account(told) returned page {
      identical(told, night) and last show(shown) returned _ and shown == page
    }
  }

  options = cli.read<Options>("stokers") catch e { return cli.report(e) }
  seed = options.seed else Random.below(10_000)
  var night = Night.new(seed)
  for page in [screen.welcome(seed), screen.cast(night), screen.help(), screen.status(night)] {
    show(page)
  }

  play(edit night) catch e { return io.report(1, "stokers: {e}") }
  show(account.account(night))
  0
}
