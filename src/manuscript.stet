// A night as text that the player can read and edit: its number, and then a line for each scene.
import ./command { Mistake }
import ./night { Night, NoSuchScene, TooLate }
import ./refusals { Refused }

// `number` counts from 1, and includes blank lines.
pub data BadLine { number: Int, reason: Text }

data NotAnEvent {}

pub fn write(night: Night) -> Text {
  var text = "night {night.seed}\n"
  for scene in 0..night.tale.events.size { text.add("{command.line_of(night, scene)}\n") }
  text
}

// Returns none if there's nothing but blank lines.
pub fn read(contents: [u8]) -> Night? {
  // Some editors begin a file with a byte-order mark.
  lines = (contents.strip_prefix("\u{feff}") else contents).split('\n').list()
  first = try lines.find_where(line => not line.trim().is_empty())
  seed = seed_in(lines[first])
    else fail BadLine { number: first + 1, reason: "A manuscript begins with: night N" }

  var night = Night.new(seed)
  for at in first + 1..lines.size {
    refusals.in_words(() => add_line(edit night, lines[at])) catch e {
      reason = match e {
        NotAnEvent(_) | NoSuchScene(_) => "Only events belong in a manuscript."
        Refused(refused) => refused.reason
        TooLate(_) => "The night is over."
      }

      fail BadLine { number: at + 1, reason }
    }
  }

  night
}

fn seed_in(line: [u8]) -> Int? {
  lowered = (try line.utf8()).lower_ascii()
  ["night", number] = lowered.words().list() else return none
  number.to_int()
}

fn add_line(edit night: Night, line: [u8]) {
  parsed = command.parse(line, night.tale.questions()) catch Mistake(:revision_usage(_)) {
    fail NotAnEvent {}
  }

  match parsed {
    :tell(event, typed) => { _ = night.add_scene(event, typed) }
    :blank => {}
    else => fail NotAnEvent {}
  }
}
