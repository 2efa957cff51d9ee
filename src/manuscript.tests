import ./samples { attempts_at }
import ./tellers { Teller, play }
import ./words { Unfit }

fn rewritten(contents: [u8]) -> Text { write(read(contents) else panic("it isn't blank")) }

test "a manuscript reads back as the very same night" (
  teller: Teller,
  seed: Int,
  typed: List<Text>,
) {
  var night = play(teller, seed)
  for scene, text in typed.first_items(night.tale.events.size) {
    night.reword(scene, text) catch Unfit {} {}
  }

  expect read(write(night)) == night
}

test "a manuscript that was edited by hand is read as if typed" {
  edited = "\u{feff}\r\n Night  -7\r\n\r\nTHEFT  vera :  Gone:\tall!\r\n \t\nremind 01:\r\nstall"
  expect rewritten(edited) == "night -7\ntheft vera: Gone: all!\nremind 1\nstall\n"
}

test "blank lines alone aren't a night" { expect read(each("", "\n", "\u{feff} \r\n\r\n")) is none }

test "a manuscript begins with its night" {
  first = each("Dear Mother,", "night", "night x", "night 1 2", "night 1: Rain.", "theft vera")
  expect read("{first}\nnight 1\n") fails BadLine {
    number: 1,
    reason: "A manuscript begins with: night N",
  }
}

test "the first bad line gets the reason that typing it would" {
  (line, reason) = each(
    ("wed vera vera", "That takes two different people."),
    ("death vera: \u{1b}", "Vera isn't in any danger."),
    ("stall: \u{1b}", "A scene takes up to 1,000 characters, and no control characters."),
    ("remind 2", "No question has that number. Type questions for the list."),
    ("night 1", "That's not an event. Type help for the list."),
  )
  expect read("night 1\n\ntheft vera\n{line}\ndance\n") fails BadLine { number: 4, reason }
}

test "no other command belongs in a manuscript" {
  line = each(
    "help",
    "cast",
    "questions",
    "tale",
    "quit",
    "back",
    "back 0",
    "reword 1: Rain.",
    "cut 1",
    "cut 0",
  )
  expect read("night 1\nstall\n{line}\n") fails BadLine {
    number: 3,
    reason: "Only events belong in a manuscript.",
  }
}

test "nor does a revision, however it's typed" {
  for line in attempts_at(each("back", "cut", "reword")) {
    expect read("night 1\nstall\n{line}\n") fails BadLine {
      number: 3,
      reason: "Only events belong in a manuscript.",
    }
  }
}

test "an event after the end comes too late, but a blank line doesn't" {
  dull = "night 1\n" + "stall\n".repeat(6)
  expect rewritten(dull + "\n\n") == dull
  expect read(dull + each("stall", "death vera")) fails BadLine {
    number: 8,
    reason: "The night is over.",
  }
}

test "words in another encoding are refused, and not garbled" {
  latin1: List<u8> = ['c', 'a', 'f', 0xe9]
  expect read(concat(["night 1\nstall: ", latin1])) fails BadLine { number: 2, .. }
}

test "any file is either read or refused" (contents: List<u8>) {
  _ = read(concat([each("", "night 1\n", "night 1\nstall:"), contents])) catch _ {}
}
