// Whole games, for the stokers' patience and guesses, and what they and the account say of those.
import server/scenarios
import ./transcripts { transcript, turn }

test "questions shows each stoker's patience and guess" with scenarios {
  expect transcript("theft vera\nclue rook\nquestions\n")
    .contains("  Kwame will wait 8 scenes, and guesses: It was Rook.\n")
}

// What the account says of each stoker's guesses.
fn tallies(output: Str) -> List<Text> {
  output.lines()
    .filter_map(line => line.cut_text(", who cared about ").1?.cut_text(", ").1)
    .map(tally => Text(tally))
}

test "a guess at a question that was given up on isn't scored" with scenarios {
  output = transcript(
    "theft vera\nclue rook\nperil nell\nvow jude nell\nremind 2\nremind 3\nclue moss\nclue moss\n"
      + "arrest rook vera\nquit\n"
  )
  unsettled = "had no guess settled."
  expect tallies(output) == [unsettled, unsettled, "guessed 0 of 1 right.", unsettled]
}

test "it's scored again once the question is renewed" with scenarios {
  (reminders, tally) = each(
    ("", "guessed 1 of 1 right."),
    ("remind 2\n", "had no guess settled."),
    ("remind 2\nremind 1\n", "guessed 1 of 1 right."),
  )
  opening = "theft vera\nlove jude nell\nperil nell\nvow rook nell\n"
  expect transcript("{opening}{reminders}arrest rook vera\nquit\n")
    .contains("\nFinn, who cared about Nell, {tally}\n")
}

test "Finn doesn't boast of a guess that he kept to himself, though it's scored" with scenarios {
  output = transcript("theft vera\nlove jude nell\nremind 2\narrest rook vera\nquit\n")
  expect turn(output, 4).contains("\n- Olaf: \"Ha. Pay up.\"\n")
  expect turn(output, 4).contains("\n- Finn: \"Yes! I thought so!\" Then: ")
  expect tallies(output)[1] == "guessed 1 of 1 right."
    and tallies(output)[3] == "guessed 1 of 1 right."
}
