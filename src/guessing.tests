// Whole games, for the stokers' patience and guesses, and what they and the account say of those.
import server/scenarios
import ./transcripts { transcript, turn }

test "questions shows each stoker's patience and guess" with scenarios {
  expect transcript("theft vera\nclue rook\nquestions\n")
    .contains("  Kwame will wait 8 scenes, and guesses: It was Rook.\n")
}

test "an answer in the very next scene comes too soon for everyone" with scenarios {
  expect turn(transcript("peril nell\nescape nell\n"), 2).split_text("\n\n")[1] == """
    - Dolly: "Oh. I'd hardly started worrying."
    - Olaf: "That was quick."
    - Kwame: "You might have let us think."
    - Finn: "What, already?"
    """
}

const four_questions = "theft vera\nlove jude nell\nperil nell\nvow rook nell\n"

test "Finn is about to give up, then has lost interest, and the answer is too late" with scenarios {
  output = transcript("{four_questions}questions\nremind 2\nquestions\narrest rook vera\n")
  expect turn(output, 5)
    .cut_text("\n#2 ").0
    .ends_with("\n  Finn  is about to give up, and guesses: It was Rook.")
  expect turn(output, 6).cut_text("\n#2 ").0.ends_with("\n  Finn  has lost interest")
  expect turn(output, 6).contains("\n- Finn: \"Are we still on Vera's sapphire?\"")
}

test "a mystery that has outlived its suspects is still waited on" with scenarios {
  output = transcript(
    "theft vera\nperil rook\ndeath rook\nperil nell\ndeath nell\nperil moss\ndeath moss\n"
      + "peril jude\nremind 1\ndeath jude\nquestions\n"
  )
  expect turn(output, 10).contains("""
    - Olaf: "Ha. Pay up." Then: "But there's nobody left it could be!"
    - Kwame: "It all fits." Then: "But there's nobody left it could be!"
    - Finn, waking: "What did I miss?"

    """)
  expect turn(output, 11).contains(
    "  Olaf  will wait 5 scenes, and has no suspect\n  Kwame will wait 7 scenes, and has no suspect\n"
  )
}

// What the account says of each stoker's guesses.
fn tallies(output: Str) -> List<Text> {
  output.lines()
    .filter_map(line => line.cut_text(", who cared about ").1?.cut_text(", ").1)
    .map(tally => Text(tally))
}

test "a guess at a question that was given up on isn't scored" with scenarios {
  output = transcript(
    "theft vera\nclue rook\nperil nell\nvow jude nell\nremind 2\nremind 3\nclue moss\nclue moss\n"
      + "arrest rook vera\nquit\n"
  )
  unsettled = "had no guess settled."
  expect tallies(output) == [unsettled, unsettled, "guessed 0 of 1 right.", unsettled]
}

test "it's scored again once the question is renewed" with scenarios {
  (reminders, tally) = each(
    ("", "guessed 1 of 1 right."),
    ("remind 2\n", "had no guess settled."),
    ("remind 2\nremind 1\n", "guessed 1 of 1 right."),
  )
  expect transcript("{four_questions}{reminders}arrest rook vera\nquit\n")
    .contains("\nFinn, who cared about Nell, {tally}\n")
}

test "Finn doesn't boast of a guess that he kept to himself, though it's scored" with scenarios {
  output = transcript("theft vera\nlove jude nell\nremind 2\narrest rook vera\nquit\n")
  expect turn(output, 4).contains("\n- Olaf: \"Ha. Pay up.\"\n")
  expect turn(output, 4).contains("\n- Finn: \"Yes! I thought so!\" Then: ")
  expect tallies(output)[1] == "guessed 1 of 1 right."
    and tallies(output)[3] == "guessed 1 of 1 right."
}
