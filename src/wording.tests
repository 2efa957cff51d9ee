// Whole games, for how a scene reads: first in the stock words, and then in my own.
import server/scenarios
import ./transcripts { telling, transcript, turn, unfit, unwrapped }

test "Nell vows, loves and waits without leaving the lighthouse" with scenarios {
  output = transcript("peril nell\nvow nell moss\nlove nell jude\nremind 3\nescape nell\nquit\n")
  expect output.contains("scene 6 of 24")
  for (scene, theme) in [(2, "vow"), (3, "love"), (4, "waiting")] {
    words = telling(output, scene)
    expect ["taproom", "dance", "gate", "gale"].filter(place => words.contains(place)) == []
    expect words.contains(theme)

    // She's safe by the time that the finished tale is printed.
    expect unwrapped(output).contains(" {scene}. {words} {scene + 1}. ")
  }
}

test "Rook is suspected and loved without leaving his cell" with scenarios {
  output =
    transcript("theft vera\narrest rook vera\ntheft jude\nstall\nclue rook\nlove nell rook\n")
  clue = telling(output, 5)
  love = telling(output, 6)
  expect clue.contains("Rook") and not clue.contains("bed")
  expect love.contains("Nell") and love.contains("Rook") and not love.contains("dance")
  expect ["cell", "hang"].filter(danger => (clue + love).contains(danger)) == []
}

test "a second betrayal isn't the first over again" with scenarios {
  stalls = each(0..=2)
  output = transcript(
    "betray nell jude\nforgive jude nell\nvow nell jude\n{"stall\n".repeat(stalls)}betray nell jude\n"
  )
  second = telling(output, 4 + stalls)
  expect telling(output, 1).starts_with("For forty guineas, Nell told the magistrate every secret")
  expect not second.contains("guineas") and second.ends_with(". So much for Nell's vow.")
}

test "a second betrayal avoids the first one's stock deed, though I told it myself" with scenarios {
  output =
    transcript("betray nell jude: She sold him.\nvow nell jude\nremind 1\nbetray nell jude\n")
  expect telling(output, 4)
    == "Nell forged Jude's name to a ruinous debt. Jude knew the handwriting. So much for Nell's vow."
}

test "the blast that kills Rook doesn't go off under Moss" with scenarios {
  output = transcript(
    "betray rook vera\nbetray moss nell\nrevenge vera rook\nrevenge nell moss\n"
      + "death rook\nremind 4\n"
  )
  expect telling(output, 3)
    == "Vera had not forgotten. Vera lured Rook into the powder store, lit a long fuse and turned the key."
  expect telling(output, 5)
    == "The blast was heard in three counties, and that was the end of Rook."
  for words in [telling(output, 4), telling(output, 6)] {
    expect ["powder", "fuse", "blast"].filter(thing => words.contains(thing)) == []
    expect words.contains("Moss") and words.contains("the crypt")
  }

  expect not telling(output, 6).contains("Nell")
  expect output.contains("Raised #4 Will Moss get out of Nell's trap?\n")
}

test "Rook is locked in the powder store again after it has blown up" with scenarios {
  output = transcript(
    "betray rook vera\nbetray rook nell\nrevenge vera rook\nrescue jude rook\nrevenge nell rook\n"
  )
  expect telling(output, 4)
    == "Jude broke down the door and dragged Rook clear, as the powder store went up."
  expect telling(output, 5)
    == "Nell had not forgotten. Nell lured Rook into the powder store, lit a long fuse and turned the key."
}

test "my words take the place of the stock ones, and change nothing else" with scenarios {
  mine = transcript("Theft VERA:  The countess   woke at 3:15. Her café’s safe stood open!\nquit\n")
  stock = transcript("theft vera\nquit\n")
  words = "The countess woke at 3:15. Her café’s safe stood open!"
  expect turn(mine, 1).cut_text("\n\n") == ("\n    {words}", turn(stock, 1).cut_text("\n\n").1)
  expect mine.contains("=\n 1. {words}\n\n")
  expect mine.ends_with("=\n#1 Who stole Vera's sapphire?\n")
}

test "my words also replace what a scene says of the questions that it settles" with scenarios {
  output = transcript("vow nell jude\nbetray nell jude: She sold him.\n")
  expect telling(output, 2) == "She sold him." and not output.contains("So much for")
}

test "empty words mean the stock ones" with scenarios {
  expect transcript("theft vera: \t\n") == transcript("theft vera\n")
}

test "an event's own refusal comes before that of its words" with scenarios {
  output = transcript("death vera: {each("She fell.", "\u{1b}")}\n")
  expect turn(output, 1) == "Vera isn't in any danger.\n"
}

test "overlong or unprintable words are refused, and cost nothing" with scenarios {
  latin1: List<u8> = ['c', 'a', 'f', 0xe9]
  bad = each(concat(["a".repeat(1001)]), concat(["It \u{1b}[31mrained."]), latin1)
  longest = "stall: {"é".repeat(1000)}\n"
  output = transcript(concat(["stall: ", bad, "\n", longest]))
  expect turn(output, 1).starts_with("{unfit}\n    {"é".repeat(1000)}\n")
  expect output.replace(unfit, "") == transcript(longest)
}
