// Whole games, for how a line is taken and how a night ends. Other subjects have their own files.
import server/scenarios { run_command }
import ./transcripts { transcript, turn }

test "a seed that isn't a number is refused" with scenarios {
  scenarios.run(main, autostart: false, () => { expect run_command("--seed x").exit_code == 2 })
}

test "? and help with more after it print the help" with scenarios {
  help = turn(transcript("help\n"), 1)
  expect help.starts_with("Tell one event a turn.")
  expect turn(transcript(each("?\n", "help me\n")), 1) == help
}

test "no question is open before the first scene" with scenarios {
  expect turn(transcript("questions\n"), 1) == "No question is open.\n"
}

test "a question is raised and answered" with scenarios {
  output = transcript("theft vera\narrest rook vera\n")
  expect output.contains("Raised #1 Who stole Vera's sapphire?\n  To answer: arrest WHO vera\n")
  expect output.contains("Answered #1 Who stole Vera's sapphire? It was Rook.\n")
  expect output.contains("Raised #2 Will Rook escape hanging for Vera's sapphire?\n")
}

test "a reminder takes a question's number with its #" with scenarios {
  output = transcript("theft vera\nremind #2\nremind #1: Still missing.\nback\n")
  expect turn(output, 2).starts_with(
    "No question has that number. Type questions for the list.\n\n    Still missing.\n"
  )
  expect turn(output, 3) == "Took back 2: remind 1: Still missing.\n"
}

test "a bad line is explained, and the game goes on" with scenarios {
  output = transcript("dance\nescape nell\nperil nell\n")
  expect output.contains(
    "That's not an event. Type help for the list.\nNell isn't in any danger.\n"
  )
  expect output.contains("Raised #1 Will Nell survive the gale?")
}

test "quit, tale and cast take nothing after them" with scenarios {
  output = transcript("quit now\ntale 1\ncast all\n")
  replies = "That's not an event. Type help for the list.\n".repeat(3)
  expect turn(output, 1) == replies and output.replace(replies, "") == transcript("")
}

test "a mistyped event is told the names, or how to type it" with scenarios {
  expect turn(transcript("theft ahab\nvow vera\nstall now\n"), 1) == """
    The names are vera, rook, nell, moss, jude.
    Type: vow A B   (A swears to save B. Will A keep the vow?)
    Type: stall   (Describe the scenery.)

    """
}

test "a suitor who tries to spurn isn't told that the courtship isn't open" with scenarios {
  expect turn(transcript("love jude vera\nspurn jude vera\n"), 2)
    == "It's Jude who loves Vera, so only Vera can say no.\n"
}

test "only an event that's told takes time" with scenarios {
  output = transcript("help\ncast\nquestions\n\ndance\ndeath nell\nstall\n")
  expect output.contains("scene 2 of 24") and not output.contains("scene 3 of 24")
}

const fourteen_scenes = "theft vera\nvow rook nell\nlove jude vera\nclue rook\nperil nell\n"
  + "arrest moss vera\nrescue rook nell\nwed jude vera\ndisguise jude\ndeath moss\n"
  + "love rook nell\nbetray vera rook\nclue nell\nunmask rook jude\n"

test "refused lines between the scenes leave the night as it would have been" with scenarios {
  refused = "dance\ntheft ahab\nvow vera\nremind 99\nvow vera vera\ntheft vera\nescape jude\n"
  plain = transcript(fourteen_scenes)
  noisy = transcript(fourteen_scenes.replace("\n", "\n" + refused))
  excuses = turn(transcript("theft vera\n" + refused), 2)
  expect excuses.lines().size == 7
  expect noisy.replace(excuses, "") == plain
}

test "quitting, or the end of the input, still gives the tale and its loose ends" with scenarios {
  output = transcript("theft vera\nperil nell\nescape nell\n" + each("quit\n", ""))
  expect output.contains("At 11:00 pm you climb the ladder")
  expect output.contains(" 1. In the dead of night a window stood open")
  expect output.ends_with("=\n#1 Who stole Vera's sapphire?\n")
}

test "nothing is read after quit" with scenarios {
  expect not transcript("quit\ntheft vera\n").contains("Raised")
}

test "nothing is read once the steam is gone" with scenarios {
  expect not transcript("stall\n".repeat(10) + "theft vera\n").contains("Raised")
}

test "a night that's lost still gives the tale, the account and the loose ends" with scenarios {
  ending = transcript("theft vera\n" + "stall\n".repeat(23)).cut_text("== ADRIFT").1
    else panic("the steam runs out")
  expect ending.contains("\n 1. In the dead of night a window stood open")
  expect ending.contains("== How they listened")
  expect ending.contains("\nKwame, who cared about Rook, had no guess settled.\n")
  expect ending.ends_with("=\n#1 Who stole Vera's sapphire?\n")
}

test "a night whose steam runs out in the last scene is lost" with scenarios {
  lost = transcript(fourteen_scenes + "stall\n".repeat(10))
  expect lost.contains("scene 24 of 24. Steam [#.......]")
  expect lost.contains("== ADRIFT") and not lost.contains("== DAWN")
  expect lost.contains("At 6:00 am the needle touches zero")

  // One more answer along the way leaves just enough.
  won = transcript(fourteen_scenes + "spurn nell rook\n" + "stall\n".repeat(9))
  expect won.contains("scene 24 of 24. Steam [#.......]")
  expect won.contains("== DAWN") and not won.contains("== ADRIFT")
}

test "a stoker who nods off in the last scene has closed an eye" with scenarios {
  output = transcript(
    "peril vera\nlove moss vera\nvow vera moss\nescape vera\nvow nell moss\nspurn vera moss\n"
      + "betray vera moss\nbetray nell moss\ntheft jude\nforgive moss vera\nrevenge moss nell\n"
      + "remind 7\nlove nell rook\nremind 7\nbetray jude vera\narrest moss jude\nescape nell\n"
      + "spurn rook nell\nforgive vera jude\nperil jude\nrescue rook moss\ndisguise nell\n"
      + "death jude\nlove rook moss\n",
    seed: 86,
  )
  expect turn(output, 24).contains("Kwame shuts his eyes to think, and begins to snore.")
  expect output.contains("steams into port.\nThere was a nap or two")
}
