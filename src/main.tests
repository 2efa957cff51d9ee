// These tests run the real main on a simulated machine.
import tasks
import server/scenarios {
  CommandResult, becomes_true, main_host, read_file, run_command, start_command, write_file,
}
import ./transcripts { gauges, night_is_over, output_of, tale_in, transcript, turn }

test "a question is raised and answered" with scenarios {
  output = transcript("theft vera\narrest rook vera\n")
  expect output.contains("Raised #1 Who stole Vera's sapphire?\n  To answer: arrest WHO vera\n")
  expect output.contains("Answered #1 Who stole Vera's sapphire? It was Rook.\n")
  expect output.contains("Raised #2 Will Rook escape hanging for Vera's sapphire?\n")
}

test "a bad line is explained, and the game goes on" with scenarios {
  output = transcript("dance\nescape nell\nperil nell\n")
  expect output.contains(
    "That's not an event. Type help for the list.\nNell isn't in any danger.\n"
  )
  expect output.contains("Raised #1 Will Nell survive the gale?")
}

test "nothing is read after quit" with scenarios {
  expect not transcript("quit\ntheft vera\n").contains("Raised")
}

test "only an event that's told takes time" with scenarios {
  output = transcript("help\ncast\nquestions\n\ndance\ndeath nell\nstall\n")
  expect output.contains("scene 2 of 24") and not output.contains("scene 3 of 24")
}

test "nothing is read once the steam is gone" with scenarios {
  expect not transcript("stall\n".repeat(10) + "theft vera\n").contains("Raised")
}

test "a seed that isn't a number is refused" with scenarios {
  scenarios.run(main, autostart: false, () => { expect run_command("--seed x").exit_code == 2 })
}

test "quitting, or the end of the input, still gives the tale and its loose ends" with scenarios {
  output = transcript("theft vera\nperil nell\nescape nell\n" + each("quit\n", ""))
  expect output.contains("At 11:00 pm you climb the ladder")
  expect output.contains(" 1. In the dead of night a window stood open")
  expect output.ends_with("=\n#1 Who stole Vera's sapphire?\n")
}

test "a suitor who tries to spurn isn't told that the courtship isn't open" with scenarios {
  expect turn(transcript("love jude vera\nspurn jude vera\n"), 2)
    == "It's Jude who loves Vera, so only Vera can say no.\n"
}

const fourteen_scenes = "theft vera\nvow rook nell\nlove jude vera\nclue rook\nperil nell\n"
  + "arrest moss vera\nrescue rook nell\nwed jude vera\ndisguise jude\ndeath moss\n"
  + "love rook nell\nbetray vera rook\nclue nell\nunmask rook jude\n"

test "a night whose steam runs out in the last scene is lost" with scenarios {
  lost = transcript(fourteen_scenes + "stall\n".repeat(10))
  expect lost.contains("scene 24 of 24. Steam [#.......]")
  expect lost.contains("== ADRIFT") and not lost.contains("== DAWN")
  expect lost.contains("At 6:00 am the needle touches zero")

  // One more answer along the way leaves just enough.
  won = transcript(fourteen_scenes + "spurn nell rook\n" + "stall\n".repeat(9))
  expect won.contains("scene 24 of 24. Steam [#.......]")
  expect won.contains("== DAWN") and not won.contains("== ADRIFT")
}

test "a stoker who nods off in the last scene has closed an eye" with scenarios {
  output = transcript(
    "peril vera\nlove moss vera\nvow vera moss\nescape vera\nvow nell moss\nspurn vera moss\n"
      + "betray vera moss\nbetray nell moss\ntheft jude\nforgive moss vera\nrevenge moss nell\n"
      + "remind 7\nlove nell rook\nremind 7\nbetray jude vera\narrest moss jude\nescape nell\n"
      + "spurn rook nell\nforgive vera jude\nperil jude\nrescue rook moss\ndisguise nell\n"
      + "death jude\nlove rook moss\n",
    seed: 86,
  )
  expect turn(output, 24).contains("Kwame shuts his eyes to think, and begins to snore.")
  expect output.contains("steams into port.\nThere was a nap or two")
}

test "a night that's lost still gives the tale, the account and the loose ends" with scenarios {
  ending = transcript("theft vera\n" + "stall\n".repeat(23)).cut_text("== ADRIFT").1
    else panic("the steam runs out")
  expect ending.contains("\n 1. In the dead of night a window stood open")
  expect ending.contains("== How they listened")
  expect ending.contains("\nKwame, who cared about Rook, had no guess settled.\n")
  expect ending.ends_with("=\n#1 Who stole Vera's sapphire?\n")
}

test "refused lines between the scenes leave the night as it would have been" with scenarios {
  refused = "dance\ntheft ahab\nvow vera\nremind 99\nvow vera vera\ntheft vera\nescape jude\n"
  plain = transcript(fourteen_scenes)
  noisy = transcript(fourteen_scenes.replace("\n", "\n" + refused))
  excuses = turn(transcript("theft vera\n" + refused), 2)
  expect excuses.lines().size == 7
  expect noisy.replace(excuses, "") == plain
}

test "a reminder takes a question's number with its #" with scenarios {
  output = transcript("theft vera\nremind #2\nremind #1: Still missing.\nback\n")
  expect turn(output, 2).starts_with(
    "No question has that number. Type questions for the list.\n\n    Still missing.\n"
  )
  expect turn(output, 3) == "Took back 2: remind 1: Still missing.\n"
}

test "a game that's killed has kept all that it showed, and can be carried on" with scenarios {
  scenarios.run(main, autostart: false, () => {
    game = start_command("--seed 1 --keep tale.txt")
    game.type_text("THEFT  vera :  Gone!\ndeath vera\nremind 1:\nclue rook\nback\n")
    expect becomes_true(1s, () => game.stdout().contains("Took back"))
    game.signal(:kill)
    kept = "night 1\ntheft vera: Gone!\nremind 1\n"
    expect read_file("tale.txt") == kept

    again = run_command(each("--keep tale.txt", "--seed 1 --keep tale.txt"))
    opening = game.stdout().cut_text("\n== 10:00 pm").0
    expect again.exit_code == 0 and again.stdout.starts_with("{opening}\n== Your tale")
    expect tale_in(again.stdout).starts_with(" 1. Gone!\n 2. A reward was cried")
    expect gauges(again.stdout, 1) == gauges(game.stdout(), 3)
    expect not again.stdout.contains("\n- ") and not again.stdout.contains("Raised")
    expect read_file("tale.txt") == kept

    expect run_command("--seed 2 --keep tale.txt", input: "stall\n")
      == CommandResult { exit_code: 2, stderr: "stokers: tale.txt is night 1, and not night 2.\n" }
    expect read_file("tale.txt") == kept
  })
}

test "a missing or empty file starts a new night, and is written at once" with scenarios {
  scenarios.run(main, autostart: false, () => {
    if each(false, true) { write_file("tale.txt", "") }
    game = start_command("--keep tale.txt")
    expect becomes_true(1s, () => game.stdout().contains("What happens next?"))
    kept = read_file("tale.txt") else panic("it was written")
    seed = kept.trim_prefix("night ").trim_suffix("\n")
    expect run_command("--seed {seed}").stdout.starts_with(game.stdout())
  })
}

test "a manuscript that I edited isn't rewritten until I change the night" with scenarios {
  scenarios.run(main, autostart: false, () => {
    edited = "night 1\r\n\r\nTheft  VERA :Gone!\r\n"
    write_file("tale.txt", edited)
    expect run_command("--keep tale.txt", input: "tale\nback 2\ndeath vera\n").exit_code == 0
    expect read_file("tale.txt") == edited
    expect run_command("--keep tale.txt", input: "reword 1: Lost!\n").exit_code == 0
    expect read_file("tale.txt") == "night 1\ntheft vera: Lost!\n"
  })
}

test "a bad line is reported, and its file is left as it was" with scenarios {
  (contents, complaint) = each(
    ("night 1\n\ntheft vera\nwed vera vera\n", "line 4: That takes two different people."),
    ("night 1\n" + "stall\n".repeat(7), "line 8: The night is over."),
    ("Dear Mother,\nI am well.\n", "line 1: A manuscript begins with: night N"),
  )
  file = each("bad.txt", "my café.txt")
  scenarios.run(main, autostart: false, () => {
    write_file(file, contents)
    expect run_command("--keep '{file}'", input: "stall\n")
      == CommandResult { exit_code: 1, stderr: "stokers: {file} {complaint}\n" }
    expect read_file(file) == contents
  })
}

test "in a manuscript, a mistyped revision isn't told how to type it" with scenarios {
  scenarios.run(main, autostart: false, () => {
    write_file("bad.txt", "night 1\ntheft vera\n{each("cut", "reword 1 Rain.", "back: 1")}\n")
    expect run_command("--keep bad.txt") == CommandResult {
      exit_code: 1,
      stderr: "stokers: bad.txt line 3: Only events belong in a manuscript.\n",
    }
  })
}

test "a file that can't be read or made stops the game before it starts" with scenarios {
  scenarios.run(main, autostart: false, () => {
    write_file("locked.txt", "night 1\n")
    main_host().edit_disk(disk => { disk.denied = ["locked.txt"] })
    file = each("locked.txt", "nowhere/tale.txt")
    result = run_command("--keep {file}")
    expect result.exit_code == 1 and result.stdout == ""
    expect result.stderr.starts_with("stokers: ") and result.stderr.contains(file)
  })
}

test "a change that can't be saved isn't shown" with scenarios {
  scenarios.run(main, autostart: false, () => {
    write_file("tale.txt", "night 1\nstall\n")
    main_host().edit_disk(disk => { disk.free_bytes = 0 })
    result =
      run_command("--keep tale.txt", input: each("theft vera", "reword 1: Rain.", "back", "cut 1"))
    expect result.exit_code == 1 and result.stderr.starts_with("stokers: ")
    expect turn(result.stdout, 1) == "" and result.stdout.ends_with("What happens next?\n")
    expect read_file("tale.txt") == "night 1\nstall\n"
  })
}

test "without the option, nothing is written" with scenarios {
  scenarios.run(main, autostart: false, () => {
    expect run_command("", input: "stall: Rain.\nreword 1\nback\n").exit_code == 0
    expect main_host().edit_disk(disk => disk.files.is_empty())
  })
}

// Returns the account of the night, which is left in dull.txt.
fn play_dull_night() -> Text {
  output = output_of("--seed 1 --keep dull.txt", "stall\n".repeat(5) + "theft vera\nback\n")
  expect not output.contains("Took back") and not output.contains(night_is_over)
  "\n== ADRIFT{output.cut_text("\n== ADRIFT").1 else panic("the steam runs out")}"
}

test "a night that's over refuses every event, and gives the same account" with scenarios {
  scenarios.run(main, autostart: false, () => {
    ending = play_dull_night()
    output = output_of("--keep dull.txt", "stall\ndeath vera: \u{1b}\n" + each("quit\n", ""))
    expect output.ends_with("=\n{tale_in(ending)}\n\n{night_is_over.repeat(3)}{ending}")
    expect tale_in(output).contains("\n 6. ") and not output.contains("What happens next?")
  })
}

test "a night that's over can be read and reworded" with scenarios {
  scenarios.run(main, autostart: false, () => {
    _ = play_dull_night()
    output = output_of("--keep dull.txt", "reword 6: Gone!\nquestions\nstall\n")
    expect output.contains("{night_is_over} 6. Gone!\n#1 Who stole Vera's sapphire?\n  Dolly ")
    expect output.count(night_is_over) == 2
    expect read_file("dull.txt") == "night 1\n{"stall\n".repeat(5)}theft vera: Gone!\n"
  })
}

test "going back reopens a night that was over" with scenarios {
  scenarios.run(main, autostart: false, () => {
    _ = play_dull_night()
    output = output_of("--keep dull.txt", "back 3\nquit\n")
    expect output.count("Took back") == 4
    expect gauges(output, 1).starts_with("10:40 pm, scene 3 of 24. Steam [########]")
    expect gauges(output, 1).count("[##........] has nothing to wait for\n") == 4
    expect turn(output, 1) == "" and output.contains("== BROKEN OFF")
    expect output.contains("At 10:40 pm") and not output.contains("Nodded off")
    expect output.ends_with("=\nNone.\n")
    expect read_file("dull.txt") == "night 1\nstall\nstall\n"
  })
}

test "a reopened night that ends again prints its account and exits" with scenarios {
  scenarios.run(main, autostart: false, () => {
    ending = play_dull_night()
    output = output_of("--keep dull.txt", "back\ntheft vera\nback\n")
    expect output.count("Took back") == 1 and output.ends_with("sapphire?\n{ending}")
  })
}

test "a night that's over can be cut, and the cut is kept before it's shown" with scenarios {
  scenarios.run(main, autostart: false, () => {
    write_file("dull.txt", "night 1\n{"stall\n".repeat(5)}theft vera\n")
    game = start_command("--keep dull.txt")
    game.type_text("cut 1\n")
    expect becomes_true(1s, () => game.stdout().contains("What happens next?"))
    game.signal(:kill)
    shown = gauges(game.stdout(), 1)
    expect shown.contains("scene 6 of 24. Steam [##......]") and shown.count("asleep") == 4
    kept = "night 1\n{"stall\n".repeat(4)}theft vera\n"
    expect read_file("dull.txt") == kept

    write_file("dull.txt", "{kept}cut 1\n")
    expect run_command("--keep dull.txt") == CommandResult {
      exit_code: 1,
      stderr: "stokers: dull.txt line 7: Only events belong in a manuscript.\n",
    }
  })
}

test "a cut doesn't save over what an editor has written" with scenarios {
  scenarios.run(main, autostart: false, () => {
    write_file("tale.txt", "night 1\nstall\n")
    game = start_command("--keep tale.txt")
    expect becomes_true(1s, () => game.stdout().contains("What happens next?"))
    theirs = "night 1\nstall: Theirs.\n"
    write_file("tale.txt", theirs)
    game.type_text("cut 1\n")
    expect game.wait_for_exit(1s) == 1 and not game.stdout().contains("Cut 1")
    expect game.stderr().starts_with("stokers: ") and read_file("tale.txt") == theirs
  })
}

test "a game doesn't erase what an editor or another game has written" with scenarios {
  scenarios.run(main, autostart: false, () => {
    game = start_command("--seed 1 --keep tale.txt")
    expect becomes_true(1s, () => game.stdout().contains("What happens next?"))
    theirs = "night 1\nstall: Theirs.\n"
    if each(false, true) {
      write_file("tale.txt", theirs)
    } else {
      _ = output_of("--keep tale.txt", "stall: Theirs.\n")
    }

    game.type_text("stall: Mine.\n")
    expect game.wait_for_exit(1s) == 1 and not game.stdout().contains("Mine.")
    expect game.stderr().starts_with("stokers: ") and read_file("tale.txt") == theirs
  })
}

test "of two games at once, the file has just the scenes that were shown" with scenarios {
  scenarios.run(main, autostart: false, () => {
    if each(false, true) { write_file("tale.txt", "night 1\n") }
    scenes = ["Rain.", "Snow."]
    results = simulate(only: [], () => tasks.map_index(2, at => {
      run_command("--seed 1 --keep tale.txt", input: "stall: {scenes[at]}\n")
    }))

    kept = read_file("tale.txt") else panic("it was written")
    expect results.any(result => result.exit_code == 0)
    for at, result in results {
      is_kept = kept.contains(scenes[at])
      expect result.stdout.contains(scenes[at]) == is_kept
      expect result.exit_code == if is_kept { 0 } else { 1 }
    }
  })
}
