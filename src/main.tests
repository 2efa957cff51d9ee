// These tests run the real main on a simulated machine.
import tasks
import server/scenarios {
  CommandResult, becomes_true, main_host, read_file, run_command, start_command, write_file,
}
import ./transcripts { gauges, output_of, tale_in, transcript, turn, unfit }

test "a question is raised and answered" with scenarios {
  output = transcript("theft vera\narrest rook vera\n")
  expect output.contains("Raised #1 Who stole Vera's sapphire?\n  To answer: arrest WHO vera\n")
  expect output.contains("Answered #1 Who stole Vera's sapphire? It was Rook.\n")
  expect output.contains("Raised #2 Will Rook escape hanging for Vera's sapphire?\n")
}

test "a bad line is explained, and the game goes on" with scenarios {
  output = transcript("dance\nescape nell\nperil nell\n")
  expect output.contains(
    "That's not an event. Type help for the list.\nNell isn't in any danger.\n"
  )
  expect output.contains("Raised #1 Will Nell survive the gale?")
}

test "nothing is read after quit" with scenarios {
  expect not transcript("quit\ntheft vera\n").contains("Raised")
}

test "only an event that's told takes time" with scenarios {
  output = transcript("help\ncast\nquestions\n\ndance\ndeath nell\nstall\n")
  expect output.contains("scene 2 of 24") and not output.contains("scene 3 of 24")
}

test "nothing is read once the steam is gone" with scenarios {
  expect not transcript("stall\n".repeat(10) + "theft vera\n").contains("Raised")
}

test "a seed that isn't a number is refused" with scenarios {
  scenarios.run(main, autostart: false, () => { expect run_command("--seed x").exit_code == 2 })
}

test "quitting, or the end of the input, still gives the tale and its loose ends" with scenarios {
  output = transcript("theft vera\nperil nell\nescape nell\n" + each("quit\n", ""))
  expect output.contains("At 11:00 pm you climb the ladder")
  expect output.contains(" 1. In the dead of night a window stood open")
  expect output.ends_with("=\n#1 Who stole Vera's sapphire?\n")
}

test "a suitor who tries to spurn isn't told that the courtship isn't open" with scenarios {
  expect turn(transcript("love jude vera\nspurn jude vera\n"), 2)
    == "It's Jude who loves Vera, so only Vera can say no.\n"
}

const fourteen_scenes = "theft vera\nvow rook nell\nlove jude vera\nclue rook\nperil nell\n"
  + "arrest moss vera\nrescue rook nell\nwed jude vera\ndisguise jude\ndeath moss\n"
  + "love rook nell\nbetray vera rook\nclue nell\nunmask rook jude\n"

test "a night whose steam runs out in the last scene is lost" with scenarios {
  lost = transcript(fourteen_scenes + "stall\n".repeat(10))
  expect lost.contains("scene 24 of 24. Steam [#.......]")
  expect lost.contains("== ADRIFT") and not lost.contains("== DAWN")
  expect lost.contains("At 6:00 am the needle touches zero")

  // One more answer along the way leaves just enough.
  won = transcript(fourteen_scenes + "spurn nell rook\n" + "stall\n".repeat(9))
  expect won.contains("scene 24 of 24. Steam [#.......]")
  expect won.contains("== DAWN") and not won.contains("== ADRIFT")
}

test "a stoker who nods off in the last scene has closed an eye" with scenarios {
  output = transcript(
    "peril vera\nlove moss vera\nvow vera moss\nescape vera\nvow nell moss\nspurn vera moss\n"
      + "betray vera moss\nbetray nell moss\ntheft jude\nforgive moss vera\nrevenge moss nell\n"
      + "remind 7\nlove nell rook\nremind 7\nbetray jude vera\narrest moss jude\nescape nell\n"
      + "spurn rook nell\nforgive vera jude\nperil jude\nrescue rook moss\ndisguise nell\n"
      + "death jude\nlove rook moss\n",
    seed: 86,
  )
  expect turn(output, 24).contains("Kwame shuts his eyes to think, and begins to snore.")
  expect output.contains("steams into port.\nThere was a nap or two")
}

test "a night that's lost still gives the tale, the account and the loose ends" with scenarios {
  ending = transcript("theft vera\n" + "stall\n".repeat(23)).cut_text("== ADRIFT").1
    else panic("the steam runs out")
  expect ending.contains("\n 1. In the dead of night a window stood open")
  expect ending.contains("== How they listened")
  expect ending.contains("\nKwame, who cared about Rook, had no guess settled.\n")
  expect ending.ends_with("=\n#1 Who stole Vera's sapphire?\n")
}

test "refused lines between the scenes leave the night as it would have been" with scenarios {
  refused = "dance\ntheft ahab\nvow vera\nremind 99\nvow vera vera\ntheft vera\nescape jude\n"
  plain = transcript(fourteen_scenes)
  noisy = transcript(fourteen_scenes.replace("\n", "\n" + refused))
  excuses = turn(transcript("theft vera\n" + refused), 2)
  expect excuses.lines().size == 7
  expect noisy.replace(excuses, "") == plain
}

const no_such_scene = "No such scene has been told.\n"

test "there's nothing to revise before the first scene" with scenarios {
  output = transcript("back\nback 0\nback 1\nreword 1: Rain.\nreword 1: \u{1b}\ntale\n")
  expect turn(output, 1) == no_such_scene.repeat(5) + "Nothing has been told yet.\n"
  expect output.contains("At 10:00 pm you climb the ladder")
}

test "a scene gets new words, or the stock ones that it would have had" with scenarios {
  output = transcript(
    "peril nell\nvow nell moss: She swore it to the wind.\nescape nell\n"
      + "reword 1: The rail gave way.\nreword 2\ntale\nstall\n"
  )
  first = " 1. The rail gave way.\n"
  second = " 2. Nell made a vow, and meant every word: no harm would take Moss while Nell\n"
    + "    had breath.\n"
  expect turn(output, 4) == "{first}Was 2: vow nell moss: She swore it to the wind.\n{second}"
  expect tale_in(output)
    == "{first}{second} 3. No help came. So Nell fought her way to safety alone, an inch at a time."
  expect output.contains("scene 5 of 24") and not output.contains("scene 6 of 24")
}

test "a reword first prints any words of mine that it drops or changes" with scenarios {
  output = transcript(
    "stall: Fog came in.\nreword 1\nreword 1: Hail.\nreword 1: Sleet.\nreword 1: Sleet.\n"
  )
  expect turn(output, 2) == """
    Was 1: stall: Fog came in.
     1. It rained in Gullhaven. It was, on the whole, a wet sort of rain.
     1. Hail.
    Was 1: stall: Hail.
     1. Sleet.
     1. Sleet.

    """
}

test "a reword that's refused leaves the scene's words" with scenarios {
  (line, reply) = each(
    ("reword 1: \u{1b}", unfit),
    ("reword 2: Sun.", no_such_scene),
    ("reword 1 Sun.", "Type: reword N: WORDS   (Give scene N new words.)\n"),
  )
  output = transcript("stall: Rain.\n{line}\n")
  expect turn(output, 2) == reply and tale_in(output) == " 1. Rain."
}

test "a scene that's taken back might never have been told" with scenarios {
  start = "theft vera\nclue rook: A glove.\n"
  output = transcript(start + "arrest moss vera\nback\narrest rook vera\nback 1\ntheft vera\n")
  expect turn(output, 4) == "Took back 3: arrest moss vera\n"
  expect gauges(output, 5) == gauges(output, 3) and gauges(output, 5).contains("\n  #1 Who stole")
  expect turn(output, 5) == turn(transcript(start + "arrest rook vera\n"), 3)
  expect turn(output, 5).contains("Raised #2 Will Rook escape hanging for Vera's sapphire?")
  expect turn(output, 6) == """
    Took back 1: theft vera
    Took back 2: clue rook: A glove.
    Took back 3: arrest rook vera

    """
  expect gauges(output, 7) == gauges(output, 1) and turn(output, 7) == turn(output, 1)
}

test "a reminder takes a question's number with its #" with scenarios {
  output = transcript("theft vera\nremind #2\nremind #1: Still missing.\nback\n")
  expect turn(output, 2).starts_with(
    "No question has that number. Type questions for the list.\n\n    Still missing.\n"
  )
  expect turn(output, 3) == "Took back 2: remind 1: Still missing.\n"
}

test "a mistyped back is told how to type it" with scenarios {
  expect turn(transcript("theft vera\n{each("back: 1", "back:1", "back:", "back #1")}\n"), 2)
    == "Type: back, or back N   (Take back the last scene, or all from scene N.)\n"
}

test "a long scene is taken back on one line" with scenarios {
  line = "stall: {"Rain. ".repeat(99)}Rain."
  expect turn(transcript("{line}\nback 2\nback\n"), 2) == "{no_such_scene}Took back 1: {line}\n"
}

test "help lists cut" with scenarios { expect transcript("help\n").count("\n  cut N  ") == 2 }

test "a cut takes out one scene, and the next moves up with my words" with scenarios {
  output = transcript("theft vera\nstall: Fog came in.\nclue rook: A glove.\ncut 2\ntale\n")
  expect output.split_text("What happens next?\n")[4] == """
    Cut 2: stall: Fog came in.

    == 10:40 pm, scene 3 of 24. Steam [########] ==================================
    Dolly (Jude) [####......] half following #1, and will wait 6 scenes
    Olaf (Vera)  [######....] hooked on #1, and will wait 6 scenes
    Kwame (Rook) [#####.....] hooked on #1, and will wait 8 scenes
    Finn (Nell)  [####......] half following #1, and will wait 4 scenes
      #1 Who stole Vera's sapphire?

    """
  expect tale_in(output).starts_with(" 1. ") and tale_in(output).ends_with("\n 2. A glove.")
}

test "a cut renumbers the questions, and its own can be asked again" with scenarios {
  output = transcript("theft vera\nperil nell\ncut 1\ntheft vera\n")
  expect turn(output, 3) == "Cut 1: theft vera\n"
  expect gauges(output, 4).contains("scene 2 of 24") and gauges(output, 4).count("\n  #") == 1
  expect gauges(output, 4).ends_with("\n  #1 Will Nell survive the gale?\n")
  expect turn(output, 4).contains("Raised #2 Who stole Vera's sapphire?")
}

test "a cut undoes the naps that its scene led to" with scenarios {
  output = transcript("stall\n".repeat(3) + "love jude nell\ncut 1\nquit\n")
  expect gauges(output, 5).count("asleep") == 4 and gauges(output, 5).contains("Steam [#####...]")
  expect gauges(output, 6).contains("scene 4 of 24. Steam [########]")
  expect gauges(output, 6).contains("Dolly (Jude) [###.......] hooked on #1")
  expect not gauges(output, 6).contains("asleep")
  expect output.contains("\nScene  1  2  3\n") and not output.contains("Nodded off")
}

test "a scene that moves up gets the stock words of its new place" with scenarios {
  expect tale_in(transcript("stall\ntheft vera\ncut 1\ntale\n"))
    == " 1. In the dead of night a window stood open, and by morning Vera's sapphire\n    was gone."
}

test "a long scene is cut on one line, and the only scene can go" with scenarios {
  line = "stall: {"Rain. ".repeat(99)}Rain."
  output = transcript("{line}\ncut 1\n")
  expect turn(output, 2) == "Cut 1: {line}\n" and gauges(output, 3) == gauges(output, 1)
}

test "a cut needs the number of a scene that was told" with scenarios {
  output = transcript("theft vera\ncut 0\ncut 2\ncut\ncut one\ncut 1 2\n")
  replies = no_such_scene.repeat(2) + "Type: cut N   (Take out just scene N.)\n".repeat(3)
  expect turn(output, 2) == replies
  expect output.replace(replies, "") == transcript("theft vera\n")
}

test "a game that's killed has kept all that it showed, and can be carried on" with scenarios {
  scenarios.run(main, autostart: false, () => {
    game = start_command("--seed 1 --keep tale.txt")
    game.type_text("THEFT  vera :  Gone!\ndeath vera\nremind 1:\nclue rook\nback\n")
    expect becomes_true(1s, () => game.stdout().contains("Took back"))
    game.signal(:kill)
    kept = "night 1\ntheft vera: Gone!\nremind 1\n"
    expect read_file("tale.txt") == kept

    again = run_command(each("--keep tale.txt", "--seed 1 --keep tale.txt"))
    opening = game.stdout().cut_text("\n== 10:00 pm").0
    expect again.exit_code == 0 and again.stdout.starts_with("{opening}\n== Your tale")
    expect tale_in(again.stdout).starts_with(" 1. Gone!\n 2. A reward was cried")
    expect gauges(again.stdout, 1) == gauges(game.stdout(), 3)
    expect not again.stdout.contains("\n- ") and not again.stdout.contains("Raised")
    expect read_file("tale.txt") == kept

    expect run_command("--seed 2 --keep tale.txt", input: "stall\n")
      == CommandResult { exit_code: 2, stderr: "stokers: tale.txt is night 1, and not night 2.\n" }
    expect read_file("tale.txt") == kept
  })
}

test "a missing or empty file starts a new night, and is written at once" with scenarios {
  scenarios.run(main, autostart: false, () => {
    if each(false, true) { write_file("tale.txt", "") }
    game = start_command("--keep tale.txt")
    expect becomes_true(1s, () => game.stdout().contains("What happens next?"))
    kept = read_file("tale.txt") else panic("it was written")
    seed = kept.trim_prefix("night ").trim_suffix("\n")
    expect run_command("--seed {seed}").stdout.starts_with(game.stdout())
  })
}

test "a manuscript that I edited isn't rewritten until I change the night" with scenarios {
  scenarios.run(main, autostart: false, () => {
    edited = "night 1\r\n\r\nTheft  VERA :Gone!\r\n"
    write_file("tale.txt", edited)
    expect run_command("--keep tale.txt", input: "tale\nback 2\ndeath vera\n").exit_code == 0
    expect read_file("tale.txt") == edited
    expect run_command("--keep tale.txt", input: "reword 1: Lost!\n").exit_code == 0
    expect read_file("tale.txt") == "night 1\ntheft vera: Lost!\n"
  })
}

test "a bad line is reported, and its file is left as it was" with scenarios {
  (contents, complaint) = each(
    ("night 1\n\ntheft vera\nwed vera vera\n", "line 4: That takes two different people."),
    ("night 1\n" + "stall\n".repeat(7), "line 8: The night is over."),
    ("Dear Mother,\nI am well.\n", "line 1: A manuscript begins with: night N"),
  )
  file = each("bad.txt", "my café.txt")
  scenarios.run(main, autostart: false, () => {
    write_file(file, contents)
    expect run_command("--keep '{file}'", input: "stall\n")
      == CommandResult { exit_code: 1, stderr: "stokers: {file} {complaint}\n" }
    expect read_file(file) == contents
  })
}

test "in a manuscript, a mistyped revision isn't told how to type it" with scenarios {
  scenarios.run(main, autostart: false, () => {
    write_file("bad.txt", "night 1\ntheft vera\n{each("cut", "reword 1 Rain.", "back: 1")}\n")
    expect run_command("--keep bad.txt") == CommandResult {
      exit_code: 1,
      stderr: "stokers: bad.txt line 3: Only events belong in a manuscript.\n",
    }
  })
}

test "a file that can't be read or made stops the game before it starts" with scenarios {
  scenarios.run(main, autostart: false, () => {
    write_file("locked.txt", "night 1\n")
    main_host().edit_disk(disk => { disk.denied = ["locked.txt"] })
    file = each("locked.txt", "nowhere/tale.txt")
    result = run_command("--keep {file}")
    expect result.exit_code == 1 and result.stdout == ""
    expect result.stderr.starts_with("stokers: ") and result.stderr.contains(file)
  })
}

test "a change that can't be saved isn't shown" with scenarios {
  scenarios.run(main, autostart: false, () => {
    write_file("tale.txt", "night 1\nstall\n")
    main_host().edit_disk(disk => { disk.free_bytes = 0 })
    result =
      run_command("--keep tale.txt", input: each("theft vera", "reword 1: Rain.", "back", "cut 1"))
    expect result.exit_code == 1 and result.stderr.starts_with("stokers: ")
    expect turn(result.stdout, 1) == "" and result.stdout.ends_with("What happens next?\n")
    expect read_file("tale.txt") == "night 1\nstall\n"
  })
}

test "without the option, nothing is written" with scenarios {
  scenarios.run(main, autostart: false, () => {
    expect run_command("", input: "stall: Rain.\nreword 1\nback\n").exit_code == 0
    expect main_host().edit_disk(disk => disk.files.is_empty())
  })
}

const night_is_over = "The night is over. You can go back, reword or quit.\n"

// Returns the account of the night, which is left in dull.txt.
fn play_dull_night() -> Text {
  output = output_of("--seed 1 --keep dull.txt", "stall\n".repeat(5) + "theft vera\nback\n")
  expect not output.contains("Took back") and not output.contains(night_is_over)
  "\n== ADRIFT{output.cut_text("\n== ADRIFT").1 else panic("the steam runs out")}"
}

test "a night that's over refuses every event, and gives the same account" with scenarios {
  scenarios.run(main, autostart: false, () => {
    ending = play_dull_night()
    output = output_of("--keep dull.txt", "stall\ndeath vera: \u{1b}\n" + each("quit\n", ""))
    expect output.ends_with("=\n{tale_in(ending)}\n\n{night_is_over.repeat(3)}{ending}")
    expect tale_in(output).contains("\n 6. ") and not output.contains("What happens next?")
  })
}

test "a night that's over can be read and reworded" with scenarios {
  scenarios.run(main, autostart: false, () => {
    _ = play_dull_night()
    output = output_of("--keep dull.txt", "reword 6: Gone!\nquestions\nstall\n")
    expect output.contains("{night_is_over} 6. Gone!\n#1 Who stole Vera's sapphire?\n  Dolly ")
    expect output.count(night_is_over) == 2
    expect read_file("dull.txt") == "night 1\n{"stall\n".repeat(5)}theft vera: Gone!\n"
  })
}

test "going back reopens a night that was over" with scenarios {
  scenarios.run(main, autostart: false, () => {
    _ = play_dull_night()
    output = output_of("--keep dull.txt", "back 3\nquit\n")
    expect output.count("Took back") == 4
    expect gauges(output, 1).starts_with("10:40 pm, scene 3 of 24. Steam [########]")
    expect gauges(output, 1).count("[##........] has nothing to wait for\n") == 4
    expect turn(output, 1) == "" and output.contains("== BROKEN OFF")
    expect output.contains("At 10:40 pm") and not output.contains("Nodded off")
    expect output.ends_with("=\nNone.\n")
    expect read_file("dull.txt") == "night 1\nstall\nstall\n"
  })
}

test "a reopened night that ends again prints its account and exits" with scenarios {
  scenarios.run(main, autostart: false, () => {
    ending = play_dull_night()
    output = output_of("--keep dull.txt", "back\ntheft vera\nback\n")
    expect output.count("Took back") == 1 and output.ends_with("sapphire?\n{ending}")
  })
}

test "a night that's over can be cut, and the cut is kept before it's shown" with scenarios {
  scenarios.run(main, autostart: false, () => {
    write_file("dull.txt", "night 1\n{"stall\n".repeat(5)}theft vera\n")
    game = start_command("--keep dull.txt")
    game.type_text("cut 1\n")
    expect becomes_true(1s, () => game.stdout().contains("What happens next?"))
    game.signal(:kill)
    shown = gauges(game.stdout(), 1)
    expect shown.contains("scene 6 of 24. Steam [##......]") and shown.count("asleep") == 4
    kept = "night 1\n{"stall\n".repeat(4)}theft vera\n"
    expect read_file("dull.txt") == kept

    write_file("dull.txt", "{kept}cut 1\n")
    expect run_command("--keep dull.txt") == CommandResult {
      exit_code: 1,
      stderr: "stokers: dull.txt line 7: Only events belong in a manuscript.\n",
    }
  })
}

const ended_by_a_cut = "theft vera\n" + "stall\n".repeat(6) + "cut 1\n"

test "a cut that leaves the night over doesn't exit" with scenarios {
  output = transcript(ended_by_a_cut + "stall\nquit\n")
  expect turn(output, 8) == "Cut 1: theft vera\n\n{night_is_over.repeat(2)}"
  expect output.contains("== ADRIFT") and output.contains("At 12:00 am the needle touches zero")
  expect output.contains("\nScene  1  2  3  4  5  6\n") and output.ends_with("=\nNone.\n")
}

test "a night that a cut leaves over goes on as if it had just been opened" with scenarios {
  input =
    each("", "reword 1: Rain.\nquestions\nstall\n", "back\nstall\ntale\n", "cut 6\nstall\ntale\n")
  scenarios.run(main, autostart: false, () => {
    write_file("opened.txt", "night 1\n{"stall\n".repeat(6)}")
    opened = output_of("--keep opened.txt", input)
    cut = output_of("--seed 1 --keep cut.txt", ended_by_a_cut + input)
    expect cut.cut_text(night_is_over).1 == opened.cut_text(night_is_over).1
    expect read_file("cut.txt") == read_file("opened.txt")
  })
}

test "a reminder stays with its question through a cut" with scenarios {
  scenarios.run(main, autostart: false, () => {
    write_file(
      "tale.txt",
      "night 1\ntheft vera\nperil nell\ntheft jude\nremind 2: Wind.\nremind 3\n",
    )
    expect output_of("--keep tale.txt", "cut 1\n").contains("\nCut 1: theft vera\n")
    expect read_file("tale.txt") == "night 1\nperil nell\ntheft jude\nremind 1: Wind.\nremind 2\n"
    expect output_of("--keep tale.txt", "cut 4\n").contains("\nCut 4: remind 2\n")
  })
}

test "a cut that would strand a later scene says so, and changes nothing" with scenarios {
  not_open = "would be refused: That question isn't open: Who stole Vera's sapphire?"
  (scenes, reason) = each(
    ("theft vera\nstall\narrest rook vera\n", "scene 3 {not_open}"),
    ("theft vera\nperil nell\nremind 1\n", "scene 3 {not_open}"),
    ("theft vera\n" + "stall\n".repeat(7), "the steam would run out before scene 8."),
  )
  scenarios.run(main, autostart: false, () => {
    // A save would drop the blank line.
    edited = "night 1\n\n{scenes}"
    write_file("tale.txt", edited)
    output = output_of("--keep tale.txt", "cut 1\nquestions\n")
    (before, some(after)) =
      output.cut_text("Without that scene, {reason}\n") else panic("it's refused")
    expect before + after == output_of("--keep tale.txt", "questions\n")
    expect read_file("tale.txt") == edited
  })
}

test "a cut doesn't save over what an editor has written" with scenarios {
  scenarios.run(main, autostart: false, () => {
    write_file("tale.txt", "night 1\nstall\n")
    game = start_command("--keep tale.txt")
    expect becomes_true(1s, () => game.stdout().contains("What happens next?"))
    theirs = "night 1\nstall: Theirs.\n"
    write_file("tale.txt", theirs)
    game.type_text("cut 1\n")
    expect game.wait_for_exit(1s) == 1 and not game.stdout().contains("Cut 1")
    expect game.stderr().starts_with("stokers: ") and read_file("tale.txt") == theirs
  })
}

test "a game doesn't erase what an editor or another game has written" with scenarios {
  scenarios.run(main, autostart: false, () => {
    game = start_command("--seed 1 --keep tale.txt")
    expect becomes_true(1s, () => game.stdout().contains("What happens next?"))
    theirs = "night 1\nstall: Theirs.\n"
    if each(false, true) {
      write_file("tale.txt", theirs)
    } else {
      _ = output_of("--keep tale.txt", "stall: Theirs.\n")
    }

    game.type_text("stall: Mine.\n")
    expect game.wait_for_exit(1s) == 1 and not game.stdout().contains("Mine.")
    expect game.stderr().starts_with("stokers: ") and read_file("tale.txt") == theirs
  })
}

test "of two games at once, the file has just the scenes that were shown" with scenarios {
  scenarios.run(main, autostart: false, () => {
    if each(false, true) { write_file("tale.txt", "night 1\n") }
    scenes = ["Rain.", "Snow."]
    results = simulate(only: [], () => tasks.map_index(2, at => {
      run_command("--seed 1 --keep tale.txt", input: "stall: {scenes[at]}\n")
    }))

    kept = read_file("tale.txt") else panic("it was written")
    expect results.any(result => result.exit_code == 0)
    for at, result in results {
      is_kept = kept.contains(scenes[at])
      expect result.stdout.contains(scenes[at]) == is_kept
      expect result.exit_code == if is_kept { 0 } else { 1 }
    }
  })
}
