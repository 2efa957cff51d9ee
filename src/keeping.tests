// Whole games, for the file of `--keep`: opening it, saving to it, and sharing it with others.
import tasks
import server/scenarios {
  CommandResult, becomes_true, main_host, read_file, run_command, start_command, write_file,
}
import ./main
import ./transcripts { gauges, output_of, tale_in, turn }

test "without the option, nothing is written" with scenarios {
  scenarios.run(main.main, autostart: false, () => {
    expect run_command("", input: "stall: Rain.\nreword 1\nback\n").exit_code == 0
    expect main_host().edit_disk(disk => disk.files.is_empty())
  })
}

test "a missing or empty file starts a new night, and is written at once" with scenarios {
  scenarios.run(main.main, autostart: false, () => {
    if each(false, true) { write_file("tale.txt", "") }
    game = start_command("--keep tale.txt")
    expect becomes_true(1s, () => game.stdout().contains("What happens next?"))
    kept = read_file("tale.txt") else panic("it was written")
    seed = kept.trim_prefix("night ").trim_suffix("\n")
    expect run_command("--seed {seed}").stdout.starts_with(game.stdout())
  })
}

test "a file that can't be read or made stops the game before it starts" with scenarios {
  scenarios.run(main.main, autostart: false, () => {
    write_file("locked.txt", "night 1\n")
    main_host().edit_disk(disk => { disk.denied = ["locked.txt"] })
    file = each("locked.txt", "nowhere/tale.txt")
    result = run_command("--keep {file}")
    expect result.exit_code == 1 and result.stdout == ""
    expect result.stderr.starts_with("stokers: ") and result.stderr.contains(file)
  })
}

test "a bad line is reported, and its file is left as it was" with scenarios {
  (contents, complaint) = each(
    ("night 1\n\ntheft vera\nwed vera vera\n", "line 4: That takes two different people."),
    ("night 1\n" + "stall\n".repeat(7), "line 8: The night is over."),
    ("night 1\ntheft vera\nquit now\n", "line 3: That's not an event. Type help for the list."),
    ("Dear Mother,\nI am well.\n", "line 1: A manuscript begins with: night N"),
  )
  file = each("bad.txt", "my café.txt")
  scenarios.run(main.main, autostart: false, () => {
    write_file(file, contents)
    expect run_command("--keep '{file}'", input: "stall\n")
      == CommandResult { exit_code: 1, stderr: "stokers: {file} {complaint}\n" }
    expect read_file(file) == contents
  })
}

test "in a manuscript, a mistyped revision isn't told how to type it" with scenarios {
  scenarios.run(main.main, autostart: false, () => {
    write_file("bad.txt", "night 1\ntheft vera\n{each("cut", "reword 1 Rain.", "back: 1")}\n")
    expect run_command("--keep bad.txt") == CommandResult {
      exit_code: 1,
      stderr: "stokers: bad.txt line 3: Only events belong in a manuscript.\n",
    }
  })
}

test "a manuscript that I edited isn't rewritten until I change the night" with scenarios {
  scenarios.run(main.main, autostart: false, () => {
    edited = "night 1\r\n\r\nTheft  VERA :Gone!\r\n"
    write_file("tale.txt", edited)
    expect run_command("--keep tale.txt", input: "tale\nback 2\ndeath vera\n").exit_code == 0
    expect read_file("tale.txt") == edited
    expect run_command("--keep tale.txt", input: "reword 1: Lost!\n").exit_code == 0
    expect read_file("tale.txt") == "night 1\ntheft vera: Lost!\n"
  })
}

test "a game that's killed has kept all that it showed, and can be carried on" with scenarios {
  scenarios.run(main.main, autostart: false, () => {
    game = start_command("--seed 1 --keep tale.txt")
    game.type_text("THEFT  vera :  Gone!\ndeath vera\nremind 1:\nclue rook\nback\n")
    expect becomes_true(1s, () => game.stdout().contains("Took back"))
    game.signal(:kill)
    kept = "night 1\ntheft vera: Gone!\nremind 1\n"
    expect read_file("tale.txt") == kept

    again = run_command(each("--keep tale.txt", "--seed 1 --keep tale.txt"))
    opening = game.stdout().cut_text("\n== 10:00 pm").0
    expect again.exit_code == 0 and again.stdout.starts_with("{opening}\n== Your tale")
    expect tale_in(again.stdout).starts_with(" 1. Gone!\n 2. A reward was cried")
    expect gauges(again.stdout, 1) == gauges(game.stdout(), 3)
    expect not again.stdout.contains("\n- ") and not again.stdout.contains("Raised")
    expect read_file("tale.txt") == kept

    expect run_command("--seed 2 --keep tale.txt", input: "stall\n")
      == CommandResult { exit_code: 2, stderr: "stokers: tale.txt is night 1, and not night 2.\n" }
    expect read_file("tale.txt") == kept
  })
}

test "a change that can't be saved isn't shown" with scenarios {
  scenarios.run(main.main, autostart: false, () => {
    write_file("tale.txt", "night 1\nstall\n")
    main_host().edit_disk(disk => { disk.free_bytes = 0 })
    result =
      run_command("--keep tale.txt", input: each("theft vera", "reword 1: Rain.", "back", "cut 1"))
    expect result.exit_code == 1 and result.stderr.starts_with("stokers: ")
    expect turn(result.stdout, 1) == "" and result.stdout.ends_with("What happens next?\n")
    expect read_file("tale.txt") == "night 1\nstall\n"
  })
}

test "a game doesn't erase what an editor or another game has written" with scenarios {
  scenarios.run(main.main, autostart: false, () => {
    game = start_command("--seed 1 --keep tale.txt")
    expect becomes_true(1s, () => game.stdout().contains("What happens next?"))
    theirs = "night 1\nstall: Theirs.\n"
    if each(false, true) {
      write_file("tale.txt", theirs)
    } else {
      _ = output_of("--keep tale.txt", "stall: Theirs.\n")
    }

    game.type_text("stall: Mine.\n")
    expect game.wait_for_exit(1s) == 1 and not game.stdout().contains("Mine.")
    expect game.stderr().starts_with("stokers: ") and read_file("tale.txt") == theirs
  })
}

test "a cut doesn't save over what an editor has written" with scenarios {
  scenarios.run(main.main, autostart: false, () => {
    write_file("tale.txt", "night 1\nstall\n")
    game = start_command("--keep tale.txt")
    expect becomes_true(1s, () => game.stdout().contains("What happens next?"))
    theirs = "night 1\nstall: Theirs.\n"
    write_file("tale.txt", theirs)
    game.type_text("cut 1\n")
    expect game.wait_for_exit(1s) == 1 and not game.stdout().contains("Cut 1")
    expect game.stderr().starts_with("stokers: ") and read_file("tale.txt") == theirs
  })
}

test "of two games at once, the file has just the scenes that were shown" with scenarios {
  scenarios.run(main.main, autostart: false, () => {
    if each(false, true) { write_file("tale.txt", "night 1\n") }
    scenes = ["Rain.", "Snow."]
    results = simulate(only: [], () => tasks.map_index(2, at => {
      run_command("--seed 1 --keep tale.txt", input: "stall: {scenes[at]}\n")
    }))

    kept = read_file("tale.txt") else panic("it was written")
    expect results.any(result => result.exit_code == 0)
    for at, result in results {
      is_kept = kept.contains(scenes[at])
      expect result.stdout.contains(scenes[at]) == is_kept
      expect result.exit_code == if is_kept { 0 } else { 1 }
    }
  })
}
