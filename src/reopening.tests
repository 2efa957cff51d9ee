// Whole games that open the manuscript of a night that's over.
import server/scenarios {
  CommandResult, becomes_true, read_file, run_command, start_command, write_file,
}
import ./main
import ./transcripts { gauges, night_is_over, output_of, tale_in, turn }

// Returns the account of the night, which is left in dull.txt.
fn play_dull_night() -> Text {
  output = output_of("--seed 1 --keep dull.txt", "stall\n".repeat(5) + "theft vera\nback\n")
  expect not output.contains("Took back") and not output.contains(night_is_over)
  "\n== ADRIFT{output.cut_text("\n== ADRIFT").1 else panic("the steam runs out")}"
}

test "a night that's over refuses every event, and gives the same account" with scenarios {
  scenarios.run(main.main, autostart: false, () => {
    ending = play_dull_night()
    output = output_of("--keep dull.txt", "stall\ndeath vera: \u{1b}\n" + each("quit\n", ""))
    expect output.ends_with("=\n{tale_in(ending)}\n\n{night_is_over.repeat(3)}{ending}")
    expect tale_in(output).contains("\n 6. ") and not output.contains("What happens next?")
  })
}

test "a night that's over can be read and reworded" with scenarios {
  scenarios.run(main.main, autostart: false, () => {
    _ = play_dull_night()
    output = output_of("--keep dull.txt", "reword 6: Gone!\nquestions\nstall\n")
    expect output.contains("{night_is_over} 6. Gone!\n#1 Who stole Vera's sapphire?\n  Dolly ")
    expect output.count(night_is_over) == 2
    expect read_file("dull.txt") == "night 1\n{"stall\n".repeat(5)}theft vera: Gone!\n"
  })
}

test "going back reopens a night that was over" with scenarios {
  scenarios.run(main.main, autostart: false, () => {
    _ = play_dull_night()
    output = output_of("--keep dull.txt", "back 3\nquit\n")
    expect output.count("Took back") == 4
    expect gauges(output, 1).starts_with("10:40 pm, scene 3 of 24. Steam [########]")
    expect gauges(output, 1).count("[##........] has nothing to wait for\n") == 4
    expect turn(output, 1) == "" and output.contains("== BROKEN OFF")
    expect output.contains("At 10:40 pm") and not output.contains("Nodded off")
    expect output.ends_with("=\nNone.\n")
    expect read_file("dull.txt") == "night 1\nstall\nstall\n"
  })
}

test "a reopened night that ends again prints its account and exits" with scenarios {
  scenarios.run(main.main, autostart: false, () => {
    ending = play_dull_night()
    output = output_of("--keep dull.txt", "back\ntheft vera\nback\n")
    expect output.count("Took back") == 1 and output.ends_with("sapphire?\n{ending}")
  })
}

test "a night that's over can be cut, and the cut is kept before it's shown" with scenarios {
  scenarios.run(main.main, autostart: false, () => {
    write_file("dull.txt", "night 1\n{"stall\n".repeat(5)}theft vera\n")
    game = start_command("--keep dull.txt")
    game.type_text("cut 1\n")
    expect becomes_true(1s, () => game.stdout().contains("What happens next?"))
    game.signal(:kill)
    shown = gauges(game.stdout(), 1)
    expect shown.contains("scene 6 of 24. Steam [##......]") and shown.count("asleep") == 4
    kept = "night 1\n{"stall\n".repeat(4)}theft vera\n"
    expect read_file("dull.txt") == kept

    write_file("dull.txt", "{kept}cut 1\n")
    expect run_command("--keep dull.txt") == CommandResult {
      exit_code: 1,
      stderr: "stokers: dull.txt line 7: Only events belong in a manuscript.\n",
    }
  })
}
