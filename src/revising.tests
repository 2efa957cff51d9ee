// Whole games, for `reword`, `back` and `cut`, in that order.
import server/scenarios { read_file, write_file }
import ./main
import ./transcripts { gauges, night_is_over, output_of, tale_in, transcript, turn, unfit }

const no_such_scene = "No such scene has been told.\n"

test "there's nothing to revise before the first scene" with scenarios {
  output = transcript("back\nback 0\nback 1\nreword 1: Rain.\nreword 1: \u{1b}\ntale\n")
  expect turn(output, 1) == no_such_scene.repeat(5) + "Nothing has been told yet.\n"
  expect output.contains("At 10:00 pm you climb the ladder")
}

test "a scene gets new words, or the stock ones that it would have had" with scenarios {
  output = transcript(
    "peril nell\nvow nell moss: She swore it to the wind.\nescape nell\n"
      + "reword 1: The rail gave way.\nreword 2\ntale\nstall\n"
  )
  first = " 1. The rail gave way.\n"
  second = " 2. Nell made a vow, and meant every word: no harm would take Moss while Nell\n"
    + "    had breath.\n"
  expect turn(output, 4) == "{first}Was 2: vow nell moss: She swore it to the wind.\n{second}"
  expect tale_in(output)
    == "{first}{second} 3. No help came. So Nell fought her way to safety alone, an inch at a time."
  expect output.contains("scene 5 of 24") and not output.contains("scene 6 of 24")
}

test "a reword first prints any words of mine that it drops or changes" with scenarios {
  output = transcript(
    "stall: Fog came in.\nreword 1\nreword 1: Hail.\nreword 1: Sleet.\nreword 1: Sleet.\n"
  )
  expect turn(output, 2) == """
    Was 1: stall: Fog came in.
     1. It rained in Gullhaven. It was, on the whole, a wet sort of rain.
     1. Hail.
    Was 1: stall: Hail.
     1. Sleet.
     1. Sleet.

    """
}

test "a reword that's refused leaves the scene's words" with scenarios {
  (line, reply) = each(
    ("reword 1: \u{1b}", unfit),
    ("reword 2: Sun.", no_such_scene),
    ("reword 1 Sun.", "Type: reword N: WORDS   (Give scene N new words.)\n"),
  )
  output = transcript("stall: Rain.\n{line}\n")
  expect turn(output, 2) == reply and tale_in(output) == " 1. Rain."
}

test "a scene that's taken back might never have been told" with scenarios {
  start = "theft vera\nclue rook: A glove.\n"
  output = transcript(start + "arrest moss vera\nback\narrest rook vera\nback 1\ntheft vera\n")
  expect turn(output, 4) == "Took back 3: arrest moss vera\n"
  expect gauges(output, 5) == gauges(output, 3) and gauges(output, 5).contains("\n  #1 Who stole")
  expect turn(output, 5) == turn(transcript(start + "arrest rook vera\n"), 3)
  expect turn(output, 5).contains("Raised #2 Will Rook escape hanging for Vera's sapphire?")
  expect turn(output, 6) == """
    Took back 1: theft vera
    Took back 2: clue rook: A glove.
    Took back 3: arrest rook vera

    """
  expect gauges(output, 7) == gauges(output, 1) and turn(output, 7) == turn(output, 1)
}

test "a long scene is taken back on one line" with scenarios {
  line = "stall: {"Rain. ".repeat(99)}Rain."
  expect turn(transcript("{line}\nback 2\nback\n"), 2) == "{no_such_scene}Took back 1: {line}\n"
}

test "a mistyped back is told how to type it" with scenarios {
  expect turn(transcript("theft vera\n{each("back: 1", "back:1", "back:", "back #1")}\n"), 2)
    == "Type: back, or back N   (Take back the last scene, or all from scene N.)\n"
}

test "help lists cut" with scenarios { expect transcript("help\n").count("\n  cut N  ") == 2 }

test "a cut takes out one scene, and the next moves up with my words" with scenarios {
  output = transcript("theft vera\nstall: Fog came in.\nclue rook: A glove.\ncut 2\ntale\n")
  expect output.split_text("What happens next?\n")[4] == """
    Cut 2: stall: Fog came in.

    == 10:40 pm, scene 3 of 24. Steam [########] ==================================
    Dolly (Jude) [####......] half following #1, and will wait 6 scenes
    Olaf (Vera)  [######....] hooked on #1, and will wait 6 scenes
    Kwame (Rook) [#####.....] hooked on #1, and will wait 8 scenes
    Finn (Nell)  [####......] half following #1, and will wait 4 scenes
      #1 Who stole Vera's sapphire?

    """
  expect tale_in(output).starts_with(" 1. ") and tale_in(output).ends_with("\n 2. A glove.")
}

test "a long scene is cut on one line, and the only scene can go" with scenarios {
  line = "stall: {"Rain. ".repeat(99)}Rain."
  output = transcript("{line}\ncut 1\n")
  expect turn(output, 2) == "Cut 1: {line}\n" and gauges(output, 3) == gauges(output, 1)
}

test "a cut needs the number of a scene that was told" with scenarios {
  output = transcript("theft vera\ncut 0\ncut 2\ncut\ncut one\ncut 1 2\n")
  replies = no_such_scene.repeat(2) + "Type: cut N   (Take out just scene N.)\n".repeat(3)
  expect turn(output, 2) == replies
  expect output.replace(replies, "") == transcript("theft vera\n")
}

test "a cut renumbers the questions, and its own can be asked again" with scenarios {
  output = transcript("theft vera\nperil nell\ncut 1\ntheft vera\n")
  expect turn(output, 3) == "Cut 1: theft vera\n"
  expect gauges(output, 4).contains("scene 2 of 24") and gauges(output, 4).count("\n  #") == 1
  expect gauges(output, 4).ends_with("\n  #1 Will Nell survive the gale?\n")
  expect turn(output, 4).contains("Raised #2 Who stole Vera's sapphire?")
}

test "a reminder stays with its question through a cut" with scenarios {
  scenarios.run(main.main, autostart: false, () => {
    write_file(
      "tale.txt",
      "night 1\ntheft vera\nperil nell\ntheft jude\nremind 2: Wind.\nremind 3\n",
    )
    expect output_of("--keep tale.txt", "cut 1\n").contains("\nCut 1: theft vera\n")
    expect read_file("tale.txt") == "night 1\nperil nell\ntheft jude\nremind 1: Wind.\nremind 2\n"
    expect output_of("--keep tale.txt", "cut 4\n").contains("\nCut 4: remind 2\n")
  })
}

test "a cut undoes the naps that its scene led to" with scenarios {
  output = transcript("stall\n".repeat(3) + "love jude nell\ncut 1\nquit\n")
  expect gauges(output, 5).count("asleep") == 4 and gauges(output, 5).contains("Steam [#####...]")
  expect gauges(output, 6).contains("scene 4 of 24. Steam [########]")
  expect gauges(output, 6).contains("Dolly (Jude) [###.......] hooked on #1")
  expect not gauges(output, 6).contains("asleep")
  expect output.contains("\nScene  1  2  3\n") and not output.contains("Nodded off")
}

test "a scene that moves up gets the stock words of its new place" with scenarios {
  expect tale_in(transcript("stall\ntheft vera\ncut 1\ntale\n"))
    == " 1. In the dead of night a window stood open, and by morning Vera's sapphire\n    was gone."
}

test "a cut that would strand a later scene says so, and changes nothing" with scenarios {
  not_open = "would be refused: That question isn't open: Who stole Vera's sapphire?"
  (scenes, reason) = each(
    ("theft vera\nstall\narrest rook vera\n", "scene 3 {not_open}"),
    ("theft vera\nperil nell\nremind 1\n", "scene 3 {not_open}"),
    ("theft vera\n" + "stall\n".repeat(7), "the steam would run out before scene 8."),
  )
  scenarios.run(main.main, autostart: false, () => {
    // A save would drop the blank line.
    edited = "night 1\n\n{scenes}"
    write_file("tale.txt", edited)
    output = output_of("--keep tale.txt", "cut 1\nquestions\n")
    (before, some(after)) =
      output.cut_text("Without that scene, {reason}\n") else panic("it's refused")
    expect before + after == output_of("--keep tale.txt", "questions\n")
    expect read_file("tale.txt") == edited
  })
}

const ended_by_a_cut = "theft vera\n" + "stall\n".repeat(6) + "cut 1\n"

test "a cut that leaves the night over doesn't exit" with scenarios {
  output = transcript(ended_by_a_cut + "stall\nquit\n")
  expect turn(output, 8) == "Cut 1: theft vera\n\n{night_is_over.repeat(2)}"
  expect output.contains("== ADRIFT") and output.contains("At 12:00 am the needle touches zero")
  expect output.contains("\nScene  1  2  3  4  5  6\n") and output.ends_with("=\nNone.\n")
}

test "a night that a cut leaves over goes on as if it had just been opened" with scenarios {
  input =
    each("", "reword 1: Rain.\nquestions\nstall\n", "back\nstall\ntale\n", "cut 6\nstall\ntale\n")
  scenarios.run(main.main, autostart: false, () => {
    write_file("opened.txt", "night 1\n{"stall\n".repeat(6)}")
    opened = output_of("--keep opened.txt", input)
    cut = output_of("--seed 1 --keep cut.txt", ended_by_a_cut + input)
    expect cut.cut_text(night_is_over).1 == opened.cut_text(night_is_over).1
    expect read_file("cut.txt") == read_file("opened.txt")
  })
}
