// These tests run the real main on a simulated machine.
import server/scenarios { run_command }

fn transcript(input: Str) -> Text {
  var output = ""
  scenarios.run(main, autostart: false, () => {
    result = run_command("--seed 1", input: input)
    expect result.exit_code == 0 and result.stderr == ""
    output = result.stdout
  })

  output
}

test "a question is raised and answered" with scenarios {
  output = transcript("theft vera\narrest rook vera\n")
  expect output.contains("Raised #1 Who stole Vera's sapphire?\n  To answer: arrest WHO vera\n")
  expect output.contains("Answered #1 Who stole Vera's sapphire? It was Rook.\n")
  expect output.contains("Raised #2 Will Rook escape hanging for Vera's sapphire?\n")
}

test "a bad line is explained, and the game goes on" with scenarios {
  output = transcript("dance\nescape nell\nperil nell\n")
  expect output.contains(
    "That's not an event. Type help for the list.\nNell isn't in any danger.\n"
  )
  expect output.contains("Raised #1 Will Nell survive the gale?")
}

test "nothing is read after quit" with scenarios {
  expect not transcript("quit\ntheft vera\n").contains("Raised")
}

test "questions shows each stoker's patience and guess" with scenarios {
  expect transcript("theft vera\nclue rook\nquestions\n")
    .contains("  Kwame will wait 8 scenes, and guesses: It was Rook.\n")
}

test "only an event that's told takes time" with scenarios {
  output = transcript("help\ncast\nquestions\n\ndance\ndeath nell\nstall\n")
  expect output.contains("scene 2 of 24") and not output.contains("scene 3 of 24")
}

test "nothing is read once the steam is gone" with scenarios {
  expect not transcript("stall\n".repeat(10) + "theft vera\n").contains("Raised")
}

test "a seed that isn't a number is refused" with scenarios {
  scenarios.run(main, autostart: false, () => { expect run_command("--seed x").exit_code == 2 })
}

test "quitting, or the end of the input, still gives the tale and its loose ends" with scenarios {
  output = transcript("theft vera\nperil nell\nescape nell\n" + each("quit\n", ""))
  expect output.contains("At 11:00 pm you climb the ladder")
  expect output.contains(" 1. In the dead of night a window stood open")
  expect output.ends_with("=\n#1 Who stole Vera's sapphire?\n")
}

const traitors_vow = "betray nell jude\nvow nell jude\n"

test "a traitor can break a vow, as the game suggests" with scenarios {
  output = transcript(traitors_vow + "betray nell jude\n")
  expect output.contains("  To answer: rescue nell jude | betray nell jude\n")
  expect output.contains("Answered #2 Will Nell keep her vow to save Jude? No.\n")
}
