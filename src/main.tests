// These tests run the real main on a simulated machine.
import server/scenarios { run_command }

fn transcript(input: Str) -> Text {
  var output = ""
  scenarios.run(main, autostart: false, () => {
    result = run_command("", input: input)
    expect result.exit_code == 0 and result.stderr == ""
    output = result.stdout
  })

  output
}

test "a question is raised and answered" with scenarios {
  output = transcript("theft vera\narrest rook vera\n")
  expect output.contains("Raised #1 Who stole Vera's sapphire?\n  To answer: arrest WHO vera\n")
  expect output.contains("Answered #1 Who stole Vera's sapphire? It was Rook.\n")
  expect output.contains("Raised #2 Will Rook escape hanging for Vera's sapphire?\n")
}

test "a bad line is explained, and the game goes on" with scenarios {
  output = transcript("dance\nescape nell\nperil nell\n")
  expect output.contains(
    "That's not an event. Type help for the list.\nNell isn't in any danger.\n"
  )
  expect output.contains("Raised #1 Will Nell survive the gale?")
}

test "nothing is read after quit" with scenarios {
  expect not transcript("quit\ntheft vera\n").contains("Raised")
}
