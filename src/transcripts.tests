// For tests that run the real main on a simulated machine, and read what it prints.
import server/scenarios { run_command }
import ./main

pub const prompt = "What happens next?\n"
pub const unfit = "A scene takes up to 1,000 characters, and no control characters.\n"
pub const night_is_over = "The night is over. You can go back, reword or quit.\n"

// Plays a game that ends well, inside `scenarios.run`, and returns what it printed.
pub fn output_of(arguments: Str, input: [u8]) -> Text {
  result = run_command(arguments, input: input)
  expect result.exit_code == 0 and result.stderr == ""
  result.stdout
}

// The same on a machine of its own, for a night that isn't kept.
pub fn transcript(input: [u8], seed: Int = 1) -> Text {
  var output = ""
  scenarios.run(main.main, autostart: false, () => { output = output_of("--seed {seed}", input) })
  output
}

// What's printed after the prompt for a scene, counting from 1, up to the next heading.
pub fn turn(output: Str, scene: Int) -> Text {
  output.split_text(prompt)[scene].cut_text("\n== ").0
}

// The words of a scene, counting from 1, as they were told.
pub fn telling(output: Str, scene: Int) -> Text {
  unwrapped(turn(output, scene).cut_text("\n\n").0)
}

// The gauges that were shown last before the prompt of this number, counting from 1.
pub fn gauges(output: Str, number: Int) -> Text {
  output.split_text(prompt)[number - 1].split_text("\n== ").last() else panic("they have a heading")
}

// The scenes under the first heading of the tale.
pub fn tale_in(output: Str) -> Text {
  tale = output.cut_text("== Your tale").1 else panic("the tale is shown")
  (tale.cut('\n').1 else panic("it has a scene")).cut_text("\n\n").0
}

// Which deed a betrayal tells of, however it's worded.
pub fn deed_in(words: Str) -> Text {
  signs = ["every secret", "forged", "to a lie"].filter(sign => words.contains(sign))
  expect signs.size == 1
  signs[0]
}

pub fn unwrapped(text: Str) -> Text { text.words().list().join(" ") }
