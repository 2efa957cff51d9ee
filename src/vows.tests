// Whole games in which a vow is broken, by a first betrayal or a second.
import server/scenarios
import ./transcripts { transcript, turn }

test "a first betrayal breaks a vow and raises the grudge" with scenarios {
  expect turn(transcript("vow nell jude\nbetray nell jude\n"), 2).contains(
    "Answered #1 Will Nell keep her vow to save Jude? No.\nRaised #2 Will Jude take revenge on Nell?\n"
  )
}

const traitors_vow = "betray nell jude\nvow nell jude\n"

test "a traitor can break a vow, as the game suggests" with scenarios {
  output = transcript(traitors_vow + "betray nell jude\nquestions\nquit\n")
  expect output.contains(
    "  To answer: betray nell jude\n  Not now: rescue nell jude (Jude isn't in any danger.)\n"
  )
  expect turn(output, 3).ends_with("\n\nAnswered #2 Will Nell keep her vow to save Jude? No.\n")
  expect turn(output, 4) == """
    #1 Will Jude take revenge on Nell?
      To answer: revenge jude nell | forgive jude nell
      Dolly will wait 4 scenes, and guesses: No.
      Olaf  will wait 4 scenes, and guesses: Yes.
      Kwame will wait 6 scenes, and guesses: Yes.
      Finn  will wait 2 scenes, and guesses: Yes.

    """
  expect output.contains("\n 3. Nell stood up in court") and not output.contains("\n 4. ")
  expect output.ends_with("=\n#1 Will Jude take revenge on Nell?\n")
}

test "a traitor in danger has to get out of it to break a vow" with scenarios {
  output =
    transcript(traitors_vow + "peril nell\nbetray nell jude\nescape nell\nbetray nell jude\n")
  expect turn(output, 4).starts_with("Nell is in danger. Settle that first.\n")
  expect turn(output, 5).ends_with("\n\nAnswered #2 Will Nell keep her vow to save Jude? No.\n")
  expect output.contains("\nDolly  -  -  -  -  !\n")
}

test "a second betrayal is refused if there's no vow to break" with scenarios {
  (earlier, scene) = each((traitors_vow + "betray nell jude\n", 4), ("betray nell jude\n", 2))
  output = transcript(earlier + "betray nell jude\n")
  expect turn(output, scene) == "You've asked that already: Will Jude take revenge on Nell?\n"
  expect not output.contains("scene {scene + 1} of 24")
}

test "a second betrayal doesn't reopen a grudge" with scenarios {
  output = transcript(
    "betray nell jude\nforgive jude nell\nvow nell jude\nbetray nell jude\nrevenge jude nell\n"
  )
  expect turn(output, 4).ends_with("\n\nAnswered #2 Will Nell keep her vow to save Jude? No.\n")
  expect turn(output, 5) == "That question isn't open: Will Jude take revenge on Nell?\n"
  expect output.ends_with("=\nNone.\n")
}

test "a second betrayal doesn't tell a sleeper of the grudge" with scenarios {
  output = transcript(
    "theft vera\n"
      + "stall\n".repeat(4)
      + "betray nell jude\narrest moss vera\nescape moss\n"
      + "vow nell jude\nbetray nell jude\nquestions\n"
  )
  for name in ["Dolly", "Finn "] {
    expect output.contains("\n{name}  .  .  .  .  v  z  z  .  -  v\n")
  }

  expect turn(output, 10).ends_with("\n\nAnswered #4 Will Nell keep her vow to save Jude? No.\n")
  expect turn(output, 11) == """
    #2 Will Jude take revenge on Nell?
      To answer: revenge jude nell | forgive jude nell
      Dolly slept through the asking
      Olaf  will wait 2 scenes, and guesses: Yes.
      Kwame will wait 4 scenes, and guesses: Yes.
      Finn  slept through the asking

    """
}
