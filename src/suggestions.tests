// Whole games, for the lines that are offered under "To answer:" and held back under "Not now:".
import server/scenarios
import ./transcripts { transcript, turn }

test "a rescue isn't offered until there's someone to rescue" with scenarios {
  output = transcript("vow nell moss\nperil moss\nquestions\n")
  expect turn(output, 1).ends_with("""
    Raised #1 Will Nell keep her vow to save Moss?
      To answer: betray nell moss
      Not now: rescue nell moss (Moss isn't in any danger.)

    """)
  expect turn(output, 3).starts_with(
    "#1 Will Nell keep her vow to save Moss?\n  To answer: rescue nell moss | betray nell moss\n"
  )
  expect not turn(output, 3).contains("Not now:")
}

test "nothing is offered when no answer can be told" with scenarios {
  expect turn(transcript("peril vera\nvow vera rook\n"), 2).ends_with("""
    Raised #2 Will Vera keep her vow to save Rook?
      Not now: rescue vera rook (Rook isn't in any danger.)
      Not now: betray vera rook (Vera is in danger. Settle that first.)

    """)
}

test "a line with WHO is offered just if some name would do" with scenarios {
  output = transcript(
    "theft vera\nperil rook\ndeath rook\nperil nell\ndeath nell\nperil moss\ndeath moss\n"
      + "peril jude\nquestions\n"
  )
  expect turn(output, 9).cut_text("  Dolly").0 == """
    #1 Who stole Vera's sapphire?
      Not now: arrest WHO vera (Everyone who could be WHO is dead or in danger.)

    """
  expect turn(output, 9).contains(
    "#5 Will Jude survive the fallen mine?\n  To answer: rescue WHO jude | escape jude | death jude\n  Dolly"
  )
}

test "the scene that ends the night doesn't say how to answer its question" with scenarios {
  output = transcript("stall\n".repeat(5) + "theft vera\n")
  expect turn(output, 6).ends_with("\nRaised #1 Who stole Vera's sapphire?\n")
  expect output.contains("== ADRIFT") and output.contains("At 12:00 am the needle touches zero")
}
