test "a vow is kept only by the one who made it" {
  vow = Question.loyalty(:rook, :nell)
  expect Event.rescue(:rook, :nell).answer_to(vow) == :yes
  expect not Event.rescue(:moss, :nell).answers(vow)
  expect not Event.rescue(:nell, :rook).answers(vow)
  expect not Event.escape(:nell).answers(vow)
}

test "a death doesn't say who the thief was" (dead: Character, victim: Character) {
  expect not Event.death(dead).answers(:thief(victim))
}

test "a wedding answers the couple and their rivals, and nobody else" {
  wedding = Event.wed(:vera, :jude)
  expect wedding.answer_to(:courtship(:jude, :vera)) == :yes
  expect wedding.answer_to(:courtship(:moss, :vera)) == :no
  expect not wedding.answers(:courtship(:moss, :nell))
}

test "a betrayal breaks a vow, and raises the other one's grudge" {
  betrayal = Event.betray(:rook, :nell)
  expect betrayal.answer_to(:loyalty(:rook, :nell)) == :no
  expect betrayal.poses() == :grudge(:nell, :rook)
}

test "either one's death ends a courtship, but only the beloved can spurn" {
  courtship = Question.courtship(:jude, :vera)
  expect each(Event.death(:jude), Event.death(:vera), Event.spurn(:vera, :jude))
      .answer_to(courtship)
    == :no
  expect not each(Event.death(:moss), Event.spurn(:jude, :vera)).answers(courtship)
}
