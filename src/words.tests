test "words are trimmed, and their spacing is evened out" {
  expect read(" \tAt  3:15,\t \tit  rained. ") == "At 3:15, it rained."
  expect read(each("", " \t ", "\u{a0}")) == ""
}

test "the limit counts characters, once the words have been tidied" {
  letter = each("a", "é", "🔥")
  expect read("  {letter.repeat(998)}   {letter} ").char_count() == 1000
  expect read(letter.repeat(1001)) fails Unfit {}
}

test "nothing that a terminal would act on gets through" {
  control = each("\u{0}", "\n", "\r", "\u{c}", "\u{1b}", "\u{7f}", "\u{9b}", "\u{202e}")
  expect read("a{control}b") fails Unfit {}
}

test "words that have been read once read the same again" (typed: Text) {
  words = read(typed) catch _ { return }
  expect read(words) == words
}
