const kwame = Taste { stoker: :kwame, favorite: :nell, foe: :moss }
const olaf = Taste { ..kwame, stoker: :olaf }
const dolly = Taste { ..kwame, stoker: :dolly }

test "with no evidence, a stoker suspects their foe" {
  expect guess(kwame, [:theft(:vera)], :thief(:vera))
    == Guess { answer: :it_was(:moss), because: none }
}

test "a clue sways Kwame, and puts Olaf off" {
  expect guess(kwame, [:theft(:vera), :clue(:rook)], :thief(:vera))
    == Guess { answer: :it_was(:rook), because: :clue(:rook) }
  expect guess(olaf, [:theft(:vera), :clue(:moss)], :thief(:vera))?.answer != :it_was(:moss)
}

test "a clue in one mystery doesn't carry over to a later one" {
  heard: List<Event> = [:theft(:vera), :clue(:rook), :theft(:jude)]
  expect guess(kwame, heard, :thief(:jude)) == Guess { answer: :it_was(:moss), because: none }
}

test "Dolly hopes and Olaf doubts, until he hears a vow" {
  question = Question.survival(:jude, :mishap)
  expect guess(dolly, [:peril(:jude)], question)?.answer == :yes
  expect guess(olaf, [:peril(:jude)], question)?.answer == :no
  expect guess(olaf, [:vow(:rook, :jude), :peril(:jude)], question)
    == Guess { answer: :yes, because: :vow(:rook, :jude) }
}

test "a traitor's vow fools nobody" {
  expect guess(dolly, [:betray(:rook, :vera), :vow(:rook, :jude)], :loyalty(:rook, :jude))
    == Guess { answer: :no, because: :betray(:rook, :vera) }
}

test "there's no guess when every suspect is dead" {
  heard: List<Event> = [:death(:rook), :death(:nell), :death(:moss), :death(:jude)]
  expect guess(kwame, heard, :thief(:vera)) is none
}
