import ./crew { Taste }
import ./night { Night }
import ./tellers { Teller, play }

fn kwame() -> Listener {
  Listener.new(Taste { stoker: :kwame, favorite: :nell, foe: :moss })
}

test "a stoker guesses aloud, gives a reason, and shouts at a twist" {
  var listener = kwame()
  listener.listen(:theft(:vera), [])
  expect remark(listener) == "Kwame: \"Moss took that sapphire. Pending evidence.\""

  listener.listen(:clue(:rook), [])
  expect remark(listener) == "Kwame: \"Rook took that sapphire. Think of the clue against Rook.\""

  listener.listen(:arrest(:jude, :vera), [:thief(:vera)])
  expect remark(listener) == "Kwame: \"IMPOSSIBLE! After the clue against Rook?\""
}

test "a stoker says nothing about a question that's nothing to them" {
  var listener = kwame()
  listener.listen(:love(:jude, :vera), [])
  expect remark(listener) is none
}

test "a sleeper is silent until they wake" (seed: u16) {
  var night = Night.new(seed)
  for event in play(Teller.rambler, seed).tale.events {
    _ = night.tell(event)
    for listener in night.listeners {
      was_asleep = listener.diary.last()?.heard is none
      said = remark(listener)
      if was_asleep { expect (said is not none) == listener.is_awake() }
    }
  }
}
