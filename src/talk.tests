import ./crew { Taste }
import ./night { Night }
import ./plot { Event }
import ./tellers { Teller, play }

fn kwame() -> Listener {
  Listener.new(Taste { stoker: :kwame, favorite: :nell, foe: :moss })
}

test "a stoker guesses aloud, gives a reason, and shouts at a twist" {
  var listener = kwame()
  listener.listen(:theft(:vera), :thief(:vera), [])
  expect remarks([listener]) == ["Kwame: \"Moss took that sapphire. Pending evidence.\""]

  listener.listen(:clue(:rook), none, [])
  expect remarks([listener])
    == ["Kwame: \"Rook took that sapphire. Think of the clue against Rook.\""]

  listener.listen(:arrest(:jude, :vera), :survival(:jude, :gallows(:vera)), [:thief(:vera)])
  expect remarks([listener])
    == ["Kwame: \"OF COURSE! I read too much into the clue against Rook!\""]
}

test "a stoker says nothing about a question that's nothing to them" {
  var listener = kwame()
  listener.listen(:love(:jude, :vera), :courtship(:jude, :vera), [])
  expect remarks([listener]) == []
}

test "a stoker mourns their favorite, and doesn't cheer" {
  var listener = kwame()
  listener.listen(:peril(:nell), :survival(:nell, :mishap), [])
  listener.listen(:death(:nell), none, [:survival(:nell, :mishap)])
  expect remarks([listener]) == ["Kwame: \"I had hoped Nell would last the night.\""]
}

test "a sleeper is silent until they wake" (seed: u16) {
  var night = Night.new(seed)
  for event in play(Teller.rambler, seed).tale.events {
    _ = night.tell(event)
    for listener in night.listeners {
      was_asleep = listener.diary.last()?.heard is none
      said = remarks([listener])
      if was_asleep { expect (not said.is_empty()) == listener.is_awake() }
    }
  }
}

test "stokers who share a guess don't repeat it" {
  var night = Night.new(1)
  for event in [Event.vow(:rook, :nell), :peril(:nell)] { _ = night.tell(event) }
  said = remarks(night.listeners)
  expect said.size == 4 and said.count(line => line.contains("Nell will get out of it")) == 1
  expect said[1..].all(line => line.contains("Dolly"))
}
