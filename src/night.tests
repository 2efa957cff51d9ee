import ./tellers { Teller, play }

test "droning, never answering and answering at once all lose" (seed: u16) {
  for teller in [Teller.droner, Teller.hoarder, Teller.blurter] {
    expect not play(teller, seed).is_won()
  }
}

test "weaving reaches dawn, and watching the crew keeps more of them awake" {
  var slept_weaving = 0, slept_watching = 0
  for seed in 0..10 {
    woven = play(:weaver, seed)
    watched = play(:watchful, seed)
    expect woven.is_won() and watched.is_won() and watched.tale.events.size == 24
    slept_weaving += woven.scenes_slept()
    slept_watching += watched.scenes_slept()
  }

  expect slept_watching < slept_weaving
}

test "the night ends when the steam is gone" {
  night = play(:droner, 1)
  expect night.steam == 0 and night.is_over() and not night.is_dawn()
}

test "a twist rouses a sleeper, who still misses it" {
  var night = Night.new(1)
  for event in [Event.stall, :stall, :theft(:vera), :clue(:rook)] { _ = night.tell(event) }
  while night.listeners.all(listener => listener.is_awake()) { _ = night.tell(:stall) }
  sleeper = night.listeners.find_where(listener => not listener.is_awake()) else panic("one sleeps")

  _ = night.tell(:arrest(:nell, :vera))
  expect night.listeners[sleeper].diary.last() is some(entry)
    and entry.heard is none
    and entry.reactions == [:roused]
}
