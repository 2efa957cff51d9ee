import random
import ./samples { night_of }
import ./screen
import ./tellers { Teller, play }
import ./words { Unfit }

test "droning, never answering and answering at once all lose" (seed: u16) {
  for teller in [Teller.droner, Teller.hoarder, Teller.blurter] {
    expect not play(teller, seed).is_won()
  }
}

// Added up over the whole crew.
fn Night.scenes_slept(self) -> Int {
  @listeners.sum(listener => listener.diary.count(entry => entry.heard is none))
}

test "weaving reaches dawn, and watching the crew keeps more of them awake" {
  var slept_weaving = 0, slept_watching = 0
  for seed in 0..10 {
    woven = play(:weaver, seed)
    watched = play(:watchful, seed)
    expect woven.is_won() and watched.is_won() and watched.tale.events.size == 24
    slept_weaving += woven.scenes_slept()
    slept_watching += watched.scenes_slept()
  }

  expect slept_watching < slept_weaving
}

test "the night ends when the steam is gone" {
  night = play(:droner, 1)
  expect night.steam == 0 and night.is_over() and not night.is_dawn()
}

test "a twist rouses a sleeper, who still misses it" {
  var night = night_of([:stall, :stall, :theft(:vera), :clue(:rook)])
  while night.listeners.all(listener => listener.is_awake()) { _ = night.tell(:stall) }
  sleeper = night.listeners.find_where(listener => not listener.is_awake()) else panic("one sleeps")

  _ = night.tell(:arrest(:nell, :vera))
  expect night.listeners[sleeper].diary.last() is some(entry)
    and entry.heard is none
    and entry.reactions == [:roused]
}

test "a twist rouses a sleeper even if its scene answers a second question" {
  var night = night_of([:stall, :stall, :vow(:rook, :nell), :peril(:nell), :stall])
  expect night.listeners.map(listener => listener.is_awake()) == [false, false, true, true]

  // Only the second of these is a twist, and only to Finn.
  expect night.tell(:death(:nell)) == [:loyalty(:rook, :nell), :survival(:nell, :mishap)]
  expect night.listeners[3].diary[5].payoffs.map(payoff => payoff.verdict) == [:surprised, :twist]
  for sleeper in night.listeners[..2] { expect sleeper.diary[5].reactions == [:roused] }
}

// With so few events to choose from, many nights reach a second betrayal.
const quarrel: List<Event> = [
  :betray(:nell, :jude),
  :vow(:nell, :jude),
  :forgive(:jude, :nell),
  :revenge(:jude, :nell),
  :escape(:nell),
  :remind(:grudge(:jude, :nell)),
  :stall,
]

test "only the first betrayal raises a grudge, and only a reminder brings it back" (seed: u16) {
  grudge = Question.grudge(:jude, :nell)
  var night = Night.new(seed), rng = random.new(seed)

  // A dull start leaves some stokers asleep for the quarrel.
  for _ in 0..rng.below(5) { _ = night.tell(:stall) }
  while not night.is_over() {
    allowed = quarrel.filter(event => night.tale.refusal(event) is none)
    event = rng.choice(allowed) else panic("a stall is always allowed")
    before = copy night
    closed = night.tell(event)

    is_first = event == :betray(:nell, :jude) and not before.tale.events.has(event)
    printed = screen.scene(night, closed).text()
    expect is_first == printed.lines()
      .any(line => line.starts_with("Raised") and line.ends_with("revenge on Nell?"))
    if is_first or event.recalls(grudge) or event.answers(grudge) { continue }

    expect night.tale.is_open(grudge) == before.tale.is_open(grudge)
    for at, listener in before.listeners {
      expect night.listeners[at].patience_left(grudge)
        == listener.patience_left(grudge).map(left => max(left - 1, 0))
    }
  }
}

test "going back to any scene gives the night as it was then" (seed: u16) {
  var night = Night.new(seed), history = List<Night>()
  for at, event in play(:dabbler, seed).tale.events {
    history.push(night)
    _ = night.tell(event, if at % 2 == 0 { "Scene {at}." } else { "" })
  }

  for scene, then in history {
    var shorter = copy night
    shorter.take_back(scene)
    expect shorter == then
  }
}

test "a cut is refused at the first scene that can't do without it" {
  (events, scene, stranded): (List<Event>, Int, Stranded) = each(
    ([:theft(:vera), :clue(:rook), :arrest(:rook, :vera)], 0, :refused(1, :no_mystery(:rook))),
    (
      [:theft(:vera), :theft(:nell), :remind(:thief(:vera))],
      0,
      :refused(2, :not_open(:thief(:vera))),
    ),
    ([:peril(:nell), :escape(:nell), :wed(:nell, :jude)], 1, :refused(2, :in_danger(:nell))),
    (
      [:betray(:nell, :jude), :vow(:nell, :jude), :betray(:nell, :jude)],
      1,
      :refused(2, :already_asked(:grudge(:jude, :nell))),
    ),
    ([Event.theft(:vera)] + List.filled(7, Event.stall), 0, :out_of_steam(7)),
  )
  var night = night_of(events)
  expect night.cut(scene) fails Stranded(reason) and reason == stranded
  expect night == night_of(events)
}

test "cutting the first betrayal leaves the second to raise the grudge" {
  var night = night_of([:betray(:nell, :jude), :vow(:nell, :jude), :betray(:nell, :jude)])
  night.cut(0)
  expect night.tale.questions() == [:loyalty(:nell, :jude), :grudge(:jude, :nell)]
}

// A plain model of a cut: a new night, in which every scene but this one is typed in.
fn told_without(night: Night, skipped: Int) -> Night {
  var straight = Night.new(night.seed)
  for at, event in night.tale.events {
    if at == skipped { continue }
    _ = straight.add_scene(event, night.own_words[at]) catch e {
      fail match e {
        Refusal(refusal) => Stranded.refused(at, refusal)
        TooLate(_) => Stranded.out_of_steam(at)
        Unfit(_) => panic("they were accepted before")
      }
    }
  }

  straight
}

test "cutting any scene gives the others told straight through, if they can be" (seed: u16) {
  var night = play(:dabbler, seed)
  for at in 0..night.own_words.size by 2 { night.reword(at, "Scene {at}.") }
  for scene in 0..night.own_words.size {
    var shorter = copy night
    straight = told_without(night, scene) catch stranded {
      expect shorter.cut(scene) fails Stranded(reason) and reason == stranded
      expect shorter == night
      continue
    }

    shorter.cut(scene)
    expect shorter == straight
  }
}
