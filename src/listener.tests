import ./cast { Character }
import ./tale { Tale }

const kwame = Taste { stoker: :kwame, favorite: :vera, foe: :moss }
const finn = Taste { stoker: :finn, favorite: :vera, foe: :moss }

// Tells the events to one stoker, who is made to sleep through just the scenes in `asleep`.
fn after(taste: Taste, events: [Event], asleep: [Int] = []) -> Listener {
  var tale = Tale.new(), listener = Listener.new(taste)
  for scene, event in events {
    closed = tale.tell(event)
    listener.nap_left = if asleep.has(scene) { 1 } else { 0 }
    if listener.is_awake() {
      listener.listen(event, tale.raised_in(scene), closed)
    } else {
      listener.sleep(false)
    }
  }

  listener
}

fn Listener.latest(self) -> Entry { @diary[@diary.size - 1] }
fn Listener.verdicts(self) -> List<Verdict> { @latest().payoffs.map(payoff => payoff.verdict) }

test "a question about a favorite grips more" {
  expect after(finn, [:theft(:vera)]).alertness > after(finn, [:theft(:rook)]).alertness
}

test "an answer is judged by the wait and by the guess" {
  expect after(kwame, [:theft(:vera), :arrest(:rook, :vera)]).verdicts() == [:too_soon]
  expect after(kwame, [:theft(:vera), :stall, :arrest(:rook, :vera)]).verdicts() == [:surprised]
  expect after(kwame, [:theft(:vera), :clue(:rook), :arrest(:rook, :vera)]).verdicts()
    == [:called_it]
  expect after(kwame, [:theft(:vera), :clue(:rook), :arrest(:nell, :vera)]).verdicts() == [:twist]
}

// Kwame's care for Vera's theft is 4, and he has no clue to be misled by.
fn thrill_after(waited: Int) -> Int {
  events = [Event.theft(:vera)] + List.filled(waited - 1, Event.stall) + [:arrest(:rook, :vera)]
  after(kwame, events).latest().payoffs.sum(payoff => payoff.thrill)
}

expect List.filled_by(9, at => thrill_after(at + 1)) == [0, 5, 5, 6, 6, 7, 7, 7, 0]

test "a scene costs 3, then 4 from scene 9, and 5 from scene 17" {
  // A scene of scenery costs 1 more.
  costs = after(kwame, List.filled(24, Event.stall)).diary.map(entry => -entry.gain - 1)
  expect costs == List.filled(8, 3) + List.filled(8, 4) + List.filled(8, 5)
}

test "Finn gives up on a question that Kwame still follows" {
  events: List<Event> = [:theft(:vera), :stall, :stall, :stall, :stall]
  expect after(finn, events[..4]).followed() == [:thief(:vera)]
  expect after(finn, events).latest().reactions.has(:gives_up(:thief(:vera)))
  expect after(finn, events).followed() == []
  expect after(kwame, events).followed() == [:thief(:vera)]
  expect after(finn, events + [:arrest(:rook, :vera)]).verdicts() == [:too_late]
}

test "a reminder renews a question only once" {
  reminders = List.filled(5, Event.remind(:thief(:vera)))
  expect after(finn, [Event.theft(:vera)] + reminders[..4]).followed() == [:thief(:vera)]
  expect after(finn, [Event.theft(:vera)] + reminders).followed() == []
}

test "a stoker guesses again when a question that they had given up on is renewed" {
  events = [Event.theft(:vera)] + List.filled(4, Event.stall) + [:remind(:thief(:vera))]
  expect after(finn, events).latest().reactions.has(:guesses_again(:thief(:vera)))
  expect after(kwame, events).latest().reactions == [:reconsiders(:thief(:vera))]
}

test "five questions at once are a muddle" {
  thefts = Character.all.map(who => Event.theft(who))
  expect not after(kwame, thefts[..4]).latest().reactions.has(:muddled)
  expect after(kwame, thefts).latest().reactions.has(:muddled)
}

test "a clue that was slept through sways no guess" {
  events: List<Event> = [:theft(:vera), :clue(:rook)]
  expect after(kwame, events).guess(:thief(:vera))?.answer == :it_was(:rook)
  expect after(kwame, events, asleep: [1]).guess(:thief(:vera))?.answer == :it_was(:moss)
}

test "a question that was slept through pays nothing, unless it's recalled" {
  events: List<Event> = [:theft(:vera), :remind(:thief(:vera)), :stall, :arrest(:rook, :vera)]
  expect after(kwame, events, asleep: [0, 1]).verdicts() == []
  expect after(kwame, events, asleep: [0, 1])
    .latest().reactions
    .has(:missed_the_start(:thief(:vera)))
  expect after(kwame, events, asleep: [0]).verdicts() == [:surprised]
}

test "an answer that was slept through isn't paid by a later event" {
  events: List<Event> = [:love(:jude, :vera), :spurn(:vera, :jude), :wed(:moss, :vera)]
  expect after(kwame, events[..2], asleep: [1]).followed() == [:courtship(:jude, :vera)]
  expect after(kwame, events, asleep: [1]).verdicts() == []
}

test "a stoker who slept through an answer goes on guessing, until an event rules it out" {
  events: List<Event> = [:theft(:vera), :arrest(:nell, :vera), :theft(:jude), :clue(:rook)]
  sleeper = after(kwame, events, asleep: [1])
  expect sleeper.hook() == :thief(:vera) and sleeper.guess(:thief(:vera))?.answer == :it_was(:rook)
  expect sleeper.latest().reactions.has(:guesses_again(:thief(:vera)))

  courting: List<Event> = [:love(:jude, :vera), :spurn(:vera, :jude), :wed(:moss, :vera)]
  expect after(kwame, courting, asleep: [1]).followed() == []
}

test "a bored stoker nods off, and wakes after three scenes or a shout" {
  var listener = Listener.new(finn)
  while listener.is_awake() { listener.listen(:stall, none, []) }
  expect listener.latest().reactions == [:bored, :nods_off]

  var shouted_at = copy listener
  shouted_at.sleep(true)
  expect shouted_at.is_awake()

  for _ in 0..3 { listener.sleep(false) }
  expect listener.is_awake() and listener.latest().reactions == [:wakes]
}
