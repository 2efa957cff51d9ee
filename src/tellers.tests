// Storytellers of several styles, who play whole nights for tests.
import random
import ./night { Night }
import ./plot { Event }
import ./samples { allowed_events, random_event }

pub type Teller =
  | droner    // Only describes the scenery.
  | hoarder   // Raises questions, and never answers one.
  | blurter   // Answers each question at once.
  | rambler   // Does anything.
  | weaver    // Keeps three questions open and answers the oldest, with no eye on the crew.
  | dabbler   // Weaves, but does anything one time in three, so that long nights have naps.
  | watchful  // Weaves too, but picks whatever does the drowsiest stokers most good.

pub fn play(teller: Teller, seed: Int) -> Night {
  var night = Night.new(seed), rng = random.new(seed)
  while not night.is_over() { _ = night.tell(next_event(teller, night, edit rng)) }
  night
}

fn next_event(teller: Teller, night: Night, edit rng: random.Rng) -> Event {
  choice = match teller {
    :droner => Event.stall
    :hoarder => rng.choice(woven(night, 99))
    :blurter => rng.choice(woven(night, 1))
    :rambler => random_event(night.tale, edit rng)
    :weaver => rng.choice(woven(night, 3))
    :dabbler => if rng.below(3) == 0 { none } else { rng.choice(woven(night, 3)) }
    :watchful => woven(night, 3).max_by(event => wakefulness_after(night, event))
  }

  choice else random_event(night.tale, edit rng)
}

// Events that answer the oldest question if `keep_open` are open, or else only raise one.
fn woven(night: Night, keep_open: Int) -> List<Event> {
  open = night.tale.loose_ends()
  allowed_events(night.tale).filter(event => {
    if open.size >= keep_open {
      event.answers(open[0])
    } else {
      event.poses() is not none and not open.any(question => event.answers(question))
    }
  })
}

fn wakefulness_after(night: Night, event: Event) -> Int {
  var next = copy night
  _ = next.tell(event) catch _ { panic("the event is allowed") }
  next.listeners.sum(listener => (listener.alertness * 100).isqrt())
}
