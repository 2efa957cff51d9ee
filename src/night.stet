// The whole game: the tale, the crew who hear it, and the steam that they keep up.
import ./crew
import ./listener { Listener }
import ./plot { Event, Question }
import ./tale { Tale }

// Twenty minutes each, from ten at night until six.
pub const scenes_until_dawn = 24
pub const max_steam = 8

type Steam = Int where 0 <= it <= max_steam

pub type Night {
  pub readonly tale: Tale,
  pub readonly listeners: List<Listener>,
  pub readonly steam: Steam = max_steam,
}

pub fn Night.new(seed: Int) -> Night {
  Night { tale: Tale.new(), listeners: crew.deal(seed).map(taste => Listener.new(taste)) }
}

pub fn Night.is_dawn(self) -> Bool { @tale.events.size >= scenes_until_dawn }

pub fn Night.is_over(self) -> Bool { @is_dawn() or @steam == 0 }

pub fn Night.is_won(self) -> Bool { @is_dawn() and @steam > 0 }

// Added up over the whole crew.
pub fn Night.scenes_slept(self) -> Int {
  @listeners.sum(listener => listener.diary.count(entry => entry.heard is none))
}

// Plays one turn, and returns the questions that it closed.
pub fn Night.tell(edit self, event: Event) -> List<Question> {
  require not @is_over()

  closed = @tale.tell(event)
  shovels = @listeners.count(listener => listener.is_awake())
  is_shouting = @listeners.any(listener => listener.shouts_at(event, closed))
  for edit listener in @listeners {
    if listener.is_awake() { listener.listen(event, closed) } else { listener.sleep(is_shouting) }
  }

  @steam = (@steam + steam_made(shovels)).clamp(0, max_steam)
  closed
}

// It takes three shovels just to hold the pressure.
fn steam_made(shovels: Int) -> Int { shovels - 3 }
