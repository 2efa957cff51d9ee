// Which words each scene of a night is told in.
import ./cast { Character }
import ./night { Night }
import ./prose
import ./tale { Tale }

// How a scene reads: in the player's words if it has them, and otherwise in the stock ones.
pub fn wording(night: Night, scene: Int) -> Text {
  own = night.own_words[scene]
  if own.is_empty() { stock_words(night.tale, scene) } else { own }
}

// The version goes by the scene's number, so a scene reads the same while it keeps its place.
fn stock_words(tale: Tale, scene: Int) -> Text {
  trapped = tale.trapped_in(scene)
  version = if would_repeat_a_betrayal(tale, scene, trapped) { scene + 1 } else { scene }
  prose.narrate(tale.events[scene], tale.closed_in(scene), trapped, version)
}

// Whether the scene's usual words tell of what its traitor did to the same person before. There's
// never a third time, since a second has to break a vow, and that's made only once.
fn would_repeat_a_betrayal(tale: Tale, scene: Int, trapped: [Character]) -> Bool {
  event = tale.events[scene]
  if event is not :betray(_, _) { return false }
  first = tale.events[..scene].find(event) else return false
  done = prose.treachery_in(event, tale.trapped_in(first), first)
  prose.treachery_in(event, trapped, scene) == done
}
