// The three ways to revise a night, and which scenes' lines each one owes the player.
import ./night { Night }

// A scene counts from 0, and may not have been told. `words` are as they were typed.
pub type Revision =
  | reword(scene: Int, words: Text)
  | back(scene: Int?)  // None means the last.
  | cut(scene: Int)

pub data Span { first: Int, last: Int }

pub fn Revision.apply(self, edit night: Night) {
  match self {
    :reword(scene, typed) => night.reword(scene, typed)
    :back(named) => night.take_back(named else (night.tale.events.size - 1))
    :cut(scene) => night.cut(scene)
  }
}

// The scenes of `earlier` that it took out, or in which it dropped or changed the player's words.
pub fn Revision.scenes_to_give_back(self, earlier: Night, revised: Night) -> Span? {
  match self {
    :reword(scene, _) => {
      own = earlier.own_words[scene]
      if own.is_empty() or own == revised.own_words[scene] { return none }
      Span { first: scene, last: scene }
    }
    :back(_) => Span { first: revised.tale.events.size, last: earlier.tale.events.size - 1 }
    :cut(scene) => Span { first: scene, last: scene }
  }
}
