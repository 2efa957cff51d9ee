// The four stokers, and what each of them cares about tonight.
import random
import ./cast { Character }
import ./plot { Genre }

// `patience` is how many scenes a question holds them. `hope` is how much they expect a happy
// ending, and `trust` is how much a clue sways them, so Olaf takes one for a red herring.
pub table Stoker | title: Str | genre: Genre | patience: Int | hope: Int | trust: Int
    | sketch: Str {
  dolly | "Dolly" | :romance | 6 | 2  | 3  | "lives for a love story, and hopes for the best"
  olaf  | "Olaf"  | :honor   | 6 | -2 | -2 | "likes vows and grudges, and distrusts a clue"
  kwame | "Kwame" | :mystery | 8 | 0  | 4  | "loves a mystery, and will wait for it"
  finn  | "Finn"  | :danger  | 4 | 1  | 3  | "wants danger, and wants it soon"
}

pub Stoker is Shown {
  fn text(self) -> Text { @title }
}

pub data Taste { stoker: Stoker, favorite: Character, foe: Character }

// Gives each stoker a different favorite, and someone else to suspect.
pub fn deal(seed: Int) -> List<Taste> {
  var rng = random.new(seed), favorites = copy Character.all, tastes = List<Taste>()
  rng.shuffle(edit favorites)
  for at, stoker in Stoker.all {
    favorite = favorites[at]
    foe = rng.choice(Character.all.filter(who => who != favorite)) else panic("the cast has five")
    tastes.push(Taste { stoker, favorite, foe })
  }

  tastes
}

test "the stokers care about different characters" (seed: Int) {
  tastes = deal(seed)
  expect Set.of(tastes.map(taste => taste.favorite)).size == 4
  expect tastes.all(taste => taste.foe != taste.favorite)
}
