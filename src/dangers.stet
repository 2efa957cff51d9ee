// The stock words for each danger: a mishap, the gallows or a trap.
import ./cast { Character }
import ./plot { Danger }

// A reminder tells of the ordeal, and the other three end it.
pub type Stage = ordeal | rescue(hero: Character) | escape | death

pub fn narrate(who: Character, danger: Danger, stage: Stage) -> Text {
  match danger {
    :mishap => in_mishap(who, stage)
    :gallows(_) => at_gallows(who, stage)
    :trap(_) => in_trap(who, stage)
  }
}

fn at_gallows(who: Character, stage: Stage) -> Text {
  match stage {
    :ordeal => "From {who.his} cell, {who} could hear the hangman testing the rope."
    :rescue(hero) =>
      "{hero} drove a fish cart through the crowd, and snatched {who} from under the noose."
    :escape => "When they came to hang {who}, they found a bent spoon and a hole in the wall."
    :death => "No pardon came. They hanged {who} at sunrise, and the town kept its shutters closed."
  }
}

fn in_mishap(who: Character, stage: Stage) -> Text {
  place = mishap(who).place
  match stage {
    :ordeal => "Meanwhile, in {place}, {who}'s strength was failing."
    :rescue(hero) =>
      "Out of the dark came {hero} with a rope, and in the very last minute hauled {who} to safety."
    :escape => "No help came. So {who} fought {who.his} way to safety alone, an inch at a time."
    :death => "Help came an hour too late. {who} had perished in {place}."
  }
}

pub data Mishap { place: Str, onset: Str }

pub fn mishap(victim: Character) -> Mishap {
  match victim {
    :vera => Mishap {
      place: "the burning tower",
      onset: "Vera woke to smoke. The tower stair was ablaze, and her window was ninety feet up.",
    }
    :rook => Mishap {
      place: "the flooding cave",
      onset: "Deep in the sea cave, a brandy cask rolled onto Rook's leg. Then the tide turned.",
    }
    :nell => Mishap {
      place: "the gale",
      onset: "The gale tore away the lighthouse rail, and left Nell hanging from it by one hand.",
    }
    :moss => Mishap {
      place: "the quicksand",
      onset: "Hurrying over the sands to a patient, Moss sank to the knees, and then to the waist.",
    }
    :jude => Mishap {
      place: "the fallen mine",
      onset: "Jude went into the old tin mine to try the echo, and the roof came down behind him.",
    }
  }
}

fn in_trap(who: Character, stage: Stage) -> Text {
  words = trap(who)
  match stage {
    :ordeal => "In {words.place}, {words.ordeal}."
    :rescue(hero) => "{hero} {words.rescue}."
    :escape => words.escape
    :death => words.death
  }
}

// `setting` is what the avenger does, and `rescue` is what the hero does.
pub data Trap { place: Str, setting: Str, ordeal: Str, rescue: Str, escape: Str, death: Str }

// Each has a trap of their own, so that what happens in one can't touch anyone else.
pub fn trap(victim: Character) -> Trap {
  match victim {
    :vera => Trap {
      place: "the ice house",
      setting: "shot the bolt and left her to the frost",
      ordeal: "Vera could no longer feel her hands for the cold",
      rescue: "took an axe to the ice house, and carried Vera out, blue with cold",
      escape: "Vera worked back the bolt with a hatpin, and swept out of the ice house.",
      death: "When they opened the ice house, Vera was sitting very straight, frozen to death.",
    }
    :rook => Trap {
      place: "the powder store",
      setting: "lit a long fuse and turned the key",
      ordeal: "Rook watched the fuse grow shorter",
      rescue: "broke down the door and dragged Rook clear, as the powder store went up",
      escape: "With an inch of fuse left, Rook spat on it, and left by the coal chute.",
      death: "The blast was heard in three counties, and that was the end of Rook.",
    }
    :nell => Trap {
      place: "the sawmill",
      setting: "lashed her to a log and set the blade turning",
      ordeal: "Nell's log crept another foot toward the blade",
      rescue: "burst into the sawmill and cut Nell loose, a hand's breadth from the blade",
      escape: "Nell let the blade bite through her bonds, and walked out of the sawmill.",
      death: "Nobody came to stop the sawmill, and Nell died under its blade.",
    }
    :moss => Trap {
      place: "the crypt",
      setting: "and bricked up the only way out",
      ordeal: "Moss found the air growing thin",
      rescue: "swung a pick at the crypt wall, and pulled Moss out through the bricks",
      escape: "Moss scraped away the wet mortar with a lancet, and crawled out of the crypt.",
      death: "The air in the crypt gave out, and Moss died among his old patients.",
    }
    :jude => Trap {
      place: "the bear pit",
      setting: "woke the bear and drew up the ladder",
      ordeal: "Jude saw that the beast's chain was working loose",
      rescue: "let a ladder down into the bear pit, and had Jude out as the chain snapped",
      escape: "Jude hummed the beast to sleep, and climbed its chain out of the bear pit.",
      death: "The chain snapped, and Jude died in the bear pit.",
    }
  }
}
