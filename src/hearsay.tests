// Checks what the stokers say against the words that they heard, and not against the events.
import ./cast { Character }
import ./narrator
import ./night { Night }
import ./plot { Event }
import ./tellers { Teller, play }

// A stoker may use the words on the left only of people who were in a scene with one on the right.
const tellings: List<(Text, List<Text>)> = [
  ("trap", ["lured"]),
  ("ice house", ["ice house"]),
  ("powder store", ["powder store"]),
  ("sawmill", ["sawmill"]),
  ("crypt", ["crypt"]),
  ("bear pit", ["bear pit"]),
  ("hanging", ["sentenced to hang", "gallows", "hangman"]),
  ("arrest", ["constables", "was seized"]),
  ("vow", ["vow", "no harm", "shilling", "had kept"]),
  (
    "love for",
    ["fish market", "letters", "One dance", "in love", "was love", "a ring", "'s ring", "Never"],
  ),
  ("courting", ["married", "no wedding", "'s ring", "Never"]),
  ("falling for", ["fish market", "letters", "One dance", "find it out", "was love"]),
  ("selling", ["guineas", "forged", "in court", "to a lie"]),
  ("revenge on", ["guineas", "forged", "in court", "to a lie", "knife", "about revenge", "lured"]),
  (
    "saving",
    ["with a rope", "fish cart", "an axe", "broke down", "cut Nell", "a pick", "a ladder"],
  ),
  ("death", ["perished", "They hanged", "to death", "blast", "died"]),
  ("clue against", ["slept in", "glove", "red mud", "changed the subject", "button", "initials"]),
]

fn people_in(words: Str) -> List<Character> {
  Character.all.filter(who => words.contains(who.title) or words.contains(who.treasure))
}

// A guess at a mystery may name anyone in the cast, so the suspect needn't have been heard of.
fn without_suspect(sentence: Str) -> Str {
  after_suspect = if sentence.contains("That's ") { " following " } else { " took that " }
  sentence.cut_text(after_suspect).1 else sentence
}

fn was_told(sentence: Str, heard: [Text]) -> Bool {
  people = people_in(without_suspect(sentence))
  scenes = heard.filter(scene => people.all(who => people_in(scene).has(who)))
  people.is_empty()
    or not scenes.is_empty() and tellings.all(((said, told)) => {
      not sentence.contains(said) or scenes.any(scene => told.any(words => scene.contains(words)))
    })
}

// A night, with the words that each stoker has heard so far.
type Hearing { night: Night, heard: List<List<Text>> = [[], [], [], []] }

// Checks each sentence of the crew's remarks on the scene, and returns them.
fn Hearing.tell(edit self, event: Event) -> List<Text> {
  was_awake = @night.listeners.map(listener => listener.is_awake())
  scene = @night.tale.events.size
  _ = @night.tell(event)
  words = narrator.wording(@night, scene)
  remarks = @night.talk.remarks
  for at, listener in @night.listeners {
    if was_awake[at] { @heard[at].push(words) }
    remark =
      remarks.first_where(remark => remark.starts_with(listener.taste.stoker.title)) else continue
    sentences = remark.split_in(ascii_set(".?!"))
    expect sentences.filter(sentence => not was_told(sentence, @heard[at])) == []
  }

  remarks
}

fn remarks_during(seed: Int, events: [Event]) -> List<Text> {
  var hearing = Hearing { night: Night.new(seed) }, remarks = List<Text>()
  for event in events { remarks.extend(hearing.tell(event)) }
  remarks
}

test "a stoker who slept through a revenge doesn't name the avenger" {
  reminder = Event.remind(:survival(:rook, :trap(:jude)))
  remarks = remarks_during(54, [
    :betray(:rook, :jude),
    :vow(:vera, :nell),
    :vow(:vera, :jude),
    :disguise(:jude),
    :wed(:jude, :rook),
    :vow(:moss, :nell),
    :wed(:vera, :nell),
    :revenge(:jude, :rook),
    reminder,
    reminder,
    :peril(:vera),
    :death(:vera),
    :escape(:rook),
  ])

  // Finn heard the revenge, and Dolly only a reminder.
  expect remarks.any(line => line.starts_with("Finn, waking: \"Will Rook get out of Jude's trap?"))
  expect remarks.any(line => {
    line.starts_with("Dolly, jolted awake: \"Will Rook get out of the powder store?")
  })
}

test "whatever a stoker says of the tale was in the words that they heard" (seed: u16) {
  for teller in [Teller.rambler, :dabbler] {
    _ = remarks_during(seed, play(teller, seed).tale.events)
  }
}
