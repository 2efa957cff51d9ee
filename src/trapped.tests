// Reads the scenes as they're printed, and checks that they leave those in danger where they are.
import ./account
import ./cast { Character }
import ./night { Night }
import ./plot { Event, Question }
import ./prose
import ./samples { allowed_events }
import ./screen
import ./tellers { Teller, play }
import ./transcripts { deed_in, unwrapped }

// Words that put someone somewhere, have them do what the trapped can't, or tell of a danger.
const places = "bed court door fair gate grave harbor home inn market quay room taproom window"

const deeds = "boots broke came dance dropped gave heard knife lay letters looked pistol ring said "
  + "sharpened stood walked went wrote"

const dangers = "bear blade blaze cave cell crypt danger fire fuse gale gallows hang hanging "
  + "hangman ice mine noose peril pit powder prison quicksand rail rope sands sawmill smoke tide "
  + "tower trap trapped"

fn unsuitable_in(sentence: Str) -> List<Text> {
  plain = sentence.replace("went unsettled", "").lower_ascii()  // It's said of a score.
  words = plain.split_in(ascii_set(" ,:'\""))
  words
    .filter(word => [places, deeds, dangers].any(list => list.words().has(word)))
    .map(word => Text(word))
}

// Someone's belongings can be anywhere, so naming them as an owner doesn't count.
fn names(words: Str, who: Character) -> Bool {
  words.replace("{who}'s {who.treasure}", "").replace("{who}'s sea chest", "").contains(who.title)
}

// A night, with what a player would remember of it.
type Reading {
  night: Night,
  trapped: List<Character> = [],
  tale: Text = "",
  deeds: Map<Event, Text> = Map(),  // What each betrayal was, when it was last told.
}

fn Reading.tell(edit self, event: Event) {
  scene = @night.tale.events.size
  closed = @night.tell(event)
  words = unwrapped(screen.scene(@night, closed).text().cut_text("\n\n").0)
  @tale.add(" {scene + 1}. {words}")

  if event is :rescue(_, who) | :escape(who) | :death(who) { @trapped.retain(one => one != who) }
  stuck = @trapped.filter(who => not (event is :remind(:survival(one, _)) and one == who))
  if event is :peril(who) | :arrest(who, _) | :revenge(_, who) { @trapped.push(who) }

  // A betrayal has the next version if the usual one would be the same deed again.
  var version = scene
  if event is :betray(_, _) {
    if @deeds.get(event) == deed_in(prose.narrate(event, closed, [], scene)) { version += 1 }
    @deeds[event] = deed_in(words)
  }

  usual = prose.narrate(event, closed, [], version)
  expect Character.all.all(who => words.contains(who.title) or not names(usual, who))
  if not stuck.any(who => names(usual, who)) {
    expect words == usual
    return
  }

  // The usual words for a deed are written for the free, so none of them may be about the trapped.
  deed = prose.narrate(event, closed.filter(question => question.genre() == :danger), [], version)
  for sentence in words.split_in(ascii_set(".!")) {
    if deed.contains(sentence.trim()) {
      expect not stuck.any(who => names(sentence, who))
    } else {
      expect unsuitable_in(sentence) == []
    }
  }
}

test "the trapped stay where they are, during the night and in the finished tale" (seed: u16) {
  for teller in [Teller.hoarder, :rambler, :weaver, :dabbler] {
    var reading = Reading { night: Night.new(seed) }
    for event in play(teller, seed).tale.events { reading.tell(event) }
    expect unwrapped(account.account(reading.night).text()).contains("={reading.tale} ==")
  }
}

test "so they do in each wording of each event, whichever of its people is in danger" {
  opening = each(
    Event.theft(:nell),
    Event.disguise(:nell),
    Event.vow(:nell, :jude),
    Event.love(:nell, :jude),
    Event.betray(:nell, :jude),
  )
  var reading = Reading { night: Night.new(1) }
  reading.tell(opening)
  reading.tell(:peril(each(Character.nell, Character.jude)))

  // The wording goes by the scene's number, and no event has more than four.
  for _ in 0..4 {
    for event in allowed_events(reading.night.tale) {
      var next = copy reading
      next.tell(event)
    }

    reading.tell(:remind(opening.poses() else panic("it raises a question")))
  }
}
