import ./cast { Character }
import ./crew { Taste }
import ./night { Night }
import ./plot { Event }
import ./prose
import ./samples { all_events, all_questions, night_of }
import ./tale { Tale }
import ./tellers { Teller, play }

fn kwame() -> Listener {
  Listener.new(Taste { stoker: :kwame, favorite: :nell, foe: :moss })
}

// What a stoker would say of the latest scene, if nothing else had been said.
fn remarks_alone(listener: Listener) -> List<Text> {
  var talk = Talk.new()
  talk.respond([listener])
  talk.remarks
}

test "a stoker guesses aloud, gives a reason, and shouts at a twist" {
  var listener = kwame()
  listener.listen(:theft(:vera), :thief(:vera), [])
  expect remarks_alone(listener) == ["Kwame: \"Moss took that sapphire. Pending evidence.\""]

  listener.listen(:clue(:rook), none, [])
  expect remarks_alone(listener)
    == ["Kwame: \"Rook took that sapphire. Think of the clue against Rook.\""]

  listener.listen(:arrest(:jude, :vera), :survival(:jude, :gallows(:vera)), [:thief(:vera)])
  expect remarks_alone(listener)
    == ["Kwame: \"OF COURSE! I read too much into the clue against Rook!\""]
}

test "a stoker says nothing about a question that's nothing to them" {
  var listener = kwame()
  listener.listen(:love(:jude, :vera), :courtship(:jude, :vera), [])
  expect remarks_alone(listener) == []
}

test "a stoker mourns their favorite, and doesn't cheer" {
  var listener = kwame()
  listener.listen(:peril(:nell), :survival(:nell, :mishap), [])
  listener.listen(:death(:nell), none, [:survival(:nell, :mishap)])
  expect remarks_alone(listener) == ["Kwame: \"I had hoped Nell would last the night.\""]
}

test "a sleeper is silent until they wake" (seed: u16) {
  var night = Night.new(seed)
  for event in play(Teller.rambler, seed).tale.events {
    _ = night.tell(event)
    for listener in night.listeners {
      was_asleep = listener.diary.last()?.heard is none
      said = remarks_alone(listener)
      if was_asleep { expect (not said.is_empty()) == listener.is_awake() }
    }
  }
}

fn is_shout(remark: Str) -> Bool {
  ["NO! ", "THE DEVIL! ", "OF COURSE! ", "WHAT! "].any(word => remark.contains(word))
}

test "the shout that wakes a sleeper is heard, even if its scene pays better for something else" {
  events: List<Event> = [
    :wed(:moss, :nell),
    :betray(:nell, :moss),
    :vow(:rook, :moss),
    :vow(:jude, :nell),
    :vow(:nell, :moss),
    :revenge(:moss, :nell),
    :betray(:rook, :moss),
    :rescue(:jude, :nell),
  ]
  said = night_of(events, seed: 1023).talk.remarks
  expect said[0].starts_with("Dolly, jolted awake")
  expect said.any(line => is_shout(line))
}

test "a stoker shouts just when a scene was a twist to them" (seed: u16) {
  for teller in [Teller.rambler, :weaver, :dabbler] {
    var night = Night.new(seed)
    for scene, event in play(teller, seed).tale.events {
      _ = night.tell(event)
      for listener in night.listeners {
        expect remarks_alone(listener).any(line => is_shout(line))
          == listener.diary[scene].payoffs.any(payoff => payoff.verdict == :twist)
      }
    }
  }
}

test "a stoker who changes their guess says so, even with a new question on their mind" {
  events: List<Event> = [:theft(:nell), :betray(:vera, :nell), :arrest(:vera, :nell)]
  expect night_of(events[..1], seed: 49).talk.remarks[0]
    .starts_with("Olaf: \"Moss took that spyglass.")

  said = night_of(events[..2], seed: 49).talk.remarks
  expect said[0].contains("Vera took that spyglass.")
  expect said[1].ends_with("Then: \"Nell's spyglass? For once, Dolly is right.\"")
  expect night_of(events, seed: 49).talk.remarks[1].starts_with("Olaf: \"Told you.")
}

// The guesses that a player would take from a scene's remarks. One who agrees with another stoker
// has to leave no doubt about which guess they mean.
fn guesses_aloud(night: Night) -> List<Spoken> {
  answers = [Answer.yes, :no] + Character.all.map(who => Answer.it_was(who))
  var guesses = List<Spoken>()
  for remark in night.talk.remarks {
    speaker = night.listeners.first_where(one => remark.starts_with(one.taste.stoker.title))
      else panic("a remark begins with its stoker")
    stoker = speaker.taste.stoker
    for words in remark.split_text(" Then: ") {
      var meant =
        guesses.filter(said => said.stoker != stoker and words.contains(said.stoker.title))
      if Set.of(meant.map(said => phrases.topic(said.question))).size > 1 {
        meant.retain(said => words.contains(phrases.topic(said.question)))
        expect not meant.is_empty()
      }

      meant.retain(said => speaker.followed().has(said.question))
      guesses.extend(meant.map(said => Spoken { ..said, stoker }))
      for question in speaker.followed() {
        for answer in answers {
          fits = (answer is :it_was(_)) == (question.genre() == :mystery)
          if fits and words.contains(prediction(question, answer)) {
            guesses.push(Spoken { stoker, question, answer })
          }
        }
      }
    }
  }

  guesses
}

test "a stoker's guess at a question that they follow is the last that they said" (seed: u16) {
  for teller in [Teller.rambler, :weaver, :dabbler] {
    var night = Night.new(seed), spoken = List<Spoken>()
    for event in play(teller, seed).tale.events {
      _ = night.tell(event)
      spoken.extend(guesses_aloud(night))
      for listener in night.listeners {
        stoker = listener.taste.stoker
        for question in listener.followed() {
          made = listener.guess(question) else continue
          latest = spoken.last_where(said => said.stoker == stoker and said.question == question)
            else continue
          expect latest.answer == made.answer
        }
      }
    }
  }
}

// Cheers that claim only to have thought of the answer. Any other is taken for a boast.
const modest_cheers: List<Text> = [
  "I knew it!",
  "There! I had a feeling.",
  "My heart told me so.",
  "Thought as much.",
  "Ha. No surprise to me.",
  "As I expected.",
  "Just as I reasoned.",
  "It all fits.",
  "Precisely so.",
  "Saw it coming!",
  "Yes! I thought so!",
  "I'm good at this!",
]

test "a stoker boasts only of the answer that they last gave aloud" (seed: u16) {
  for teller in [Teller.rambler, :weaver, :dabbler] {
    var night = Night.new(seed), spoken = List<Spoken>()
    for scene, event in play(teller, seed).tale.events {
      _ = night.tell(event)
      for listener in night.listeners {
        stoker = listener.taste.stoker
        entry = listener.diary[scene]
        best =
          entry.payoffs.max_by(payoff => (payoff.verdict == :twist, payoff.thrill)) else continue
        is_subdued = entry.reactions.has(:nods_off) or event == :death(listener.taste.favorite)
        if best.verdict != :called_it or is_subdued { continue }

        said = night.talk.remarks
        line = said.first_where(line => line.starts_with(stoker.title)) else panic("they cheer")
        is_boast = not modest_cheers.has(line.split('"').list()[1])
        latest = spoken.last_where(one => one.stoker == stoker and one.question == best.question)
        has_said_so = latest?.answer == event.answer_to(best.question)
        expect has_said_so or not is_boast

        // Olaf never misses a chance. But after a nap, he may have meant a danger that was over.
        has_napped = listener.diary.any(earlier => earlier.heard is none)
        if stoker == :olaf and not has_napped { expect is_boast == has_said_so }
      }

      spoken.extend(guesses_aloud(night))
    }
  }
}

test "stokers who share a guess don't repeat it" {
  said = night_of([:vow(:rook, :nell), :peril(:nell)]).talk.remarks
  expect said.size == 4 and said.count(line => line.contains("Nell will get out of it")) == 1
  expect said[1..].all(line => line.contains("Dolly"))
}

// All that a stoker might go on to say, if this were the only scene that they had heard.
fn sayings_after(event: Event, closed: [Question]) -> List<Text> {
  var listener = kwame(), spoken = List<Spoken>()
  listener.listen(event, event.poses(), closed)
  reactions = listener.diary[0].reactions
    + [Reaction.wakes]
    + listener.followed().map(question => Reaction.gives_up(question))
  reactions.filter_map(reaction => comment(listener, reaction, edit spoken))
}

test "scenes that sound the same leave a stoker with the same things to say" {
  var scenes = all_questions().map(question => (Event.remind(question), List<Question>()))
  for event in all_events(Tale.new()) {
    for question in all_questions().filter(question => event.answers(question)) {
      // These two are only ever told of someone in danger.
      if event is :rescue(_, saved) | :death(saved) and question.genre() != :danger {
        scenes.push((event, [question, :survival(saved, :mishap)]))
      } else {
        scenes.push((event, [question]))
      }
    }
  }

  var sayings = Map<Text, List<Text>>()
  for (event, closed) in scenes {
    said = sayings_after(event, closed)
    expect sayings.get_or_insert(prose.narrate(event, closed, [], 0), said) == said
    expect sayings.get_or_insert(prose.narrate(event, closed, Character.all, 0), said) == said
  }
}

test "a reminder of the gallows doesn't tell a stoker who the thief was" {
  expect sayings_after(:remind(:survival(:nell, :gallows(:vera))), [])
    .any(line => line.starts_with("Will Nell escape hanging? "))
  expect sayings_after(:arrest(:nell, :vera), [])
    .any(line => line.starts_with("Will Nell escape hanging for Vera's sapphire? "))
}

test "a wedding doesn't tell a stoker who the suitor was" {
  courtship = each(Question.courtship(:jude, :vera), Question.courtship(:vera, :jude))
  expect sayings_after(:wed(:jude, :vera), [courtship])
    .has("Hold on, when did we hear about Vera and Jude courting?")
}

test prediction {
  :thief(:vera), :it_was(:rook)    => "Rook took that sapphire"
  :stranger(:vera), :it_was(:rook) => "That's Rook following Vera"
  :survival(:nell, :mishap), :yes  => "Nell will get out of it"
  :survival(:nell, :mishap), :no   => "Nell's done for"
  :loyalty(:rook, :nell), :yes     => "Rook will stand by Nell"
  :loyalty(:rook, :nell), :no      => "Rook will let Nell down"
  :courtship(:jude, :vera), :yes   => "Jude and Vera will marry"
  :courtship(:jude, :vera), :no    => "Vera will never have Jude"
  :grudge(:jude, :nell), :yes      => "Jude will make Nell pay"
  :grudge(:jude, :nell), :no       => "Jude will let Nell off"
}
