import ./cast { Character }
import ./plot { Event, Question }
import ./samples { night_of }
import ./screen
import ./tellers { Teller, play }
import ./transcripts { unwrapped }

fn account_of(events: [Event], seed: Int = 1) -> Text { account(night_of(events, seed)).text() }

test "the account says where a stoker leaned in, and why" {
  text = account_of([:theft(:vera), :clue(:rook), :arrest(:moss, :vera)])
  expect text.contains(
    "Kwame, who cared about Rook, guessed 0 of 1 right.\n   3. Leaned in at Moss's arrest, thoroughly misled.\n"
  )
  expect account_of([:theft(:vera), :clue(:rook), :arrest(:rook, :vera)])
    .contains("Kwame, who cared about Rook, guessed 1 of 1 right.")
}

test "a right guess is counted even if its answer came too soon to pay" {
  text = account_of([:peril(:nell), :escape(:nell)])
  expect text.contains("Dolly, who cared about Jude, guessed 1 of 1 right.")
  expect text.contains("Olaf, who cared about Vera, guessed 0 of 1 right.")
}

test "the account says where a stoker nodded off, and why" {
  text = account(play(:droner, 1)).text()
  expect text.contains("== ADRIFT") and text.contains("Finn   .  .  v  z  z  z\n")
  expect text.contains("   3. Nodded off during the scenery, with nothing happening.\n")
  expect text.contains("For next time: There were scenes with nothing to wait for.")
}

// The account's lines about one stoker, unwrapped.
fn story_of(stoker: Str, events: [Event]) -> Text {
  text = account_of(events)
  story = text.cut_text("\n{stoker}, who cared about").1 else panic("each stoker has a story")
  unwrapped(story.cut_text("\n\n").0)
}

test "a stoker who nods off on giving up a question was tired of waiting on it" {
  events: List<Event> = [
    :theft(:jude),
    :vow(:jude, :rook),
    :disguise(:moss),
    :theft(:vera),
    :betray(:rook, :jude),
  ]
  expect story_of("Finn", events)
    .ends_with(" 5. Nodded off during Rook selling Jude out, tired of waiting on Jude's fiddle.")
}

test "a stoker who nods off while following five questions was lost among them" {
  events: List<Event> = [
    :love(:moss, :jude),
    :love(:vera, :jude),
    :peril(:moss),
    :peril(:nell),
    :betray(:jude, :nell),
  ]
  expect story_of("Kwame", events)
    .ends_with(" 5. Nodded off during Jude selling Nell out, lost among too many questions.")
}

test "the answer that paid most says why a stoker leaned in" {
  // Olaf is paid 5 for the grudge, which he guessed wrong, and 4 for the tower, which he got right.
  events: List<Event> = [:betray(:vera, :jude), :peril(:vera), :betray(:moss, :nell), :death(:vera)]
  expect story_of("Olaf", events).ends_with(" 4. Leaned in at Vera's death, taken by surprise.")
}

fn advice_in(text: Str) -> Text {
  unwrapped(text.cut_text("\n== Loose ends").0.cut_text("For next time: ").1 else "")
}

test "scenery during an open question isn't called having nothing to wait for" {
  expect advice_in(account_of([:theft(:vera), :stall]))
    == "Scenes were spent on the scenery. A clue or a reminder passes the time better."
}

test "a teller isn't blamed for leaving a question that was answered while a stoker slept" {
  text = account_of(
    events: [
      :love(:nell, :vera),
      :disguise(:nell),
      :spurn(:vera, :nell),
      :vow(:vera, :nell),
      :unmask(:vera, :nell),
      :love(:nell, :rook),
      :betray(:vera, :nell),
      :wed(:nell, :rook),
      :theft(:jude),
      :forgive(:nell, :vera),
      :betray(:vera, :moss),
      :arrest(:nell, :jude),
      :forgive(:moss, :vera),
    ],
    seed: 12_266,
  )

  // Each question was answered two or three scenes after it was raised.
  expect advice_in(text) == ""
}

test "each fault gets its own advice" {
  expect advice_in(account_of([Event.theft(:vera)] + List.filled(5, Event.clue(:rook))))
    .starts_with("Questions were left")
  expect advice_in(account_of([:theft(:vera), :arrest(:rook, :vera)])).starts_with("Answers came")
  expect advice_in(account_of(Character.all.map(who => Event.theft(who)))).starts_with("Too many")
  expect advice_in(account_of([:wed(:rook, :vera)])).contains("nothing to wait for")
}

test "a muddled stoker is the teller's fault only if five questions were open" {
  var tale = Tale.new()
  for who in Character.all { _ = tale.tell(:theft(who)) }
  entry = Entry { heard: :theft(:jude), reactions: [:muddled] }
  expect faults_in(tale, 3, entry) == [] and faults_in(tale, 4, entry) == [:crowded]
}

test cause_of_thrill {
  :twist     => "thoroughly misled"
  :called_it => "proud to have seen it coming"
  :surprised => "taken by surprise"
}

test "the chart marks a gain of 3 as leaning in, and a loss of 2 as flagging" {
  marks = List.filled_by(7, at => Text(mark(Entry { heard: :stall, gain: at - 3 })))
  expect marks.join("") == "..----!"
}

test "the account matches what was seen during the night" (teller: Teller, seed: u16) {
  var night = Night.new(seed), told = "", open = List<Question>(), slept = Set<(Text, Int)>()
  var asked = Set<Question>()
  for scene, event in play(teller, seed).tale.events {
    for listener in night.listeners.filter(listener => not listener.is_awake()) {
      slept.add((listener.taste.stoker.title, scene))
    }

    closed = night.tell(event)
    told.add(" {scene + 1}. {narrator.wording(night, scene)}")
    open.retain(question => not closed.has(question))
    if event.poses() is some(question) and not asked.has(question) {
      asked.add(question)
      open.push(question)
    }

    for page in [screen.scene(night, closed), screen.status(night), screen.questions(night)] {
      expect page.text().lines().all(line => line.size < 80)
    }
  }

  text = account(night).text()
  lines = text.lines()
  expect lines.all(line => line.size < 80)
  expect unwrapped(text).contains("={told} ==")
  expect text.contains("== DAWN") == night.is_won()

  chart = lines.find_where(line => line.starts_with("Scene ")) else panic("there's a chart")
  for row in lines[chart + 1..chart + 5] {
    marks = row.words().list()
    expect marks.size == 1 + night.tale.events.size
    for scene, mark in marks[1..] { expect (mark == "z") == slept.has((marks[0], scene)) }
  }

  heading = lines.find_where(line => line.starts_with("== Loose ends")) else panic("it's listed")
  listed = lines[heading + 1..].filter_map(line => line.cut(' ').1)
  expect listed.join("\n") == open.map(question => phrases.ask(question)).join("\n")
}

// The guess that `questions` shows beside a stoker's name, if there is one.
fn guess_shown(listing: Str, heading: Str, stoker: Str) -> Text? {
  below = listing.cut_text("{heading}\n").1 else panic("an open question is listed")
  row = below.cut_text("  {stoker} ").1 else panic("each stoker has a row")
  Text(try row.cut('\n').0.cut_text(", and guesses: ").1)
}

test "a guess is scored just if its stoker heard the answer, and it was on show until then" (
  seed: u16,
) {
  for teller in [Teller.blurter, :rambler, :weaver, :dabbler] {
    var night = Night.new(seed), settled = [0; 4], right = [0; 4]
    for event in play(teller, seed).tale.events {
      listing = screen.questions(night).text()
      was_awake = night.listeners.map(listener => listener.is_awake())
      closed = night.tell(event)
      for at, listener in night.listeners {
        if not was_awake[at] { continue }
        for question in closed {
          heading = phrases.numbered(night.tale, question)
          shown = guess_shown(listing, heading, listener.taste.stoker.title) else continue
          settled[at] += 1
          if screen.scene(night, closed).text().contains("Answered {heading} {shown}") {
            right[at] += 1
          }
        }
      }
    }

    text = account(night).text()
    for at, listener in night.listeners {
      tally = if settled[at] == 0 {
        "had no guess settled"
      } else {
        "guessed {right[at]} of {settled[at]} right"
      }

      expect text.contains(
        "\n{listener.taste.stoker}, who cared about {listener.taste.favorite}, {tally}.\n"
      )
    }
  }
}

// A few words from each piece of advice that the latest scene gives grounds for.
fn deserved_advice(night: Night) -> List<Text> {
  tale = night.tale
  scene = tale.events.size - 1
  open = tale.loose_ends()
  was_left = open.any(question => night.listeners.any(one => one.patience_left(question) == 0))
  was_hasty = tale.closed_in(scene).any(question => tale.opening_scene(question) == scene - 1)

  var deserved = List<Text>()
  if was_left { deserved.push("left until someone gave up") }
  if was_hasty { deserved.push("before anyone had time to wonder") }
  if open.size > 4 { deserved.push("Too many questions were open") }
  if open.is_empty() { deserved.push("nothing to wait for") }
  if tale.events[scene] == :stall { deserved.push("spent on the scenery") }
  deserved
}

test "the advice names only a fault that the teller made, whenever they quit" (seed: u16) {
  for teller in [Teller.hoarder, :blurter, :rambler, :weaver, :dabbler] {
    // Tellers seldom choose scenery, so this puts some in.
    var events = play(teller, seed).tale.events
    if seed % 2 == 1 { events.insert(seed % events.size, :stall) }

    var night = Night.new(seed), deserved = List<Text>()
    for event in events {
      if night.is_over() { break }
      _ = night.tell(event)
      deserved.extend(deserved_advice(night))
      advice = advice_in(account(night).text())
      expect advice == "" or deserved.any(words => advice.contains(words))
    }
  }
}

test "what's said at dawn agrees with the naps that were seen" (seed: u16) {
  for teller in [Teller.weaver, :dabbler] {
    var night = Night.new(seed), naps = 0
    for event in play(teller, seed).tale.events {
      awake = night.listeners.map(listener => listener.is_awake())
      _ = night.tell(event)
      for at, listener in night.listeners {
        if awake[at] and not listener.is_awake() { naps += 1 }
      }
    }

    if not night.is_won() { continue }
    ending = unwrapped(account(night).text().cut_text("== Your tale").0)
    expect ending.contains("Not one stoker closed an eye") == (naps == 0)
    expect ending.contains("a nap or two") == (1 <= naps <= 2)
    expect ending.contains("a good deal of snoring") == (naps > 2)
  }
}
