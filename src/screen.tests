import ./plot { Event }
import ./tellers { Teller, play }

// The questions in the order that they were raised, and which are open, as a player would note
// them.
data Notes { asked: List<Question> = [], open: List<Question> = [] }

fn Notes.label(self, question: Question) -> Text {
  "#{1 + (@asked.find(question) else panic("it was noted"))} {phrases.ask(question)}"
}

// Returns the lines that should report the scene.
fn Notes.record(edit self, event: Event) -> List<Text> {
  var lines = List<Text>()
  for question in @open {
    verdict = match event.answer_to(question) else continue {
      :yes => "Yes."
      :no => "No."
      :it_was(who) => "It was {who}."
    }

    lines.push("Answered {@label(question)} {verdict}")
  }

  @open.retain(question => not event.answers(question))
  if event.poses() is some(question) and not @asked.has(question) {
    @asked.push(question)
    @open.push(question)
    lines.push("Raised {@label(question)}")
  }

  lines
}

fn starting_with(page: Page, starts: [Str]) -> List<Text> {
  text = page.text()
  text.lines().filter(line => starts.any(start => line.starts_with(start))).map(line => line.trim())
}

test "the screen reports just what each scene answered, raised and left open" (seed: u16) {
  var night = Night.new(seed), notes = Notes {}
  for event in play(:dabbler, seed).tale.events {
    closed = night.tell(event)
    expect starting_with(scene(night, closed), ["Answered", "Raised"]) == notes.record(event)

    labels = notes.open.map(question => notes.label(question))
    expect starting_with(status(night), ["  #"]) == labels
    expect starting_with(questions(night), ["#"]) == labels
  }
}

test "a number on the screen can be typed back in" (seed: u16) {
  var night = Night.new(seed)
  for event in play(:dabbler, seed).tale.events {
    _ = night.tell(event)
    asked = night.tale.questions()
    labels = starting_with(questions(night), ["#"])
    for at, question in night.tale.loose_ends() {
      shown = labels[at].cut(' ').0
      for number in [shown, shown[1..]] {
        expect command.parse("remind {number}", asked) == :tell(:remind(question), "")
      }
    }
  }
}

// The refusal that the line gets, or none if it's accepted.
fn reply_to(tale: Tale, line: Str) -> Text? {
  :tell(event, "") = command.parse(line, tale.questions()) else panic("it's read as an event")
  var next = copy tale
  _ = next.tell(event) catch e { return refusals.refusal(e) }
  none
}

// Types each line that's suggested under the heading, as a player would.
fn try_suggestions(tale: Tale, question: Question, page: Page, heading: Str) {
  below = page.text().cut_text("{heading}\n").1.map(rest => Text(rest)) else panic("it's shown")
  var rows = below.cut_text("\n  Dolly").0.lines(), offered = List<Str>(), withheld = List<Str>()
  if rows[0].strip_prefix("  To answer: ") is some(lines) {
    offered = lines.split_text(" | ")
    _ = rows.remove(0)
  }

  for line in offered {
    expect Character.all.any(who => reply_to(tale, line.replace("WHO", who.name)) is none)
  }

  for row in rows {
    (line, reason) =
      (row.strip_prefix("  Not now: ") else panic("nothing else is here")).cut_text(" (")
    withheld.push(line)
    if not line.contains("WHO") {
      expect reason == "{reply_to(tale, line) else panic("it's refused")})"
      continue
    }

    expect reason == "Everyone who could be WHO is dead or in danger.)"
    for who in Character.all {
      reply = reply_to(tale, line.replace("WHO", who.name)) else panic("it's refused")
      expect question.is_about(who)
        or reply == "{who} is dead."
        or reply.starts_with("{who} is in danger.")
    }
  }

  for line in offered + withheld {
    for who in Character.all {
      expect command.parse(line.replace("WHO", who.name), tale.questions()) is :tell(answer, "")
        and answer.answers(question)
        and tale.refusal(answer) is not some(:already_asked(_))
    }
  }

  // Each way to answer is shown once, in the usual order.
  ways = command.ways_to_answer(question, tale).map(way => way.line)
  expect offered.join("|") == ways.filter(line => not withheld.has(line)).join("|")
  expect withheld.join("|") == ways.filter(line => not offered.has(line)).join("|")
}

test "a line that's offered is accepted, and any other is refused for the reason shown" (
  seed: u16,
) {
  for teller in [Teller.hoarder, :rambler, :dabbler] {
    var night = Night.new(seed)
    for at, event in play(teller, seed).tale.events {
      closed = night.tell(event)
      if night.is_over() {
        for page in [scene(night, closed), questions(night)] {
          expect starting_with(page, ["  To answer:", "  Not now:"]) == []
        }

        continue
      }

      tale = night.tale
      if tale.raised_in(at) is some(question) {
        try_suggestions(
          tale,
          question,
          scene(night, closed),
          "Raised {phrases.numbered(tale, question)}",
        )
      }

      listed = questions(night)
      for question in tale.loose_ends() {
        try_suggestions(tale, question, listed, phrases.numbered(tale, question))
      }
    }
  }
}

test "the gauges say when a stoker is hooked on a question that's closed" (seed: u16) {
  var night = Night.new(seed)
  for event in play(:dabbler, seed).tale.events {
    _ = night.tell(event)
    for listener in night.listeners.filter(listener => listener.is_awake()) {
      question = listener.hook() else continue
      expect mood(listener, night.tale).starts_with("slept through the answer")
        == not night.tale.is_open(question)
    }
  }
}
