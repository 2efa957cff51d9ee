// A plain model of the numbers in NOTES.md, and of the reasons that the account gives. It borrows
// only what an event means, which plot's claims cover, the guesses, and the names for events and
// questions. Keep its numbers written out, and apart from the game's.
import ./account
import ./crew { Taste }
import ./guess
import ./night { Night }
import ./phrases
import ./plot { Event, Genre, Question }
import ./screen
import ./tellers { Teller, play }

// A question on a stoker's mind. They've given up once its patience is 0.
data Thread { question: Question, patience: Int, waited: Int = 0, was_recalled: Bool = false }

data Pay { question: Question, amount: Int, feeling: Text }

data Mind {
  taste: Taste,
  alertness: Int = 12,
  nap: Int = 0,
  heard: List<Event> = [],
  threads: List<Thread> = [],
  story: Text = "",  // What the account should say of where they leaned in or nodded off.
}

data Model {
  minds: List<Mind>,
  steam: Int = 8,
  asked: List<Question> = [],
  open: List<Question> = [],
}

fn Mind.nature(self) -> (Int, Genre) {
  match @taste.stoker {
    :dolly => (6, :romance)
    :olaf => (6, :honor)
    :kwame => (8, :mystery)
    :finn => (4, :danger)
  }
}

fn Mind.care(self, question: Question) -> Int {
  var care = 1
  if question.is_about(@taste.favorite) { care += 2 }
  if question.genre() == @nature().1 { care += 1 }
  care
}

// Returns the scene's gain, and whether it was a twist.
fn Mind.hear(
  edit self,
  scene: Int,
  event: Event,
  raised: Question?,
  closed: [Question],
) -> (Int, Bool) {
  var gain = if scene >= 17 { -5 } else if scene >= 9 { -4 } else { -3 }
  var is_twist = false, got_answer = false, kept = List<Thread>()
  var pays = List<Pay>(), given_up = List<Question>()
  for thread in @threads {
    question = thread.question
    waited = thread.waited + 1
    if closed.has(question) {
      got_answer = true
      if waited == 1 or thread.patience == 0 { continue }
      var amount = @care(question) + min(waited / 2, 3), feeling = "taken by surprise"
      if guess.guess(@taste, @heard, question) is some(made) {
        if made.answer == event.answer_to(question) {
          feeling = "proud to have seen it coming"
        } else if made.because is not none {
          amount += 2
          feeling = "thoroughly misled"
          is_twist = true
        }
      }

      gain += amount
      pays.push(Pay { question, amount, feeling })
    } else if event.recalls(question) and not thread.was_recalled {
      kept.push(Thread { question, patience: @nature().0, waited, was_recalled: true })
    } else if not event.answers(question) {
      if thread.patience == 1 {
        gain -= 2
        given_up.push(question)
      }

      kept.push(Thread { ..thread, patience: max(thread.patience - 1, 0), waited })
    }
  }

  news = if event is :remind(question) { question } else { raised }
  if news is some(question) and not kept.any(thread => thread.question == question) {
    kept.push(Thread { question, patience: @nature().0 })
  }

  cares = kept.filter(thread => thread.patience > 0).map(thread => @care(thread.question))
  gain += cares.max() else 0
  if cares.size > 4 { gain -= 2 }
  is_dull = event == :stall or (cares.is_empty() and not got_answer)
  if is_dull { gain -= 1 }

  @threads = kept
  @heard.push(event)
  @alertness = (@alertness + gain).clamp(0, 20)
  if @alertness == 0 {
    @nap = 3
    why = why_asleep(given_up, cares.size, is_dull)
    @story.add(" {scene}. Nodded off during {phrases.mention(event)}, {why}.")
  } else if gain >= 3 {
    @story.add(" {scene}. Leaned in at {phrases.mention(event)}, {why_gripped(pays, closed)}.")
  }

  (gain, is_twist)
}

fn why_asleep(given_up: [Question], followed: Int, is_dull: Bool) -> Text {
  if given_up.first() is some(question) { return "tired of waiting on {phrases.topic(question)}" }
  if followed > 4 { return "lost among too many questions" }
  if is_dull { "with nothing happening" } else { "too long without a satisfying answer" }
}

// `closed` has the oldest question first.
fn why_gripped(pays: [Pay], closed: [Question]) -> Text {
  best = pays.filter(pay => pays.all(other => other.amount <= pay.amount))
  for question in closed {
    if best.first_where(pay => pay.question == question) is some(pay) { return pay.feeling }
  }

  panic("only an answer makes a stoker lean in")
}

fn Mind.doze(edit self, is_twist: Bool) {
  for edit thread in @threads {
    thread.waited += 1
    thread.patience = max(thread.patience - 1, 0)
  }

  @nap = if is_twist { 0 } else { @nap - 1 }
  if @nap == 0 { @alertness = 8 }
}

// Scenes count from 1. Returns each stoker's gain, or none for a sleeper.
fn Model.tell(edit self, scene: Int, event: Event) -> List<Int?> {
  closed = @open.filter(question => event.answers(question))
  @open.retain(question => not closed.has(question))
  var raised: Question? = none
  if event.poses() is some(question) and not @asked.has(question) {
    raised = question
    @asked.push(question)
    @open.push(question)
  }

  var gains = List<Int?>(), is_twist = false
  for edit mind in @minds {
    if mind.nap > 0 {
      gains.push(none)
    } else {
      (gain, was_misled) = mind.hear(scene, event, raised, closed)
      gains.push(gain)
      is_twist = is_twist or was_misled
    }
  }

  for at, gain in gains {
    if gain is none { @minds[at].doze(is_twist) }
  }

  @steam = (@steam + gains.count(gain => gain is not none) - 3).clamp(0, 8)
  gains
}

fn bars_in(line: Str) -> Int {
  (line.cut('[').1 else panic("it has a gauge")).cut(']').0.count("#")
}

fn compare(seed: Int, events: [Event]) {
  var night = Night.new(seed)
  var model = Model { minds: night.listeners.map(listener => Mind { taste: listener.taste }) }
  for scene, event in events {
    _ = night.tell(event)
    gains = model.tell(scene + 1, event)
    expect night.steam == model.steam
    expect night.is_over() == (model.steam == 0 or scene + 1 == 24)
    expect night.is_won() == (model.steam > 0 and scene + 1 == 24)

    status = screen.status(night).text()
    gauges = status.lines().filter(line => line.contains("["))
    expect gauges.size == 5 and bars_in(gauges[0]) == model.steam
    for at, mind in model.minds {
      listener = night.listeners[at]
      entry = listener.diary[scene]
      expect entry.heard.map(_ => entry.gain) == gains[at]
      expect (listener.alertness, listener.is_awake()) == (mind.alertness, mind.nap == 0)
      expect bars_in(gauges[at + 1]) == (mind.alertness + 1) / 2
      expect gauges[at + 1].ends_with("asleep") == (mind.nap > 0)
      for question in model.asked {
        expect listener.patience_left(question)
          == mind.threads.first_where(thread => thread.question == question)?.patience
      }
    }
  }

  text = account.account(night).text()
  for mind in model.minds { expect story_in(text, mind.taste) == mind.story }
}

// The lines under a stoker's tally in the account, unwrapped.
fn story_in(account: Str, taste: Taste) -> Text {
  section = account.cut_text("\n{taste.stoker}, who cared about").1 else panic("each has a section")
  lines = section.cut_text("\n\n").0.cut('\n').1 else ""
  lines.words().map(word => " {word}").join("")
}

test "the steam, alertness, patience and the account's reasons follow the notes" (seed: u16) {
  for teller in [Teller.droner, :hoarder, :blurter, :rambler, :weaver, :dabbler] {
    compare(seed, play(teller, seed).tale.events)
  }
}

test "so do those of a night that's told well enough to reach full alertness" {
  night = play(:watchful, 1)
  expect night.listeners.any(listener => listener.alertness == 20)
  compare(1, night.tale.events)
}
