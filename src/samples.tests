// Tales, nights and lines for tests.
import random
import ./cast { Character }
import ./night { Night }
import ./plot { Event, Question }
import ./tale { Tale }

pub fn tale_of(events: [Event]) -> Tale {
  var tale = Tale.new()
  for event in events { _ = tale.tell(event) }
  tale
}

pub fn night_of(events: [Event], seed: Int = 1) -> Night {
  var night = Night.new(seed)
  for event in events { _ = night.tell(event) }
  night
}

// Every event that the player could type next, whether or not the tale allows it.
pub fn all_events(tale: Tale) -> List<Event> {
  var events: List<Event> = [:stall]
  for question in tale.questions() { events.push(:remind(question)) }
  for a in Character.all {
    events.extend([:theft(a), :disguise(a), :peril(a), :escape(a), :death(a), :clue(a)])
    for b in Character.all {
      events.extend([:vow(a, b), :love(a, b), :betray(a, b), :arrest(a, b), :unmask(a, b)])
      events.extend([:rescue(a, b), :wed(a, b), :spurn(a, b), :revenge(a, b), :forgive(a, b)])
    }
  }

  events
}

pub fn allowed_events(tale: Tale) -> List<Event> {
  all_events(tale).filter(event => tale.refusal(event) is none)
}

// Most allowed events raise a question, so this often picks among the others, to reach rare ones.
pub fn random_event(tale: Tale, edit rng: random.Rng) -> Event {
  var events = allowed_events(tale)
  if rng.below(2) == 0 {
    open = tale.loose_ends()
    events.retain(event => open.any(question => event.answers(question) or event.recalls(question)))
  }

  rng.choice(events) else Event.stall
}

pub fn random_tale(seed: Int, scenes: Int) -> Tale {
  var tale = Tale.new(), rng = random.new(seed)
  for _ in 0..scenes { _ = tale.tell(random_event(tale, edit rng)) }
  tale
}

pub fn all_questions() -> List<Question> {
  var questions = List<Question>()
  for a in Character.all {
    questions.extend([:thief(a), :stranger(a), :survival(a, :mishap)])
    for b in Character.all.filter(who => who != a) {
      questions.extend([:survival(a, :gallows(b)), :survival(a, :trap(b))])
      questions.extend([:loyalty(a, b), :courtship(a, b), :grudge(a, b)])
    }
  }

  questions
}

// Lines that begin with the word, and go on in all sorts of right and wrong ways.
pub fn attempts_at(word: Str) -> List<Text> {
  var lines = List<Text>()
  for start in [Text(word), " {word.upper_ascii()}"] {
    for colon in ["", ":", " :"] {
      for operand in ["", " 1", " 0", " 99999999999999999999", " #1", " one", " 1 2"] {
        for end in ["", ":", ": Rain.", " Rain."] { lines.push("{start}{colon}{operand}{end}") }
      }
    }
  }

  lines
}

test "no question that a tale can raise is missing from the list" (event: Event) {
  if event.poses() is some(question) and not (event.pair() is some((a, b)) and a == b) {
    expect all_questions().has(question)
  }
}
