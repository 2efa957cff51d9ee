// Reads a line that the player typed.
import system
import ./cast { Character }
import ./night { Night, NoSuchScene }
import ./plot { Event, Question }
import ./revision { Revision }
import ./tale { Tale }

// `words` are as they were typed, since any other refusal comes before theirs.
pub type Command =
  | tell(Event, words: Text)
  | revise(Revision)
  | tale
  | help
  | cast
  | questions
  | quit
  | blank

pub table Verb | operands: Str | meaning: Str {
  theft        | "A"           | "A is robbed. By whom?"
  disguise     | "A"           | "A masked stranger follows A. Who is it?"
  peril        | "A"           | "A falls into danger. Will A survive?"
  vow          | "A B"         | "A swears to save B. Will A keep the vow?"
  love         | "A B"         | "A falls for B. Will they marry?"
  betray       | "A B"         | "A wrongs B, breaking any vow. Will B take revenge?"
  arrest       | "A B"         | "It was A who robbed B. Will A escape hanging?"
  revenge      | "A B"         | "A pays B back, with a trap. Will B get out?"
  unmask       | "A B"         | "A is the stranger who followed B."
  rescue       | "A B"         | "A saves B from danger, keeping any vow."
  escape       | "A"           | "A gets out of danger alone."
  death        | "A"           | "A dies of the danger."
  wed          | "A B"         | "A marries B, and any rivals lose."
  spurn        | "A B"         | "A turns down B's love."
  forgive      | "A B"         | "A gives up the grudge against B."
  clue         | "A"           | "Suspicion falls on A, in the open mysteries."
  remind       | "N"           | "Dwell on question N, to freshen it."
  stall        | ""            | "Describe the scenery."
}

pub type RevisionVerb = reword | back | cut

pub type Mistake =
  | unknown_verb
  | unknown_name
  | usage(Verb)
  | no_such_question
  | revision_usage(RevisionVerb)

// `questions` has all that were raised, in the order that gives them their numbers.
pub fn parse(line: [u8], questions: [Question]) -> Command {
  // A byte that isn't UTF-8 becomes an unprintable character, so words that have one are refused.
  text = system.decode_file_name(line)
  lowered = text.lower_ascii()
  parts = lowered.words().list()
  match parts {
    [] => :blank
    ["help" | "?", ..] => :help
    ["tale"] => :tale
    ["cast"] => :cast
    ["questions"] => :questions
    ["quit"] => :quit
    else => match text.cut(':').1 {
      none => parse_change(parts, none, questions)
      some(words) => parse_change(lowered.cut(':').0.words().list(), words, questions)
    }
  }
}

// `head` is what comes before the first colon, and `words` is all that follows it, if there is one.
fn parse_change(head: [Str], words: Str?, questions: [Question]) -> Command {
  [first, ..] = head else fail Mistake.unknown_verb
  if RevisionVerb.from_name(first) is some(verb) {
    return :revise(parse_revision(verb, head[1..], words))
  }

  verb = Verb.from_name(first) else fail Mistake.unknown_verb
  :tell(parse_event(verb, head[1..], questions), words else "")
}

fn parse_revision(verb: RevisionVerb, operands: [Str], words: Str?) -> Revision {
  usage = Mistake.revision_usage(verb)
  if verb != :reword and words is not none { fail usage }
  match verb {
    :reword => :reword(parse_scene(operands, usage), words else "")
    :back => :back(if operands.is_empty() { none } else { parse_scene(operands, usage) })
    :cut => :cut(parse_scene(operands, usage))
  }
}

fn parse_scene(operands: [Str], usage: Mistake) -> Int {
  [operand] = operands else fail usage
  number = operand.parse_int() catch e {
    if e is :malformed { fail usage }
    fail NoSuchScene {}
  }

  if number < 1 { fail NoSuchScene {} }
  number - 1
}

fn parse_event(verb: Verb, operands: [Str], questions: [Question]) -> Event {
  if operands.size != verb.operands.words().count() { fail Mistake.usage(verb) }
  if verb == :remind {
    number = operands[0].trim_prefix("#").to_int() else fail Mistake.usage(verb)
    if not 1 <= number <= questions.size { fail Mistake.no_such_question }
    return :remind(questions[number - 1])
  }

  var names = List<Character>()
  for word in operands {
    names.push(Character.from_name(word) else fail Mistake.unknown_name)
  }

  match (verb, names[..]) {
    (:theft, [a]) => :theft(a)
    (:disguise, [a]) => :disguise(a)
    (:peril, [a]) => :peril(a)
    (:vow, [a, b]) => :vow(a, b)
    (:love, [a, b]) => :love(a, b)
    (:betray, [a, b]) => :betray(a, b)
    (:arrest, [a, b]) => :arrest(a, b)
    (:revenge, [a, b]) => :revenge(a, b)
    (:unmask, [a, b]) => :unmask(a, b)
    (:rescue, [a, b]) => :rescue(a, b)
    (:escape, [a]) => :escape(a)
    (:death, [a]) => :death(a)
    (:wed, [a, b]) => :wed(a, b)
    (:spurn, [a, b]) => :spurn(a, b)
    (:forgive, [a, b]) => :forgive(a, b)
    (:clue, [a]) => :clue(a)
    (:stall, []) => :stall
    else => panic("{verb.name} has the wrong operands in the table of verbs")
  }
}

// The line that would tell a scene again, in the same words.
pub fn line_of(night: Night, scene: Int) -> Text {
  line = spell(night.tale.events[scene], night.tale)
  own = night.own_words[scene]
  if own.is_empty() { line } else { "{line}: {own}" }
}

fn spell(event: Event, tale: Tale) -> Text {
  match event {
    :theft(a) => "theft {a.name}"
    :disguise(a) => "disguise {a.name}"
    :peril(a) => "peril {a.name}"
    :vow(a, b) => "vow {a.name} {b.name}"
    :love(a, b) => "love {a.name} {b.name}"
    :betray(a, b) => "betray {a.name} {b.name}"
    :arrest(a, b) => "arrest {a.name} {b.name}"
    :revenge(a, b) => "revenge {a.name} {b.name}"
    :unmask(a, b) => "unmask {a.name} {b.name}"
    :rescue(a, b) => "rescue {a.name} {b.name}"
    :escape(a) => "escape {a.name}"
    :death(a) => "death {a.name}"
    :wed(a, b) => "wed {a.name} {b.name}"
    :spurn(a, b) => "spurn {a.name} {b.name}"
    :forgive(a, b) => "forgive {a.name} {b.name}"
    :clue(a) => "clue {a.name}"
    :remind(question) => "remind {tale.number_of(question)}"
    :stall => "stall"
  }
}

// A line that answers a question, and the event that it tells. If it has WHO, for a name of the
// player's choice, it has an event for each of the cast.
pub data Way { line: Text, events: List<Event> }

// The usual ways to answer a question.
pub fn ways_to_answer(question: Question, tale: Tale) -> List<Way> {
  match question {
    :thief(victim) => [by_anyone("arrest WHO {victim.name}", who => :arrest(who, victim))]
    :stranger(followed) => [by_anyone("unmask WHO {followed.name}", who => :unmask(who, followed))]
    :survival(a, _) => [
      by_anyone("rescue WHO {a.name}", who => :rescue(who, a)),
      by_event(:escape(a), tale),
      by_event(:death(a), tale),
    ]
    :loyalty(a, b) => [by_event(:rescue(a, b), tale), by_event(:betray(a, b), tale)]
    :courtship(a, b) => [by_event(:wed(a, b), tale), by_event(:spurn(b, a), tale)]
    :grudge(a, b) => [by_event(:revenge(a, b), tale), by_event(:forgive(a, b), tale)]
  }
}

fn by_event(event: Event, tale: Tale) -> Way { Way { line: spell(event, tale), events: [event] } }

fn by_anyone(take line: Text, event_with: fn(Character) -> Event) -> Way {
  Way { line, events: Character.all.map(event_with) }
}
