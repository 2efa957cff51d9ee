// What the player sees during the night.
import ./cast { Character }
import ./command { Verb, Way }
import ./listener { Listener, max_alertness }
import ./narrator
import ./night { Night, max_steam, scenes_until_dawn }
import ./page { Page }
import ./phrases
import ./plot { Question }
import ./refusals
import ./revision { Revision, Span }
import ./tale { Tale }

pub fn welcome(seed: Int) -> Page {
  var page = Page.new()
  page.heading("KEEP THE STOKERS AWAKE (night {seed})")
  page.paragraph(
    "The steamer Halcyon must make port by dawn, and her four stokers have had no sleep. It takes "
      + "three shovels to hold the steam. You have an upturned bucket to sit on, and a story."
  )
  page.line()
  page.paragraph(
    "An open question keeps a stoker awake, most of all if it's about their favorite. Let it ripen "
      + "for a few scenes before you answer it, but not until they give up. Nobody can follow more "
      + "than four at once. Mislead a stoker's guess, and the shout will wake the sleepers."
  )
  page.line()
  page
}

pub fn help() -> Page {
  var page = Page.new()
  page.line("Tell one event a turn. A and B are names, as in: vow rook nell")
  for verb in Verb.all {
    if help_heading(verb) is some(heading) { page.line(heading) }
    page.line("  {"{verb.name} {verb.operands}".pad_end(13)}{verb.meaning}")
  }

  page.line("To use your own words, add them after a colon, as in: stall: Fog came in.")
  page.line("These take no time: questions, cast, help, quit, tale, reword, back, cut")
  page.line("  tale             Read the tale so far.")
  page.line("  reword N: WORDS  Give scene N new words, or with none, the stock ones.")
  page.line("  back             Take back the last scene.")
  page.line("  back N           Take back scene N and all after it.")
  page.line("  cut N            Take out just scene N, and move the later ones up.")
  page
}

table help_heading(verb: Verb) -> Str? {
  :theft  => "To raise a question"
  :arrest => "To answer one and raise the next"
  :unmask => "To answer"
  :clue   => "To keep them waiting"
  else    => none
}

pub fn cast(night: Night) -> Page {
  var page = Page.new()
  page.line("Your tale is set in the port of Gullhaven. Its people:")
  for who in Character.all {
    page.line("  {who}, {who.role}, who prizes {who.his} {who.treasure}")
  }

  page.line("Your listeners:")
  for listener in night.listeners {
    taste = listener.taste
    page.line("  {taste.stoker} {taste.stoker.sketch}. Favorite: {taste.favorite}.")
  }

  page.line()
  page
}

// Where a night stands once it has been opened or revised, when it may be over.
pub fn resumption(night: Night) -> Page {
  if not night.is_over() { return status(night) }
  var page = Page.new()
  page.line()
  page.line(refusals.night_is_over)
  page
}

// The open questions, each with the lines that would answer it, and where the stokers stand.
pub fn questions(night: Night) -> Page {
  var page = Page.new()
  if night.tale.loose_ends().is_empty() { page.line("No question is open.") }
  for question in night.tale.loose_ends() {
    page.line(phrases.numbered(night.tale, question))
    add_ways(edit page, night, question)
    for listener in night.listeners {
      page.line("  {listener.taste.stoker.title.pad_end(6)}{standing(listener, question)}")
    }
  }

  page
}

fn standing(listener: Listener, question: Question) -> Text {
  left = listener.patience_left(question) else return "slept through the asking"
  if left == 0 { return "has lost interest" }
  made = listener.guess(question) else return "{waiting(left)}, and has no suspect"
  "{waiting(left)}, and guesses: {phrases.state(made.answer)}"
}

fn waiting(scenes_left: Int) -> Text {
  if scenes_left == 1 { "is about to give up" } else { "will wait {scenes_left} scenes" }
}

// The latest scene, which closed the questions in `closed`, and how the crew took it.
pub fn scene(night: Night, closed: [Question]) -> Page {
  tale = night.tale
  scene = tale.events.size - 1
  event = tale.events[scene]
  raised = tale.raised_in(scene)
  var page = Page.new()
  page.line()
  page.paragraph(narrator.wording(night, scene), lead: "    ")
  remarks = night.talk.remarks
  if not remarks.is_empty() { page.line() }
  for remark in remarks { page.paragraph(remark, lead: "- ") }

  if not closed.is_empty() or raised is not none { page.line() }
  for question in closed {
    answer = event.answer_to(question) else panic("a question is closed by its answer")
    page.line("Answered {phrases.numbered(tale, question)} {phrases.state(answer)}")
  }

  if raised is some(question) {
    page.line("Raised {phrases.numbered(tale, question)}")
    add_ways(edit page, night, question)
  }

  page
}

// The lines for some scenes of the night as it was before the revision. They aren't wrapped, so
// they can be typed back in.
pub fn given_back(revision: Revision, earlier: Night, scenes: Span) -> Page {
  lead = match revision {
    :reword(_, _) => "Was"
    :back(_) => "Took back"
    :cut(_) => "Cut"
  }

  var page = Page.new()
  for scene in scenes.first..=scenes.last {
    page.line("{lead} {scene + 1}: {command.line_of(earlier, scene)}")
  }

  page
}

// The clock, the gauges and the open questions, shown before each turn.
pub fn status(night: Night) -> Page {
  scene = night.tale.events.size
  var page = Page.new()
  page.heading(
    "{phrases.clock(scene)}, scene {scene + 1} of {scenes_until_dawn}. Steam {gauge(night.steam, max_steam)}"
  )
  for listener in night.listeners {
    name = "{listener.taste.stoker} ({listener.taste.favorite})"
    bar = gauge(listener.alertness.ceil_div(2), max_alertness / 2)
    page.line("{name.pad_end(13)}{bar} {mood(listener, night.tale)}")
  }

  for question in night.tale.loose_ends() {
    page.line("  {phrases.numbered(night.tale, question)}")
  }

  page.line("What happens next?")
  page
}

fn mood(listener: Listener, tale: Tale) -> Text {
  if not listener.is_awake() { return "asleep" }
  question = listener.hook() else return "has nothing to wait for"
  if not tale.is_open(question) {
    return "slept through the answer to #{tale.number_of(question)}"
  }

  left = listener.patience_left(question) else panic("a hook is on the stoker's mind")
  grip = if listener.care(question) > 1 { "hooked on" } else { "half following" }
  "{grip} #{tale.number_of(question)}, and {waiting(left)}"
}

fn gauge(level: Int, full: Int) -> Text { "[{"#".repeat(level)}{".".repeat(full - level)}]" }

// The lines that would answer an open question now, and why each of the others has to wait.
fn add_ways(edit page: Page, night: Night, question: Question) {
  if night.is_over() { return }
  var ready = List<Text>(), withheld = List<Text>()
  for way in command.ways_to_answer(question, night.tale) {
    if obstacle(night.tale, way) is some(reason) {
      withheld.push("  Not now: {way.line} ({reason})")
    } else {
      ready.push(way.line)
    }
  }

  if not ready.is_empty() { page.line("  To answer: {ready.join(" | ")}") }
  for line in withheld { page.line(line) }
}

// Why a suggested line would be refused, or none if it can be told.
fn obstacle(tale: Tale, way: Way) -> Text? {
  if way.events is [event] { return refusals.refusal(try tale.refusal(event)) }
  if way.events.any(event => tale.refusal(event) is none) { return none }
  "Everyone who could be WHO is dead or in danger."
}
