// What the storyteller takes away: the tale, how each stoker took it, and the loose ends.
import ./listener { Entry, Listener, Verdict, max_followed }
import ./narrator
import ./night { Night }
import ./page { Page }
import ./phrases
import ./tale { Tale, is_unanswered }

// A scene that wakes a stoker up by this much has made them lean in.
const leaning_gain = 3

pub fn account(night: Night) -> Page {
  var page = Page.new()
  add_ending(edit page, night)
  if not night.tale.events.is_empty() {
    add_tale(edit page, night)
    add_chart(edit page, night)
    for listener in night.listeners { add_listener(edit page, listener) }
    add_advice(edit page, night)
  }

  add_loose_ends(edit page, night.tale)
  page
}

pub fn tale_so_far(night: Night) -> Page {
  var page = Page.new()
  if night.tale.events.is_empty() {
    page.line("Nothing has been told yet.")
  } else {
    add_tale(edit page, night)
  }

  page
}

// One scene, as the tale has it.
pub fn excerpt(night: Night, scene: Int) -> Page {
  var page = Page.new()
  add_scene(edit page, night, scene)
  page
}

fn add_ending(edit page: Page, night: Night) {
  time = phrases.clock(night.tale.events.size)
  if night.is_won() {
    page.heading("DAWN")
    page.paragraph("Gray light comes down the ventilator, and the Halcyon steams into port.")
    page.paragraph(match night.naps() {
      0 => "Not one stoker closed an eye. They'll be telling this on other ships."
      1..=2 => "There was a nap or two, but you have a bucket here whenever you want it."
      else => "There was a good deal of snoring, but the engine never stopped."
    })
  } else if night.is_over() {
    page.heading("ADRIFT")
    page.paragraph("At {time} the needle touches zero and the engine stops, short of port.")
  } else {
    page.heading("BROKEN OFF")
    page.paragraph("At {time} you climb the ladder, and leave the stokers to their coal.")
  }
}

fn add_tale(edit page: Page, night: Night) {
  page.heading("Your tale")
  for scene in 0..night.tale.events.size { add_scene(edit page, night, scene) }
}

fn add_scene(edit page: Page, night: Night, scene: Int) {
  page.paragraph(narrator.wording(night, scene), lead: "{scene + 1}. ".pad_start(4))
}

fn add_chart(edit page: Page, night: Night) {
  page.heading("How they listened")
  numbers = List.filled_by(night.tale.events.size, scene => "{scene + 1}".pad_start(3))
  page.line("Scene{numbers.join("")}")
  for listener in night.listeners {
    marks = listener.diary.map(entry => "  {mark(entry)}")
    page.line("{listener.taste.stoker.title.pad_end(5)}{marks.join("")}")
  }

  page.line("(! leaned in, - listened, . flagged, v nodded off, z asleep)")
}

fn mark(entry: Entry) -> Str {
  claim (result == "z") == (entry.heard is none)

  if entry.heard is none { return "z" }
  if entry.reactions.has(:nods_off) { return "v" }
  if entry.gain >= leaning_gain { "!" } else if entry.gain >= -1 { "-" } else { "." }
}

fn add_listener(edit page: Page, listener: Listener) {
  scores = listener.diary.flat_map(entry => scores_in(entry))
  page.line()
  tally = if scores.is_empty() {
    "had no guess settled"
  } else {
    "guessed {scores.count(is_right => is_right)} of {scores.size} right"
  }

  page.line("{listener.taste.stoker}, who cared about {listener.taste.favorite}, {tally}.")
  for scene, entry in listener.diary {
    if turning_point(entry) is some(text) {
      page.paragraph(text, lead: "{scene + 1}. ".pad_start(6))
    }
  }
}

// Whether each guess that the scene settled was right. One at a question that they had given up on
// is left out, since the player couldn't see it.
fn scores_in(entry: Entry) -> List<Bool> {
  entry.payoffs.filter(payoff => payoff.verdict != :too_late).filter_map(payoff => {
    payoff.guess.map(made => entry.heard?.answer_to(payoff.question) == made.answer)
  })
}

fn turning_point(entry: Entry) -> Text? {
  event = try entry.heard
  if entry.reactions.has(:nods_off) {
    return "Nodded off during {phrases.mention(event)}, {cause_of_sleep(entry)}."
  }

  if entry.gain < leaning_gain { return none }
  best = entry.payoffs.max_by(payoff => payoff.thrill) else panic("suspense alone isn't enough")
  "Leaned in at {phrases.mention(event)}, {cause_of_thrill(best.verdict)}."
}

fn cause_of_sleep(entry: Entry) -> Text {
  for reaction in entry.reactions {
    match reaction {
      :gives_up(question) => return "tired of waiting on {phrases.topic(question)}"
      :muddled => return "lost among too many questions"
      :bored => return "with nothing happening"
      else => {}
    }
  }

  "too long without a satisfying answer"
}

fn cause_of_thrill(verdict: Verdict) -> Str {
  match verdict {
    :twist => "thoroughly misled"
    :called_it => "proud to have seen it coming"
    :surprised => "taken by surprise"
    :too_soon | :too_late => panic("a mistimed answer thrills nobody")
  }
}

table Fault | advice: Str {
  slow      | "Questions were left until someone gave up. Answer the oldest sooner, or remind them of it."
  hasty     | "Answers came before anyone had time to wonder. Put a scene or two in between."
  crowded   | "Too many questions were open at once. Close one before you raise a fifth."
  empty     | "There were scenes with nothing to wait for. Raise the next question before you answer the last."
  scenic    | "Scenes were spent on the scenery. A clue or a reminder passes the time better."
}

// Names the fault that the crew met most often.
fn add_advice(edit page: Page, night: Night) {
  var faults = List<Fault>()
  for listener in night.listeners {
    for scene, entry in listener.diary { faults.extend(faults_in(night.tale, scene, entry)) }
  }

  if Fault.all.max_by(fault => faults.count(met => met == fault)) is some(worst)
      and faults.has(worst) {
    page.line()
    page.paragraph(worst.advice, lead: "For next time: ")
  }
}

// A stoker who has napped is out of step with the tale, so a complaint counts only if the tale
// bears it out.
fn faults_in(tale: Tale, scene: Int, entry: Entry) -> List<Fault> {
  open = tale.open_after(scene)
  var faults = List<Fault>()
  for reaction in entry.reactions {
    match reaction {
      :gives_up(question) if open.has(question) => faults.push(:slow)
      :muddled if open.size > max_followed => faults.push(:crowded)
      :bored if open.is_empty() => faults.push(:empty)
      :bored if entry.heard == :stall => faults.push(:scenic)
      else => {}
    }
  }

  for payoff in entry.payoffs {
    if tale.opening_scene(payoff.question) == scene - 1 { faults.push(:hasty) }
  }

  faults
}

fn add_loose_ends(edit page: Page, tale: Tale) {
  // No false loose end is listed.
  claim before phrases.numbered(_, question) { is_unanswered(tale.events, question) }

  page.heading("Loose ends")
  if tale.loose_ends().is_empty() { page.line("None.") }
  for question in tale.loose_ends() { page.line(phrases.numbered(tale, question)) }
}
