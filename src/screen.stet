// What the player sees during the night.
import ./cast { Character }
import ./command { Mistake, Verb }
import ./page { Page }
import ./plot { Question }
import ./prose
import ./tale { Refusal, Tale }

pub fn help() -> Page {
  var page = Page.new()
  page.line("Tell one event a turn. A and B are names, as in: vow rook nell")
  for verb in Verb.all {
    if help_heading(verb) is some(heading) { page.line(heading) }
    page.line("  {"{verb.name} {verb.operands}".pad_end(13)}{verb.meaning}")
  }

  page.line("These take no time: questions, cast, help, quit")
  page
}

table help_heading(verb: Verb) -> Str? {
  :theft  => "To raise a question"
  :arrest => "To answer one and raise the next"
  :unmask => "To answer"
  :clue   => "To keep them waiting"
  else    => none
}

pub fn cast() -> Page {
  var page = Page.new()
  page.line("Your tale is set in the port of Gullhaven. Its people:")
  for who in Character.all {
    page.line("  {who}, {who.role}, who prizes {who.his} {who.treasure}")
  }

  page
}

// The open questions, each with the lines that would answer it.
pub fn questions(tale: Tale) -> Page {
  var page = Page.new()
  if tale.loose_ends().is_empty() { page.line("No question is open.") }
  for question in tale.loose_ends() {
    page.line(numbered(tale, question))
    page.line("    {ways(question)}")
  }

  page
}

// The latest scene, which closed the questions in `closed`.
pub fn scene(tale: Tale, closed: [Question]) -> Page {
  scene = tale.events.size - 1
  event = tale.events[scene]
  var page = Page.new()
  page.line()
  page.paragraph(prose.narrate(event, closed, scene), lead: "    ")
  page.line()
  for question in closed {
    answer = event.answer_to(question) else panic("a question is closed by its answer")
    page.line("Answered {numbered(tale, question)} {prose.state(answer)}")
  }

  if event.raises() is some(question) {
    page.line("Raised {numbered(tale, question)}")
    page.line("  To answer: {ways(question)}")
  }

  page
}

pub fn mistake(mistake: Mistake) -> Text {
  match mistake {
    :unknown_verb => "That's not an event. Type help for the list."
    :unknown_name => "The names are {Character.all.map(who => who.name).join(", ")}."
    :usage(verb) => "Type: {"{verb.name} {verb.operands}".trim_end()}   ({verb.meaning})"
    :no_such_question => "No question has that number. Type questions for the list."
  }
}

pub fn refusal(refusal: Refusal) -> Text {
  match refusal {
    :same_person => "That takes two different people."
    :dead(who) => "{who} is dead."
    :in_danger(who) => "{who} is in danger. Settle that first."
    :safe(who) => "{who} isn't in any danger."
    :married(who) => "{who} has married, and nobody in this tale marries twice."
    :no_mystery(suspect) => "There's no open mystery in which {suspect} could be a suspect."
    :not_open(question) => "That question isn't open: {prose.ask(question)}"
    :already_asked(question) => "You've asked that already: {prose.ask(question)}"
  }
}

pub fn numbered(tale: Tale, question: Question) -> Text {
  position = tale.questions().find(question) else panic("the question was raised")
  "#{position + 1} {prose.ask(question)}"
}

fn ways(question: Question) -> Text { command.ways_to_answer(question).join(" | ") }
