// How the game and the stokers refer to questions, answers, events and the time.
import ./cast { Character }
import ./dangers { mishap, trap }
import ./plot { Answer, Event, Question }
import ./tale { Tale }

pub fn ask(question: Question) -> Text {
  match question {
    :thief(victim) => "Who stole {belonging(victim)}?"
    :stranger(followed) => "Who is the masked stranger following {followed}?"
    :survival(who, :mishap) => "Will {who} survive {mishap(who).place}?"
    :survival(who, :gallows(robbed)) => "Will {who} escape hanging for {belonging(robbed)}?"
    :survival(who, :trap(avenger)) => "Will {who} get out of {avenger}'s trap?"
    :loyalty(maker, ward) => "Will {maker} keep {maker.his} vow to save {ward}?"
    :courtship(suitor, beloved) => "Will {suitor} marry {beloved}?"
    :grudge(wronged, traitor) => "Will {wronged} take revenge on {traitor}?"
  }
}

pub fn numbered(tale: Tale, question: Question) -> Text {
  "#{tale.number_of(question)} {ask(question)}"
}

// The question as it's known to someone who has heard only a reminder of it. A reminder doesn't say
// who set a trap or what was stolen, since that would give away an answer that they slept through.
pub fn ask_as_reminded(question: Question) -> Text {
  match question {
    :survival(who, :gallows(_)) => "Will {who} escape hanging?"
    :survival(who, :trap(_)) => "Will {who} get out of {trap(who).place}?"
    else => ask(question)
  }
}

pub fn state(answer: Answer) -> Text {
  match answer {
    :yes => "Yes."
    :no => "No."
    :it_was(who) => "It was {who}."
  }
}

// A few words by which to refer back to an event.
pub fn mention(event: Event) -> Text {
  match event {
    :theft(victim) => "the theft of the {victim.treasure}"
    :disguise(followed) => "the stranger at {followed}'s heels"
    :peril(who) => "{who} in {mishap(who).place}"
    :vow(maker, ward) => "{maker}'s vow to {ward}"
    :love(suitor, beloved) => "{suitor} falling for {beloved}"
    :betray(traitor, wronged) => "{traitor} selling {wronged} out"
    :arrest(thief, _) => "{thief}'s arrest"
    :unmask(who, _) => "{who}'s unmasking"
    :rescue(hero, saved) => "{hero} saving {saved}"
    :escape(who) => "{who}'s escape"
    :death(who) => "{who}'s death"
    :wed(a, b) => "{a} and {b}'s wedding"
    :spurn(beloved, suitor) => "{beloved} turning {suitor} down"
    :revenge(avenger, target) => "{avenger}'s revenge on {target}"
    :forgive(wronged, traitor) => "{wronged} forgiving {traitor}"
    :clue(suspect) => "the clue against {suspect}"
    :remind(question) => "the reminder of {topic(question)}"
    :stall => "the scenery"
  }
}

pub fn topic(question: Question) -> Text {
  match question {
    :thief(victim) => belonging(victim)
    :stranger(followed) => "{followed}'s masked stranger"
    :survival(who, _) => "{who}'s plight"
    :loyalty(maker, ward) => "{maker}'s vow to {ward}"
    :courtship(suitor, beloved) => "{suitor}'s love for {beloved}"
    :grudge(wronged, traitor) => "{wronged}'s grudge against {traitor}"
  }
}

// The topic as it's known to someone who has heard only the answer. A wedding doesn't say which of
// a couple was the suitor, so they're named in the order of the cast.
pub fn topic_as_answered(question: Question) -> Text {
  :courtship(a, b) = question else return topic(question)
  if Int(a) < Int(b) { "{a} and {b} courting" } else { "{b} and {a} courting" }
}

pub fn belonging(owner: Character) -> Text { "{owner}'s {owner.treasure}" }

// Takes the wordings in turn, so that the same number always gets the same one.
pub fn pick(number: Int, wordings: [Text]) -> Text { wordings[number % wordings.size] }

// The time at which a scene begins.
pub fn clock(scene: Int) -> Text {
  minutes = 22 * 60 + 20 * scene
  hour = minutes / 60 % 24
  "{(hour + 11) % 12 + 1}:{(minutes % 60).zero_pad(2)} {if hour < 12 { "am" } else { "pm" }}"
}

expect [0, 5, 6, 24].map(scene => clock(scene)) == ["10:00 pm", "11:40 pm", "12:00 am", "6:00 am"]
