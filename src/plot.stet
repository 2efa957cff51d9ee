// What can happen in a tale, which question each event poses, and which ones it answers.
import ./cast { Character }

// Where an event has two characters, the first one acts and the second is acted on.
pub type Event =
  | theft(victim: Character)
  | disguise(followed: Character)
  | peril(Character)
  | vow(Character, Character)
  | love(Character, Character)
  | betray(Character, Character)
  | arrest(thief: Character, victim: Character)
  | unmask(stranger: Character, followed: Character)
  | rescue(Character, Character)
  | escape(Character)
  | death(Character)
  | wed(Character, Character)
  | spurn(Character, Character)
  | revenge(Character, Character)
  | forgive(Character, Character)
  | clue(suspect: Character)
  | remind(Question)
  | stall

pub type Question =
  | thief(victim: Character)         // Who robbed the victim?
  | stranger(followed: Character)    // Who is behind the mask?
  | survival(Character, Danger)      // Will they get out alive?
  | loyalty(Character, Character)    // Will the first keep a vow to save the second?
  | courtship(Character, Character)  // Will the first marry the second?
  | grudge(Character, Character)     // Will the first take revenge on the second?

pub type Danger = mishap | gallows(robbed: Character) | trap(avenger: Character)
pub type Answer = yes | no | it_was(Character)
pub type Genre = mystery | danger | romance | honor

// The question that the event raises, unless an earlier scene has raised it.
pub fn Event.poses(self) -> Question? {
  match self {
    :theft(victim) => :thief(victim)
    :disguise(followed) => :stranger(followed)
    :peril(who) => :survival(who, :mishap)
    :vow(maker, ward) => :loyalty(maker, ward)
    :love(suitor, beloved) => :courtship(suitor, beloved)
    :betray(traitor, wronged) => :grudge(wronged, traitor)
    :arrest(thief, victim) => :survival(thief, :gallows(victim))
    :revenge(avenger, target) => :survival(target, :trap(avenger))
    :unmask(_, _) | :rescue(_, _) | :escape(_) | :death(_) | :wed(_, _) | :spurn(_, _) => none
    :forgive(_, _) | :clue(_) | :remind(_) | :stall => none
  }
}

// What the event says about the question, or none if it leaves the question open.
pub fn Event.answer_to(self, question: Question) -> Answer? {
  match (question, self) {
    (:thief(victim), :arrest(thief, robbed)) if robbed == victim => :it_was(thief)
    (:stranger(followed), :unmask(who, behind)) if behind == followed => :it_was(who)
    (:survival(who, _), :rescue(_, saved) | :escape(saved)) if saved == who => :yes
    (:survival(who, _), :death(dead)) if dead == who => :no
    (:loyalty(maker, ward), :rescue(a, b)) if a == maker and b == ward => :yes
    (:loyalty(maker, ward), :betray(a, b) | :revenge(a, b)) if a == maker and b == ward => :no
    (:courtship(a, b), _) if self == :wed(a, b) or self == :wed(b, a) => :yes

    // Nobody marries twice, so a wedding to someone else is final.
    (:courtship(_, _), :wed(a, b)) if question.is_about(a) or question.is_about(b) => :no
    (:courtship(suitor, beloved), :spurn(a, b)) if a == beloved and b == suitor => :no
    (:grudge(wronged, traitor), :revenge(a, b)) if a == wronged and b == traitor => :yes
    (:grudge(wronged, traitor), :forgive(a, b)) if a == wronged and b == traitor => :no
    (:loyalty(a, b) | :courtship(a, b) | :grudge(a, b), :death(dead)) if dead == a or dead == b =>
      :no
    else => none
  }
}

pub fn Event.answers(self, question: Question) -> Bool { @answer_to(question) is not none }

// Whether the event brings the question back to mind, without answering it.
pub fn Event.recalls(self, question: Question) -> Bool {
  match self {
    :remind(recalled) => recalled == question
    :clue(suspect) => question.genre() == :mystery and not question.is_about(suspect)
    else => false
  }
}

// The two characters in an event that takes two.
pub fn Event.pair(self) -> (Character, Character)? {
  match self {
    :vow(a, b) | :love(a, b) | :betray(a, b) | :arrest(a, b) | :unmask(a, b) => (a, b)
    :rescue(a, b) | :wed(a, b) | :spurn(a, b) | :revenge(a, b) | :forgive(a, b) => (a, b)
    :theft(_) | :disguise(_) | :peril(_) | :escape(_) | :death(_) => none
    :clue(_) | :remind(_) | :stall => none
  }
}

pub fn Question.is_about(self, who: Character) -> Bool {
  match self {
    :thief(a) | :stranger(a) | :survival(a, _) => who == a
    :loyalty(a, b) | :courtship(a, b) | :grudge(a, b) => who == a or who == b
  }
}

pub table Question.genre(self) -> Genre {
  :thief(_) or :stranger(_)       => :mystery
  :survival(_, _)                 => :danger
  :courtship(_, _)                => :romance
  :loyalty(_, _) or :grudge(_, _) => :honor
}

// What "really answers" means to a listener, stated apart from the rule in `answer_to`.
pub proof fn answers_are_real(event: Event, a: Character, b: Character, danger: Danger) {
  require a != b

  // A mystery is solved by naming the culprit in that very mystery, and by nothing else.
  claim (event.answer_to(:thief(a)) == :it_was(b)) == (event == :arrest(b, a))
  claim (event.answer_to(:stranger(a)) == :it_was(b)) == (event == :unmask(b, a))
  claim event.answers(:thief(a)) == (event is :arrest(_, victim) and victim == a)
  claim event.answers(:stranger(a)) == (event is :unmask(_, followed) and followed == a)

  // The answer is yes just when the thing that was asked about happens.
  claim (event.answer_to(:survival(a, danger)) == :yes)
    == (event == :escape(a) or (event is :rescue(_, saved) and saved == a))
  claim (event.answer_to(:loyalty(a, b)) == :yes) == (event == :rescue(a, b))
  claim (event.answer_to(:courtship(a, b)) == :yes) == (event == :wed(a, b) or event == :wed(b, a))
  claim (event.answer_to(:grudge(a, b)) == :yes) == (event == :revenge(a, b))

  // The answer is no only after a death, or a choice by one of those concerned.
  spec one_dies = event == :death(a) or event == :death(b)
  claim (event.answer_to(:survival(a, danger)) == :no) == (event == :death(a))
  claim (event.answer_to(:loyalty(a, b)) == :no)
    == (one_dies or event == :betray(a, b) or event == :revenge(a, b))
  claim (event.answer_to(:grudge(a, b)) == :no) == (one_dies or event == :forgive(a, b))
  spec one_weds = event is :wed(c, d) and (c == a or c == b or d == a or d == b)
  spec one_weds_another = one_weds and event != :wed(a, b) and event != :wed(b, a)
  claim (event.answer_to(:courtship(a, b)) == :no)
    == (one_dies or event == :spurn(b, a) or one_weds_another)
}

// Each question is posed by exactly one event, stated apart from the rule in `poses`.
pub proof fn questions_have_one_source(event: Event, a: Character, b: Character) {
  claim (event.poses() == :thief(a)) == (event == :theft(a))
  claim (event.poses() == :stranger(a)) == (event == :disguise(a))
  claim (event.poses() == :loyalty(a, b)) == (event == :vow(a, b))
  claim (event.poses() == :courtship(a, b)) == (event == :love(a, b))

  // It's the one who was wronged that bears the grudge.
  claim (event.poses() == :grudge(a, b)) == (event == :betray(b, a))

  // The one in danger is the thief and not the victim, and the target and not the avenger.
  claim (event.poses() == :survival(a, :mishap)) == (event == :peril(a))
  claim (event.poses() == :survival(a, :gallows(b))) == (event == :arrest(a, b))
  claim (event.poses() == :survival(a, :trap(b))) == (event == :revenge(b, a))
}

// Whom a question is about, what kind of story it is and what recalls it. Other claims use all
// three, so they're stated here apart from the code.
pub proof fn questions_are_described(a: Character, b: Character, who: Character, danger: Danger) {
  claim every question in [Question.thief(a), :stranger(a), :survival(a, danger)] {
    question.is_about(who) == (who == a)
  }

  claim every question in [Question.loyalty(a, b), :courtship(a, b), :grudge(a, b)] {
    question.is_about(who) == (who == a or who == b)
  }

  claim Question.thief(a).genre() == :mystery and Question.stranger(a).genre() == :mystery
  claim Question.loyalty(a, b).genre() == :honor and Question.grudge(a, b).genre() == :honor
  claim Question.survival(a, danger).genre() == :danger
  claim Question.courtship(a, b).genre() == :romance

  claim every event: Event, question: Question {
    event.recalls(question)
      == (event == :remind(question)
        or (event is :clue(suspect)
          and question is :thief(victim) | :stranger(victim)
          and suspect != victim))
  }
}

// Talking about a question never closes it, and only a mystery is answered with a name.
pub proof fn only_deeds_answer(event: Event, question: Question) {
  claim if event is :clue(_) | :remind(_) | :stall { not event.answers(question) }
  claim if event.answer_to(question) is some(answer) {
    (answer is :it_was(_)) == (question.genre() == :mystery)
  }
}
