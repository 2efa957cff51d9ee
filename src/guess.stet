// How a stoker guesses at an answer. This module never sees the tale, only what one stoker heard.
import ./cast { Character }
import ./crew { Taste }
import ./plot { Answer, Event, Question }

// `because` is the event that swayed them most, or none for a mere hunch.
pub data Guess { answer: Answer, because: Event? }

// Returns none for a mystery that has no suspect left.
pub fn guess(taste: Taste, heard: [Event], question: Question) -> Guess? {
  claim if result is some(made) and made.because is some(reason) { heard.has(reason) }
  claim if result is some(made) and made.answer is :it_was(who) {
    not heard.has(:death(who)) and not question.is_about(who)
  }

  evidence = without_old_clues(heard, question)
  answer = try possible_answers(heard, question).max_by(answer => {
    hunch(taste, question, answer) + evidence.sum(event => support(taste, event, question, answer))
  })

  reasons = evidence.filter(event => support(taste, event, question, answer) > 0)
  Guess { answer, because: reasons.max_by(event => support(taste, event, question, answer)) }
}

// A clue from before the stoker heard of this mystery belongs to another one.
fn without_old_clues(heard: [Event], question: Question) -> List<Event> {
  start = heard.find_where(event => event.poses() == question or event == :remind(question))
    else heard.size
  heard[..start].filter(event => event is not :clue(_)) + heard[start..]
}

fn possible_answers(heard: [Event], question: Question) -> List<Answer> {
  if question.genre() != :mystery { return [:yes, :no] }
  suspects = Character.all.filter(who => not question.is_about(who) and not heard.has(:death(who)))
  suspects.map(who => Answer.it_was(who))
}

// How likely the answer seems before any evidence.
fn hunch(taste: Taste, question: Question, answer: Answer) -> Int {
  hope = taste.stoker.hope + if question.is_about(taste.favorite) { 1 } else { 0 }
  match answer {
    :it_was(who) => if who == taste.foe { 1 } else if who == taste.favorite { -1 } else { 0 }
    :yes => if question is :grudge(_, _) { -hope } else { hope }
    :no => 0
  }
}

// How strongly the event speaks for the answer, or against it if negative.
fn support(taste: Taste, event: Event, question: Question, answer: Answer) -> Int {
  match answer {
    :it_was(who) => if event == :clue(who) {
      taste.stoker.trust
    } else {
      motive(event, question, who)
    }
    :yes => max(omen(event, question), 0)
    :no => max(-omen(event, question), 0)
  }
}

fn motive(event: Event, question: Question, suspect: Character) -> Int {
  match (question, event) {
    (:thief(_), :arrest(a, _) | :betray(a, _)) if a == suspect => 2
    (:thief(victim), :betray(a, b) | :spurn(a, b)) if a == victim and b == suspect => 3
    (:stranger(followed), :love(a, b) | :vow(a, b)) if a == suspect and b == followed => 3
    (:stranger(followed), :betray(a, b)) if a == followed and b == suspect => 3
    (:stranger(_), :unmask(a, _)) if a == suspect => 2
    else => 0
  }
}

// Positive if the event suggests a yes, and negative for a no.
fn omen(event: Event, question: Question) -> Int {
  match (question, event) {
    (:survival(who, _), :vow(_, b)) if b == who => 3
    (:survival(who, _), :love(_, b) | :escape(b)) if b == who => 2
    (:survival(who, _), :betray(a, _)) if a == who => -3
    (:survival(_, _), :death(_)) => -2
    (:loyalty(maker, ward), :love(a, b)) if a == maker and b == ward => 3
    (:loyalty(maker, _), :rescue(a, _)) if a == maker => 3
    (:loyalty(maker, _), :betray(a, _) | :arrest(a, _)) if a == maker => -4
    (:loyalty(maker, ward), :betray(a, b) | :spurn(a, b)) if a == ward and b == maker => -3
    (:courtship(_, beloved), :love(a, _)) if a == beloved => -4
    (:courtship(suitor, beloved), :love(a, b)) if a != suitor and b == beloved => -2
    (:courtship(_, _), :rescue(a, b) | :vow(a, b))
      if question.is_about(a) and question.is_about(b) => 3
    (:courtship(_, _), :betray(a, b) | :arrest(a, b))
      if question.is_about(a) and question.is_about(b) => -4
    (:grudge(wronged, traitor), :love(a, b) | :vow(a, b)) if a == wronged and b == traitor => -3
    (:grudge(wronged, traitor), :rescue(a, b)) if a == traitor and b == wronged => -4
    (:grudge(wronged, traitor), :arrest(a, b) | :vow(a, b)) if a == traitor and b == wronged => 2
    (:grudge(wronged, _), :revenge(a, _)) if a == wronged => 3
    (:grudge(wronged, _), :forgive(a, _)) if a == wronged => -2
    else => 0
  }
}
