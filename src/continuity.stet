// What keeps a tale from contradicting itself, stated apart from the code in `Tale.refusal`.
import ./cast { Character }
import ./plot { Danger, Event, Question }
import ./tale { Refusal, Tale, closes, is_raised, is_unanswered }

pub spec fn is_alive(events: [Event], who: Character) -> Bool { not events.has(:death(who)) }

pub spec fn is_in_danger(events: [Event], who: Character) -> Bool {
  any danger: Danger { is_unanswered(events, :survival(who, danger)) }
}

pub spec fn is_free(events: [Event], who: Character) -> Bool {
  is_alive(events, who) and not is_in_danger(events, who)
}

pub spec fn is_married(events: [Event], who: Character) -> Bool {
  any event in events { event is :wed(a, b) and (a == who or b == who) }
}

pub spec fn may_marry(events: [Event], a: Character, b: Character) -> Bool {
  a != b
    and is_alive(events, a)
    and is_alive(events, b)
    and not is_married(events, a)
    and not is_married(events, b)
    and not events.has(:spurn(a, b))
    and not events.has(:spurn(b, a))
}

pub spec fn is_suspect(events: [Event], who: Character) -> Bool {
  any question: Question {
    is_unanswered(events, question) and Event.clue(who).recalls(question)
  }
}

// Whether the event can be told after these.
pub spec fn can_follow(events: [Event], event: Event) -> Bool {
  match event {
    :theft(a) => is_alive(events, a) and not is_raised(events, :thief(a))
    :disguise(a) => is_alive(events, a) and not is_raised(events, :stranger(a))
    :peril(a) => is_free(events, a) and not is_raised(events, :survival(a, :mishap))
    :vow(a, b) => a != b
      and is_alive(events, a)
      and is_alive(events, b)
      and not is_raised(events, :loyalty(a, b))
    :love(a, b) => may_marry(events, a, b)
      and not is_raised(events, :courtship(a, b))
      and not is_raised(events, :courtship(b, a))
    :betray(a, b) => a != b
      and is_free(events, a)
      and is_alive(events, b)
      and (not is_raised(events, :grudge(b, a)) or is_unanswered(events, :loyalty(a, b)))
    :arrest(a, b) => a != b
      and is_free(events, a)
      and is_unanswered(events, :thief(b))
      and not is_raised(events, :survival(a, :gallows(b)))
    :revenge(a, b) => a != b
      and is_free(events, a)
      and is_free(events, b)
      and is_unanswered(events, :grudge(a, b))
      and not is_raised(events, :survival(b, :trap(a)))
    :unmask(a, b) => a != b and is_free(events, a) and is_unanswered(events, :stranger(b))
    :rescue(a, b) => is_free(events, a) and is_in_danger(events, b)
    :escape(a) | :death(a) => is_in_danger(events, a)
    :wed(a, b) => may_marry(events, a, b) and is_free(events, a) and is_free(events, b)
    :spurn(a, b) => a != b and is_unanswered(events, :courtship(b, a))
    :forgive(a, b) => a != b and is_unanswered(events, :grudge(a, b))
    :clue(a) => is_alive(events, a) and is_suspect(events, a)
    :remind(question) => is_unanswered(events, question)
    :stall => true
  }
}

// What the player is told when the event is refused is so.
pub spec fn is_true_reason(events: [Event], event: Event, reason: Refusal) -> Bool {
  match reason {
    :same_person => event.pair() is some((a, b)) and a == b
    :dead(who) => not is_alive(events, who)
    :in_danger(who) => is_in_danger(events, who)
    :safe(who) => is_alive(events, who) and not is_in_danger(events, who)
    :married(who) => is_married(events, who)
    :spurned(beloved, suitor) => events.has(:spurn(beloved, suitor))
    :wrong_way(suitor, beloved) => is_unanswered(events, :courtship(suitor, beloved))
    :no_mystery(who) => not is_suspect(events, who)
    :not_open(question) => not is_unanswered(events, question)
      and not (question is :courtship(a, b) and is_unanswered(events, :courtship(b, a)))
    :already_asked(question) => is_raised(events, question)
  }
}

// "Will A marry B?" and "Will B marry A?" are one question.
pub proof fn courtship_is_raised_one_way(tale: Tale, a: Character, b: Character) {
  claim not (is_raised(tale.events, :courtship(a, b)) and is_raised(tale.events, :courtship(b, a)))
}

// The tale has settled none of its loose ends in some other way.
pub proof fn no_loose_end_is_moot(tale: Tale, question: Question, who: Character) {
  require is_unanswered(tale.events, question), question.is_about(who)
  claim question.genre() == :mystery or is_alive(tale.events, who)
  claim if question is :courtship(_, _) { not is_married(tale.events, who) }
}

// No later scene contradicts a no. A broken vow is left out, as its maker may still come to the
// rescue.
pub proof fn no_is_final(tale: Tale, question: Question, scene: Int, later: Int) {
  require closes(tale.events, scene, question), scene < later < tale.events.size
  require tale.events[scene].answer_to(question) == :no, question is not :loyalty(_, _)
  claim tale.events[later].answer_to(question) != :yes
}
