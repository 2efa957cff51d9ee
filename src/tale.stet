// The tale so far. It stores only its events, and what's open or closed is worked out from them, so
// the two can't disagree. A scene is a position in that list.
import ./cast { Character }
import ./continuity { can_follow, is_true_reason }
import ./plot { Event, Question }

pub type Tale { pub readonly events: List<Event> = [] }
  claim every scene, event in @events { can_follow(@events[..scene], event) }

  // Only a betrayal that breaks a vow poses a question that was raised before.
  claim every scene, event in @events {
    if event.poses() is some(question) and is_raised(@events[..scene], question) {
      event is :betray(a, b) and is_unanswered(@events[..scene], :loyalty(a, b))
    }
  }

  // An arrest or a revenge comes after the question that it answers.
  claim every scene, event in @events {
    (if event is :arrest(_, victim) { is_raised(@events[..scene], :thief(victim)) })
      and (if event is :revenge(a, b) { is_raised(@events[..scene], :grudge(a, b)) })
  }

// Why an event can't be told next.
pub type Refusal =
  | same_person
  | dead(Character)
  | in_danger(Character)
  | safe(Character)
  | married(Character)
  | spurned(beloved: Character, suitor: Character)
  | wrong_way(suitor: Character, beloved: Character)
  | no_mystery(suspect: Character)
  | not_open(Question)
  | already_asked(Question)

pub spec fn is_raised(events: [Event], question: Question) -> Bool {
  any event in events { event.poses() == question }
}

pub spec fn has_no_repeats(questions: [Question]) -> Bool {
  every at in 0..questions.size {
    every earlier in 0..at { questions[earlier] != questions[at] }
  }
}

// The scene is the first to pose the question.
pub spec fn raises(events: [Event], scene: Int, question: Question) -> Bool {
  0 <= scene < events.size
    and events[scene].poses() == question
    and every earlier in 0..scene { events[earlier].poses() != question }
}

// A scene raised the question, and none since has answered it.
pub spec fn is_unanswered(events: [Event], question: Question) -> Bool {
  any raised in 0..events.size {
    raises(events, raised, question)
      and every later in raised + 1..events.size { not events[later].answers(question) }
  }
}

// The question was open before this scene, and the scene answered it.
pub spec fn closes(events: [Event], scene: Int, question: Question) -> Bool {
  0 <= scene < events.size
    and is_unanswered(events[..scene], question)
    and events[scene].answers(question)
}

pub proof fn raises_only_once(tale: Tale, question: Question, first: Int, second: Int) {
  require 0 <= first < tale.events.size, 0 <= second < tale.events.size
  require tale.raised_in(first) == question, tale.raised_in(second) == question
  claim first == second
}

pub proof fn closes_only_once(tale: Tale, question: Question, first: Int, second: Int) {
  require closes(tale.events, first, question), closes(tale.events, second, question)
  claim first == second
}

// What was asked earlier never stands in the way of answering an open question. The exception is a
// revenge that would only break a vow, which the game doesn't suggest, as it needs an open grudge.
pub proof fn answer_is_never_a_repeat(tale: Tale, question: Question, event: Event) {
  require is_unanswered(tale.events, question), event.answers(question)
  require not (question is :loyalty(_, _) and event is :revenge(_, _))
  claim tale.refusal(event) is not some(:already_asked(_))
}

pub fn Tale.new() -> Tale { Tale {} }

pub fn Tale.opening_scene(self, question: Question) -> Int? {
  @events.find_where(event => event.poses() == question)
}

pub fn Tale.raised_in(self, scene: Int) -> Question? {
  require 0 <= scene < @events.size
  claim every question: Question { (result == question) == raises(@events, scene, question) }

  question = try @events[scene].poses()
  if @opening_scene(question) == scene { question } else { none }
}

pub fn Tale.is_open(self, question: Question) -> Bool {
  claim result == is_unanswered(@events, question)

  opened = @opening_scene(question) else return false
  not @events[opened + 1..].any(event => event.answers(question))
}

// Every question that was ever raised, oldest first.
pub fn Tale.questions(self) -> List<Question> {
  claim every question: Question { result.has(question) == is_raised(@events, question) }
  claim has_no_repeats(result)

  var questions = List<Question>()
  for event in @events {
    if event.poses() is some(question) { questions.push_unique(question) }
  }

  questions
}

// The number by which the player knows a question that was raised.
pub fn Tale.number_of(self, question: Question) -> Int {
  1 + (@questions().find(question) else panic("the question was raised"))
}

pub fn Tale.loose_ends(self) -> List<Question> {
  claim every question: Question { result.has(question) == is_unanswered(@events, question) }
  claim has_no_repeats(result)

  @questions().filter(question => @is_open(question))
}

// The loose ends as they stood when this scene had been told.
pub fn Tale.open_after(self, scene: Int) -> List<Question> {
  require 0 <= scene < @events.size

  Tale { events: @events[..scene + 1] }.loose_ends()
}

// The questions that `tell` returned for this scene.
pub fn Tale.closed_in(self, scene: Int) -> List<Question> {
  require 0 <= scene < @events.size
  claim every question: Question { result.has(question) == closes(@events, scene, question) }

  earlier = Tale { events: @events[..scene] }
  earlier.loose_ends().filter(question => @events[scene].answers(question))
}

// Those who were in danger as this scene began.
pub fn Tale.trapped_in(self, scene: Int) -> List<Character> {
  require 0 <= scene < @events.size
  claim every who: Character {
    result.has(who) == continuity.is_in_danger(@events[..scene], who)
  }

  earlier = Tale { events: @events[..scene] }
  Character.all.filter(who => earlier.is_in_danger(who))
}

// Adds the event, and returns the questions that it closed.
pub fn Tale.tell(edit self, event: Event) -> List<Question> {
  claim fails == ((old self).refusal(event) is not none)
  claim @events == if succeeds { old @events + [event] } else { old @events }
  claim if succeeds { has_no_repeats(result) }
  claim if succeeds {
    every question: Question {
      result.has(question) == (is_unanswered(old @events, question) and event.answers(question))
    }
  }

  if @refusal(event) is some(refusal) { fail refusal }
  closed = @loose_ends().filter(question => event.answers(question))
  @events.push(event)
  closed
}

pub fn Tale.refusal(self, event: Event) -> Refusal? {
  claim (result is none) == can_follow(@events, event)
  claim if result is some(reason) { is_true_reason(@events, event, reason) }

  // A vow can be broken even by someone who has betrayed its ward before.
  breaks_vow = event is :betray(traitor, ward) and @is_open(:loyalty(traitor, ward))
  if not breaks_vow and event.poses() is some(question) and @opening_scene(question) is not none {
    return :already_asked(question)
  }

  // Whether B will marry A is the same question as whether A will marry B.
  if event is :love(a, b) and @opening_scene(:courtship(b, a)) is not none {
    return :already_asked(:courtship(b, a))
  }

  if event.pair() is some((a, b)) and a == b { return :same_person }

  match event {
    :theft(who) | :disguise(who) => @unless_alive(who)
    :peril(who) => @unless_free(who)
    :vow(maker, ward) => @unless_alive(maker) else @unless_alive(ward)
    :love(a, b) => @unless_alive(a) else @unless_alive(b) else @unless_eligible(a, b)
    :betray(traitor, wronged) => @unless_free(traitor) else @unless_alive(wronged)
    :arrest(thief, victim) => @unless_open(:thief(victim)) else @unless_free(thief)
    :unmask(who, followed) => @unless_open(:stranger(followed)) else @unless_free(who)
    :rescue(hero, saved) => @unless_in_danger(saved) else @unless_free(hero)
    :escape(who) | :death(who) => @unless_in_danger(who)
    :wed(a, b) => @unless_free(a) else @unless_free(b) else @unless_eligible(a, b)
    :spurn(beloved, suitor) => @unless_open(:courtship(suitor, beloved))
    :revenge(a, b) => @unless_open(:grudge(a, b)) else @unless_free(a) else @unless_free(b)
    :forgive(a, b) => @unless_open(:grudge(a, b))
    :clue(suspect) => @unless_alive(suspect) else @unless_suspect(suspect)
    :remind(question) => @unless_open(question)
    :stall => none
  }
}

fn Tale.is_in_danger(self, who: Character) -> Bool {
  claim result == continuity.is_in_danger(@events, who)

  @loose_ends().any(question => question is :survival(endangered, _) and endangered == who)
}

fn Tale.is_married(self, who: Character) -> Bool {
  @events.any(event => event is :wed(a, b) and (a == who or b == who))
}

fn Tale.unless_alive(self, who: Character) -> Refusal? {
  if @events.has(:death(who)) { :dead(who) } else { none }
}

// Someone in danger can talk and be talked about, but can't go anywhere or meet a second danger.
fn Tale.unless_free(self, who: Character) -> Refusal? {
  if @is_in_danger(who) { :in_danger(who) } else { @unless_alive(who) }
}

fn Tale.unless_in_danger(self, who: Character) -> Refusal? {
  if @is_in_danger(who) { none } else { @unless_alive(who) else Refusal.safe(who) }
}

// A courtship that was answered with a no must stay that way.
fn Tale.unless_eligible(self, a: Character, b: Character) -> Refusal? {
  if @is_married(a) { return :married(a) }
  if @is_married(b) { return :married(b) }
  if @events.has(:spurn(a, b)) { return :spurned(a, b) }
  if @events.has(:spurn(b, a)) { return :spurned(b, a) }
  none
}

fn Tale.unless_open(self, question: Question) -> Refusal? {
  if @is_open(question) { return none }
  if question is :courtship(a, b) and @is_open(:courtship(b, a)) { return :wrong_way(b, a) }
  :not_open(question)
}

fn Tale.unless_suspect(self, suspect: Character) -> Refusal? {
  claim (result is none) == continuity.is_suspect(@events, suspect)

  is_suspect = @loose_ends().any(question => Event.clue(suspect).recalls(question))
  if is_suspect { none } else { :no_mystery(suspect) }
}
