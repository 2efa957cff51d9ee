// One stoker's night: what they heard, what they're waiting to know, and how awake that keeps them.
import ./crew { Taste }
import ./guess { Guess }
import ./plot { Event, Question }
import ./tale { has_no_repeats }

pub const max_alertness = 20
const starting_alertness = 12
const waking_alertness = 8
const nap_scenes = 3

// More questions than this are too many to follow.
pub const max_followed = 4

pub type Alertness = Int where 0 <= it <= max_alertness

pub type Listener {
  pub readonly taste: Taste,
  pub readonly alertness: Alertness = starting_alertness,
  pub readonly diary: List<Entry> = [],  // One entry for each scene.
  pub readonly nap_left: Size = 0,
  wonders: List<Wonder> = [],
}
  claim every wonder in @wonders { was_asked(@diary, wonder.question) }

  // The latest entry is the one that they speak from.
  claim if @diary.last() is some(entry) {
    every payoff in entry.payoffs { payoff.is_grounded(@diary) }
  }

  claim if @diary.last() is some(entry) {
    every reaction in entry.reactions { reaction.is_grounded(@diary) }
  }

// A question that the stoker believes is open. If they slept through its answer, it isn't.
data Wonder {
  question: Question,
  first_heard: Int,
  fades_at: Int,  // The last scene that can answer it in time.
  was_freshened: Bool = false,
}

// The moment at which a stoker's patience is looked at. A scene that's being heard isn't in their
// diary yet, so `@diary.size` is that scene, or between scenes the next.
type Time = before(scene: Int) | after(scene: Int)

// How many more scenes can answer it in time.
fn Wonder.patience_left(self, time: Time) -> Int {
  next_scene = match time {
    :before(scene) => scene
    :after(scene) => scene + 1
  }

  max(@fades_at + 1 - next_scene, 0)
}

fn Wonder.is_given_up(self, time: Time) -> Bool { @patience_left(time) == 0 }

fn still_followed(wonders: [Wonder], time: Time) -> List<Question> {
  wonders.filter_map(wonder => if wonder.is_given_up(time) { none } else { wonder.question })
}

pub data Entry {
  heard: Event?,  // This is none for a scene that they slept through.
  payoffs: List<Payoff> = [],
  reactions: List<Reaction> = [],
  gain: Int = 0,  // How much the scene gripped them, less what the hour took.
}

pub data Payoff { question: Question, guess: Guess?, verdict: Verdict, thrill: Int }

// A twist needs a guess that was misled by something in the tale, and not just a wrong hunch.
pub type Verdict = too_soon | too_late | twist | called_it | surprised

pub type Reaction =
  | wonders(Question)
  | reconsiders(Question)
  | guesses_again(Question)
  | gives_up(Question)
  | missed_the_start(Question)
  | muddled
  | bored
  | nods_off
  | wakes
  | roused

pub spec fn was_heard(diary: [Entry], event: Event) -> Bool {
  any entry in diary { entry.heard == event }
}

// They heard the scene that posed the question, or a reminder of it.
pub spec fn was_asked(diary: [Entry], question: Question) -> Bool {
  any entry in diary {
    entry.heard is some(event) and (event.poses() == question or event == :remind(question))
  }
}

pub spec fn was_answered(diary: [Entry], question: Question) -> Bool {
  any entry in diary { entry.heard is some(event) and event.answers(question) }
}

// It refers to nothing that they didn't hear.
pub spec fn Payoff.is_grounded(self, diary: [Entry]) -> Bool {
  was_asked(diary, @question) and if @guess?.because is some(reason) { was_heard(diary, reason) }
}

pub spec fn Reaction.is_grounded(self, diary: [Entry]) -> Bool {
  match self {
    :wonders(question) | :gives_up(question) => was_asked(diary, question)
    :reconsiders(question) | :guesses_again(question) => was_asked(diary, question)
    :missed_the_start(question) => was_answered(diary, question)
    :muddled | :bored | :nods_off | :wakes | :roused => true
  }
}

// The entry pays only for questions in `closed`, and for none of them twice.
pub spec fn Entry.pays_within(self, closed: [Question]) -> Bool {
  @payoffs.all(payoff => closed.has(payoff.question))
    and has_no_repeats(@payoffs.map(payoff => payoff.question))
}

pub spec fn Listener.was_just_misled(self) -> Bool {
  @diary.last() is some(entry) and entry.payoffs.any(payoff => payoff.verdict == :twist)
}

// Whether they're still waiting to know, even if they've given up on it.
pub spec fn Listener.wonders_about(self, question: Question) -> Bool {
  any wonder in @wonders { wonder.question == question }
}

pub fn Listener.new(taste: Taste) -> Listener {
  claim result.alertness == 12 and result.is_awake() and result.diary == []

  Listener { taste }
}

pub fn Listener.is_awake(self) -> Bool { @nap_left == 0 }

pub fn Listener.heard(self) -> List<Event> { @diary.filter_map(entry => entry.heard) }

pub fn Listener.guess(self, question: Question) -> Guess? {
  // A guess's reason was told while the stoker was awake.
  claim if result is some(made) and made.because is some(reason) {
    any entry in @diary { entry.heard == reason }
  }

  // They never suspect someone whose death they heard.
  claim if result is some(made) and made.answer is :it_was(who) {
    every entry in @diary { entry.heard != :death(who) }
  }

  guess.guess(@taste, @heard(), question)
}

// Nothing but a stoker's taste and what they heard goes into a guess.
pub proof fn same_hearing_same_guess(a: Listener, b: Listener, question: Question) {
  require a.taste == b.taste
  require a.diary.filter_map(entry => entry.heard) == b.diary.filter_map(entry => entry.heard)
  claim a.guess(question) == b.guess(question)
}

pub fn Listener.care(self, question: Question) -> Int { care(@taste, question) }

// The questions that they haven't given up on.
pub fn Listener.followed(self) -> List<Question> { still_followed(@wonders, :before(@diary.size)) }

// How many more scenes can answer the question in time, or none if it isn't on the stoker's mind.
pub fn Listener.patience_left(self, question: Question) -> Int? {
  wonder = try @wonders.first_where(wonder => wonder.question == question)
  wonder.patience_left(:before(@diary.size))
}

// The followed question that they care about most.
pub fn Listener.hook(self) -> Question? { @followed().max_by(question => @care(question)) }

// A twist makes a stoker shout loudly enough to wake the others.
pub fn Listener.shouts_at(self, event: Event, closed: [Question]) -> Bool {
  @is_awake() and @payoffs(event, closed).any(payoff => payoff.verdict == :twist)
}

fn Listener.payoffs(self, event: Event, closed: [Question]) -> List<Payoff> {
  claim every payoff in result {
    closed.has(payoff.question) and @wonders_about(payoff.question)
  }

  claim every payoff in result { payoff.is_grounded(@diary) }
  claim if has_no_repeats(closed) { has_no_repeats(result.map(payoff => payoff.question)) }

  closed.filter_map(question => @payoff(question, event))
}

// What the stoker would get if the event closed the question, or none if they never heard it asked.
fn Listener.payoff(self, question: Question, event: Event) -> Payoff? {
  claim (result is not none) == @wonders_about(question)

  // This doesn't call `is_given_up`, so that it would catch a slip there.
  claim if result is some(paid)
      and @wonders.first_where(each => each.question == question) is some(asked) {
    paid.question == question
      and paid.guess == @guess(question)
      and is_fair(
        paid,
        event,
        @care(question),
        @diary.size - asked.first_heard,
        @diary.size > asked.fades_at,
      )
  }

  wonder = try @wonders.first_where(wonder => wonder.question == question)
  waited = @diary.size - wonder.first_heard
  made = @guess(question)
  verdict: Verdict = if wonder.is_given_up(:before(@diary.size)) {
    :too_late
  } else if waited < 2 {
    :too_soon
  } else if made?.answer == event.answer_to(question) {
    :called_it
  } else if made?.because is not none {
    :twist
  } else {
    :surprised
  }

  earned = @care(question) + min(waited, 6) / 2
  thrill = match verdict {
    :too_late | :too_soon => 0
    :called_it | :surprised => earned
    :twist => earned + 2
  }

  Payoff { question, guess: made, verdict, thrill }
}

// What the notes say that an answer pays, stated apart from the code.
spec fn is_fair(paid: Payoff, event: Event, care: Int, waited: Int, has_given_up: Bool) -> Bool {
  is_in_time = waited >= 2 and not has_given_up
  is_twist = is_in_time
    and paid.guess is some(made)
    and made.because is not none
    and made.answer != event.answer_to(paid.question)
  for_waiting = if waited >= 6 { 3 } else if waited >= 4 { 2 } else { 1 }
  for_twist = if is_twist { 2 } else { 0 }
  (paid.verdict == :twist) == is_twist
    and paid.thrill == if is_in_time { care + for_waiting + for_twist } else { 0 }
}

// Hears a scene, which raised the question in `raised`, if any, and closed those in `closed`.
pub fn Listener.listen(edit self, event: Event, raised: Question?, closed: [Question]) {
  require @is_awake()
  proved require raised is none or raised == event.poses()
  proved require every question in closed { event.answers(question) }
  claim @diary.size == old @diary.size + 1 and @diary[..old @diary.size] == old @diary
  claim @diary[old @diary.size].heard == event
  claim if has_no_repeats(closed) { @diary[old @diary.size].pays_within(closed) }
  claim @taste == old @taste

  // The scene's gain is all that moves their alertness, and at 0 they nap for three scenes.
  claim @alertness == min(max(old @alertness + @diary[old @diary.size].gain, 0), 20)
  claim @nap_left == if @alertness == 0 { 3 } else { 0 }

  // They shout just when the scene pays them for a twist.
  claim (old self).shouts_at(event, closed) == @was_just_misled()

  // It's the event itself that ends their wondering, and not whether the tale had it open.
  claim every question: Question {
    if not event.answers(question) and (old self).wonders_about(question) {
      @wonders_about(question)
    }
  }

  claim every question: Question {
    if @wonders_about(question) {
      (old self).wonders_about(question) or raised == question or event == :remind(question)
    }
  }

  claim every payoff in @diary[old @diary.size].payoffs {
    (old self).wonders_about(payoff.question)
  }

  scene = @diary.size
  payoffs = @payoffs(event, closed)
  var reactions = missed_starts(closed, payoffs)
  reactions.extend(@rethink(event))

  // Listener claims that each reaction is grounded in the diary, which the prover can't show in one
  // go. These are so far, except the missed starts, which will be once this scene is in the diary.
  prove every reaction in reactions {
    reaction.is_grounded(@diary)
      or (reaction is :missed_the_start(question) and event.answers(question))
  }

  if @news_in(event, raised) is some(question) {
    @wonders.push(Wonder { question, first_heard: scene, fades_at: scene + @taste.stoker.patience })
    reactions.push(:wonders(question))
  }

  reactions.extend(complaints(@wonders, scene, event, payoffs))
  grip = suspense(@taste, @wonders, scene)
  gain = grip + payoffs.sum(payoff => payoff.thrill) - reactions.sum(cost) - weariness(scene)
  @alertness = (@alertness + gain).clamp(0, max_alertness)
  if @alertness == 0 {
    @nap_left = nap_scenes
    reactions.push(:nods_off)
  }

  @diary.push(Entry { heard: event, payoffs, reactions, gain })
}

// Sleeps through a scene. A shout wakes the stoker, but too late to hear it.
pub fn Listener.sleep(edit self, is_shouted_at: Bool) {
  require not @is_awake()
  claim @diary.size == old @diary.size + 1 and @diary[..old @diary.size] == old @diary
  claim @diary[old @diary.size].heard is none and @diary[old @diary.size].payoffs == []
  claim @taste == old @taste and @wonders == old @wonders
  claim @nap_left == if is_shouted_at { 0 } else { old @nap_left - 1 }
  claim @alertness == if @is_awake() { 8 } else { old @alertness }

  @nap_left = if is_shouted_at { 0 } else { @nap_left - 1 }
  var reactions = List<Reaction>()
  if @nap_left == 0 {
    @alertness = waking_alertness
    reactions.push(if is_shouted_at { :roused } else { :wakes })
  }

  @diary.push(Entry { heard: none, reactions })
}

// The question that the stoker first hears of in this event. A reminder catches up a sleeper.
fn Listener.news_in(self, event: Event, raised: Question?) -> Question? {
  question = if event is :remind(recalled) { recalled } else { try raised }
  if @wonders.any(wonder => wonder.question == question) { none } else { question }
}

// Drops the questions that the event answers, renews those that it recalls, and weighs the rest.
fn Listener.rethink(edit self, event: Event) -> List<Reaction> {
  was_followed = @followed()
  @wonders.retain(wonder => not event.answers(wonder.question))
  @freshen(event)
  @second_thoughts(event, was_followed)
}

// What the event does to the questions that they'll go on following. They guess again if it changes
// their mind, or renews one that they had given up on, whose guess may have changed since.
fn Listener.second_thoughts(self, event: Event, was_followed: [Question]) -> List<Reaction> {
  claim every reaction in result { reaction.is_grounded(@diary) }

  heard = @heard() + [event]
  still_followed(@wonders, :after(@diary.size)).filter_map(question => {
    has_changed = guess.guess(@taste, heard, question)?.answer != @guess(question)?.answer
    if has_changed or not was_followed.has(question) { return Reaction.guesses_again(question) }
    if event.recalls(question) { Reaction.reconsiders(question) } else { none }
  })
}

// Being recalled renews a question, even one that was given up on, but only the first time.
fn Listener.freshen(edit self, event: Event) {
  fades_at = @diary.size + @taste.stoker.patience
  for edit wonder in @wonders {
    if event.recalls(wonder.question) and not wonder.was_freshened {
      wonder.fades_at = fades_at
      wonder.was_freshened = true
    }
  }
}

// For the questions that were closed without the stoker ever having heard them asked.
fn missed_starts(closed: [Question], payoffs: [Payoff]) -> List<Reaction> {
  missed = closed.filter(question => not payoffs.any(payoff => payoff.question == question))
  missed.map(question => Reaction.missed_the_start(question))
}

// What wears on a stoker in a scene, given the `wonders` that it leaves them with.
fn complaints(wonders: [Wonder], scene: Int, event: Event, payoffs: [Payoff]) -> List<Reaction> {
  claim every reaction in result {
    reaction is :muddled | :bored
      or any wonder in wonders { reaction == :gives_up(wonder.question) }
  }

  var reactions = List<Reaction>()
  for wonder in wonders {
    if wonder.is_given_up(:after(scene)) and not wonder.is_given_up(:before(scene)) {
      reactions.push(:gives_up(wonder.question))
    }
  }

  followed = wonders.count(wonder => not wonder.is_given_up(:after(scene)))
  if followed > max_followed { reactions.push(:muddled) }
  if event == :stall or (followed == 0 and payoffs.is_empty()) { reactions.push(:bored) }
  reactions
}

// What a scene gives a stoker for the best question that it leaves them following.
fn suspense(taste: Taste, wonders: [Wonder], scene: Int) -> Int {
  var best = 0
  for wonder in wonders {
    if not wonder.is_given_up(:after(scene)) { best = max(best, care(taste, wonder.question)) }
  }

  best
}

// How much a stoker cares about a question while it's fresh, from 1 to 4.
fn care(taste: Taste, question: Question) -> Int {
  claim result
    == match (question.is_about(taste.favorite), question.genre() == taste.stoker.genre) {
      (false, false) => 1
      (false, true) => 2
      (true, false) => 3
      (true, true) => 4
    }

  for_favorite = if question.is_about(taste.favorite) { 2 } else { 0 }
  1 + for_favorite + if question.genre() == taste.stoker.genre { 1 } else { 0 }
}

// The alertness that a scene costs, which grows as the night wears on.
fn weariness(scene: Int) -> Int {
  spec number = scene + 1  // As the player counts them.
  claim if 1 <= number <= 24 {
    result == if number < 9 { 3 } else if number < 17 { 4 } else { 5 }
  }

  3 + scene / 8
}

table cost(reaction: Reaction) -> Int {
  :gives_up(_) or :muddled                  => 2
  :bored                                    => 1
  :wonders(_) or :reconsiders(_)            => 0
  :guesses_again(_) or :missed_the_start(_) => 0
  :nods_off or :wakes or :roused            => 0
}
