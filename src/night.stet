// The whole game: the tale, the crew who hear it, and the steam that they keep up.
import ./continuity { can_follow, is_true_reason }
import ./crew
import ./listener { Entry, Listener }
import ./plot { Event, Question }
import ./tale { Refusal, Tale, closes, has_no_repeats }
import ./talk { Talk }
import ./words { Words }

// Twenty minutes each, from ten at night until six.
pub const scenes_until_dawn = 24
pub const max_steam = 8

type Steam = Int where 0 <= it <= max_steam

pub type Night {
  pub readonly seed: Int,
  pub readonly tale: Tale,
  pub readonly own_words: List<Words> = [],  // For each scene. The stokers never get these.
  pub readonly listeners: List<Listener>,
  pub readonly talk: Talk,
  pub readonly steam: Steam = max_steam,
}
  claim every listener in @listeners { is_true_diary(listener.diary, @tale.events) }
  claim @tale.events.size <= 24
  claim @own_words.size == @tale.events.size

pub data NoSuchScene {}
pub data TooLate {}

// The first scene that a cut would leave untellable, by its place before the cut.
pub type Stranded = refused(scene: Int, Refusal) | out_of_steam(scene: Int)

// Each scene was heard as it was told or not at all, and paid only for questions that it closed.
spec fn is_true_diary(diary: [Entry], events: [Event]) -> Bool {
  diary.size == events.size and every scene, entry in diary {
    (entry.heard == events[scene] or (entry.heard is none and entry.payoffs == []))
      and entry.payoffs.all(payoff => closes(events, scene, payoff.question))
      and has_no_repeats(entry.payoffs.map(payoff => payoff.question))
  }
}

// Two payoffs that a stoker got for the same question are one and the same.
pub proof fn pays_only_once(night: Night, stoker: Int, a: (Int, Int), b: (Int, Int)) {
  require 0 <= stoker < night.listeners.size

  spec diary = night.listeners[stoker].diary

  require 0 <= a.0 < diary.size, 0 <= a.1 < diary[a.0].payoffs.size
  require 0 <= b.0 < diary.size, 0 <= b.1 < diary[b.0].payoffs.size
  require diary[a.0].payoffs[a.1].question == diary[b.0].payoffs[b.1].question

  claim a == b

  // Both were paid in a scene that closed the question, and there's only one such scene.
  tale.closes_only_once(night.tale, diary[a.0].payoffs[a.1].question, a.0, b.0)
}

// A stoker who slept through a question's answer isn't paid for it in any scene.
pub proof fn missed_answer_never_pays(night: Night, stoker: Int, question: Question, missed: Int) {
  require 0 <= stoker < night.listeners.size

  spec diary = night.listeners[stoker].diary

  require closes(night.tale.events, missed, question), diary[missed].heard is none

  claim every entry in diary { entry.payoffs.all(payoff => payoff.question != question) }
}

pub fn Night.new(seed: Int) -> Night {
  claim result.tale.events == [] and result.steam == 8 and result.seed == seed

  Night {
    seed,
    tale: Tale.new(),
    listeners: crew.deal(seed).map(taste => Listener.new(taste)),
    talk: Talk.new(),
  }
}

pub fn Night.is_dawn(self) -> Bool { @tale.events.size >= scenes_until_dawn }

pub fn Night.is_over(self) -> Bool {
  claim result == (@tale.events.size == 24 or @steam == 0)

  @is_dawn() or @steam == 0
}

pub fn Night.is_won(self) -> Bool {
  // A night whose steam runs out is lost, even in the last scene.
  claim result == (@tale.events.size == 24 and @steam != 0)

  @is_dawn() and @steam > 0
}

// How many times anyone has nodded off, even if the night ended before they missed a scene.
pub fn Night.naps(self) -> Int {
  @listeners.sum(listener => listener.diary.count(entry => entry.reactions.has(:nods_off)))
}

// Like `tell`, for words as they were typed. The event's own refusals come before theirs.
pub fn Night.add_scene(edit self, event: Event, typed: Str) -> List<Question> {
  claim (fails TooLate) == (old self).is_over()
  claim (fails Refusal) == (not (old self).is_over() and (old @tale).refusal(event) is not none)
  claim if fails { identical(self, old self) }
  claim if succeeds { @tale.events == old @tale.events + [event] }
  claim if succeeds { @own_words == old @own_words + [words.read(typed)] }

  if @is_over() { fail TooLate {} }
  if @tale.refusal(event) is some(refusal) { fail refusal }
  @tell(event, words.read(typed))
}

// Plays one turn, and returns the questions that it closed.
pub fn Night.tell(edit self, event: Event, own: Words = "") -> List<Question> {
  // The first of these is tested at run time, which stops a test that plays on past the end, since
  // tests aren't proved. The second makes the game's own callers prove that they never do.
  require not @is_over()
  proved require not @is_over()

  claim fails == ((old @tale).refusal(event) is not none)
  claim if fails { identical(self, old self) }
  claim if succeeds { @tale.events == old @tale.events + [event] }
  claim if succeeds { @own_words == old @own_words + [own] }
  claim @seed == old @seed

  claim if succeeds {
    have_attended(old @listeners, @listeners, event, @tale.raised_in(old @tale.events.size), result)
  }

  // Those who were awake when the scene began have shoveled through it.
  spec awake = (old @listeners).count(listener => listener.is_awake())
  claim if succeeds { @steam == min(max(old @steam + awake - 3, 0), 8) }

  closed = @tale.tell(event)
  @own_words.push(own)
  raised = @tale.raised_in(@tale.events.size - 1)
  shovels = @listeners.count(listener => listener.is_awake())
  attend(edit @listeners, event, raised, closed)
  @talk.respond(@listeners)
  @steam = (@steam + steam_made(shovels)).clamp(0, max_steam)
  closed
}

// Whatever words a night has, and whichever its next scene is given, all else comes out the same.
pub fn words_change_nothing(night: Night, event: Event, own: Words) -> ProofOnly<Bool> {
  proved require not night.is_over()
  claim if succeeds { result }

  var mine = copy night
  var stock = Night { ..night, own_words: night.own_words.map(_ => "") }
  closed = mine.tell(event, own)
  stock_closed = stock.tell(event)
  proof_only(
    closed == stock_closed and identical(mine, Night { ..stock, own_words: mine.own_words })
  )
}

pub fn Night.reword(edit self, scene: Int, typed: Str) {
  claim (fails NoSuchScene) == (not 0 <= scene < (old @tale).events.size)
  claim if fails { identical(self, old self) }

  // It changes nothing but the words of that one scene.
  claim identical(self, Night { ..old self, own_words: @own_words })
  claim every other, own in old @own_words { other == scene or @own_words[other] == own }
  claim if succeeds { @own_words[scene] == words.read(typed) }

  if not 0 <= scene < @own_words.size { fail NoSuchScene {} }
  @own_words[scene] = words.read(typed)
}

// Takes back this scene and all after it. The others are told afresh, so it leaves no trace.
pub fn Night.take_back(edit self, scene: Int) {
  claim fails == (not 0 <= scene < (old @tale).events.size)
  claim if fails { identical(self, old self) }
  claim if succeeds {
    @seed == old @seed
      and @tale.events == (old @tale).events[..scene]
      and @own_words == (old @own_words)[..scene]
      and not @is_over()
  }

  self = @as_it_was_before(scene)
}

// Takes out just this scene. The others are told afresh, and it's refused unless they all can be.
pub fn Night.cut(edit self, scene: Int) {
  spec told = (old @tale).events

  claim (fails NoSuchScene) == (not 0 <= scene < told.size)
  claim if fails { identical(self, old self) }
  claim if succeeds {
    @seed == old @seed
      and @tale.events == told[..scene] + told[scene + 1..]
      and @own_words == (old @own_words)[..scene] + (old @own_words)[scene + 1..]
  }

  // A refusal names a later scene, and what it says would be so without the one that's cut.
  claim if fails Stranded(:refused(later, reason)) {
    scene < later < told.size
      and not can_follow(told[..scene] + told[scene + 1..later], told[later])
      and is_true_reason(told[..scene] + told[scene + 1..later], told[later], reason)
  }

  var retold = @as_it_was_before(scene)
  for at in scene + 1..@tale.events.size {
    if retold.is_over() { fail Stranded.out_of_steam(at) }
    _ = retold.tell(@tale.events[at], @own_words[at]) catch refusal {
      fail Stranded.refused(at, refusal)
    }
  }

  self = retold
}

fn Night.as_it_was_before(self, scene: Int) -> Night {
  if not 0 <= scene < @tale.events.size { fail NoSuchScene {} }
  var retold = Night.new(@seed)
  for at in 0..scene {
    _ = retold.tell(@tale.events[at], @own_words[at]) catch _ { panic("it was told before") }
    if retold.is_over() { panic("the night went on after this scene") }
  }

  retold
}

fn attend(edit listeners: List<Listener>, event: Event, raised: Question?, closed: [Question]) {
  proved require raised is none or raised == event.poses()
  proved require has_no_repeats(closed) and every question in closed { event.answers(question) }
  claim have_attended(old listeners, listeners, event, raised, closed)

  shouts = listeners.map(listener => listener.shouts_at(event, closed))
  is_shouting = shouts.has(true)
  for edit listener in listeners {
    hear_or_sleep(edit listener, event, raised, closed, is_shouting)
  }
}

fn hear_or_sleep(
  edit listener: Listener,
  event: Event,
  raised: Question?,
  closed: [Question],
  is_shouting: Bool,
) {
  proved require raised is none or raised == event.poses()
  proved require has_no_repeats(closed) and every question in closed { event.answers(question) }
  claim listener.was_just_misled() == (old listener).shouts_at(event, closed)
  claim has_attended(old listener, listener, event, closed)
  claim knows_only_what_was_heard(old listener, listener, event, raised)
  claim has_slept(old listener, listener, is_shouting)

  if listener.is_awake() {
    listener.listen(event, raised, closed)
  } else {
    listener.sleep(is_shouting)
  }
}

spec fn have_attended(
  crew_before: [Listener],
  crew_after: [Listener],
  event: Event,
  raised: Question?,
  closed: [Question],
) -> Bool {
  is_twist = any listener in crew_after { listener.was_just_misled() }
  crew_after.size == crew_before.size and every at, before in crew_before {
    has_attended(before, crew_after[at], event, closed)
      and knows_only_what_was_heard(before, crew_after[at], event, raised)
      and has_slept(before, crew_after[at], is_twist)
  }
}

// Just those who were awake when the scene began have heard it.
spec fn has_attended(before: Listener, after: Listener, event: Event, closed: [Question]) -> Bool {
  scene = before.diary.size
  after.taste == before.taste
    and after.diary.size == scene + 1
    and after.diary[..scene] == before.diary
    and after.diary[scene].heard == (if before.is_awake() { event } else { none })
    and after.diary[scene].pays_within(closed)
    and (before.is_awake() or after.diary[scene].payoffs == [])
}

// A twist wakes every sleeper, whatever else its scene answers, and nothing else cuts a nap short.
spec fn has_slept(before: Listener, after: Listener, is_twist: Bool) -> Bool {
  before.is_awake() or after.nap_left == if is_twist { 0 } else { before.nap_left - 1 }
}

// A stoker takes up a question only on hearing it raised or recalled by a reminder, drops it only
// on hearing an event that answers it, and is paid only for one that they had taken up.
spec fn knows_only_what_was_heard(
  before: Listener,
  after: Listener,
  event: Event,
  raised: Question?,
) -> Bool {
  every question: Question {
    is_told = raised == question or event == :remind(question)
    if before.wonders_about(question) {
      after.wonders_about(question) or (before.is_awake() and event.answers(question))
    } else {
      (not after.wonders_about(question) or (before.is_awake() and is_told))
        and after.diary.last() is some(entry)
        and entry.payoffs.all(payoff => payoff.question != question)
    }
  }
}

// It takes three shovels just to hold the pressure.
fn steam_made(shovels: Int) -> Int { shovels - 3 }
