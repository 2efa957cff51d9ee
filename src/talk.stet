// What the stokers say aloud. Like their guesses, it's made without a look at the tale.
import ./crew { Stoker }
import ./listener { Listener, Payoff, Reaction, was_answered, was_asked, was_heard }
import ./phrases { pick }
import ./plot { Answer, Question }

// A guess that someone has made aloud, or agreed with.
data Spoken { stoker: Stoker, question: Question, answer: Answer }

pub type Talk {
  pub readonly remarks: List<Text> = [],  // On the latest scene.
  guesses: List<Spoken> = [],             // From the whole night, oldest first.
}

pub fn Talk.new() -> Talk { Talk {} }

// The crew responds to the scene that was just told. Some just keep shoveling, or snoring.
pub fn Talk.respond(edit self, listeners: [Listener]) {
  var spoken = List<Spoken>()
  @remarks.clear()
  for listener in listeners {
    if remark(listener, @guesses, edit spoken) is some(text) { @remarks.push(text) }
  }

  @guesses.append(spoken)
}

// `earlier` has the guesses of earlier scenes, and `spoken` has those of this one so far.
fn remark(listener: Listener, earlier: [Spoken], edit spoken: List<Spoken>) -> Text? {
  // A stoker cites only scenes that they heard, and speaks only of questions that were in those.
  claim before phrases.mention(event) { was_heard(listener.diary, event) }
  claim before prediction(question, _) { was_asked(listener.diary, question) }
  claim before phrases.ask_as_reminded(question) { was_asked(listener.diary, question) }
  claim before phrases.topic_as_answered(question) { was_answered(listener.diary, question) }
  claim before phrases.topic(question) {
    was_asked(listener.diary, question) or was_answered(listener.diary, question)
  }

  // What they predict aloud is their own guess.
  claim before prediction(question, answer) {
    last Listener.guess(guesser, asked) returned some(made)
      and guesser == listener
      and asked == question
      and made.answer == answer
  }

  // They name an avenger or a theft only if they heard the revenge or the arrest itself.
  claim before phrases.ask(question) {
    match question {
      :survival(target, :trap(avenger)) => was_heard(listener.diary, :revenge(avenger, target))
      :survival(thief, :gallows(victim)) => was_heard(listener.diary, :arrest(thief, victim))
      else => was_asked(listener.diary, question)
    }
  }

  entry = try listener.diary.last()
  stoker = listener.taste.stoker
  is_dozing = entry.reactions.has(:nods_off)

  var words = List<Text>()
  if entry.heard == :death(listener.taste.favorite) and not is_dozing {
    words.push(grief(stoker, listener.taste.favorite.title))
  }

  // A twist is always shouted, since that's what wakes the sleepers.
  if entry.payoffs.max_by(payoff => (payoff.verdict == :twist, payoff.thrill)) is some(best)
      and (best.verdict == :twist or (words.is_empty() and not is_dozing)) {
    words.push(cheer(listener, best, earlier))
  }

  // Of the other things on their mind, they say only the most pressing. But they never keep a new
  // guess to themselves, since the answer will be judged against it.
  var has_said_enough = is_dozing
  for reaction in entry.reactions.sorted_by(reaction => -urgency(listener, reaction)) {
    if has_said_enough and reaction is not :guesses_again(_) { continue }
    if comment(listener, reaction, edit spoken) is some(text) {
      words.push(text)
      has_said_enough = true
    }
  }

  if words.is_empty() {
    return if is_dozing { nodding_off(stoker) } else { none }
  }

  said = "{stoker}{manner(entry.reactions)}: \"{words.join("\" Then: \"")}\""
  if is_dozing { "{said} {nodding_off(stoker)}" } else { said }
}

fn manner(reactions: [Reaction]) -> Str {
  if reactions.has(:roused) {
    ", jolted awake"
  } else if reactions.has(:wakes) {
    ", waking"
  } else {
    ""
  }
}

fn urgency(listener: Listener, reaction: Reaction) -> Int {
  match reaction {
    :gives_up(question) => 30 + listener.care(question)
    :muddled => 20
    :wonders(question) | :reconsiders(question) | :guesses_again(question) =>
      10 + listener.care(question)
    :missed_the_start(_) | :bored | :nods_off | :wakes | :roused => 0
  }
}

fn comment(listener: Listener, reaction: Reaction, edit spoken: List<Spoken>) -> Text? {
  stoker = listener.taste.stoker
  match reaction {
    :wonders(question) | :reconsiders(question) => {
      has_reason = listener.guess(question)?.because is not none
      if listener.care(question) > 1 or has_reason {
        guess_aloud(listener, question, edit spoken)
      } else {
        none
      }
    }
    :guesses_again(question) => guess_aloud(listener, question, edit spoken)
    :gives_up(question) => giving_up(stoker, phrases.topic(question))
    :missed_the_start(question) =>
      "Hold on, when did we hear about {phrases.topic_as_answered(question)}?"
    :muddled => muddled(stoker)
    :bored => bored(stoker)
    :wakes | :roused => {
      question = listener.hook() else return "What did I miss?"
      "{ask_aloud(listener, question)} {guess_aloud(listener, question, edit spoken)}"
    }
    :nods_off => none
  }
}

fn ask_aloud(listener: Listener, question: Question) -> Text {
  if listener.heard().any(event => event.poses() == question) {
    phrases.ask(question)
  } else {
    phrases.ask_as_reminded(question)
  }
}

fn guess_aloud(listener: Listener, question: Question, edit spoken: List<Spoken>) -> Text {
  made = listener.guess(question) else return "But there's nobody left it could be!"
  stoker = listener.taste.stoker
  scene = listener.diary.size
  same = spoken.first_where(said => said.question == question and said.answer == made.answer)
  spoken.push(Spoken { stoker, question, answer: made.answer })
  if same?.stoker is some(other) {
    agreed = agreement(stoker, other, scene)
    is_clear = spoken.count(said => said.stoker == other) == 1
    return if is_clear { agreed } else { "{phrases.topic(question)}? {agreed}" }
  }

  grounds = if made.because is some(event) {
    pick(scene + Int(stoker), [
      "Remember {phrases.mention(event)}?",
      "Think of {phrases.mention(event)}.",
      "Stands to reason, after {phrases.mention(event)}.",
    ])
  } else {
    hunch(stoker, scene)
  }

  "{prediction(question, made.answer)}. {grounds}"
}

fn prediction(question: Question, answer: Answer) -> Text {
  match (question, answer) {
    (:thief(victim), :it_was(who)) => "{who} took that {victim.treasure}"
    (:stranger(followed), :it_was(who)) => "That's {who} following {followed}"
    (:survival(who, _), :yes) => "{who} will get out of it"
    (:survival(who, _), :no) => "{who}'s done for"
    (:loyalty(maker, ward), :yes) => "{maker} will stand by {ward}"
    (:loyalty(maker, ward), :no) => "{maker} will let {ward} down"
    (:courtship(a, b), :yes) => "{a} and {b} will marry"
    (:courtship(a, b), :no) => "{b} will never have {a}"
    (:grudge(wronged, traitor), :yes) => "{wronged} will make {traitor} pay"
    (:grudge(wronged, traitor), :no) => "{wronged} will let {traitor} off"
    else => panic("a mystery is answered by a name, and any other question by yes or no")
  }
}

fn cheer(listener: Listener, payoff: Payoff, earlier: [Spoken]) -> Text {
  topic = phrases.topic(payoff.question)
  scene = listener.diary.size
  match (payoff.verdict, listener.taste.stoker) {
    (:too_soon, :dolly) => "Oh. I'd hardly started worrying."
    (:too_soon, :olaf) => "That was quick."
    (:too_soon, :kwame) => "You might have let us think."
    (:too_soon, :finn) => "What, already?"
    (:too_late, :dolly) => "Oh, {topic}. I'd quite forgotten."
    (:too_late, :olaf) => "Bit late."
    (:too_late, :kwame) => "That would have interested me an hour ago."
    (:too_late, :finn) => "Are we still on {topic}?"
    (:called_it, stoker) => {
      latest =
        earlier.last_where(said => said.stoker == stoker and said.question == payoff.question)
      has_said_so = latest is some(said) and said.answer == payoff.guess?.answer
      if has_said_so { said_so(stoker, scene) } else { thought_so(stoker, scene) }
    }
    (:surprised, :dolly) => pick(scene, ["Well, I never!", "Oh, my stars."])
    (:surprised, :olaf) => pick(scene, ["Hm. Didn't expect that.", "Well. I've been wrong before."])
    (:surprised, :kwame) => pick(scene, ["Interesting. I had it otherwise.", "I stand corrected."])
    (:surprised, :finn) => pick(scene, ["Blimey!", "Get away!"])
    (:twist, stoker) => {
      decoy = payoff.guess?.because else panic("a twist follows a guess that had a reason")
      shout(stoker, phrases.mention(decoy))
    }
  }
}

fn said_so(stoker: Stoker, scene: Int) -> Text {
  match stoker {
    :dolly => pick(scene, ["I knew it!", "There! Didn't I say?", "My heart told me so."])
    :olaf => pick(scene, ["Told you.", "Ha. Pay up.", "As I said."])
    :kwame => thought_so(stoker, scene)
    :finn => pick(scene, ["Called it!", "Yes! I said that!", "I'm good at this!"])
  }
}

// For a right guess that they kept to themselves.
fn thought_so(stoker: Stoker, scene: Int) -> Text {
  match stoker {
    :dolly => pick(scene, ["I knew it!", "There! I had a feeling.", "My heart told me so."])
    :olaf => pick(scene, ["Thought as much.", "Ha. No surprise to me.", "As I expected."])
    :kwame => pick(scene, ["Just as I reasoned.", "It all fits.", "Precisely so."])
    :finn => pick(scene, ["Saw it coming!", "Yes! I thought so!", "I'm good at this!"])
  }
}

fn hunch(stoker: Stoker, scene: Int) -> Text {
  match stoker {
    :dolly => pick(scene, ["I feel it in my bones.", "You mark my words.", "It has to be."])
    :olaf => pick(scene, ["A shilling on it.", "That's how it goes.", "I know the type."])
    :kwame => pick(scene, ["Only a theory.", "Pending evidence.", "On balance, I mean."])
    :finn => pick(scene, ["Bet you anything!", "Go on, go on!", "Am I right?"])
  }
}

fn agreement(stoker: Stoker, other: Stoker, scene: Int) -> Text {
  match stoker {
    :dolly => "I'm with {other}."
    :olaf => pick(scene, ["For once, {other} is right.", "Aye. What {other} said."])
    :kwame => pick(scene, ["I concur with {other}.", "{other} has it, I think."])
    :finn => pick(scene, ["I was going to say that, {other}!", "Same as {other}!"])
  }
}

table shout(stoker: Stoker, decoy: Str) -> Text {
  :dolly | _ => "NO! After {decoy}?"
  :olaf  | _ => "THE DEVIL! You had me, with {decoy}."
  :kwame | _ => "OF COURSE! I read too much into {decoy}!"
  :finn  | _ => "WHAT! But what about {decoy}?"
}

table grief(stoker: Stoker, favorite: Str) -> Text {
  :dolly | _ => "Not {favorite}! Oh, you wicked creature."
  :olaf  | _ => "{favorite}? No. It's only coal dust in my eye."
  :kwame | _ => "I had hoped {favorite} would last the night."
  :finn  | _ => "You can't kill {favorite}! Take it back!"
}

table giving_up(stoker: Stoker, topic: Str) -> Text {
  :dolly | _ => "I can't go on fretting over {topic}."
  :olaf  | _ => "You've forgotten {topic}. So have I."
  :kwame | _ => "I am closing my file on {topic}."
  :finn  | _ => "Who cares about {topic} any more?"
}

table muddled(stoker: Stoker) -> Str {
  :dolly => "Slow down, love, I've lost the thread."
  :olaf  => "Finish one before you start another."
  :kwame => "Even I would need a pencil for all this."
  :finn  => "Wait, which one's which?"
}

table bored(stoker: Stoker) -> Str {
  :dolly => "Is anything going to happen, love?"
  :olaf  => "The coal has more plot."
  :kwame => "Is this relevant?"
  :finn  => "Get on with it!"
}

table nodding_off(stoker: Stoker) -> Str {
  :dolly => "Dolly sits down on a bucket, just for a moment, and is asleep."
  :olaf  => "Olaf falls asleep upright, leaning on his shovel."
  :kwame => "Kwame shuts his eyes to think, and begins to snore."
  :finn  => "Finn curls up on the coal and is gone."
}
