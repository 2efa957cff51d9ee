// The words of the tale itself.
import ./cast { Character }
import ./dangers { mishap, trap }
import ./phrases { belonging, pick }
import ./plot { Danger, Event, Question }
import ./tale { Tale }

pub type Treachery = secrets | forgery | perjury

data Betrayal { treachery: Treachery, words: Text }

pub fn stock_words(tale: Tale, scene: Int) -> Text {
  done = earlier_treachery(tale, scene)
  narrate(tale.events[scene], tale.closed_in(scene), tale.trapped_in(scene), scene, done)
}

// What the traitor in this scene did to the same person before. There's never a third time, since
// a second has to break a vow, and that's made only once.
pub fn earlier_treachery(tale: Tale, scene: Int) -> Treachery? {
  :betray(traitor, wronged) = tale.events[scene] else return none
  first = try tale.events[..scene].find(:betray(traitor, wronged))
  betrayal(traitor, wronged, tale.trapped_in(first), first, none).treachery
}

// How the event is told depends on the questions that it `closed`, and on who was `trapped` in a
// danger as it began. `scene` picks among wordings, so that a scene reads the same for as long as
// it keeps its place. A betrayal doesn't repeat what was `done` before.
pub fn narrate(
  event: Event,
  closed: [Question],
  trapped: [Character],
  scene: Int,
  done: Treachery? = none,
) -> Text {
  words = deed_of_trapped(event, trapped, scene) else deed(event, closed, trapped, scene, done)
  echoes = closed.filter_map(question => echo(event, question))
  ([words] + echoes).join(" ")
}

fn danger_in(closed: [Question]) -> Danger {
  for question in closed {
    if question is :survival(_, danger) { return danger }
  }

  panic("a rescue, an escape or a death ends a danger")
}

fn deed(
  event: Event,
  closed: [Question],
  trapped: [Character],
  scene: Int,
  done: Treachery?,
) -> Text {
  match event {
    :theft(victim) => pick(scene, [
      "In the dead of night a window stood open, and by morning {belonging(victim)} was gone.",
      "The lamps went out for the space of ten breaths. When they were lit, {belonging(victim)} had vanished.",
      "The lock on {victim}'s sea chest was not even scratched, but where the {victim.treasure} had lain there was only a herring.",
    ])
    :disguise(followed) => pick(scene, [
      "Wherever {followed} went, a figure in a heron mask walked twenty paces behind.",
      "A veiled stranger took the room across from {followed}'s, and paid in wet coins.",
      "Three nights running, someone in a carnival mask stood under {followed}'s window.",
    ])
    :peril(who) => mishap(who).onset
    :vow(maker, ward) => pick(scene, [
      "{maker} broke a shilling and gave {ward} half. \"Send me this in your worst hour, and I will come.\"",
      "Before the whole taproom, {maker} swore that no harm would take {ward} while {maker} had breath.",
      "On {maker.his} mother's grave, {maker} vowed to save {ward}, whatever might come.",
    ])
    :love(suitor, beloved) => pick(scene, [
      "{suitor} heard {beloved} laugh across the fish market, and walked straight off the quay.",
      "{suitor} wrote {beloved} eleven letters, and burned ten.",
      "One dance with {beloved} at the herring fair, and {suitor} could neither eat nor sleep.",
    ])
    :betray(traitor, wronged) => betrayal(traitor, wronged, trapped, scene, done).words
    :arrest(thief, victim) => pick(scene, [
      "Under {thief}'s floorboards the constables found {belonging(victim)}. {thief} confessed, and was sentenced to hang.",
      "{thief} was seized at the pawnshop door with {belonging(victim)} in a sack. The carpenters began on a gallows.",
    ])
    :unmask(who, followed) => pick(scene, [
      "On the harbor steps the wind tore the disguise away. The one who had haunted {followed} was {who}!",
      "At last the stranger who had dogged {followed} stepped into the lamplight, barefaced. It was {who}!",
    ])
    :rescue(hero, saved) => dangers.narrate(saved, danger_in(closed), :rescue(hero))
    :escape(who) => dangers.narrate(who, danger_in(closed), :escape)
    :death(who) => dangers.narrate(who, danger_in(closed), :death)
    :wed(a, b) => pick(scene, [
      "Every bell in Gullhaven rang, even the cracked one, on the day {a} married {b}.",
      "{a} and {b} were married at low tide, with a curtain ring and two gulls for witnesses.",
    ])
    :spurn(beloved, suitor) => pick(scene, [
      "{beloved} heard {suitor} out to the end, and then said, quite gently, \"Never.\"",
      "{suitor}'s ring came back from {beloved} by the morning post, with postage due.",
    ])
    :revenge(avenger, target) => "{avenger} had not forgotten. {avenger} lured {target} into {trap(target).place}, {trap(target).setting}."
    :forgive(wronged, traitor) => pick(scene, [
      "{wronged} looked a long while at the pistol, dropped it in the harbor, and forgave {traitor}.",
      "{traitor} waited for the blow. What came from {wronged} was a pardon, and half a loaf.",
    ])
    :clue(suspect) => pick(scene, [
      "It was noticed that {suspect}'s bed had not been slept in.",
      "A child found a torn glove where no glove should be. It would have fitted {suspect}.",
      "There was red mud on {suspect}'s boots, and nobody could say from where.",
      "Whenever the mystery was spoken of, {suspect} changed the subject.",
    ])
    :remind(question) => reminder(question)
    :stall => pick(scene, [
      "It rained in Gullhaven. It was, on the whole, a wet sort of rain.",
      "The town hall, it should be said, had fourteen windows, each with its own history.",
      "The tide came in. Some time later, it went out.",
    ])
  }
}

// Words that suit any danger, or none if the usual ones will do. They put nobody anywhere, and ask
// nothing of the trapped but to think and feel. Nor do they tell of the danger, which a stoker may
// have slept through.
fn deed_of_trapped(event: Event, trapped: [Character], scene: Int) -> Text? {
  if event is :remind(question) {
    is_concerned = trapped.any(who => question.is_about(who))
    return if is_concerned { reminder_of_trapped(question) } else { none }
  }

  is_either_trapped = event.pair() is some((a, b)) and (trapped.has(a) or trapped.has(b))
  match event {
    :disguise(followed) if trapped.has(followed) => pick(scene, [
      "A stranger in a heron mask was on {followed}'s trail, and would give no name.",
      "Someone in a carnival mask had begun to follow {followed}'s affairs very closely.",
    ])
    :vow(maker, ward) if is_either_trapped => pick(scene, [
      "A vow needs no witness. By all that was dear, {maker} vowed to save {ward}, whatever might come.",
      "{maker} made a vow, and meant every word: no harm would take {ward} while {maker} had breath.",
    ])
    :love(suitor, beloved) if is_either_trapped => pick(scene, [
      "Of all the moments to find it out, {suitor} was in love with {beloved}.",
      "{suitor} thought of {beloved}'s laugh, and knew all at once that it was love.",
    ])
    :unmask(who, followed) if is_either_trapped =>
      "At last the mask slipped. The stranger who had haunted {followed} was {who}!"
    :spurn(beloved, suitor) if is_either_trapped => pick(scene, [
      "{beloved} had an answer at last to {suitor}'s love, and it was \"Never.\"",
      "{suitor} might hope till doomsday, but {beloved}'s mind was made up. Never.",
    ])
    :forgive(wronged, traitor) if is_either_trapped => pick(scene, [
      "{wronged} found that the grudge had worn right through, and forgave {traitor}.",
      "In {wronged.his} heart, where it counted, {wronged} forgave {traitor} everything.",
    ])
    :clue(suspect) if trapped.has(suspect) => pick(scene, [
      "A button was found where no button should be. It had once been {suspect}'s.",
      "A stray handkerchief raised some eyebrows. It bore {suspect}'s initials.",
    ])

    // A theft or an arrest names its victim only as an owner, and `betrayal` has its own words for
    // the trapped. Any other event takes people who are free, or settles the danger.
    else => none
  }
}

// The scene's usual betrayal, or the next if that one was `done` before.
fn betrayal(
  traitor: Character,
  wronged: Character,
  trapped: [Character],
  scene: Int,
  done: Treachery?,
) -> Betrayal {
  choices: List<Betrayal> = if trapped.has(traitor) or trapped.has(wronged) {
    [
      Betrayal {
        treachery: :secrets,
        words: "For forty guineas, {traitor} sold every secret {wronged} had.",
      },
      Betrayal {
        treachery: :perjury,
        words: "{traitor} put {traitor.his} oath to a lie, and it cost {wronged} {wronged.his} good name.",
      },
    ]
  } else {
    [
      Betrayal {
        treachery: :secrets,
        words: "For forty guineas, {traitor} told the magistrate every secret {wronged} had. {wronged} learned who had talked, and went very quiet.",
      },
      Betrayal {
        treachery: :forgery,
        words: "{traitor} forged {wronged}'s name to a ruinous debt. {wronged} knew the handwriting.",
      },
      Betrayal {
        treachery: :perjury,
        words: "{traitor} stood up in court and swore to a lie, and it cost {wronged} {wronged.his} good name.",
      },
    ]
  }

  usual = choices[scene % choices.size]
  if usual.treachery == done { choices[(scene + 1) % choices.size] } else { usual }
}

fn reminder_of_trapped(question: Question) -> Text? {
  match question {
    :stranger(followed) => "The masked stranger was seen again, still asking after {followed}."
    :loyalty(maker, ward) =>
      "{maker} had not forgotten the vow to save {ward}. It seemed heavier now."
    :courtship(suitor, beloved) =>
      "{suitor} was still in love with {beloved}, and still waiting for a yes or a no."
    :grudge(wronged, traitor) => "{wronged} thought about {traitor}, and then about revenge."
    :thief(_) | :survival(_, _) => none
  }
}

// What the event means for a question that it answers in passing.
fn echo(event: Event, question: Question) -> Text? {
  match (question, event) {
    (:loyalty(maker, _), :rescue(_, _)) => "{maker} had kept {maker.his} word."
    (:loyalty(maker, ward), :death(_)) => "{maker}'s vow to {ward} would never be kept."
    (:loyalty(maker, _), _) => "So much for {maker}'s vow."
    (:courtship(suitor, beloved), :wed(_, _) | :death(_)) if event.answer_to(question) == :no =>
      "There would be no wedding now for {suitor} and {beloved}."
    (:grudge(wronged, traitor), :death(_)) => "{wronged}'s score with {traitor} went unsettled."
    else => none
  }
}

fn reminder(question: Question) -> Text {
  match question {
    :thief(victim) => "A reward was cried through the streets for {belonging(victim)}, and still nobody came forward."
    :stranger(followed) =>
      "The masked stranger was seen again, asking the way to {followed}'s door."
    :survival(who, danger) => dangers.narrate(who, danger, :ordeal)
    :loyalty(maker, ward) =>
      "{maker} lay awake, saying over the vow to save {ward}. It sounded heavier now."
    :courtship(suitor, beloved) =>
      "{suitor} got as far as {beloved}'s gate with a ring, and lost {suitor.his} nerve."
    :grudge(wronged, traitor) =>
      "All evening {wronged} sharpened a knife, and thought about {traitor}."
  }
}
