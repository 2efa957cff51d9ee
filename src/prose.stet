// The stock words for each event. `narrator` says which of them a scene gets.
import ./cast { Character }
import ./dangers { mishap, trap }
import ./phrases { belonging, pick }
import ./plot { Danger, Event, Question }

pub type Treachery = secrets | forgery | perjury

// How the event is told depends on the questions that it `closed`, and on who was `trapped` in a
// danger as it began. `version` picks among its wordings, which come round in turn.
pub fn narrate(event: Event, closed: [Question], trapped: [Character], version: Int) -> Text {
  words = deed(event, closed, is_about_any(event, trapped), version)
  echoes = closed.filter_map(question => echo(event, question))
  ([words] + echoes).join(" ")
}

// Which deed `narrate` tells of for this betrayal.
pub fn treachery_in(betrayal: Event, trapped: [Character], version: Int) -> Treachery {
  treachery(is_about_any(betrayal, trapped), version)
}

fn treachery(is_trapped: Bool, version: Int) -> Treachery {
  deeds: List<Treachery> = if is_trapped {
    [:secrets, :perjury]
  } else {
    [:secrets, :forgery, :perjury]
  }

  deeds[version % deeds.size]
}

fn is_about_any(event: Event, people: [Character]) -> Bool {
  match event {
    :theft(who) | :disguise(who) | :peril(who) | :escape(who) | :death(who) | :clue(who) =>
      people.has(who)
    :remind(question) => people.any(who => question.is_about(who))
    else => event.pair() is some((a, b)) and (people.has(a) or people.has(b))
  }
}

fn danger_in(closed: [Question]) -> Danger {
  for question in closed {
    if question is :survival(_, danger) { return danger }
  }

  panic("a rescue, an escape or a death ends a danger")
}

// An arm for `is_trapped` has words that suit any danger. They put nobody anywhere, and ask nothing
// of the trapped but to think and feel. Nor do they tell of the danger, which a stoker may have
// slept through. An event with no such arm takes people who are free, settles the danger, or names
// the victim of a theft only as an owner.
fn deed(event: Event, closed: [Question], is_trapped: Bool, version: Int) -> Text {
  match event {
    :theft(victim) => pick(version, [
      "In the dead of night a window stood open, and by morning {belonging(victim)} was gone.",
      "The lamps went out for the space of ten breaths. When they were lit, {belonging(victim)} had vanished.",
      "The lock on {victim}'s sea chest was not even scratched, but where the {victim.treasure} had lain there was only a herring.",
    ])
    :disguise(followed) if is_trapped => pick(version, [
      "A stranger in a heron mask was on {followed}'s trail, and would give no name.",
      "Someone in a carnival mask had begun to follow {followed}'s affairs very closely.",
    ])
    :disguise(followed) => pick(version, [
      "Wherever {followed} went, a figure in a heron mask walked twenty paces behind.",
      "A veiled stranger took the room across from {followed}'s, and paid in wet coins.",
      "Three nights running, someone in a carnival mask stood under {followed}'s window.",
    ])
    :peril(who) => mishap(who).onset
    :vow(maker, ward) if is_trapped => pick(version, [
      "A vow needs no witness. By all that was dear, {maker} vowed to save {ward}, whatever might come.",
      "{maker} made a vow, and meant every word: no harm would take {ward} while {maker} had breath.",
    ])
    :vow(maker, ward) => pick(version, [
      "{maker} broke a shilling and gave {ward} half. \"Send me this in your worst hour, and I will come.\"",
      "Before the whole taproom, {maker} swore that no harm would take {ward} while {maker} had breath.",
      "On {maker.his} mother's grave, {maker} vowed to save {ward}, whatever might come.",
    ])
    :love(suitor, beloved) if is_trapped => pick(version, [
      "Of all the moments to find it out, {suitor} was in love with {beloved}.",
      "{suitor} thought of {beloved}'s laugh, and knew all at once that it was love.",
    ])
    :love(suitor, beloved) => pick(version, [
      "{suitor} heard {beloved} laugh across the fish market, and walked straight off the quay.",
      "{suitor} wrote {beloved} eleven letters, and burned ten.",
      "One dance with {beloved} at the herring fair, and {suitor} could neither eat nor sleep.",
    ])
    :betray(traitor, wronged) => match treachery(is_trapped, version) {
      :secrets if is_trapped => "For forty guineas, {traitor} sold every secret {wronged} had."
      :secrets => "For forty guineas, {traitor} told the magistrate every secret {wronged} had. {wronged} learned who had talked, and went very quiet."
      :forgery =>
        "{traitor} forged {wronged}'s name to a ruinous debt. {wronged} knew the handwriting."
      :perjury if is_trapped =>
        "{traitor} put {traitor.his} oath to a lie, and it cost {wronged} {wronged.his} good name."
      :perjury => "{traitor} stood up in court and swore to a lie, and it cost {wronged} {wronged.his} good name."
    }
    :arrest(thief, victim) => pick(version, [
      "Under {thief}'s floorboards the constables found {belonging(victim)}. {thief} confessed, and was sentenced to hang.",
      "{thief} was seized at the pawnshop door with {belonging(victim)} in a sack. The carpenters began on a gallows.",
    ])
    :unmask(who, followed) if is_trapped =>
      "At last the mask slipped. The stranger who had haunted {followed} was {who}!"
    :unmask(who, followed) => pick(version, [
      "On the harbor steps the wind tore the disguise away. The one who had haunted {followed} was {who}!",
      "At last the stranger who had dogged {followed} stepped into the lamplight, barefaced. It was {who}!",
    ])
    :rescue(hero, saved) => dangers.narrate(saved, danger_in(closed), :rescue(hero))
    :escape(who) => dangers.narrate(who, danger_in(closed), :escape)
    :death(who) => dangers.narrate(who, danger_in(closed), :death)
    :wed(a, b) => pick(version, [
      "Every bell in Gullhaven rang, even the cracked one, on the day {a} married {b}.",
      "{a} and {b} were married at low tide, with a curtain ring and two gulls for witnesses.",
    ])
    :spurn(beloved, suitor) if is_trapped => pick(version, [
      "{beloved} had an answer at last to {suitor}'s love, and it was \"Never.\"",
      "{suitor} might hope till doomsday, but {beloved}'s mind was made up. Never.",
    ])
    :spurn(beloved, suitor) => pick(version, [
      "{beloved} heard {suitor} out to the end, and then said, quite gently, \"Never.\"",
      "{suitor}'s ring came back from {beloved} by the morning post, with postage due.",
    ])
    :revenge(avenger, target) => "{avenger} had not forgotten. {avenger} lured {target} into {trap(target).place}, {trap(target).setting}."
    :forgive(wronged, traitor) if is_trapped => pick(version, [
      "{wronged} found that the grudge had worn right through, and forgave {traitor}.",
      "In {wronged.his} heart, where it counted, {wronged} forgave {traitor} everything.",
    ])
    :forgive(wronged, traitor) => pick(version, [
      "{wronged} looked a long while at the pistol, dropped it in the harbor, and forgave {traitor}.",
      "{traitor} waited for the blow. What came from {wronged} was a pardon, and half a loaf.",
    ])
    :clue(suspect) if is_trapped => pick(version, [
      "A button was found where no button should be. It had once been {suspect}'s.",
      "A stray handkerchief raised some eyebrows. It bore {suspect}'s initials.",
    ])
    :clue(suspect) => pick(version, [
      "It was noticed that {suspect}'s bed had not been slept in.",
      "A child found a torn glove where no glove should be. It would have fitted {suspect}.",
      "There was red mud on {suspect}'s boots, and nobody could say from where.",
      "Whenever the mystery was spoken of, {suspect} changed the subject.",
    ])
    :remind(question) => reminder(question, is_trapped)
    :stall => pick(version, [
      "It rained in Gullhaven. It was, on the whole, a wet sort of rain.",
      "The town hall, it should be said, had fourteen windows, each with its own history.",
      "The tide came in. Some time later, it went out.",
    ])
  }
}

fn reminder(question: Question, is_trapped: Bool) -> Text {
  match question {
    :thief(victim) => "A reward was cried through the streets for {belonging(victim)}, and still nobody came forward."
    :stranger(followed) if is_trapped =>
      "The masked stranger was seen again, still asking after {followed}."
    :stranger(followed) =>
      "The masked stranger was seen again, asking the way to {followed}'s door."
    :survival(who, danger) => dangers.narrate(who, danger, :ordeal)
    :loyalty(maker, ward) if is_trapped =>
      "{maker} had not forgotten the vow to save {ward}. It seemed heavier now."
    :loyalty(maker, ward) =>
      "{maker} lay awake, saying over the vow to save {ward}. It sounded heavier now."
    :courtship(suitor, beloved) if is_trapped =>
      "{suitor} was still in love with {beloved}, and still waiting for a yes or a no."
    :courtship(suitor, beloved) =>
      "{suitor} got as far as {beloved}'s gate with a ring, and lost {suitor.his} nerve."
    :grudge(wronged, traitor) if is_trapped =>
      "{wronged} thought about {traitor}, and then about revenge."
    :grudge(wronged, traitor) =>
      "All evening {wronged} sharpened a knife, and thought about {traitor}."
  }
}

// What the event means for a question that it answers in passing.
fn echo(event: Event, question: Question) -> Text? {
  match (question, event) {
    (:loyalty(maker, _), :rescue(_, _)) => "{maker} had kept {maker.his} word."
    (:loyalty(maker, ward), :death(_)) => "{maker}'s vow to {ward} would never be kept."
    (:loyalty(maker, _), _) => "So much for {maker}'s vow."
    (:courtship(suitor, beloved), :wed(_, _) | :death(_)) if event.answer_to(question) == :no =>
      "There would be no wedding now for {suitor} and {beloved}."
    (:grudge(wronged, traitor), :death(_)) => "{wronged}'s score with {traitor} went unsettled."
    else => none
  }
}
