// What the player is told when a line is refused, whether it was typed or is in a manuscript.
import ./cast { Character }
import ./command { Mistake }
import ./night { Stranded }
import ./phrases
import ./tale { Refusal }
import ./words { Unfit }

pub data Refused { reason: Text }

// Runs `attempt`, and puts into words the refusals that read the same wherever the line came from.
pub fn in_words<T, E>(attempt: fn() -> T fails Mistake | Refusal | Unfit | E) -> T
    fails Refused | E {
  attempt() catch e {
    fail Refused {
      reason: match e {
        Mistake(made) => mistake(made)
        Refusal(reason) => refusal(reason)
        Unfit(_) => unfit_words
        else => fail e
      },
    }
  }
}

pub const night_is_over = "The night is over. You can go back, reword or quit."

pub const no_such_scene = "No such scene has been told."

const unfit_words =
  "A scene takes up to {words.max_characters.with_commas()} characters, and no control characters."

fn mistake(mistake: Mistake) -> Text {
  match mistake {
    :unknown_verb => "That's not an event. Type help for the list."
    :unknown_name => "The names are {Character.all.map(who => who.name).join(", ")}."
    :usage(verb) => "Type: {"{verb.name} {verb.operands}".trim_end()}   ({verb.meaning})"
    :no_such_question => "No question has that number. Type questions for the list."
    :revision_usage(:reword) => "Type: reword N: WORDS   (Give scene N new words.)"
    :revision_usage(:back) =>
      "Type: back, or back N   (Take back the last scene, or all from scene N.)"
    :revision_usage(:cut) => "Type: cut N   (Take out just scene N.)"
  }
}

pub fn refusal(refusal: Refusal) -> Text {
  match refusal {
    :same_person => "That takes two different people."
    :dead(who) => "{who} is dead."
    :in_danger(who) => "{who} is in danger. Settle that first."
    :safe(who) => "{who} isn't in any danger."
    :married(who) => "{who} has married, and nobody in this tale marries twice."
    :spurned(beloved, suitor) => "{beloved} told {suitor} no, and meant it."
    :wrong_way(suitor, beloved) =>
      "It's {suitor} who loves {beloved}, so only {beloved} can say no."
    :no_mystery(suspect) => "There's no open mystery in which {suspect} could be a suspect."
    :not_open(question) => "That question isn't open: {phrases.ask(question)}"
    :already_asked(question) => "You've asked that already: {phrases.ask(question)}"
  }
}

pub fn stranded(stranded: Stranded) -> Text {
  match stranded {
    :refused(scene, reason) =>
      "Without that scene, scene {scene + 1} would be refused: {refusal(reason)}"
    :out_of_steam(scene) => "Without that scene, the steam would run out before scene {scene + 1}."
  }
}
