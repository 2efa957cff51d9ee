import ./samples { allowed_events, random_tale, tale_of }

test "one rescue ends a danger and keeps a vow, and the theft stays open" {
  var tale = tale_of([:vow(:rook, :nell), :theft(:vera), :peril(:nell)])
  expect tale.tell(:rescue(:rook, :nell)) == [:loyalty(:rook, :nell), :survival(:nell, :mishap)]
  expect tale.loose_ends() == [:thief(:vera)]
}

test "a broken vow isn't closed again by a later rescue" {
  var tale = tale_of([:vow(:rook, :nell), :betray(:rook, :nell), :peril(:nell)])
  expect tale.tell(:rescue(:rook, :nell)) == [:survival(:nell, :mishap)]
}

test "a rescue doesn't keep a vow that's made after it" {
  tale = tale_of([:peril(:nell), :rescue(:rook, :nell), :vow(:rook, :nell)])
  expect tale.loose_ends() == [:loyalty(:rook, :nell)]
}

test "a suitor's death leaves no courtship as a loose end" {
  expect tale_of([:love(:jude, :vera), :peril(:jude), :death(:jude)]).loose_ends() == []
}

test "an event that makes no sense is refused" {
  tale = tale_of([:peril(:moss), :death(:moss), :peril(:nell), :wed(:vera, :jude)])
  expect tale.refusal(:vow(:rook, :rook)) == :same_person
  expect tale.refusal(:love(:rook, :moss)) == :dead(:moss)
  expect tale.refusal(:rescue(:moss, :nell)) == :dead(:moss)
  expect tale.refusal(:wed(:rook, :nell)) == :in_danger(:nell)
  expect tale.refusal(:death(:rook)) == :safe(:rook)
  expect tale.refusal(:love(:rook, :jude)) == :married(:jude)
  expect tale.refusal(:clue(:rook)) == :no_mystery(:rook)
  expect tale.refusal(:arrest(:rook, :vera)) == :not_open(:thief(:vera))
  expect tale.refusal(:forgive(:rook, :vera)) == :not_open(:grudge(:rook, :vera))
  expect tale.refusal(:peril(:nell)) == :already_asked(:survival(:nell, :mishap))
}

test "only the traitor's own vow to the same person allows a second betrayal" {
  vow = each(Event.vow(:jude, :nell), Event.vow(:nell, :rook), Event.vow(:rook, :jude))
  expect tale_of([:betray(:nell, :jude), vow]).refusal(:betray(:nell, :jude))
    == :already_asked(:grudge(:jude, :nell))
}

test "an open vow doesn't allow a second revenge" {
  tale =
    tale_of([:betray(:nell, :jude), :revenge(:jude, :nell), :escape(:nell), :vow(:jude, :nell)])
  expect tale.refusal(:revenge(:jude, :nell)) == :already_asked(:survival(:nell, :trap(:jude)))
}

test "a couple's marriage is one question, whoever asks it" {
  expect tale_of([:love(:jude, :vera)]).refusal(:love(:vera, :jude))
    == :already_asked(:courtship(:jude, :vera))
}

test "a spurned suitor can't marry the beloved after all" {
  tale = tale_of([:love(:jude, :vera), :spurn(:vera, :jude)])
  expect tale.refusal(each(Event.wed(:jude, :vera), Event.wed(:vera, :jude)))
    == :spurned(:vera, :jude)
}

test "what an answer ruled out can never be told" (seed: u16) {
  tale = random_tale(seed, 24)
  allowed = allowed_events(tale)
  for scene, event in tale.events {
    for question in tale.closed_in(scene) {
      // A yes can't be undone, and a broken vow stays broken whatever its maker does next.
      if event.answer_to(question) == :yes or question is :loyalty(_, _) { continue }
      for later in tale.events[scene + 1..] + allowed {
        expect later.answer_to(question) is none | some(:no)
      }
    }
  }
}

test "the loose ends match a list that's kept by hand, and nothing closes twice" (seed: u16) {
  var tale = Tale.new(), open = List<Question>(), asked = Set<Question>(), paid = Set<Question>()
  for event in random_tale(seed, 24).events {
    closed = tale.tell(event)
    expect closed == open.filter(question => event.answers(question))
    for question in closed {
      expect not paid.has(question)
      paid.add(question)
    }

    open.retain(question => not closed.has(question))
    if event.poses() is some(question) and not asked.has(question) {
      asked.add(question)
      open.push(question)
    }

    expect tale.loose_ends() == open
  }
}

test "the dead do nothing more, and leave nothing open but mysteries" (seed: u16) {
  tale = random_tale(seed, 24)
  allowed = allowed_events(tale)
  for who in Character.all.filter(who => tale.events.has(:death(who))) {
    expect tale.loose_ends().all(open => open.genre() == :mystery or not open.is_about(who))
    expect not allowed.any(event => event.pair() is some((actor, _)) and actor == who)
  }
}
