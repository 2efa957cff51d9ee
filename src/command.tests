import ./samples { all_events, all_questions, attempts_at, random_tale }

test "case and spacing don't matter" {
  expect parse("  Rescue\tROOK  nell ", []) == :tell(:rescue(:rook, :nell), "")
  expect parse(" ", []) == :blank
}

test "a reminder takes a question's number" {
  questions: List<Question> = [:thief(:vera), :stranger(:rook)]
  expect parse("remind 2", questions) == :tell(:remind(:stranger(:rook)), "")
  expect parse("remind {each(0, 3, Int.min_value())}", questions) fails :no_such_question
  expect parse("remind vera", questions) fails :usage(:remind)
}

test "only a question's number takes a #, and just one" {
  questions: List<Question> = [:thief(:vera)]
  expect parse("remind {each("#", "##1", "# 1", "1#")}", questions) fails :usage(:remind)
  expect parse("back #1", questions) fails :revision_usage(:back)
  expect parse("cut #1", questions) fails :revision_usage(:cut)
  expect parse("reword #1: Rain.", questions) fails :revision_usage(:reword)
}

test "the words are all that follows the first colon" {
  expect parse("THEFT Vera : At 3:15, QUIT", []) == :tell(:theft(:vera), " At 3:15, QUIT")
  expect parse("stall:", []) == :tell(:stall, "")
  expect parse("vow vera: rook", []) fails :usage(:vow)
  expect parse(each(": Rain.", ":", "quit: now", "cast:"), []) fails :unknown_verb
}

test "a reword takes one scene's number" {
  expect parse("REWORD 2 : Rain.", []) == :revise(:reword(1, " Rain."))
  expect parse("reword 2", []) == :revise(:reword(1, ""))
  expect parse(
    each("reword", "reword: Rain.", "reword x", "reword 2 Rain."),
    [],
  ) fails :revision_usage(:reword)
  expect parse(
    "reword {each("0", "-9223372036854775808", "99999999999999999999")}",
    [],
  ) fails NoSuchScene {}
}

test "back takes a scene's number, or none" {
  expect parse(" Back ", []) == :revise(:back(none)) and parse("back 3", []) == :revise(:back(2))
  expect parse(each("back x", "back 1 2", "back 1: Rain."), []) fails :revision_usage(:back)
  expect parse("back {each("0", "-1", "99999999999999999999")}", []) fails NoSuchScene {}
}

test "cut takes one scene's number" {
  expect parse(" CUT  3 ", []) == :revise(:cut(2))
  expect parse(
    each("cut", "cut one", "cut 1 2", "cut 1:", "cut 1: Rain.", "cut: 1", "cut:1"),
    [],
  ) fails :revision_usage(:cut)
  expect parse("cut {each("0", "-1", "99999999999999999999")}", []) fails NoSuchScene {}
}

test "a revision is read as itself, or else told how to type it or that there's no such scene" {
  (word, verb) =
    each(("back", RevisionVerb.back), ("cut", RevisionVerb.cut), ("reword", RevisionVerb.reword))
  for line in attempts_at(word) {
    command = parse(line, []) catch e {
      if e is Mistake(mistake) { expect (line, mistake) == (line, :revision_usage(verb)) }
      continue
    }

    expect command is :revise(revision) and "{revision}".starts_with(word)
  }
}

test "every event is spelled as a line that's read as that event" (seed: u16) {
  tale = random_tale(seed, 12)
  questions = tale.questions()
  for event in all_events(tale) {
    line = spell(event, tale)
    expect parse(line, questions) == :tell(event, "")
    expect line == line.lower_ascii().words().list().join(" ")
  }
}

test "mistakes are told apart" {
  expect parse("dance vera", []) fails :unknown_verb
  expect parse("theft ahab", []) fails :unknown_name
  expect parse(each("vow vera", "vow vera rook nell"), []) fails :usage(:vow)
}

test "each verb makes the event of its own name, with the names in order" (verb: Verb) {
  operands = verb.operands.replace("A", "vera").replace("B", "rook").replace("N", "1")
  :tell(event, "") = parse("{verb.name} {operands}", [:thief(:jude)]) else panic("not an event")
  expect "{event}".contains(verb.name)
  if verb.operands == "A B" { expect event.pair() == (:vera, :rook) }
}

// With the proof `answer_is_never_a_repeat`, this covers every suggestion in every tale.
test "each suggested line of each question is an answer that can't be a repeat" {
  for question in all_questions() {
    ways = ways_to_answer(question, Tale.new())
    expect not ways.is_empty()
    for way in ways {
      for who in Character.all {
        expect parse(way.line.replace("WHO", who.name), []) is :tell(event, "")
          and event.answers(question)
          and not (question is :loyalty(_, _) and event is :revenge(_, _))
      }
    }
  }
}

test "a way to answer has just the events that its line can be read as" {
  for way in all_questions().flat_map(question => ways_to_answer(question, Tale.new())) {
    var read = Character.all.map(who => parse(way.line.replace("WHO", who.name), []))
    read.dedup()
    expect read == way.events.map(event => Command.tell(event, ""))
  }
}

test "a suggested line is never refused as asked already" (seed: u16) {
  var tale = Tale.new()
  for told in random_tale(seed, 24).events {
    _ = tale.tell(told)
    for way in tale.loose_ends().flat_map(question => ways_to_answer(question, tale)) {
      for who in Character.all {
        expect parse(way.line.replace("WHO", who.name), []) is :tell(event, "")
          and tale.refusal(event) is not some(:already_asked(_))
      }
    }
  }
}

test "any line is either read or a mistake" (line: List<u8>, questions: List<Question>) {
  _ = parse(line, questions) catch _ {}
}
