test "a rescue is told to fit the danger, and notes a vow that it keeps" {
  closed: List<Question> = [:loyalty(:nell, :rook), :survival(:rook, :gallows(:vera))]
  expect narrate(:rescue(:nell, :rook), closed, [:rook], 0)
    == "Nell drove a fish cart through the crowd, and snatched Rook from under the noose. Nell had kept her word."
}

test "a wedding tells of the rival's loss" {
  closed: List<Question> = [:courtship(:jude, :vera), :courtship(:moss, :vera)]
  expect narrate(:wed(:jude, :vera), closed, [], 0)
    .ends_with("Jude married Vera. There would be no wedding now for Moss and Vera.")
}

// All the stock words for a danger that someone is in, from its start to each way that it can end.
fn tellings_of(who: Character, danger: Danger, other: Character) -> List<Text> {
  question = Question.survival(who, danger)
  start: Event = if danger is :trap(avenger) { :revenge(avenger, who) } else { :peril(who) }
  ends = [Event.rescue(other, who), :escape(who), :death(who)]
  [
    narrate(start, [], [], 0),
    narrate(:remind(question), [], [who], 0),
    phrases.ask_as_reminded(question),
  ] + ends.map(event => narrate(event, [question], [who], 0))
}

// The place of each one's trap, and then the things that are in it.
table trap_words(who: Character) -> Str {
  :vera => "the ice house,cold,frost,frozen"
  :rook => "the powder store,fuse,blast,coal chute"
  :nell => "the sawmill,log,blade"
  :moss => "the crypt,brick,mortar,the air"
  :jude => "the bear pit,the bear,chain,ladder"
}

test "a trap is its victim's own from start to end, whoever sets it" {
  who = each(Character.all)
  other = each(Character.all.filter(one => one != who))
  trap = tellings_of(who, :trap(other), other)
  expect trap[0].contains("lured {who} into {trap_words(who).cut(',').0}")
  for owner in Character.all {
    things = trap_words(owner).split(',').list()
    for words in trap {
      expect things.any(thing => words.contains(thing)) == (owner == who)
    }

    for words in tellings_of(who, :mishap, other) {
      expect things.filter(thing => words.contains(thing)) == []
    }
  }
}
