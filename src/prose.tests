import ./samples { random_tale }
import ./tale { Tale }

test "a rescue is told to fit the danger, and notes a vow that it keeps" {
  closed: List<Question> = [:loyalty(:nell, :rook), :survival(:rook, :gallows(:vera))]
  expect narrate(:rescue(:nell, :rook), closed, [:rook], 0)
    == "Nell drove a fish cart through the crowd, and snatched Rook from under the noose. Nell had kept her word."
}

test "a wedding tells of the rival's loss" {
  closed: List<Question> = [:courtship(:jude, :vera), :courtship(:moss, :vera)]
  expect narrate(:wed(:jude, :vera), closed, [], 0)
    .ends_with("Jude married Vera. There would be no wedding now for Moss and Vera.")
}

test "a scene names everyone in the questions that it raises or closes" (seed: u16) {
  var tale = Tale.new()
  for scene, event in random_tale(seed, 24).events {
    var questions = tale.tell(event)
    text = narrate(event, questions, tale.trapped_in(scene), scene)
    if event.poses() is some(raised) { questions.push(raised) }
    for who in Character.all {
      if questions.any(question => question.is_about(who)) { expect text.contains(who.title) }
    }
  }
}

test "different questions read differently" (a: Question, b: Question) {
  expect (ask(a) == ask(b)) == (a == b)
}
