import ./plot { Event }
import ./samples { random_tale, tale_of }
import ./transcripts { deed_in }

test "a scene names everyone in the questions that it raises or closes" (seed: u16) {
  var tale = Tale.new()
  for scene, event in random_tale(seed, 24).events {
    var questions = tale.tell(event)
    text = stock_words(tale, scene)
    if event.poses() is some(raised) { questions.push(raised) }
    for who in Character.all {
      if questions.any(question => question.is_about(who)) { expect text.contains(who.title) }
    }
  }
}

test "two betrayals of one person are different deeds, wherever they fall and whoever's in danger" {
  betrayal = Event.betray(:nell, :jude)
  is_trapped_first = each(false, true)
  is_trapped_second = each(false, true)

  // The wordings go by the scene's number, and come round again within six.
  var events = List.filled(each(0..6), Event.stall)
  if is_trapped_first { events.push(:peril(:jude)) }
  first = events.size
  events.extend([betrayal, :vow(:nell, :jude)])
  if is_trapped_first and not is_trapped_second { events.push(:escape(:jude)) }
  if is_trapped_second and not is_trapped_first { events.push(:peril(:jude)) }
  events.grow_by(each(0..6), Event.stall)
  second = events.size
  tale = tale_of(events + [betrayal])

  done = deed_in(stock_words(tale, first))
  expect deed_in(stock_words(tale, second)) != done

  // Each has the usual words of its place, unless those would repeat the deed.
  for scene in [first, second] {
    usual = prose.narrate(betrayal, tale.closed_in(scene), tale.trapped_in(scene), scene)
    if scene == first or deed_in(usual) != done { expect stock_words(tale, scene) == usual }
  }
}
