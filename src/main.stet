// Keep the Stokers Awake. This module reads and prints the lines, and `keeper` has the file. The
// others use no ports.
import cli
import io
import system
import ./account
import ./command
import ./keeper { Keeper }
import ./manuscript { BadLine }
import ./night { Night, NoSuchScene, Stranded, TooLate }
import ./page { Page }
import ./refusals { Refused }
import ./revision { Revision }
import ./screen

// Tell a night-long serial to a boiler room crew. Type help once it has started.
data Options {
  seed: Int?,       // play night number N, whose stokers always have the same favorites
  keep: cli.File?,  // keep the manuscript in FILE, and carry on with any that's there
}

Options is cli.Cli { seed as "--seed N", keep as "--keep FILE" }

fn show(page: Page) { Console.print(page.text()) }

spec fn was_saved(night: Night) -> Bool {
  any Keeper.save(_, saved) returned _ { identical(saved, night) }
}

// A page was shown that has the line for this scene of the night.
spec fn was_given_back(night: Night, scene: Int) -> Bool {
  any screen.given_back(_, from, scenes) returned page {
    identical(from, night) and scenes.first <= scene <= scenes.last and show(page) called
  }
}

// Returns false if the player has quit, or has told the scene that ends the night.
fn obey(edit night: Night, edit keeper: Keeper, line: [u8]) -> Bool {
  // Only a line that's read as an event or a revision, and isn't refused, changes the night.
  claim if fails and Keeper.save never failed {
    identical(night, old night) and Keeper.save never called
  }

  claim Night.add_scene called
    or Night.reword called
    or Night.take_back called
    or Night.cut called
    or (identical(night, old night) and Keeper.save never called)

  // Nothing is shown after a change until the night that it left has been saved.
  claim before show(_) {
    (after Night.add_scene(changed, _, _) returned _ { was_saved(changed) })
      and (after Night.reword(changed, _, _) returned _ { was_saved(changed) })
      and (after Night.take_back(changed, _) returned _ { was_saved(changed) })
      and (after Night.cut(changed, _) returned _ { was_saved(changed) })
  }

  // No line takes away any of the player's words without showing them.
  claim if succeeds {
    every scene, own in (old night).own_words {
      own == "" or night.own_words.has(own) or was_given_back(old night, scene)
    }
  }

  claim before Night.cut(_, scene) {
    last command.parse returned :revise(:cut(named)) and named == scene
  }

  claim Night.cut.calls.size <= 1

  // A cut doesn't end the game, even if it leaves the night over.
  claim if succeeds and Night.cut called { result }

  claim before Night.take_back(_, scene) {
    last command.parse returned :revise(:back(named))
      and scene == (named else (old night.tale.events.size - 1))
  }

  claim before Night.reword(_, scene, typed) {
    last command.parse returned :revise(:reword(named, given)) and named == scene and given == typed
  }

  claim Night.add_scene.calls.size <= 1
  claim if succeeds {
    result == not (command.parse returned :quit or (Night.add_scene called and night.is_over()))
  }

  claim before Night.add_scene(_, event, typed) {
    last command.parse returned :tell(told, given) and told == event and given == typed
  }

  match command.parse(line, night.tale.questions()) {
    :tell(event, typed) => {
      closed = night.add_scene(event, typed)
      keeper.save(night)
      show(screen.scene(night, closed))
      if night.is_over() { return false }
      show(screen.status(night))
    }
    :revise(revision) => revise(edit night, edit keeper, revision)
    :tale => show(account.tale_so_far(night))
    :help => show(screen.help())
    :cast => show(screen.cast(night))
    :questions => show(screen.questions(night))
    :blank => {}
    :quit => return false
  }

  true
}

fn revise(edit night: Night, edit keeper: Keeper, revision: Revision) {
  earlier = copy night
  revision.apply(edit night)
  keeper.save(night)
  if revision.scenes_to_give_back(earlier, night) is some(scenes) {
    show(screen.given_back(revision, earlier, scenes))
  }

  show(match revision {
    :reword(scene, _) => account.excerpt(night, scene)
    :back(_) | :cut(_) => screen.resumption(night)
  })
}

fn play(edit night: Night, edit keeper: Keeper) {
  // It goes on until a scene ends the night, the player quits or the input ends.
  claim if succeeds {
    last obey returned false or last io.Reader.read_line returned none
  }

  // A change that couldn't be saved is the last.
  claim before obey(_, _, _) { Keeper.save never failed }
  claim if succeeds { Keeper.save never failed }

  var input = io.stdin()
  loop {
    line = input.read_line() else return
    goes_on = refusals.in_words(() => obey(edit night, edit keeper, line)) catch e {
      Console.print(match e {
        Refused(refused) => refused.reason
        NoSuchScene(_) => refusals.no_such_scene
        Stranded(stranded) => refusals.stranded(stranded)
        TooLate(_) => refusals.night_is_over
        io.Error(error) => fail error
      })

      true
    }

    if not goes_on { return }
  }
}

fn complain(code: u8, message: Str) -> u8 {
  io.report(code, "stokers: {system.unquoted_line(message)}")
}

fn main() -> u8 {
  // However the night ends, the last thing shown is the account of it.
  claim after play(night, _) returned _ {
    result == 0 and any account.account(told) returned page {
      identical(told, night) and last show(shown) returned _ and shown == page
    }
  }

  // A manuscript that's refused isn't written.
  claim before Keeper.save(_, _) { Keeper.load returned _ }
  claim if result == 2 { Keeper.save never called }

  options = cli.read<Options>("stokers") catch e { return cli.report(e) }
  var keeper = Keeper.new(options.keep?.path())
  file = options.keep?.text() else ""
  kept = keeper.load() catch e {
    return match e {
      BadLine(bad) => complain(1, "{file} line {bad.number}: {bad.reason}")
      io.Error(error) => io.report(1, "stokers: {error}")
    }
  }

  is_new = kept is none
  var night = kept else Night.new(options.seed else Random.below(10_000))
  if options.seed is some(seed) and seed != night.seed {
    return complain(2, "{file} is night {night.seed}, and not night {seed}.")
  }

  if is_new {
    keeper.save(night) catch e { return io.report(1, "stokers: {e}") }
  }

  for page in [screen.welcome(night.seed), screen.cast(night), screen.help()] { show(page) }
  if is_new {
    show(screen.status(night))
  } else {
    show(account.tale_so_far(night))
    show(screen.resumption(night))
  }

  play(edit night, edit keeper) catch e { return io.report(1, "stokers: {e}") }
  show(account.account(night))
  0
}
