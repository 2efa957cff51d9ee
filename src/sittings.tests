// Drawn sittings at the real program, for the rules that revising and keeping must never break.
import random
import server/scenarios { becomes_true, power_loss, read_file, start_command }
import ./command
import ./main
import ./night { Night }
import ./plot { Event }
import ./samples { night_of, random_event }
import ./tellers { play }
import ./transcripts { output_of, prompt }

data Scene { event: Event, line: Text, words: Text }

fn Scene.in_full(self) -> Text {
  if @words == "" { @line } else { "{@line}: {@words}" }
}

// The scenes that stand, as a player would note them.
data Player {
  seed: Int,
  scenes: List<Scene> = [],
  typed: Text = "",     // The lines typed in this sitting.
  returned: Text = "",  // The lines in which it should give back what they took away.
}

fn Player.night(self) -> Night { night_of(@scenes.map(scene => scene.event), @seed) }

fn Player.script(self) -> Text { @scenes.map(scene => "{scene.in_full()}\n").join("") }

fn draw_words(edit rng: random.Rng) -> Text {
  "Café: {rng.below(1000)}. ".repeat(rng.below(3) * rng.below(12)).trim()
}

fn Player.tell(edit self, edit rng: random.Rng) {
  var night = @night()
  event = random_event(night.tale, edit rng)
  _ = night.tell(event)
  scene = Scene { event, line: command.line_of(night, @scenes.size), words: draw_words(edit rng) }
  @typed.add("{scene.line.upper_ascii()} :\t{scene.words} \n")
  @scenes.push(scene)
}

fn Player.reword(edit self, edit rng: random.Rng) {
  at = rng.below(@scenes.size + 1)
  keeps_words = at < @scenes.size and rng.below(4) == 0
  words = if keeps_words { copy @scenes[at].words } else { draw_words(edit rng) }
  @typed.add("reword {at + 1}: {words.replace(" ", " \t")}\n")
  if at == @scenes.size { return }

  if @scenes[at].words != "" and @scenes[at].words != words {
    @returned.add("Was {at + 1}: {@scenes[at].in_full()}\n")
  }

  @scenes[at].words = words
}

fn Player.go_back(edit self, edit rng: random.Rng) {
  count = min(1 + rng.below(3), @scenes.size)
  @typed.add(if count == 1 { "back\n" } else { "back {@scenes.size - count + 1}\n" })
  for at in @scenes.size - count..@scenes.size {
    @returned.add("Took back {at + 1}: {@scenes[at].in_full()}\n")
  }

  @scenes.truncate(@scenes.size - count)
}

// It's typed even if it will be refused.
fn Player.cut(edit self, edit rng: random.Rng) {
  at = rng.below(@scenes.size + 1)
  @typed.add("cut {at + 1}\n")
  if at == @scenes.size { return }

  var night = Night.new(@seed), others = @scenes[..at] + @scenes[at + 1..]
  for place, edit scene in others {
    _ = night.add_scene(scene.event, "") catch _ { return }
    scene.line = command.line_of(night, place)  // A reminder's number may have changed.
  }

  @returned.add("Cut {at + 1}: {@scenes[at].in_full()}\n")
  @scenes = others
  if night.is_over() { @go_back(edit rng) }
}

// Types some lines, of which the last tells a scene.
fn Player.sit(edit self, edit rng: random.Rng) {
  @typed = ""
  @returned = ""
  if @night().is_over() {
    @reword(edit rng)
    @cut(edit rng)
    @go_back(edit rng)
  }

  for _ in 0..rng.below(20) {
    match rng.below(8) {
      0 => @go_back(edit rng)
      1 => @reword(edit rng)
      2 => @cut(edit rng)
      else => @tell(edit rng)
    }

    if @night().is_over() { return }
  }

  @tell(edit rng)
}

test "however I got there, the night is that of its scenes told straight through" (seed: u16)
    with scenarios {
  scenarios.run(main.main, autostart: false, () => {
    var player = Player { seed }, rng = random.new(seed)
    for _ in 0..4 {
      player.sit(edit rng)
      revised = output_of("--seed {seed} --keep tale.txt", player.typed + "questions\ntale\n")
      straight = output_of("--seed {seed}", player.script() + "questions\ntale\n")

      // That's the last scene with its remarks, the gauges, the guesses, the tale and the account.
      expect revised.ends_with(straight.split_text(prompt)[player.scenes.size..].join(prompt))
      expect read_file("tale.txt") == "night {seed}\n{player.script()}"
    }
  })
}

test "whatever I take away is printed as a line that I can type back in" (seed: u16)
    with scenarios {
  scenarios.run(main.main, autostart: false, () => {
    var player = Player { seed }, rng = random.new(seed)
    for _ in 0..4 {
      player.sit(edit rng)
      output = output_of("--seed {seed} --keep tale.txt", player.typed)
      returned = output.lines().filter(line => {
        ["Was ", "Took back ", "Cut "].any(lead => line.starts_with(lead))
      })

      expect returned.map(line => "{line}\n").join("") == player.returned
    }
  })
}

// All that's printed for a whole night, but for the scenes' own words there and in the tale.
fn all_but_the_words(night: Night) -> List<Text> {
  lines = List.filled_by(night.own_words.size, scene => command.line_of(night, scene))
  output = output_of("--seed {night.seed}", lines.join("\n"))
  (turns, some(ending)) = output.cut_text("== Your tale") else panic("there's a tale")
  var rest: List<Text> = [ending.cut_text("\n\n").1 else panic("the chart follows it")]
  for turn in turns.split_text(prompt)[1..] {
    rest.push(turn.cut_text("\n\n").1 else panic("a heading follows each scene"))
  }

  rest
}

test "my words change nothing but how their own scene reads" (seed: u16) with scenarios {
  stock = play(:dabbler, seed)
  var mine = copy stock, rng = random.new(seed)
  for scene in 0..stock.own_words.size { mine.reword(scene, draw_words(edit rng)) }
  scenarios.run(main.main, autostart: false, () => {
    expect all_but_the_words(mine) == all_but_the_words(stock)
  })
}

// `sign` is first shown once the line has been obeyed.
data Step { line: Text, sign: Text, manuscript: Text }

const steps: List<Step> = [
  Step { line: "", sign: "scene 1 of 24", manuscript: "night 1\n" },
  Step { line: "theft vera: Gone!", sign: "Gone!", manuscript: "night 1\ntheft vera: Gone!\n" },
  Step { line: "reword 1: Lost!", sign: "Lost!", manuscript: "night 1\ntheft vera: Lost!\n" },
  Step { line: "stall", sign: "scene 3 of 24", manuscript: "night 1\ntheft vera: Lost!\nstall\n" },
  Step { line: "cut 1", sign: "Cut 1", manuscript: "night 1\nstall\n" },
  Step { line: "back", sign: "Took back", manuscript: "night 1\n" },
]

test "however the game stops, the manuscript is whole and has all that was shown" with scenarios {
  scenarios.run(main.main, autostart: false, () => {
    shown = simulate(() => {
      game = start_command("--seed 1 --keep tale.txt")
      for step in steps {
        game.type_text("{step.line}\n")
        _ = becomes_true(
          1m,
          () => game.stdout().contains(step.sign) or game.exit_code() is not none,
        )
      }

      game.signal(:kill)
      steps.count(step => game.stdout().contains(step.sign))
    })

    power_loss()

    // The next change may have been saved and not yet shown.
    kept = read_file("tale.txt")
    expect (if shown == 0 { kept is none } else { kept == steps[shown - 1].manuscript })
      or (shown < steps.size and kept == steps[shown].manuscript)
    expect output_of("--keep tale.txt", "stall: Rain.\n").contains("Rain.")
  })
}
