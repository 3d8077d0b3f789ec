import ./samples { played, turn }
import ./trickster
import ./witness { Seen }

fn resumed_after(first: Turn) -> AsTrickster {
  AsTrickster { game: played([first]), history: [Outset { game: played([]), belief: Belief {} }] }
}

test "ants that have sensed the same make the same run, wherever they really are" {
  var on_stilts = resumed_after(turn(:west, 3, :legs(:stilts)))
  var misled = resumed_after(turn(:west, 3, :move(:cactus, :east, 3)))
  expect on_stilts.respond("pass") == :changed
  expect misled.respond(each("pass", "stumps", "move rock n 6")) == :changed
  expect on_stilts.game.turns[1].run == misled.game.turns[1].run
}

test "refusals are explained, and Enter only passes once the tricks are spent" {
  var side = AsTrickster(1, :fair)
  expect side.respond("") == :said([hint])
  expect side.respond("normal") == :said(["The ant is on those already."])
  for line in ["stilts", "move rock n 2", "stumps"] { expect side.respond(line) == :changed }
  expect side.respond("normal") == :said(["You have no tricks left."])
  expect side.respond("") == :changed
}

const no_way_back: Reply = :said(["No run can be taken back."])
const had_a_trick: Reply = :said(["That run had a trick, so it can't be taken back."])

test "back undoes one pass after another, and is refused before the first" {
  var side = AsTrickster(3, each(Level.all)), prompts = List<AsTrickster>()
  for _ in 0..4 {
    prompts.push(side)
    expect side.respond("p") == :changed
    expect side.respond(each("back 2", "normal")) is :said(_)
  }

  for earlier in reverse prompts {
    expect side.respond("back") == :changed
    expect side == earlier
  }

  expect side.respond("back") == no_way_back
  expect side == prompts[0]
}

test "back stops at the latest trick, which stays spent and on the record" {
  var side = AsTrickster(3, :fair)
  for line in ["p", each("stilts", "move rock n 2")] { expect side.respond(line) == :changed }
  tricked = copy side
  for line in ["p", "back"] { expect side.respond(line) == :changed }
  expect side.respond("back") == had_a_trick
  expect side == tricked and side.game.tricks_left == 2
}

test "the run that ends the game can't be taken back" {
  var side = AsTrickster(1, :fair)
  while not side.is_over() { expect side.respond("p") == :changed }
  finished = copy side
  expect side.respond("back") == no_way_back
  expect side == finished
}

test "each preview comes true" {
  var side = AsTrickster(each(0..3), :fair)
  word = each("pass", "stilts", "stumps")
  screen = side.screen().join("\n")
  expect side.respond(word) == :changed
  expect screen.contains("{word.pad_end(8)}stops at {side.game.position.label()},")
}

test "well-chosen tricks win" {
  var side = AsTrickster(1, :fair), rng = random.new(0)
  while not side.is_over() {
    side.take_turn(trickster.choose(side.game, ant.plan(side.game.journal).run, edit rng))
  }

  expect side.ending().join("\n").ends_with("You win!")
}

test "any game can be shown, and its ending lists each trick" (seed: u8, tricks: List<Trick?>) {
  var side = AsTrickster(seed, :easy), labels = List<Text>()
  for trick in tricks {
    if side.is_over() { break }
    expect not side.screen().is_empty()
    side.take_turn(trick) catch _ { continue }
    if trick is some(accepted) { labels.push("{side.game.turns.size}  {accepted.label()}") }
  }

  reveal_text = side.ending().join("\n")
  expect labels.all(label => reveal_text.contains(label))
}

test "the ending shows what was believed and what happened" (seed: u8, tricks: List<Trick?>) {
  var side = AsTrickster(seed, :hard), runs = List<Seen>()
  while not side.is_over() {
    screen = side.screen()
    earlier = copy side.game
    trick = if runs.size < tricks.size { tricks[runs.size] } else { none }
    side.take_turn(trick) catch _ { side.take_turn(none) }
    runs.push(Seen(screen, earlier, side.game))
    witness.expect_true_ending(side.ending(), runs, side.game)
  }
}

test "passing never wins, even where the first map drawn is too hard for the ant" {
  var side = AsTrickster(each(1, 580019), each(Level.all))
  while not side.is_over() { expect side.respond("pass") == :changed }
  expect side.ending().join("\n").ends_with("The ant wins.")
}

fn shown(side: AsTrickster) -> List<Text> { side.screen() + [side.prompt()] + side.ending() }

// The model keeps the lines that still count, and types them into a game that's never seen `back`.
test "a game with backs is the game without the runs that were taken back" {
  seed = each(0..8)
  start = AsTrickster(seed, Level.all[seed % 3])
  lines: List<Text> = ["p", "pass", "", "back", "back", "back", "back 2", "stilts", "move t s 2"]
  var side = copy start, kept = List<Text>(), rng = random.new(seed)
  for _ in 0..30 {
    if side.is_over() { break }
    line = lines[rng.below(lines.size)]
    reply = side.respond(line)
    if line != "back" {
      if reply == :changed { kept.push(line) }
      continue
    }

    if kept.last() is some("p" | "pass" | "") {
      expect reply == :changed
      _ = kept.pop()
    } else {
      expect reply == if kept.is_empty() { no_way_back } else { had_a_trick }
    }

    var plain = copy start
    for typed in kept { expect plain.respond(typed) == :changed }
    expect side == plain and shown(side) == shown(plain)
  }
}

test "the ant takes a sure win that needs every run that's left" {
  var side = AsTrickster(2390, :fair)
  for line in ["p", "stumps", "normal", "p", "stumps"] { expect side.respond(line) == :changed }
  while not side.is_over() { expect side.respond("") == :changed }
  expect side.game.journal.outcome() == :home
}
