import ./ant
import ./belief { Belief }
import ./exhaustive
import ./grid { Direction, Stride }
import ./journal { Journal }
import ./samples { counted, turn }
import ./trick { Trick }
import ./witness { Seen }

test "a careful player can win" {
  var side = AsAnt(1, :easy)
  while not side.is_over() {
    expect side.respond(ant.plan(side.game.journal).run.label()) == :changed
  }

  expect side.ending().join("\n").ends_with("You win!")
}

test "an ant that runs for the horizon overheats" {
  var side = AsAnt(1, :hard)
  while not side.is_over() { _ = side.respond("ne 12") }
  expect side.ending().join("\n").ends_with("The heat wins, and so does the trickster.")
}

// Plays the turns as they're given, in place of the computer's own tricks.
fn resumed(turns: [Turn]) -> AsAnt {
  (count, game) = counted(turns)
  AsAnt { game, count, rng: random.new(0) }
}

test "each correction that's typed reaches the count" {
  var side = resumed([turn(:west, 3, :move(:cactus, :east, 3))])
  for (line, belief) in [
    ("trust cactus", "9W, on stilts"),
    ("assume stumps", "3W, on stumps"),
    ("at 4e 2s", "4E 2S, on stumps"),
  ] {
    expect side.respond(line) == :changed
    expect side.screen().has("You believe you're at {belief}.")
  }
}

test "a refused correction leaves the game, the count and the legs as they were" {
  var side = resumed([turn(:west, 1, :move(:cactus, :east, 4))])
  expect side.respond("assume stilts") == :changed
  start = copy side
  expect side.respond(each("trust cactus", "at 6w", "at 2w 1n", "at 0"))
    == :said(["You smell the nest, so you're certainly at 2W."])
  expect side.game == start.game and side.count == start.count
}

test "where and try change nothing" {
  var side = resumed([turn(:northwest, 3, :legs(:stumps))])
  expect side.respond("at 4e") == :changed
  start = copy side
  expect side.respond(each("where", "where all", "try se 2")) is :said(_)
  expect side.game == start.game and side.count == start.count
}

test "pick gives the count just those legs, though others fit the last run" {
  start = resumed([turn(:south, 4), turn(:north, 4)])
  var side = copy start
  expect side.respond("pick 3") == :changed
  expect side.screen().has("You believe you're at 0, on stilts.")
  expect side.game == start.game and side.count.trail == start.count.trail
}

test "during a smell, the count may be on listed legs that are wrong" {
  side = resumed([turn(:south, 4, :legs(:stumps)), turn(:north, 4)])
  expect Survey(side.game.journal).candidates.size == 3
  expect side.count.belief == Belief { stride: :normal }
}

test "during a smell, listed legs are kept when none fit the last run" {
  var side = resumed([turn(:south, 4)])
  expect side.respond("at 8e") == :changed
  side.game.play(turn(:north, 4))
  side.count.advance(side.game.journal)
  expect side.respond("pick 3") == :changed and side.respond("at 0") == :changed
  expect side.count.belief == Belief { stride: :stilts }
}

test "assume undoes a pick" {
  start = resumed([turn(:south, 7), turn(:south, 1), turn(:east, 1)])
  var side = copy start
  expect side.respond("pick {each(2..=27)}") == :changed and side.count != start.count
  expect side.respond("assume normal") == :changed and side.count == start.count
}

test "a pick of anything that isn't on the list is refused, and changes nothing" {
  start = resumed([turn(:south, 4)])
  var side = copy start
  rest = each("", " 0", " 4", " -1", " x", " 1 2", " -9223372036854775808", " 9223372036854775807")
  expect side.respond("pick{rest}") == :said(["Pick one of the numbers that \"where\" lists."])
  expect side.game == start.game and side.count == start.count
}

test "the log lists each run and what was sensed" {
  var side = resumed([turn(:west, 3, :legs(:stilts)), turn(:north, 9)])
  expect side.respond("log")
    == :said(["You set out from the nest.", "1. w 3: the cactus (1E away)", "2. n 9: only sand"])
}

test "a trick that isn't sensed changes nothing that the player is shown" {
  secret = each(Trick.legs(:stilts), :legs(:stumps), :move(:bush, :north, 4))
  var tricked = resumed([turn(:south, 4, secret)]), plain = resumed([turn(:south, 4)])
  line = each("log", "where", "try n 2", "pick 2", "trust bush", "assume stilts", "at 4e", "n 99")
  expect tricked.respond(line) == plain.respond(line)
  expect tricked.screen() == plain.screen()
  expect tricked.prompt() == plain.prompt() and tricked.help() == plain.help()
}

// Three runs over bare sand, which leave the ant far from everything on any legs.
fn far_south(tricks: [Trick?]) -> AsAnt { resumed(tricks.map(trick => turn(:south, 12, trick))) }

test "unsensed tricks stay secret to the last run, even once the budget is spent" {
  secrets: List<Trick?> = each(
    [:legs(:stilts), none, none],
    [none, :move(:rock, :north, 6), :legs(:stumps)],
    [:legs(:stumps), :legs(:stilts), :legs(:normal)],
    [:move(:bush, :east, 1), :legs(:stilts), :move(:twig, :west, 2)],
  )
  var tricked = far_south(secrets), plain = far_south([none, none, none])
  while not plain.is_over() {
    for line in [
      "log", "where all", "try n 12", "pick 11", "trust bush", "assume stilts", "at 4e", "n 99", "",
      "se 3",
    ] {
      expect tricked.screen() == plain.screen()
      expect tricked.prompt() == plain.prompt() and tricked.help() == plain.help()
      expect tricked.respond(line) == plain.respond(line)
      expect tricked.is_over() == plain.is_over()
    }
  }

  expect tricked.game.turns.size == 12
  expect tricked.ending() != plain.ending()
}

// Types the line, and notes down the run that follows, if one does.
fn watch(edit side: AsAnt, line: Str, edit runs: List<Seen>) {
  screen = side.screen()
  earlier = copy side.game
  _ = side.respond(line)
  if side.game.turns.size > earlier.turns.size { runs.push(Seen(screen, earlier, side.game)) }
}

// A wise run is the computer's. Those keep a game near the things that correct the count.
type Move = wise_run | run(Run) | trust_all | assume(Stride) | at(Direction, u8) | pick(u8)

fn Move.lines(self, known: Journal) -> List<Text> {
  match self {
    :wise_run => [ant.plan(known).run.label()]
    :run(run) => [run.label()]
    :trust_all => Landmark.all.map(landmark => "trust {landmark.name}")
    :assume(stride) => ["assume {stride.name}"]
    :at(direction, cells) => ["at {cells}{direction.short}"]
    :pick(number) => ["pick {number % 4}"]
  }
}

test "the ending shows what was believed and what happened" (seed: u8, moves: List<Move>) {
  var side = AsAnt(seed, :hard), runs = List<Seen>()
  for next in moves {
    if side.is_over() { break }
    for line in next.lines(side.game.journal) { watch(edit side, line, edit runs) }
    witness.expect_true_ending(side.ending(), runs, side.game)
  }
}

// Between the drawn moves, the computer's runs keep bringing the ant back to a smell.
test "a place that the screen calls certain is where the ant and its count are" (
  seed: u8,
  moves: List<Move>,
) {
  var side = AsAnt(seed, :hard)
  for next in moves.flat_map(each => [Move.wise_run, :wise_run, each]) {
    if side.is_over() { break }
    for line in next.lines(side.game.journal) {
      _ = side.respond(line)
      screen = side.screen()
      place = side.game.position.label()
      for certainty in screen.filter(shown => shown.contains("certainly")) {
        expect certainty.ends_with("you're certainly at {place}.")
        expect screen.any(shown => shown.starts_with("You believe you're at {place},"))
      }
    }
  }
}

// The slow model says what's possible, so this doesn't rest on the game's own search.
test "during a smell the count is possible, unless assume has been used since the last run" (
  seed: u8,
  moves: List<Move>,
) {
  var side = AsAnt(seed, :hard), has_assumed = false
  for next in moves.flat_map(each => [Move.wise_run, :wise_run, each]) {
    if side.is_over() { break }
    if next is :wise_run | :run(_) | :assume(_) { has_assumed = next is :assume(_) }
    for line in next.lines(side.game.journal) {
      _ = side.respond(line)
      if not has_assumed and side.screen().any(shown => shown.starts_with("You smell")) {
        expect exhaustive.ends(side.game.journal).has(side.count.belief)
      }
    }
  }
}

test "the ending can be read when the count is as far off as it can be" {
  var side = AsAnt(5, :fair), runs = List<Seen>()
  way = each(Direction.all).short
  for line in ["at 999{way} 999{way}", "{way} 12", "at 999{way}", "{way} 12"] {
    watch(edit side, line, edit runs)
  }

  expect runs.size == 2
  witness.expect_true_ending(side.ending(), runs, side.game)
}
