import random
import ./chart { Chart }
import ./duel { Duel, Turn }
import ./exhaustive
import ./grid { Direction, Point, Steps, Stride, nest }
import ./samples { at, counted, played, turn, wander }

fn surveyed(turns: [Turn]) -> Survey { Survey(played(turns).journal) }

fn candidate(position: Point, stride: Stride, tricks: Int) -> Candidate {
  Candidate { belief: Belief { position, stride }, tricks }
}

test "before the first run, the ant can only be at the nest on normal legs" {
  expect surveyed([]) == Survey { candidates: [candidate(nest, :normal, 0)], moved: [] }
}

test "ties go north to south, then west to east, then by the length of the legs" {
  expect surveyed([turn(:south, 4)]).candidates[1..]
    == [candidate(at(0, -4), :stumps, 1), candidate(at(0, -12), :stilts, 1)]
  expect surveyed([turn(:west, 12)]).candidates[1..]
    == [candidate(at(-36, 0), :stilts, 1), candidate(at(-12, 0), :stumps, 1)]
  expect surveyed([turn(:south, 4), turn(:north, 4)]).candidates
    == [candidate(nest, :normal, 0), candidate(nest, :stumps, 1), candidate(nest, :stilts, 1)]
}

test "a landmark isn't called moved while other legs would explain it" {
  found = surveyed([turn(:west, 3, :move(:cactus, :east, 3))])
  expect found.candidates == [candidate(at(-9, 0), :stilts, 1), candidate(at(-6, 0), :normal, 1)]
  expect found.moved == []
}

test "a landmark that's missed on any legs is called moved, though it's never been seen" {
  found = surveyed([turn(:west, 3, :move(:cactus, :north, 6)), turn(:west, 2)])
  expect found.moved == [Landmark.cactus]
}

// The order in the ticket's words. It's strict, so nothing can be listed twice.
fn comes_before(one: Candidate, other: Candidate) -> Bool {
  (here, there) = (one.belief.position, other.belief.position)
  if one.tricks != other.tricks { return one.tricks < other.tricks }
  if here.north != there.north { return here.north > there.north }
  if here.east != there.east { return here.east < there.east }
  (one.belief.stride, other.belief.stride) is (:stumps, :normal | :stilts) | (:normal, :stilts)
}

fn expect_exact(game: Duel) {
  Survey { candidates, moved } = Survey(game.journal)
  expect Map.of(candidates, each => (each.belief, each.tricks))
    == exhaustive.fewest_tricks(game.journal)
  expect moved == exhaustive.always_moved(game.journal)
  for index in 1..candidates.size {
    expect comes_before(candidates[index - 1], candidates[index])
  }

  // Whatever the model says, the player is never told something that the game itself denies.
  truth = Belief { position: game.position, stride: game.stride }
  expect candidates.any(each => each.belief == truth and each.tricks <= 3 - game.tricks_left)
  expect moved.all(landmark => game.has_moved(landmark))
}

test "it agrees with playing every legal trick, and with the truth" (seed: u64) {
  var rng = random.new(seed)
  start = Duel(Chart.scatter(edit rng), 10)
  for game in wander(start, edit rng) { expect_exact(game) }
}

test "it's as exact however far the ant strays" (turns: List<Turn>) {
  var game = played([], runs_allowed: 8)
  for next in turns {
    game.play(next) catch _ { continue }
  }

  expect_exact(game)
}

test "it's as exact after every move of a landmark that the ant then circles" {
  var game = played([turn(:west, 4)])
  for next in [
    turn(:north, 2, :move(:cactus, each(Direction.all), each(1..=6))),
    turn(:southwest, 2),
    turn(:southeast, 2),
    turn(:northeast, 2),
  ] {
    game.play(next)
    expect_exact(game)
  }
}

fn reported(turns: [Turn], lists_all: Bool = false) -> List<Text> {
  (count, game) = counted(turns)
  report(game.journal, count, lists_all)
}

test "where widens the map to draw each place, and the count covers its own" {
  expect reported([turn(:south, 4)]).join("\n") == """

      8N .   .   .   .   .   .   .   3   .   .   .   .   .   2   .
      7N
      6N .   .   .   .   .   .   .   .   .   .   .   .   .   .   .
      5N
      4N .   .   .   .   .   .   .   .   .   .   B   .   .   .   .
      3N
      2N .   .   .   .   .   .   .   .   .   .   .   .   .   .   .
      1N
       0 .   .   .   C   .   .   .   H   .   .   .   .   .   1   .
      1S
      2S .   .   .   .   .   .   .   .   .   .   .   .   .   .   .
      3S
      4S .   .   .   .   .   .   .   ?   .   .   R   .   .   .   .
      5S
      6S .   .   .   .   .   .   .   .   .   .   .   .   .   .   .
      7S
      8S .   .   .   .   T   .   .   @   .   .   .   .   .   .   .
      9S
     10S .   .   .   .   .   .   .   .   .   .   .   .   .   .   .
     11S
     12S .   .   .   .   .   .   .   ?   .   .   .   .   .   .   .
            12W      8W      4W      0       4E      8E     12E
      @ you, you think   H nest   1-3 crumbs   Rock Cactus Bush Twig
      ? where you could be

    1. 8S on normal legs (needs no tricks)
    2. 4S on stumps (needs 1 trick)
    3. 12S on stilts (needs 1 trick)
    Your count is number 1.
    """
}

// The legend has one too.
fn marks_drawn(lines: [Text]) -> Int { lines.sum(line => line.count("?")) - 1 }

test "a thing covers a place's mark" {
  (start, game) = counted([turn(:west, 4, :move(:cactus, :north, 6))])
  var count = copy start
  count.correct(at(1, 1), game.journal)
  lines = report(game.journal, count, false)
  expect lines.has("2. 8W on normal legs (needs 1 trick)")
  expect lines.has("   0 .   ?   .   C   .   ?   .   H   .   .   .   .   .   1   .")
}

test "where lists and draws nine, and where all the rest as well" {
  turns = [turn(:south, 7), turn(:south, 1), turn(:east, 1)]
  expect surveyed(turns).candidates.size == 27
  (some_of, all_of) = (reported(turns), reported(turns, lists_all: true))
  expect some_of.count(line => line.contains("(needs")) == 9 and marks_drawn(some_of) == 8
  expect some_of.last_items(2)
    == ["And 18 more, which \"where all\" lists.", "Your count is number 1."]
  expect all_of.count(line => line.contains("(needs")) == 27 and marks_drawn(all_of) == 26
  expect not all_of.any(line => line.starts_with("And"))
}

test "with just nine, there are no more to mention" {
  lines = reported([turn(:south, 12), turn(:east, 1)])
  expect lines[lines.size - 2].starts_with("9. ")
}

test "moved landmarks are named in the legend's order" {
  turns = [
    turn(:west, 4),
    turn(:north, 1, :move(:cactus, :south, 6)),
    turn(:east, 5),
    turn(:south, 1),
    turn(:southeast, 2, :move(:rock, :east, 1)),
  ]
  expect reported(turns).filter(line => line.starts_with("The "))
    == ["The rock has been moved.", "The cactus has been moved."]
}

fn tried(turns: [Turn], direction: Direction, steps: Steps) -> List<Text> {
  preview(played(turns).journal, Run { direction, steps })
}

test "try runs each candidate on its own legs, and says what is in range there" {
  expect tried([turn(:south, 4)], :northeast, 3) == [
    "1. stops at 6E 2S, where the map shows the rock (2S away)",
    "2. stops at 3E 1S, where the map shows the rock (3E 3S away)",
    "3. stops at 9E 3S, where the map shows the rock (3W 1S away)",
  ]
  expect tried([turn(:south, 4)], :north, 4)[0]
    == "1. stops at 0, where the map shows the nest (right here)"
  expect tried([turn(:east, 4, :legs(:stilts))], :northwest, 1)
    == ["1. stops at 9E 3N, where the map shows the bush (3W 1N away)"]
}

test "try leaves out a landmark that must have been moved, even from where it was seen" {
  turns = [turn(:west, 4), turn(:north, 1, :move(:cactus, :east, 1))]
  expect surveyed(turns).moved == [Landmark.cactus]
  expect tried(turns, :south, 1) == ["1. stops at 8W, where the map shows only sand"]
}

test "try goes by the starting map for a landmark that only may have been moved" {
  expect tried([turn(:west, 3, :move(:cactus, :east, 3))], :west, 1) == [
    "1. stops at 12W, where the map shows only sand",
    "2. stops at 8W, where the map shows the cactus (right here)",
  ]
}

test "try stops at nine, and mentions the rest" {
  lines = tried([turn(:south, 7), turn(:south, 1), turn(:east, 1)], :south, 1)
  expect lines.size == 10 and lines[9] == "And 18 more, which \"where all\" lists."
}

test "with no tricks, try foretells just what the log will say" (seed: u64) {
  var rng = random.new(seed)
  var game = Duel(Chart.scatter(edit rng), 8)
  while game.journal.outcome() is none {
    next = turn(Direction.all[rng.below(8)], rng.between(1, 4))
    foretold = preview(game.journal, next.run)[0]
    game.play(next)
    sensed = journal.describe(game.journal.in_sight())
    expect foretold == "1. stops at {game.position.label()}, where the map shows {sensed}"
  }
}
