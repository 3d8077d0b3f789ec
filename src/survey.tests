import random
import ./chart { Chart }
import ./duel { Duel, Turn }
import ./exhaustive
import ./grid { Direction, Point, Stride, nest }
import ./samples { at, played, truth, turn, wander }

fn surveyed(turns: [Turn]) -> Survey { Survey(played(turns).journal) }

fn candidate(position: Point, stride: Stride, tricks: Int) -> Candidate {
  Candidate { belief: Belief { position, stride }, tricks }
}

test "before the first run, the ant can only be at the nest on normal legs" {
  expect surveyed([]) == Survey { candidates: [candidate(nest, :normal, 0)], moved: [] }
}

test "ties go north to south, then west to east, then by the length of the legs" {
  expect surveyed([turn(:south, 4)]).candidates[1..]
    == [candidate(at(0, -4), :stumps, 1), candidate(at(0, -12), :stilts, 1)]
  expect surveyed([turn(:west, 12)]).candidates[1..]
    == [candidate(at(-36, 0), :stilts, 1), candidate(at(-12, 0), :stumps, 1)]
  expect surveyed([turn(:south, 4), turn(:north, 4)]).candidates
    == [candidate(nest, :normal, 0), candidate(nest, :stumps, 1), candidate(nest, :stilts, 1)]
}

test "a landmark isn't called moved while other legs would explain it" {
  found = surveyed([turn(:west, 3, :move(:cactus, :east, 3))])
  expect found.candidates == [candidate(at(-9, 0), :stilts, 1), candidate(at(-6, 0), :normal, 1)]
  expect found.moved == []
}

test "a landmark that's missed on any legs is called moved, though it's never been seen" {
  found = surveyed([turn(:west, 3, :move(:cactus, :north, 6)), turn(:west, 2)])
  expect found.moved == [Landmark.cactus]
}

// The order in the ticket's words. It's strict, so nothing can be listed twice.
fn comes_before(one: Candidate, other: Candidate) -> Bool {
  (here, there) = (one.belief.position, other.belief.position)
  if one.tricks != other.tricks { return one.tricks < other.tricks }
  if here.north != there.north { return here.north > there.north }
  if here.east != there.east { return here.east < there.east }
  (one.belief.stride, other.belief.stride) is (:stumps, :normal | :stilts) | (:normal, :stilts)
}

fn expect_exact(game: Duel) {
  Survey { candidates, moved } = Survey(game.journal)
  expect Map.of(candidates, each => (each.belief, each.tricks))
    == exhaustive.fewest_tricks(game.journal)
  expect moved == exhaustive.always_moved(game.journal)
  for index in 1..candidates.size {
    expect comes_before(candidates[index - 1], candidates[index])
  }

  // Whatever the model says, the player is never told something that the game itself denies.
  expect candidates.any(each => each.belief == truth(game) and each.tricks <= 3 - game.tricks_left)
  expect moved.all(landmark => game.has_moved(landmark))
}

test "it agrees with playing every legal trick, and with the truth" (seed: u64) {
  var rng = random.new(seed)
  start = Duel(Chart.scatter(edit rng), 10)
  for game in wander(start, edit rng) { expect_exact(game) }
}

test "it's as exact however far the ant strays" (turns: List<Turn>) {
  var game = played([], runs_allowed: 8)
  for next in turns {
    game.play(next) catch _ { continue }
  }

  expect_exact(game)
}

test "it's as exact after every move of a landmark that the ant then circles" {
  var game = played([turn(:west, 4)])
  for next in [
    turn(:north, 2, :move(:cactus, each(Direction.all), each(1..=6))),
    turn(:southwest, 2),
    turn(:southeast, 2),
    turn(:northeast, 2),
  ] {
    game.play(next)
    expect_exact(game)
  }
}
