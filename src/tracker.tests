import random
import ./duel { Duel }
import ./exhaustive
import ./samples { at, played, truth, turn, wander }
import ./trick { Trick }

fn places(game: Duel) -> List<Point> { positions(track(game.journal)).map(((place, _)) => place) }

test "a run over bare sand leaves three places" {
  expect places(played([turn(:south, 4)])) == [at(0, -8), at(0, -4), at(0, -12)]
}

test "a crumb settles where the ant is, since it can't be moved" {
  expect places(played([turn(:east, 4, :legs(:stilts))])) == [at(12, 0)]
}

test "a moved landmark fools the tracker, which keeps the truth in reserve" {
  game = played([turn(:west, 3, :move(:cactus, :east, 3))])
  expect places(game)[0] == at(-9, 0)
  expect places(game).has(at(-6, 0))
}

test "one turn can't have held two tricks" {
  // On stilts it would be by the cactus, which would have to have been moved as well.
  expect places(played([turn(:west, 2)])) == [at(-4, 0)]
}

test "a trick can't be put down to an earlier turn that showed none" {
  // On other legs, the cactus would have had to move too, and it was in place a run ago.
  expect places(played([turn(:west, 4), turn(:north, 1)])) == [at(-8, 2)]
}

test "the likeliest place is one that the ant could be in" {
  var rng = random.new(226)
  var game = Duel(Chart.scatter(edit rng), 11)
  game.play(turn(:southeast, 4, :move(:twig, :north, 2)))
  game.play(turn(:north, 3, :move(:rock, :west, 5)))
  expect places(game) == [at(8, -2)]
}

test "once three tricks are certain, the count can be trusted" {
  game = played([
    turn(:east, 4, :legs(:stilts)),
    turn(:north, 4, :legs(:normal)),
    turn(:west, 4, :legs(:stilts)),
    turn(:west, 5),
  ])
  expect places(game) == [at(-15, 8)]
}

test "the truth is never ruled out" (seed: u64) {
  var rng = random.new(seed)
  start = Duel(Chart.scatter(edit rng), 24)
  for game in wander(start, edit rng) { expect_truth_is_tracked(game) }
}

test "it keeps just the places and strides that legal tricks could lead to" (seed: u64) {
  var rng = random.new(seed)
  start = Duel(Chart.scatter(edit rng), 10)
  for game in wander(start, edit rng) {
    tracked = track(game.journal).map(guess => guess.possibility.belief)
    expect Set.of(tracked) == exhaustive.ends(game.journal)
  }
}

test "the truth is never ruled out, however far the ant strays" (turns: List<duel.Turn>) {
  var game = played([])
  for next in turns {
    game.play(next) catch _ { continue }
  }

  expect_truth_is_tracked(game)
}

test "the truth survives every move of a landmark that the ant then circles" {
  trick: Trick = :move(:cactus, each(Direction.all), each(1..7))
  var game = played([turn(:west, 4)])
  for next in [
    turn(:north, 2, trick),
    turn(:southwest, 2),
    turn(:southeast, 2),
    turn(:northeast, 2),
    turn(:west, 2),
  ] {
    game.play(next)
    expect_truth_is_tracked(game)
  }
}

fn expect_truth_is_tracked(game: Duel) {
  expect track(game.journal).any(guess => {
    guess.possibility.belief == truth(game)
      and guess.possibility.tricks_left >= game.tricks_left
      and Landmark.all.all(landmark => is_right_about(landmark, guess.possibility, game))
      and guess.chance > 0.0
  })

  expect places(game).has(game.position)
}

fn is_right_about(landmark: Landmark, possibility: Possibility, game: Duel) -> Bool {
  match possibility.landmarks[Int(landmark)] {
    // A move can go unnoticed, but not while the landmark is in sight.
    :as_charted =>
      not (game.has_moved(landmark) and game.desert.is_in_sight(:landmark(landmark), game.position))
    :missing => game.has_moved(landmark)
    :moved_to(place) => game.has_moved(landmark) and place == game.desert.place(:landmark(landmark))
  }
}
