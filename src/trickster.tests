import ./chart { Chart }
import ./samples { played, tour, turn }

// A refused trick would fail the test.
fn self_play(seed: Int, spare_runs: Int) -> Duel {
  var rng = random.new(seed)
  desert = Chart.scatter(edit rng)
  var game = Duel(desert, route.par(desert) + spare_runs)
  while game.journal.outcome() is none {
    run = ant.plan(game.journal).run
    game.play(Turn { trick: choose(game, run, edit rng), run })
  }

  game
}

test "it spoils a last run for home" {
  var rng = random.new(each(0..5)), game = played(tour[..3], runs_allowed: 4)
  game.play(Turn { trick: choose(game, tour[3].run, edit rng), run: tour[3].run })
  expect game.journal.outcome() == :overheated
}

test "it passes when its budget is spent" {
  var rng = random.new(0)
  game = played([:stilts, :stumps, Stride.normal].map(stride => turn(:west, 1, :legs(stride))))
  expect choose(game, tour[0].run, edit rng) is none
}

test "against each other both sides win games, and every kind of trick is worth playing" {
  set_time_limit(120s)
  var wins = 0, tricks = List<Trick>()
  for seed in 0..12 {
    game = self_play(seed, spare_runs: 7)
    if game.journal.outcome() == :home { wins += 1 }
    tricks += game.turns.filter_map(past => past.trick)
  }

  expect 3 <= wins <= 9
  expect Stride.all.all(stride => tricks.has(:legs(stride)))
  expect tricks.any(trick => trick is :move(_, _, _))
}
