import random
import ./duel { Duel, Turn }
import ./samples { played, turn }
import ./trick { Trick }

fn left_alone(take start: Duel) -> Duel {
  var game = start
  while game.journal.outcome() is none {
    game.play(Turn { trick: none, run: plan(game.journal).run })
  }

  game
}

test "left alone, it gets home with few runs wasted" (seed: u64) {
  var rng = random.new(seed)
  desert = Chart.scatter(edit rng)
  expect left_alone(Duel(desert, route.par(desert) + 3)).journal.outcome() == :home
}

test "it finds its way after a trick" {
  first: Trick = each(:legs(:stilts), :legs(:stumps), :move(:cactus, :east, 3))
  expect left_alone(played([turn(:west, 3, first)], runs_allowed: 14)).journal.outcome() == :home
}

test "in doubt, it goes out of its way to see a landmark" {
  // It has crossed bare sand, and the quickest way on would show it nothing.
  game = played([turn(:west, 5), turn(:northwest, 5)])
  detour = plan(game.journal)
  expect detour.checking == :cactus
  expect game.desert.is_in_sight(:landmark(:cactus), game.position.after(detour.run, :normal))
}
