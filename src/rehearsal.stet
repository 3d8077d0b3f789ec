// Plays a game out ahead of time, with the computer as the ant and no more tricks.
import random
import ./ant { Plan }
import ./chart { Chart }
import ./duel { Duel, Turn }
import ./journal { Journal }
import ./route

pub fn play_out(start: Duel, plan: fn(Journal) -> Plan) -> Duel {
  var game = copy start
  while game.journal.outcome() is none {
    game.play(Turn { trick: none, run: plan(game.journal).run }) catch _ {
      panic("a run is only refused once the game is over")
    }
  }

  game
}

pub fn left_alone(start: Duel) -> Duel { play_out(start, ant.plan) }

// On about one map in a million, the ant's detours alone use up the spare runs. That map is drawn
// again.
pub fn winnable_game(spare_runs: Int, edit rng: random.Rng) -> Duel {
  claim result.turns.is_empty() and left_alone(result).journal.outcome() == :home

  loop {
    desert = Chart.scatter(edit rng)
    game = Duel(desert, route.par(desert) + spare_runs)
    if left_alone(game).journal.outcome() == :home { return game }
  }
}
