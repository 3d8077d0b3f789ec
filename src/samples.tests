// A map and shorthand that several modules' tests share.
import random
import ./belief { Belief }
import ./chart { Chart, Landmark }
import ./duel { Duel, Turn }
import ./grid { Direction, Point, Run, Steps, Stride, nest }
import ./reckoning { Reckoning }
import ./trick { Trick }

pub fn at(east: Int, north: Int) -> Point { Point { east, north } }

// The landmarks are the rock, the cactus, the bush and the twig.
pub const sample_chart = Chart {
  crumbs: [at(12, 0), at(12, 8), at(0, 8)],
  landmarks: [at(6, -4), at(-8, 0), at(6, 4), at(-6, -8)],
}

pub fn turn(direction: Direction, steps: Steps, trick: Trick? = none) -> Turn {
  Turn { trick, run: Run { direction, steps } }
}

// Fetches each crumb of the sample chart, and comes home.
pub const tour: List<Turn> = [turn(:east, 6), turn(:north, 4), turn(:west, 6), turn(:south, 4)]

pub fn played(turns: [Turn], runs_allowed: Size = 12) -> Duel {
  var game = Duel(sample_chart, runs_allowed)
  for next in turns { game.play(next) }
  game
}

// The place and legs that the ant really has.
pub fn truth(game: Duel) -> Belief { Belief { position: game.position, stride: game.stride } }

// The game after these turns, and the count of a player who has corrected nothing.
pub fn counted(turns: [Turn], chart: Chart = sample_chart) -> (Reckoning, Duel) {
  var count = Reckoning(), game = Duel(chart, 12)
  for next in turns {
    game.play(next)
    count.advance(game.journal)
  }

  (count, game)
}

pub fn random_trick(edit rng: random.Rng) -> Trick? {
  match rng.below(8) {
    0 => :legs(Stride.all[rng.below(3)])
    1 | 2 => :move(Landmark.all[rng.below(4)], Direction.all[rng.below(8)], rng.between(1, 6))
    else => none
  }
}

// Plays to the end with random runs and tricks, and returns the game as it stood after each run.
// The ant heads for no place beyond `radius`, so it meets the same landmarks again and again.
pub fn wander(
  start: Duel,
  edit rng: random.Rng,
  longest: Steps = 6,
  radius: Int = 14,
) -> List<Duel> {
  var game = copy start, games = List<Duel>()
  while game.journal.outcome() is none {
    next = turn(Direction.all[rng.below(8)], rng.between(1, longest), random_trick(edit rng))
    if game.position.after(next.run, game.stride).distance(nest) > radius { continue }
    game.play(next) catch _ { continue }
    games.push(game)
  }

  games
}
