import random
import ./duel { Duel, Turn }
import ./exhaustive
import ./flood
import ./journal { Entry }
import ./rehearsal { left_alone }
import ./samples { played, random_trick, tour, truth, turn }
import ./tracker { Possibility }
import ./trick { Trick }

test "left alone, it gets home with few runs wasted" (seed: u64) {
  var rng = random.new(seed)
  desert = Chart.scatter(edit rng)
  expect left_alone(Duel(desert, route.par(desert) + 3)).journal.outcome() == :home
}

test "it finds its way after a trick" {
  first: Trick = each(:legs(:stilts), :legs(:stumps), :move(:cactus, :east, 3))
  expect left_alone(played([turn(:west, 3, first)], runs_allowed: 14)).journal.outcome() == :home
}

test "it often goes out of its way for a landmark, and then sees it" {
  var detours = 0
  for seed in 0..20 {
    var rng = random.new(seed)
    var game = Duel(Chart.scatter(edit rng), 14)
    while game.journal.outcome() is none {
      next = plan(game.journal)
      game.play(Turn { trick: none, run: next.run })
      landmark = next.checking else continue
      expect game.desert.is_in_sight(:landmark(landmark), game.position)
      detours += 1
    }
  }

  expect detours >= 10
}

test "it doesn't announce a detour to where it knows that a landmark no longer is" {
  var rng = random.new(184)
  var game = Duel(Chart.scatter(edit rng), 11)
  game.play(turn(:west, 5, :move(:twig, :southwest, 3)))
  game.play(turn(:south, 3))  // It finds the twig beside a crumb.
  next = plan(game.journal)
  expect next.run.label() == "n 4" and next.checking is none
}

// Whether the ant's likeliest guess is right about itself, and has placed every landmark.
fn knows_the_truth(game: Duel) -> Bool {
  guesses = tracker.track(game.journal)
  Possibility { belief, landmarks, .. } = guesses[0].possibility
  guesses[0].chance > 0.5 and belief == truth(game) and Landmark.all.all(each => {
    place = game.desert.place(:landmark(each))
    landmarks[Int(each)] == if game.has_moved(each) { :moved_to(place) } else { :as_charted }
  })
}

test "unless it's been fooled, a detour ends in sight of its landmark, wherever that now is" {
  var to_moved_landmarks = 0
  for seed in 0..150 {
    var rng = random.new(seed)
    var game = Duel(Chart.scatter(edit rng), 10)
    while game.journal.outcome() is none {
      next = plan(game.journal)
      stop = game.position.after(next.run, game.stride)
      if next.checking is some(landmark) and knows_the_truth(game) {
        expect game.desert.is_in_sight(:landmark(landmark), stop)
        if game.has_moved(landmark) { to_moved_landmarks += 1 }
      }

      // Whatever landmark it's about to see is moved, if it can be.
      seen = Landmark.all.first_where(each => game.desert.is_in_sight(:landmark(each), stop))
      trick = seen.map(each => Trick.move(each, Direction.all[rng.below(8)], rng.between(1, 4)))
      game.play(Turn { trick, run: next.run }) catch _ {
        game.play(Turn { trick: none, run: next.run })
      }
    }
  }

  expect to_moved_landmarks >= 10
}

test "it doesn't stop short of home on its last run" {
  var rng = random.new(2076)
  var game = Duel(Chart.scatter(edit rng), 11)
  for next in [
    turn(:southeast, 3),
    turn(:east, 2),
    turn(:west, 8),
    turn(:northwest, 2, :legs(:stumps)),
    turn(:northwest, 1),
    turn(:northeast, 9),
    turn(:east, 12, :move(:cactus, :west, 6)),
    turn(:west, 6, :move(:bush, :south, 5)),
    turn(:southeast, 2),
    turn(:southeast, 3),
  ] {
    game.play(next)
  }

  expect plan(game.journal).belief == truth(game)
  expect left_alone(game).journal.outcome() == :home
}

type FewSteps = Int where 1 <= it <= 3
type Straying = List<(Stride, Direction, FewSteps)> where it.size <= 3

test "by its own odds, no last run is likelier to get it home" (straying: Straying) {
  var game = played(tour[..3])
  for (stride, direction, steps) in straying {
    game.play(turn(direction, steps, if stride == game.stride { none } else { :legs(stride) }))
    if game.journal.outcome() == :home { return }
  }

  known = Journal { ..game.journal, runs_allowed: game.turns.size + 1 }
  chosen = odds_of_home(known, plan(known).run)
  for direction in Direction.all {
    for steps in 1..=12 {
      expect odds_of_home(known, Run { direction, steps }) <= chosen
    }
  }
}

// The game's own rules say whether each guess would be home.
fn odds_of_home(known: Journal, run: Run) -> F64 {
  tracker.track(known).flat_map(guess => guess.with_any_legs()).sum(guess => {
    stop = guess.possibility.belief.after(run).position
    entry = Entry { run, sightings: duel.sense(known.chart, stop) }
    later = Journal { ..known, entries: known.entries + [entry] }
    if later.outcome() == :home { guess.chance } else { 0.0 }
  })
}

// Whether the ant's senses leave one place, one kind of legs and no trick unspent.
fn is_sure(game: Duel) -> Bool { exhaustive.fewest_tricks(game.journal).values() == [3] }

// Three changes of legs, until the ant is sure, and then a stray run. Most games get that far.
fn sure_game(seed: Int) -> Duel? {
  var rng = random.new(seed)
  var game = Duel(Chart.scatter(edit rng), 20)
  while not is_sure(game) {
    run = plan(game.journal).run
    tricked = game.after(Turn { trick: :legs(Stride.all[rng.below(3)]), run })
    game = tricked else try game.after(Turn { trick: none, run })
  }

  game.after(turn(Direction.all[rng.below(8)], rng.between(1, 12)))
}

fn with_runs_left(game: Duel, runs: Int) -> Duel {
  var again = Duel(game.journal.chart, game.turns.size + runs)
  for next in game.turns { again.play(next) }
  again
}

test "once it's sure, it only loses if no runs could have won in time" {
  set_time_limit(120s)
  var games = 0
  for seed in 0..120 {
    sure = sure_game(seed) else continue
    games += 1
    for runs in 1..=10 {
      game = with_runs_left(sure, runs)
      expect left_alone(game).journal.outcome() == :home or not flood.can_win(game)
    }
  }

  expect games >= 60
}

test "it only leaves its usual run to save a sure win, and never calls that a detour" {
  set_time_limit(120s)
  var saves = 0
  for seed in 0..120 {
    sure = sure_game(seed) else continue
    for runs in 1..=10 {
      var game = with_runs_left(sure, runs)
      while game.journal.outcome() is none {
        (next, usual) = (plan(game.journal), plan_by_odds(game.journal))
        if next != usual {
          saves += 1
          expect game.after(Turn { trick: none, run: usual.run }) is some(lost)
            and not flood.can_win(lost)
          expect flood.can_win(game) and next.checking is none
        }

        game.play(Turn { trick: none, run: next.run })
      }
    }
  }

  expect saves >= 10
}

test "until it's sure, it goes by the odds" (seed: u64) {
  var rng = random.new(seed)
  desert = Chart.scatter(edit rng)
  var game = Duel(desert, route.par(desert) + rng.below(4))
  while game.journal.outcome() is none and not is_sure(game) {
    next = plan(game.journal)
    expect next == plan_by_odds(game.journal)
    game.play(Turn { trick: random_trick(edit rng), run: next.run }) catch _ { continue }
  }
}
