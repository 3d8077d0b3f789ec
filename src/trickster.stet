// The computer trickster. It tries each trick on an imagined ant, which tracks its possible
// positions from the real ant's journal, and sees how much later that ant gets home.
import random
import ./ant
import ./chart { Landmark }
import ./duel { Duel, Turn }
import ./grid { Direction, Run, Stride }
import ./rehearsal
import ./route
import ./trick { Trick, max_shift }

pub fn choose(game: Duel, run: Run, edit rng: random.Rng) -> Trick? {
  // A refused trick would cost a human ant its run, and the reason would give a secret away.
  claim result is none or game.refusal(result) is none

  if game.tricks_left == 0 { return none }

  undisturbed = game.after(Turn { trick: none, run }) else return none
  baseline = runs_to_finish(undisturbed)

  var best: Trick? = none, longest_delay = 0
  for (trick, tricked) in candidates(game, run, edit rng) {
    delay = runs_to_finish(tricked) - baseline
    if delay > longest_delay {
      best = trick
      longest_delay = delay
    }
  }

  if longest_delay >= delay_wanted(baseline, game.tricks_left, edit rng) { best } else { none }
}

// It holds out for a good trick while there are turns to spare. How good varies, so that a player
// can't learn its timing.
fn delay_wanted(turns_to_come: Int, tricks_left: Int, edit rng: random.Rng) -> Int {
  if turns_to_come < tricks_left { 1 } else { rng.between(2, 3) }
}

// The legal tricks in a random order, each with the game after it. Of the moves that look alike to
// the ant only one is kept, and none that it wouldn't notice, since those can wait.
fn candidates(game: Duel, run: Run, edit rng: random.Rng) -> List<(Trick, Duel)> {
  claim every candidate in result { game.refusal(candidate.0) is none }

  var tricks = every_trick()
  rng.shuffle(edit tricks)

  var views = Set.of([duel.sense(game.desert, game.position.after(run, game.stride))])
  var kept = List<(Trick, Duel)>()
  for trick in tricks {
    tricked = game.after(Turn { trick, run }) else continue
    if trick is :move(_, _, _) {
      view = duel.sense(tricked.desert, tricked.position)
      if views.has(view) { continue }
      views.add(view)
    }

    kept.push((trick, tricked))
  }

  kept
}

fn every_trick() -> List<Trick> {
  var tricks = Stride.all.map(stride => Trick.legs(stride))
  for landmark in Landmark.all {
    for direction in Direction.all {
      for cells in 1..=max_shift { tricks.push(:move(landmark, direction, cells)) }
    }
  }

  tricks
}

// How many more runs the imagined ant needs if it's left alone. If the heat stops it, this adds the
// runs that it still had to go. It stands in for a person, so it doesn't search for a sure win.
fn runs_to_finish(start: Duel) -> Int {
  game = rehearsal.play_out(start, ant.plan_by_odds)
  unfinished =
    route.runs_needed(game.desert, game.journal.crumbs_left(), game.position, game.stride)
  game.turns.size - start.turns.size + unfinished
}
