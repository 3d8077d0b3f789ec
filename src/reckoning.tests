import ./duel { Turn }
import ./grid { Run }
import ./samples { at, played, tour, turn }

fn after(first: Turn) -> (Reckoning, Journal) {
  known = played([first]).journal
  var count = Reckoning()
  count.advance(known)
  (count, known)
}

test "over bare sand, the count knows nothing of the stilts" {
  (count, known) = after(turn(:south, 4, :legs(:stilts)))
  expect count.belief == Belief { position: at(0, -8) }
  expect count.screen(known).last_items(5) == [
    "You sense nothing but sand.",
    "That run ends at 4S on stumps, 8S on normal legs, 12S on stilts.",
    "It's 44 C, with 11 runs left. Crumbs gathered: 0 of 3.",
    "You believe you're at 8S, on normal legs.",
    "From there, crumb 1 is 12E 8N, crumb 2 is 12E 16N, crumb 3 is 16N.",
  ]
}

test "a crumb corrects the position and the stride" {
  (count, known) = after(turn(:east, 4, :legs(:stilts)))
  expect count.belief == Belief { position: at(12, 0), stride: :stilts }
  expect count.screen(known).has("You smell crumb 1 (right here), so you're certainly at 12E.")
  expect count.screen(known).has("You pick up crumb 1!")
}

test "something that should be in sight is missed" {
  (count, known) = after(turn(:east, 6, :legs(:stilts)))
  expect count.screen(known).has("By your count, crumb 1 should be here. It isn't!")
}

test "a landmark is only believed when the player trusts it" {
  (start, known) = after(turn(:west, 3, :move(:cactus, :east, 3)))
  expect start.belief.position == at(-6, 0)
  expect start.screen(known).has("You see the cactus (1E away)! Unless it has moved, you're at 9W.")

  var count = copy start
  expect count.trust(:rock, known) fails :not_in_sight(:rock)
  count.trust(:cactus, known)
  expect count.belief == Belief { position: at(-9, 0), stride: :stilts }
  count.assume(:normal, known)
  expect count == start
}

test "assuming other legs doesn't move the count away from a crumb that's smelled" {
  (start, known) = after(turn(:east, 4, :legs(:stilts)))
  var count = copy start
  count.assume(:stumps, known)
  expect count.belief == Belief { position: at(12, 0), stride: :stumps }
}

test "left alone, the count is always right" (runs: List<Run>) {
  var game = played([]), count = Reckoning()
  for run in runs {
    game.play(Turn { trick: none, run }) catch :game_over { break }
    count.advance(game.journal)
    expect count.belief == Belief { position: game.position, stride: :normal }
  }
}

test "with every crumb gathered, it gives the way home" {
  var count = Reckoning()
  for runs in 1..=3 { count.advance(played(tour[..runs]).journal) }
  expect count.screen(played(tour[..3]).journal).last() == "From there, the nest is 8S."
}
