import random
import ./ant_screen { overview }
import ./correction
import ./duel { Duel, Turn }
import ./grid { Run }
import ./samples { at, counted, played, sample_chart, turn, wander }

test "a crumb corrects the position and the stride" {
  (count, game) = counted([turn(:east, 4, :legs(:stilts))])
  expect count.belief == Belief { position: at(12, 0), stride: :stilts }
  expect overview(count, game.journal)
    .has("You smell crumb 1 (right here), so you're certainly at 12E.")
  expect overview(count, game.journal).has("You pick up crumb 1!")
}

test "assuming other legs doesn't move the count away from a crumb that's smelled" {
  (start, game) = counted([turn(:east, 4, :legs(:stilts))])
  var count = copy start
  count.assume(:stumps, game.journal)
  expect count.belief == Belief { position: at(12, 0), stride: :stumps }
}

// The reply to `trust`, or none if it's accepted.
fn trust_refusal(count: Reckoning, landmark: Landmark, known: Journal) -> Text? {
  var trusting = copy count
  correction.trust(edit trusting, landmark, known) catch refusal { return refusal.message() }
  none
}

// Whether the screen misses the landmark once the count is put on its place, if a smell allows.
fn is_missed(count: Reckoning, landmark: Landmark, known: Journal) -> Bool {
  var misled = copy count
  correction.move_to(edit misled, known.chart.place(:landmark(landmark)), known) catch _ {}
  overview(misled, known).has("By your count, the {landmark.name} should be here. It isn't!")
}

// The landmarks ring the nest, and the ant stays among them, in and out of its smell.
test "a landmark is only called moved if it has been, and from then on" (seed: u64) {
  chart = Chart { ..sample_chart, landmarks: [at(5, 0), at(0, -5), at(-5, 0), at(-5, 5)] }
  var rng = random.new(seed), count = Reckoning(), called_moved = Set<Landmark>()
  for game in wander(Duel(chart, 14), edit rng, longest: 3, radius: 5) {
    count.advance(game.journal)

    screen = overview(count, game.journal)
    has_smell = screen.any(line => line.starts_with("You smell"))
    for landmark in Landmark.all {
      refusal = trust_refusal(count, landmark, game.journal)
      sighting = screen.first_where(line => line.starts_with("You see the {landmark.name}")) else {
        expect refusal == "You can't see the {landmark.name} from here."
        is_expected = not has_smell or chart.is_in_sight(:landmark(landmark), game.position)
        expect is_missed(count, landmark, game.journal)
          == (is_expected and not called_moved.has(landmark))
        continue
      }

      if has_smell and game.has_moved(landmark) { called_moved.add(landmark) }
      expect sighting.ends_with("It has been moved!") == called_moved.has(landmark)
      if not called_moved.has(landmark) {
        expect refusal is none
      } else if has_smell {
        expect refusal is some(message) and message.starts_with("You smell")
      } else {
        expect refusal == "The {landmark.name} has been moved."
      }
    }
  }
}

test "left alone, the count is always right" (runs: List<Run>) {
  var game = played([]), count = Reckoning()
  for run in runs {
    game.play(Turn { trick: none, run }) catch :game_over { break }
    count.advance(game.journal)
    expect count.belief == Belief { position: game.position, stride: :normal }
  }
}
