import random
import ./duel { Duel, Turn }
import ./grid { Direction, Run }
import ./samples { at, counted, played, sample_chart, tour, turn, wander }
import ./trick { Trick }

test "over bare sand, the count knows nothing of the stilts" {
  (count, game) = counted([turn(:south, 4, :legs(:stilts))])
  expect count.belief == Belief { position: at(0, -8) }
  expect count.screen(game.journal).last_items(5) == [
    "You sense nothing but sand.",
    "That run ends at 4S on stumps, 8S on normal legs, 12S on stilts.",
    "It's 44 C, with 11 runs left. Crumbs gathered: 0 of 3.",
    "You believe you're at 8S, on normal legs.",
    "From there, crumb 1 is 12E 8N, crumb 2 is 12E 16N, crumb 3 is 16N.",
  ]
}

test "a crumb corrects the position and the stride" {
  (count, game) = counted([turn(:east, 4, :legs(:stilts))])
  expect count.belief == Belief { position: at(12, 0), stride: :stilts }
  expect count.screen(game.journal)
    .has("You smell crumb 1 (right here), so you're certainly at 12E.")
  expect count.screen(game.journal).has("You pick up crumb 1!")
}

test "something that should be in sight is missed" {
  (count, game) = counted([turn(:east, 6, :legs(:stilts))])
  expect count.screen(game.journal).has("By your count, crumb 1 should be here. It isn't!")
}

test "a landmark is only believed when the player trusts it" {
  (start, game) = counted([turn(:west, 3, :move(:cactus, :east, 3))])
  expect start.belief.position == at(-6, 0)
  expect start.screen(game.journal)
    .has("You see the cactus (1E away)! Unless it has moved, you're at 9W.")

  var count = copy start
  expect count.trust(:rock, game.journal) fails :not_in_sight(:rock)
  count.trust(:cactus, game.journal)
  expect count.belief == Belief { position: at(-9, 0), stride: :stilts }
  count.assume(:normal, game.journal)
  expect count == start
}

test "assuming other legs doesn't move the count away from a crumb that's smelled" {
  (start, game) = counted([turn(:east, 4, :legs(:stilts))])
  var count = copy start
  count.assume(:stumps, game.journal)
  expect count.belief == Belief { position: at(12, 0), stride: :stumps }
}

// The map has the rock at 5E, as near to the nest and to crumb 1 as it may be. The ant comes to
// `stop` on stumps, which put its count off unless a smell corrects it.
fn by_the_rock(stop: Point, trick: Trick?) -> (Reckoning, Duel) {
  var chart = copy sample_chart
  chart.landmarks[Int(Landmark.rock)] = at(5, 0)
  chart.crumbs[0] = at(10, 0)

  turns = [
    turn(:northwest, 3, :legs(:stumps)),
    turn(:east, stop.east + 3),
    turn(:south, 3 - stop.north, trick),
  ]
  counted(turns, chart)
}

test "a landmark is called moved, or offers a place, just when the smells allow it" {
  trick: Trick? = if each(true, false) {
    :move(:rock, each(Direction.all), each(1..=6))
  } else {
    none
  }

  for east in -2..=9 {
    for north in -2..=2 {
      stop = at(east, north)
      (count, game) = by_the_rock(stop, trick)
      rock = game.desert.place(:landmark(:rock))
      if stop.distance(rock) > 3 { continue }

      by_the_map = stop.plus(at(5, 0).minus(rock))
      has_smell = east <= 2 or east >= 8
      verdict = if has_smell and trick is not none {
        ". It has been moved!"
      } else if has_smell or by_the_map == count.belief.position {
        ", as your count expects."
      } else {
        "! Unless it has moved, you're at {by_the_map.label()}."
      }

      sighting = Sighting { thing: :landmark(:rock), offset: rock.minus(stop) }
      expect count.screen(game.journal).filter(line => line.starts_with("You see the rock"))
        == ["You see {sighting.label()}{verdict}"]
    }
  }
}

// The reply to `trust`, or none if it's accepted.
fn trust_refusal(count: Reckoning, landmark: Landmark, known: Journal) -> Text? {
  var trusting = copy count
  trusting.trust(landmark, known) catch refusal { return refusal.message() }
  none
}

// Whether the screen misses the landmark once the count is put on its place, if a smell allows.
fn is_missed(count: Reckoning, landmark: Landmark, known: Journal) -> Bool {
  var misled = copy count
  misled.correct(known.chart.place(:landmark(landmark)), known) catch _ {}
  misled.screen(known).has("By your count, the {landmark.name} should be here. It isn't!")
}

// The landmarks ring the nest, and the ant stays among them, in and out of its smell.
test "a landmark is only called moved if it has been, and from then on" (seed: u64) {
  chart = Chart { ..sample_chart, landmarks: [at(5, 0), at(0, -5), at(-5, 0), at(-5, 5)] }
  var rng = random.new(seed), count = Reckoning(), called_moved = Set<Landmark>()
  for game in wander(Duel(chart, 14), edit rng, longest: 3, radius: 5) {
    count.advance(game.journal)

    screen = count.screen(game.journal)
    has_smell = screen.any(line => line.starts_with("You smell"))
    for landmark in Landmark.all {
      refusal = trust_refusal(count, landmark, game.journal)
      sighting = screen.first_where(line => line.starts_with("You see the {landmark.name}")) else {
        expect refusal == "You can't see the {landmark.name} from here."
        is_expected = not has_smell or chart.is_in_sight(:landmark(landmark), game.position)
        expect is_missed(count, landmark, game.journal)
          == (is_expected and not called_moved.has(landmark))
        continue
      }

      if has_smell and game.has_moved(landmark) { called_moved.add(landmark) }
      expect sighting.ends_with("It has been moved!") == called_moved.has(landmark)
      if not called_moved.has(landmark) {
        expect refusal is none
      } else if has_smell {
        expect refusal is some(message) and message.starts_with("You smell")
      } else {
        expect refusal == "The {landmark.name} has been moved."
      }
    }
  }
}

test "left alone, the count is always right" (runs: List<Run>) {
  var game = played([]), count = Reckoning()
  for run in runs {
    game.play(Turn { trick: none, run }) catch :game_over { break }
    count.advance(game.journal)
    expect count.belief == Belief { position: game.position, stride: :normal }
  }
}

test "with every crumb gathered, it gives the way home" {
  (count, game) = counted(tour[..3])
  expect count.screen(game.journal).last() == "From there, the nest is 8S."
}
