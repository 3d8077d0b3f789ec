import random
import ./belief { Belief }
import ./chart { Chart, Landmark }
import ./correction
import ./duel { Duel, Turn }
import ./grid { Direction, Steps }
import ./samples { at, counted, played, sample_chart, tour, turn }
import ./trick { Trick }

test "over bare sand, the count knows nothing of the stilts" {
  (count, game) = counted([turn(:south, 4, :legs(:stilts))])
  expect count.belief == Belief { position: at(0, -8) }
  expect overview(count, game.journal).last_items(5) == [
    "You sense nothing but sand.",
    "That run ends at 4S on stumps, 8S on normal legs, 12S on stilts.",
    "It's 44 C, with 11 runs left. Crumbs gathered: 0 of 3.",
    "You believe you're at 8S, on normal legs.",
    "From there, crumb 1 is 12E 8N, crumb 2 is 12E 16N, crumb 3 is 16N.",
  ]
}

test "something that should be in sight is missed" {
  (count, game) = counted([turn(:east, 6, :legs(:stilts))])
  expect overview(count, game.journal).has("By your count, crumb 1 should be here. It isn't!")
}

// The map has the rock at 5E, as near to the nest and to crumb 1 as it may be. The ant comes to
// `stop` on stumps, which put its count off unless a smell corrects it.
fn by_the_rock(stop: Point, trick: Trick?) -> (Reckoning, Duel) {
  var chart = copy sample_chart
  chart.landmarks[Int(Landmark.rock)] = at(5, 0)
  chart.crumbs[0] = at(10, 0)

  turns = [
    turn(:northwest, 3, :legs(:stumps)),
    turn(:east, stop.east + 3),
    turn(:south, 3 - stop.north, trick),
  ]
  counted(turns, chart)
}

test "a landmark is called moved, or offers a place, just when the smells allow it" {
  trick: Trick? = if each(true, false) {
    :move(:rock, each(Direction.all), each(1..=6))
  } else {
    none
  }

  for east in -2..=9 {
    for north in -2..=2 {
      stop = at(east, north)
      (count, game) = by_the_rock(stop, trick)
      rock = game.desert.place(:landmark(:rock))
      if stop.distance(rock) > 3 { continue }

      by_the_map = stop.plus(at(5, 0).minus(rock))
      has_smell = east <= 2 or east >= 8
      verdict = if has_smell and trick is not none {
        ". It has been moved!"
      } else if has_smell or by_the_map == count.belief.position {
        ", as your count expects."
      } else {
        "! Unless it has moved, you're at {by_the_map.label()}."
      }

      sighting = Sighting { thing: :landmark(:rock), offset: rock.minus(stop) }
      expect overview(count, game.journal).filter(line => line.starts_with("You see the rock"))
        == ["You see {sighting.label()}{verdict}"]
    }
  }
}

test "with every crumb gathered, it gives the way home" {
  (count, game) = counted(tour[..3])
  expect overview(count, game.journal).last() == "From there, the nest is 8S."
}

fn reported(turns: [Turn], lists_all: Bool = false) -> List<Text> {
  (count, game) = counted(turns)
  report(count, game.journal, lists_all)
}

test "where widens the map to draw each place, and the count covers its own" {
  expect reported([turn(:south, 4)]).join("\n") == """

      8N .   .   .   .   .   .   .   3   .   .   .   .   .   2   .
      7N
      6N .   .   .   .   .   .   .   .   .   .   .   .   .   .   .
      5N
      4N .   .   .   .   .   .   .   .   .   .   B   .   .   .   .
      3N
      2N .   .   .   .   .   .   .   .   .   .   .   .   .   .   .
      1N
       0 .   .   .   C   .   .   .   H   .   .   .   .   .   1   .
      1S
      2S .   .   .   .   .   .   .   .   .   .   .   .   .   .   .
      3S
      4S .   .   .   .   .   .   .   ?   .   .   R   .   .   .   .
      5S
      6S .   .   .   .   .   .   .   .   .   .   .   .   .   .   .
      7S
      8S .   .   .   .   T   .   .   @   .   .   .   .   .   .   .
      9S
     10S .   .   .   .   .   .   .   .   .   .   .   .   .   .   .
     11S
     12S .   .   .   .   .   .   .   ?   .   .   .   .   .   .   .
            12W      8W      4W      0       4E      8E     12E
      @ you, you think   H nest   1-3 crumbs   Rock Cactus Bush Twig
      ? where you could be

    1. 8S on normal legs (needs no tricks)
    2. 4S on stumps (needs 1 trick)
    3. 12S on stilts (needs 1 trick)
    Your count is number 1.
    """
}

// The legend has one too.
fn marks_drawn(lines: [Text]) -> Int { lines.sum(line => line.count("?")) - 1 }

test "a thing covers a place's mark" {
  (start, game) = counted([turn(:west, 4, :move(:cactus, :north, 6))])
  var count = copy start
  correction.move_to(edit count, at(1, 1), game.journal)
  lines = report(count, game.journal, false)
  expect lines.has("2. 8W on normal legs (needs 1 trick)")
  expect lines.has("   0 .   ?   .   C   .   ?   .   H   .   .   .   .   .   1   .")
}

test "where lists and draws nine, and where all the rest as well" {
  turns = [turn(:south, 7), turn(:south, 1), turn(:east, 1)]
  expect Survey(played(turns).journal).candidates.size == 27
  (some_of, all_of) = (reported(turns), reported(turns, lists_all: true))
  expect some_of.count(line => line.contains("(needs")) == 9 and marks_drawn(some_of) == 8
  expect some_of.last_items(2)
    == ["And 18 more, which \"where all\" lists.", "Your count is number 1."]
  expect all_of.count(line => line.contains("(needs")) == 27 and marks_drawn(all_of) == 26
  expect not all_of.any(line => line.starts_with("And"))
}

test "with just nine, there are no more to mention" {
  lines = reported([turn(:south, 12), turn(:east, 1)])
  expect lines[lines.size - 2].starts_with("9. ")
}

test "moved landmarks are named in the legend's order" {
  turns = [
    turn(:west, 4),
    turn(:north, 1, :move(:cactus, :south, 6)),
    turn(:east, 5),
    turn(:south, 1),
    turn(:southeast, 2, :move(:rock, :east, 1)),
  ]
  expect reported(turns).filter(line => line.starts_with("The "))
    == ["The rock has been moved.", "The cactus has been moved."]
}

fn tried(turns: [Turn], direction: Direction, steps: Steps) -> List<Text> {
  preview(played(turns).journal, Run { direction, steps })
}

test "try runs each candidate on its own legs, and says what is in range there" {
  expect tried([turn(:south, 4)], :northeast, 3) == [
    "1. stops at 6E 2S, where the map shows the rock (2S away)",
    "2. stops at 3E 1S, where the map shows the rock (3E 3S away)",
    "3. stops at 9E 3S, where the map shows the rock (3W 1S away)",
  ]
  expect tried([turn(:south, 4)], :north, 4)[0]
    == "1. stops at 0, where the map shows the nest (right here)"
  expect tried([turn(:east, 4, :legs(:stilts))], :northwest, 1)
    == ["1. stops at 9E 3N, where the map shows the bush (3W 1N away)"]
}

test "try leaves out a landmark that must have been moved, even from where it was seen" {
  turns = [turn(:west, 4), turn(:north, 1, :move(:cactus, :east, 1))]
  expect Survey(played(turns).journal).moved == [Landmark.cactus]
  expect tried(turns, :south, 1) == ["1. stops at 8W, where the map shows only sand"]
}

test "try goes by the starting map for a landmark that only may have been moved" {
  expect tried([turn(:west, 3, :move(:cactus, :east, 3))], :west, 1) == [
    "1. stops at 12W, where the map shows only sand",
    "2. stops at 8W, where the map shows the cactus (right here)",
  ]
}

test "try stops at nine, and mentions the rest" {
  lines = tried([turn(:south, 7), turn(:south, 1), turn(:east, 1)], :south, 1)
  expect lines.size == 10 and lines[9] == "And 18 more, which \"where all\" lists."
}

test "with no tricks, try foretells just what the log will say" (seed: u64) {
  var rng = random.new(seed)
  var game = Duel(Chart.scatter(edit rng), 8)
  while game.journal.outcome() is none {
    next = turn(Direction.all[rng.below(8)], rng.between(1, 4))
    foretold = preview(game.journal, next.run)[0]
    game.play(next)
    sensed = journal.describe(game.journal.in_sight())
    expect foretold == "1. stops at {game.position.label()}, where the map shows {sensed}"
  }
}
