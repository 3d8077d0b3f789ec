import ./ant
import ./samples { at, played, sample_chart, tour, turn }

test "a stride stays in force until the next one" {
  expect played([turn(:west, 2, :legs(:stilts)), turn(:north, 3)]).position == at(-6, 9)
  expect played([turn(:west, 2, :legs(:stumps)), turn(:north, 3, :legs(:normal))]).position
    == at(-2, 6)
}

test "stilts and a moved landmark can look exactly alike" {
  on_stilts = played([turn(:west, 3, :legs(:stilts))])
  misled = played([turn(:west, 3, :move(:cactus, :east, 3))])
  expect on_stilts.position != misled.position
  expect on_stilts.journal == misled.journal
  expect misled.journal.entries[0].sightings
    == [Sighting { thing: :landmark(:cactus), offset: at(1, 0) }]
}

test "landmarks are sensed from three cells, and the nest and crumbs from two" {
  expect sense(sample_chart, at(-11, 3)).map(seen => seen.thing) == [:landmark(:cactus)]
  expect sense(sample_chart, at(-2, 2)).map(seen => seen.thing) == [:nest]
  expect sense(sample_chart, at(14, 0)).map(seen => seen.thing) == [:crumb(:first)]
  expect sense(sample_chart, each(at(-12, 3), at(-3, 2), at(15, 0))).is_empty()
}

test "a trick that breaks the rules is refused" {
  var game = played([turn(:west, 1, :move(:rock, :north, 2)), turn(:west, 1, :legs(:stilts))])
  expect game.play(turn(:west, 1, :legs(:stilts))) fails :same_legs
  expect game.play(turn(:west, 1, :move(:rock, :south, 2))) fails :moved_already
  game.play(turn(:west, 1, :move(:bush, :south, 2)))
  expect game.play(turn(:west, 1, :legs(:stumps))) fails :no_tricks_left
  game.play(turn(:west, 1))
  expect game.turns.size == 4
}

test "the ant wins by bringing every crumb home, even on its last run" {
  var game = played(tour, runs_allowed: each(4, 5))
  expect game.journal.outcome() == :home
  expect game.play(turn(:west, 1)) fails :game_over
}

test "the heat wins when the runs are used up" {
  var game = played(tour[..3], runs_allowed: 3)
  expect game.journal.outcome() == :overheated
  expect game.play(tour[3]) fails :game_over
}

test "coming home early doesn't end the game" {
  game = played([turn(:east, 6), turn(:west, 6)])
  expect game.journal.crumbs_left() == [:second, :third]
  expect game.journal.outcome() is none
}

test "a crumb is picked up from the next cell, but not from further or in passing" {
  expect played([turn(:north, 3, :legs(:stilts))]).journal.crumbs_left().size == 2
  expect played([turn(:north, each(3, 6))]).journal.crumbs_left().size == 3
}

test "matches an ant that takes one step at a time" (turns: List<Turn>) {
  var game = played([]), position = nest, cells = 2, tricks = 0
  for next in turns {
    game.play(next) catch _ { continue }
    if next.trick is not none { tricks += 1 }
    if next.trick is some(:legs(stride)) {
      cells = match stride {
        :stumps => 1
        :normal => 2
        :stilts => 3
      }
    }

    for _ in 0..next.run.steps { position = position.toward(next.run.direction, cells) }
    expect game.position == position
    expect game.tricks_left == 3 - tricks
  }
}

// The game is judged from the ant's journal. This judges it from the true positions.
test "the winner follows from where the ant really stopped" (tricks: List<Trick?>, is_hot: Bool) {
  runs = if is_hot { 6 } else { 12 }
  var game = played([], runs), stops = List<Point>()
  while game.journal.outcome() is none {
    run = ant.plan(game.journal).run
    trick = if stops.size < tricks.size { tricks[stops.size] } else { none }
    game.play(Turn { trick, run }) catch _ { game.play(Turn { trick: none, run }) }
    stops.push(game.position)

    has_food = sample_chart.crumbs.all(crumb => stops.any(stop => stop.distance(crumb) <= 1))
    is_home = has_food and game.position.distance(nest) <= 1
    expect (game.journal.outcome() == :home) == is_home
    expect (game.journal.outcome() == :overheated) == (not is_home and stops.size == runs)
  }
}
