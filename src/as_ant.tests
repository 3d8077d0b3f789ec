import ./ant
import ./samples { played, turn }
import ./trick { Trick }

test "a careful player can win" {
  var side = AsAnt(1, :easy)
  while not side.is_over() {
    expect side.respond(ant.plan(side.game.journal).run.label()) == :changed
  }

  expect side.ending().join("\n").ends_with("You win!")
}

test "an ant that runs for the horizon overheats" {
  var side = AsAnt(1, :hard)
  while not side.is_over() { _ = side.respond("ne 12") }
  expect side.ending().join("\n").ends_with("The heat wins, and so does the trickster.")
}

// Plays the turns as they're given, in place of the computer's own tricks.
fn resumed(turns: [Turn]) -> AsAnt {
  var game = played([]), count = Reckoning()
  for next in turns {
    game.play(next)
    count.advance(game.journal)
  }

  AsAnt { game, count, rng: random.new(0) }
}

test "a trick that isn't sensed changes nothing that the player is shown" {
  secret = each(Trick.legs(:stilts), :legs(:stumps), :move(:bush, :north, 4))
  var tricked = resumed([turn(:south, 4, secret)]), plain = resumed([turn(:south, 4)])
  line = each("log", "trust bush", "assume stilts", "at 4e", "n 99")
  expect tricked.respond(line) == plain.respond(line)
  expect tricked.screen() == plain.screen()
  expect tricked.prompt() == plain.prompt() and tricked.help() == plain.help()
}

// Three runs over bare sand, which leave the ant far from everything on any legs.
fn far_south(tricks: [Trick?]) -> AsAnt { resumed(tricks.map(trick => turn(:south, 12, trick))) }

test "unsensed tricks stay secret to the last run, even once the budget is spent" {
  secrets: List<Trick?> = each(
    [:legs(:stilts), none, none],
    [none, :move(:rock, :north, 6), :legs(:stumps)],
    [:legs(:stumps), :legs(:stilts), :legs(:normal)],
    [:move(:bush, :east, 1), :legs(:stilts), :move(:twig, :west, 2)],
  )
  var tricked = far_south(secrets), plain = far_south([none, none, none])
  while not plain.is_over() {
    for line in ["log", "trust bush", "assume stilts", "at 4e", "n 99", "", "se 3"] {
      expect tricked.screen() == plain.screen()
      expect tricked.prompt() == plain.prompt() and tricked.help() == plain.help()
      expect tricked.respond(line) == plain.respond(line)
      expect tricked.is_over() == plain.is_over()
    }
  }

  expect tricked.game.turns.size == 12
  expect tricked.ending() != plain.ending()
}
