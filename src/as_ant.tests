import ./ant
import ./samples { played, turn }
import ./trick { Trick }

test "a careful player can win" {
  var side = AsAnt(1, :easy)
  while not side.is_over() {
    expect side.respond(ant.plan(side.game.journal).run.label()) == :changed
  }

  expect side.ending().join("\n").ends_with("You win!")
}

test "an ant that runs for the horizon overheats" {
  var side = AsAnt(1, :hard)
  while not side.is_over() { _ = side.respond("ne 12") }
  expect side.ending().join("\n").ends_with("The heat wins, and so does the trickster.")
}

fn resumed_after(first: Turn) -> AsAnt {
  var side = AsAnt { game: played([first]), count: Reckoning(), rng: random.new(0) }
  side.count.advance(side.game.journal)
  side
}

test "a trick that isn't sensed changes nothing that the player is shown" {
  secret = each(Trick.legs(:stilts), :legs(:stumps), :move(:bush, :north, 4))
  var tricked = resumed_after(turn(:south, 4, secret)), plain = resumed_after(turn(:south, 4))
  line = each("log", "trust bush", "assume stilts", "at 4e", "n 99")
  expect tricked.respond(line) == plain.respond(line)
  expect tricked.screen() == plain.screen()
  expect tricked.prompt() == plain.prompt() and tricked.help() == plain.help()
}
