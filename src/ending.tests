import ./samples { at, played, turn }

test "the paths part where the stilts go on, and every trick is listed" {
  game = played([
    turn(:east, 6),
    turn(:southwest, 2, :move(:rock, :west, 2)),
    turn(:northwest, 4, :legs(:stilts)),
    turn(:west, 4),
  ])
  beliefs = [at(0, 0), at(12, 0), at(8, -4), at(0, 4)].map(position => Belief { position })
  expect lines(game, beliefs).join("\n") == """

      8N @ - - - - - - - - - - - +   .   3   .   .   .   .   .   2   .
      7N                           \\
      6N .   .   .   .   .   .   .   \\   .   .   .   .   .   .   .   .
      5N                               \\
      4N .   .   .   .   O o o o o o o o O   .   .   B   .   .   .   .
      3N                                   \\
      2N .   .   .   .   .   .   .   .   .   \\   .   .   .   .   .   .
      1N                                       \\
       0 .   .   .   .   C   .   .   .   H - - - \\ - - - - - - - 1   .
      1S                                           \\           /
      2S .   .   .   .   .   .   .   .   .   .   .   \\   .   /   .   .
      3S                                               \\   /
      4S .   .   .   .   .   .   .   .   .   .   R   r   +   .   .   .
      5S
      6S .   .   .   .   .   .   .   .   .   .   .   .   .   .   .   .
      7S
      8S .   .   .   .   .   T   .   .   .   .   .   .   .   .   .   .
        16W     12W      8W      4W      0       4E      8E     12E
      \\|/- actual path   + its stops   @ the ant
      oooo believed path, where it differs   O its stops
      A small letter is where a moved landmark used to be.

         Trick               Run    Believed   Actual     Off by
      1                      e 6    12E        12E
      2  rock moved 2W       sw 2   8E 4S      8E 4S
      3  stilts              nw 4   4N         4W 8N      4
      4                      w 4    8W 4N      16W 8N     8
    Tricks played: 2 of 3.
    """
}

test "there's nothing to reveal before the first run" { expect lines(played([]), []).is_empty() }
