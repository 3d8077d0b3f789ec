# The Ant on Stilts

A navigation duel for the terminal. A desert ant has to gather three crumbs and get home before the heat wins, and it finds its way by counting steps. A trickster has three secret tricks: each changes the ant's stride, or moves a landmark. You play either side. The computer plays the other, by tracking every place where the ant could be. The ending draws the believed path and the actual one together, and lists every trick.

## Playing

    stet build
    tmp/main                                        # asks which side you want
    tmp/main --role ant --level easy                # easy, fair or hard
    tmp/main --role trickster --seed 3              # a seed repeats a game

The game begins by printing its rules and commands. As the ant, type a run such as `ne 4`. Long runs save time, but on the wrong legs they leave you far from where you think you are, so stop by a landmark now and then, and `trust rock` if you believe it. As the trickster, you see each run coming, and answer with `pass`, `stilts`, `stumps`, `normal` or `move rock ne 3`.

This is the ending after `e 4`, `se 1`, `w 12` and `quit`, with `--role ant --seed 5`, shortened:

       0 .   .   .   .   .   .   .   H - - - - - - - +   .   .   .
      1S             C         @ - - - - - - - - - - - +
      2S .   .   .   .   .   .   .   .   .   .   .   .   O   .   .

         Trick               Run    Believed   Actual     Off by
      1                      e 4    8E         8E
      2  stumps              se 1   10E 2S     9E 1S      1
      3                      w 12   3W 1S      3W 1S

## What's proved

- The ant's true position is exactly the sum of its runs, each at the stride that was in force. The tables of directions and stride lengths are only tested.
- Every trick is recorded when it's played, and the tricks recorded and the tricks left add up to the budget. Only a recorded trick changes the stride or moves a landmark, and crumbs never move.
- A turn adds nothing to the ant's journal but its run and the things in range of where it stopped: all of them, at their true offsets from it. The list of things and their ranges are only tested.
- Each run of the computer ant is worked out from that journal alone, which also has the starting map and the time limit.
- A trick or a line that's refused leaves the game as it was, and a run with no trick is never refused before the game ends.

The claims are in src/duel.stet, src/as_trickster.stet and src/as_ant.stet.

## What's only tested

- The computer never rules out the ant's true position.
- A human ant is shown nothing of a trick that it hasn't sensed.
- The right side wins, and the computer ant gets home if it's left alone.
- How well the computer plays, the maps, reading commands, and everything that's printed, including the ending.
