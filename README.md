# The Ant on Stilts

A navigation duel for the terminal. A desert ant has to gather three crumbs and get home before the heat wins, and it finds its way by counting steps. A trickster has three secret tricks: each changes the ant's stride, or moves a landmark. You play either side. The computer plays the other, by tracking every place where the ant could be. The ending draws the believed path and the actual one together, and lists every trick.

## Playing

    stet build
    tmp/main                                        # asks which side you want
    tmp/main --role ant --level easy                # easy, fair or hard
    tmp/main --role trickster --seed 3              # a seed repeats a game

The game begins by printing its rules and commands. As the ant, type a run such as `ne 4`. Long runs save time, but on the wrong legs they leave you far from where you think you are, so stop by a landmark now and then, and `trust rock` if you believe it. While you smell the nest or a crumb's spot, your place is certain, and the game keeps your count there. As the trickster, you see each run coming, and answer with `pass`, `stilts`, `stumps`, `normal` or `move rock ne 3`.

If you pass once too often as the trickster, `back` takes back the ant's last run and returns you to the prompt before it. Type it again to go further back. A trick is spent for good, so a run that had one can't be taken back, and nor can any run before it. The ending is final, and leaves out the runs that were taken back.

A fresh seed is printed first, so that a game that's cut off can be played again. Replaying it in a second copy, with the same runs, shows the tricks, and the game doesn't guard against that.

This is the ending after `e 4`, `se 1`, `w 12` and `quit`, with `--role ant --seed 5`, shortened:

       0 .   .   .   .   .   .   .   H - - - - - - - +   .   .   .
      1S             C         @ - - - - - - - - - - - +
      2S .   .   .   .   .   .   .   .   .   .   .   .   O   .   .

         Trick               Run    Believed   Actual     Off by
      1                      e 4    8E         8E
      2  stumps              se 1   10E 2S     9E 1S      1
      3                      w 12   3W 1S      3W 1S

## Working out where you could be

As the ant, you have three commands that do the tracking for you. They cost no run, and only use your map, your runs and what you've sensed.

- `where` lists each place and legs that legal tricks could have led to, with the fewest tricks that it needs, and draws those places as `?` on your map. It stops at nine, and `where all` doesn't. It also names the landmarks that must have been moved.
- `pick 2` gives your count the place and legs of number 2. It's a correction like `at`, so `assume` undoes it.
- `try ne 4` says where that run would stop from each of the first nine, and doesn't make it. Look for a run that would tell them apart.

This is `--role ant --seed 182`, shortened, with `>` before what's typed:

    > nw 3
    You sense nothing but sand.
    > where
    1. 6W 6N on normal legs (needs no tricks)
    2. 9W 9N on stilts (needs 1 trick)
    3. 3W 3N on stumps (needs 1 trick)
    Your count is number 1.
    > try se 2
    1. stops at 2W 2N, where the map shows the nest (2E 2S away)
    2. stops at 3W 3N, where the map shows only sand
    3. stops at 1W 1N, where the map shows the nest (1E 1S away)
    > se 2
    You believe you're at 1W 1N, on normal legs.
    > where
    1. 1W 1N on stumps (needs 2 tricks)
    The twig has been moved.
    Your count is none of them.
    > pick 1
    You believe you're at 1W 1N, on stumps.

`try` supposes no new trick, and goes by the starting map. It leaves out any landmark that `where` says has been moved, even if you've seen where it went. It shows every other landmark where the map does, even for a possibility that needs it to have been moved. So you may sense something else when you get there.

## What's proved

- **The position.** The ant's true position is exactly the sum of its runs, each at the stride that was in force. The tables of directions and stride lengths are only tested.
- **The tricks.** Every trick is recorded when it's played, and the tricks recorded and the tricks left add up to the budget. Only a recorded trick changes the stride or moves a landmark. A landmark moves at most once, and crumbs never move. Until the game ends, a trick is refused only if it would be the fourth, give the ant the legs that it has, or move a landmark again.
- **The senses.** A turn adds nothing to the ant's journal but its run and the things in range of where it stopped: all of them, in a fixed order, at their true offsets from it. The ranges are only tested.
- **The computer ant.** Each of its runs is worked out from that journal alone, which also has the starting map and the time limit.
- **The secret.** If a human ant has typed and sensed the same in two games on the same map and level, it gets the same screens, prompts, help and replies, those to `where`, `pick` and `try` included, whatever tricks were played or are left. It can't move once it has been given the ending. That every run takes half a second, which hides the computer's thinking, is only tested.
- **Your moves.** Until the game ends, the run or the allowed trick that you type is the one that's recorded, and a pass records no trick. That's proved from the text for every move in the forms `ne 4`, `stilts`, `move rock ne 3`, `pass` and `p`. Reading other spellings, and telling that a line is mistyped, are only tested.
- **The smell.** While a human ant smells the nest or a crumb's spot, its count is where it really is, whatever it has typed. An `at` is refused just when the ant has such a smell and is really somewhere else. A `trust` is refused just when the landmark is out of sight, or the ant has such a smell and the landmark has been moved. Reading those two commands is only tested, and so is what's printed: the certain place, the count, the refusal and "It has been moved!"
- **`where`, `pick` and `try`.** `where` and `try` change nothing. A `pick` is accepted just when its number is on the whole list. It gives the count exactly that place and those legs, and changes nothing else. Given the ways that the ant could have come, the list has each of their places and legs once, in order, with the fewest tricks of any way that ends so, and has nothing else. No place on the list is one that a smell rules out. Finding those ways and handing them over is only tested, and so are the moved landmarks, reading the three commands and what they print.
- **`back`.** It's accepted just when the last run was a pass and the game isn't over. It then leaves the game, and the beliefs kept for the ending, exactly as they were before that pass. Nothing that the trickster types gives a trick back, strikes one from the record, or changes a game that's over. Printing the earlier screen and the refusal, and reading anything but plain `back`, are only tested.
- **Refusals.** A trick or a line that's refused leaves the game as it was, and a human ant's count too.
- **The winner.** The ant wins just when it has really stopped within a cell of every crumb, and is now within a cell of the nest. Otherwise the heat wins, on the last run and no sooner. The ending says "You win!" just when your side has won. Its other words are only tested. It only comes once the game is over or you've left, and what counts as leaving (`quit`, or the end of the input) is only tested.
- **The ending's paths.** What the ant believed as it set off on each run is kept, and never rewritten. It's only dropped when that run is taken back. The ending works out each run's true start and stop, and its believed ones from the beliefs that it's handed. Handing it those, and printing the table and the picture, are only tested.

The proofs don't rule out a crash or an endless loop. `stet prove --list-claims` lists the claims.

## What's checked at run time

- An ant that's left alone can win. Before every game, the computer ant plays the map through with no tricks, and the map is drawn again if it doesn't get home.

## What's only tested

- The computer tracks just the places that the ant could be in, so it never rules out the true one. Tests compare it with a slow model that plays every legal trick.
- `where all` has the place and legs that you really have, and only those that legal tricks could have led to. Its tricks are the fewest, and a landmark that it says has been moved really has been. Tests compare it with the same slow model, and with the true game.
- Where `try` says that a run would stop and what's there, and that the three commands each answer within a second at the end of a long easy game.
- The ending's table and picture. Tests play games from both sides, and compare every row and every drawn cell with what the screen said was believed and with where the ant really stopped.
- The rest of how a human ant's count is kept and corrected: its legs, except after a `pick`, and where a run, a `trust` or an `assume` puts it when nothing is smelled.
- How well the computer plays, the maps, passing lines to and from the terminal, and the wording of all that's printed.
