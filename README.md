# The Ant on Stilts

This is a navigation duel for the terminal. A desert ant has to gather three crumbs and get home before the heat wins, and it finds its way by counting steps. A trickster has three secret tricks, and each one changes the ant's stride or moves a landmark. You play either side, and the computer plays the other by tracking every place where the ant could be. The ending draws the path that the ant believed in together with the one that it really took, and lists every trick.

## Starting a game

    stet build
    tmp/main                                        # asks which side you want
    tmp/main --role ant --level easy                # easy, fair or hard
    tmp/main --role trickster --seed 3              # a seed repeats a game

The game begins by printing its seed, so that a game that's cut off can be played again. Then it prints the rules and your commands. On either side, `help` prints those again, and `map` shows the screen again. Typing `quit`, or ending the input, reveals the game so far and exits with 0.

This example makes three runs as the ant, and prints the ending. The trickster put the ant on stumps before its second run, so that run fell short.

```console
$ printf 'e 4\nse 1\nw 12\nquit\n' | tmp/main --role ant --seed 5 | tail -n 28
  8N .   .   .   .   .   .   .   .   .   .   .   .   .   .   3
  7N
  6N .   .   .   .   .   .   .   .   .   .   .   .   .   .   .
  5N
  4N .   .   .   .   . B .   .   .   .   .   .   .   .   .   .
  3N                                           T
  2N .   .   .   .   .   .   .   .   .   .   .   .   .   .   .
  1N
   0 .   .   .   .   .   .   .   H - - - - - - - +   .   .   .
  1S             C         @ - - - - - - - - - - - +
  2S .   .   .   .   .   .   .   .   .   .   .   .   O   .   .
  3S 1                                               2
  4S .   .   .   .   .   .   .   .   .   .   .   .   .   .   .
  5S
  6S .   .   .   R   .   .   .   .   .   .   .   .   .   .   .
  7S
  8S .   .   .   .   .   .   .   .   .   .   .   .   .   .   .
        12W      8W      4W      0       4E      8E     12E
  \|/- actual path   + its stops   @ the ant
  oooo believed path, where it differs   O its stops
  A small letter is where a moved landmark used to be.

     Trick               Run    Believed   Actual     Off by
  1                      e 4    8E         8E
  2  stumps              se 1   10E 2S     9E 1S      1
  3                      w 12   3W 1S      3W 1S
Tricks played: 1 of 3.
You leave the game unfinished.
```

## Playing the ant

Type a run such as `ne 4`, which is four steps to the northeast. Each run warms the sand, and nothing else that you type does. The game keeps your *count*, which is the place and the legs that you believe you have. Long runs save time, but on the wrong legs they leave you far from your count.

You only sense what's around you when you stop, so stop by a landmark now and then. The screen says where that landmark would put you, but the landmark may have been moved, so it's up to you whether to correct your count.

- `trust rock` corrects your count by a landmark in sight.
- `assume stilts` counts your last run again on other legs, and keeps those legs.
- `at 4e 2s` moves your count to a place of your choosing.
- `log` lists your runs and what you sensed after each.

### Smells

The nest and the crumbs never move, so your place is certain while you smell the nest or a crumb's spot. The game then moves your count there, and refuses any correction that would move it away. It also takes your count off legs that you can't have, unless you `assume` them. If several legs are possible, your count's may still be wrong.

A smell can also show that a landmark in sight has been moved. The game remembers that, and won't let you trust that landmark again.

### Working out where you could be

Three commands do the tracking for you. They only use your map, your runs and what you've sensed.

- `where` lists each place and legs that legal tricks could have led to, with the fewest tricks that it needs, and draws those places as `?` on your map. It stops at nine, and `where all` doesn't. It also names the landmarks that must have been moved.
- `pick 2` gives your count the place and legs of number 2.
- `try ne 4` says where that run would stop from each of the first nine, and doesn't make it. Look for a run that would tell them apart.

This example makes one run, and prints the numbered lines of `where` and then those of `try`.

```console
$ printf 'nw 3\nwhere\ntry se 2\n' | tmp/main --role ant --seed 182 | grep '^[1-9]\.'
1. 6W 6N on normal legs (needs no tricks)
2. 9W 9N on stilts (needs 1 trick)
3. 3W 3N on stumps (needs 1 trick)
1. stops at 2W 2N, where the map shows the nest (2E 2S away)
2. stops at 3W 3N, where the map shows only sand
3. stops at 1W 1N, where the map shows the nest (1E 1S away)
```

## Playing the trickster

You win if the heat catches the ant. Before each run, you see where the ant really is, where it believes it is, and the run that it's about to make. Then you pass, or play one of your three tricks.

- `pass`, or `p`, lets the ant run. An empty line does so too, but only once your tricks are spent.
- `stilts`, `stumps` or `normal` changes the ant's legs from this run on.
- `move rock ne 3` moves a landmark up to six cells. Each landmark can only be moved once.

A trick hurts most when the ant blames the wrong thing. Once the ant has worked out its place and legs, and that your tricks are spent, it wins if any runs can.

If you pass once too often, `back` takes back the ant's last run and returns you to the prompt before it. Type it again to go further back. A trick is spent for good, so a run that had one can't be taken back, and nor can any run before it. The ending is final, and leaves out the runs that were taken back.

## Limits

- `try` supposes no new trick, and goes by the starting map. It leaves out any landmark that `where` says has been moved, even if you've seen where it went. It shows every other landmark where the map does, even for a possibility that needs it to have been moved. So you may sense something else when you get there.
- Each of your runs as the ant takes half a second, so that the wait doesn't show whether the computer is still weighing tricks. A slow or busy machine can overrun that, and so show that a trick was left.
- Replaying a seed in a second copy of the game, with the same runs, shows the tricks. The game doesn't guard against that.
- A far-off `at` and then a run zoom the ending's picture out until the actual path can't be read. The table is still right.
- The computer ant's stated purpose is only its estimate. It may name a crumb while it runs back toward the nest or fetches another first, and may call its last run a detour.

## What's proved

The proofs are about the game's own record of what happened. They don't cover reading what you type or printing the screen, except where a rule below says so. Nor do they check the game's numbers: the directions, the stride lengths, how far the ant senses and how many runs the heat allows. All of that is only tested.

- **The position.** The ant's true position is exactly the sum of its runs, each at the stride that was in force.
- **The tricks.** Every trick is recorded when it's played, and counts against the budget of three. Only a recorded trick changes the stride or moves a landmark, and crumbs never move. Until the game ends, a trick is refused just when it would be the fourth, give the ant the legs that it has, or move a landmark again.
- **The senses.** After a run, the ant senses everything in range, at its true distance and direction, and learns nothing else.
- **The computer ant.** It chooses each run only from its starting map, the time limit, its own runs and what it has sensed.
- **The secret.** When you're the ant, two games with the same map and time limit show you the same text until the ending, as long as you type and sense the same in both. So no screen or reply gives a trick away. You can't move once you've seen the ending. The half-second wait that hides the computer's thinking is only tested.
- **Your moves.** Until the game ends, the run or the allowed trick that you type is the one that's recorded, and a pass records no trick. This includes reading moves in the forms `ne 4`, `stilts`, `move rock ne 3`, `pass` and `p`.
- **Refusals.** A line that's refused changes neither the game nor your count.
- **The smell.** While you smell the nest or a crumb's spot, your count is where you really are. Its place and legs are also on `where`'s list after any run, or any `trust`, `at` or `pick` that's accepted. An `at` is refused just when you have such a smell and are really somewhere else. A `trust` is refused just when the landmark is out of sight, or has been called moved, or you have such a smell and the landmark has been moved.
- **"It has been moved!"** The game calls a landmark moved once you've seen it out of place during a smell. It only does so if the landmark really has been, and never goes back on that. The sentence for a sighting ends in "moved!" just when it's of such a landmark. The rest of the screen is only tested.
- **The list in `where`.** The game first searches for the ways that you could have come, and that search is only tested. The list then has each place and legs that it found, once, in order, with the fewest tricks that it found for them. While you smell the nest or a crumb's spot, no place but your true one is listed.
- **`where`, `pick` and `try`.** `where` and `try` change nothing. A `pick` is accepted just when its number is on the whole list. It gives your count that place and those legs, and changes nothing else.
- **`back`.** Plain `back` is accepted just when the last run was a pass and the game isn't over. It leaves the game exactly as it was before that pass. Nothing that the trickster types gives a trick back, strikes one from the record, or changes a game that's over.
- **The winner.** The ant wins just when it has really stopped within a cell of every crumb, and is now within a cell of the nest. Otherwise the heat wins, on the last run and no sooner. The ending only comes once the game is over or you've left, and it says "You win!" just when your side has won.
- **The ending's paths.** What the ant believed as it set off on each run is kept unchanged, unless that run is taken back. The ending works out each run's true start and stop. That it shows those, and the beliefs that were kept, is only tested.

The proofs don't rule out a crash or an endless loop. `stet prove --list-claims` lists the claims.

## What's checked at run time

- An ant that's left alone can win. Before every game, the computer ant plays the map through with no tricks, and the map is drawn again if it doesn't get home.

## What's only tested

- The computer tracks just the places that the ant could be in, so it never rules out the true one. Tests compare it with a slow model that plays every legal trick.
- `where all` has the place and legs that you really have, and only those that legal tricks could have led to. Its tricks are the fewest, and a landmark that it says has been moved really has been. Tests compare it with the same slow model, and with the true game.
- The computer ant never throws away a sure win, and only leaves its usual run to save one. Tests compare it with a slow model that makes every run from every stop, and time its replies.
- `try` says where a run would stop, and what the map shows there.
- `where`, `pick` and `try` each answer within a second, even at the end of a long easy game lost in empty sand.
- The ending's table and picture show what happened. Tests play games from both sides, and compare every row and every drawn cell with what the screen said was believed and with where the ant really stopped.
- The rest of how a human ant's count is kept is only tested. That covers which legs it takes, except after a `pick`, and where a run, a `trust` or an `assume` puts it when nothing is smelled.
- Tests also check how well the computer plays, how the maps are made and drawn, which reason a refusal gives, how lines pass to and from the terminal, and the wording of what's printed.

`stet test --scripts` runs the tests. The src/play_*.tests files play games through the terminal, with a file for each rule, and the scripts in test/ run the built program.
