# Notes

## Rules that must always hold
1. The ant is always exactly where its steps and the strides in force have taken it.
2. Every trick is recorded when it's played and counts against the budget, for good. No stride changes and no landmark moves without one.
3. The computer ant steers only by its count and what it has sensed.
4. When I'm the ant, nothing gives a trick away before the ending, except what I sense.
5. The computer never rules out the place where the ant really is, and never keeps one that no legal tricks could have led to.
6. The ant wins just when it gets home with all the food before the heat wins, and an ant that's left alone always can.
7. A line that's refused or mistyped costs me nothing, and leaves my count and my legs as they were.
8. Whenever the screen says that I'm certainly at a place, my count is at that place, whatever I've typed.
9. `where all` always has the place and legs that I really have, and never a possibility that no legal tricks could have led to. Each line's tricks are exactly the fewest, and a landmark that's said to have been moved really has been.
10. `where`, `pick` and `try` tell me nothing that doesn't follow from my map, my runs and what I've sensed.
11. `where` and `try` change nothing, and `pick` changes only my count.
12. Once a run has been taken back, the game goes on just as it would have from the earlier prompt.
13. A `back` that's refused changes nothing.
14. During a smell, my count is on `where`'s list, unless I've used `assume` since my last run.
15. The computer ant never throws away a sure win. It has one when what it has sensed leaves one place, one kind of legs and no trick unspent, and some runs could win in time.
16. The screen only calls a landmark moved if it really has been, and never goes back on that.

## Other rules
- The trickster sees everything, including the coming run. So "tracking possible positions" means, for either computer player, the places that the ant could be in for all that the ant knows.
- The believed path includes the ant's corrections, so a moved landmark bends it too. A run's believed stop is where the ant expected to end as it set off, before it sensed anything there.
- A fresh seed is printed first, so that a game that's cut off can be played again. Rule 4 is about one copy of the game, and doesn't cover replaying the seed in another.
- The heat allows the runs of the shortest trip on normal legs, as estimated from the map, plus some spare. On easy, fair and hard, a human ant has 11, 8 and 6 spare runs, and the computer ant has 3, 4 and 6.
- A seed gives the same map at every level, unless that map is drawn again because an ant that's left alone wouldn't get home in time.
- Getting home on the very last run wins. Visiting the nest without all the crumbs doesn't end the game or cool the ant.
- The desert has no edge, and nothing blocks a run or a moved landmark. The map zooms out when it has to.
- On every map, zoomed out or not, the nest and the crumbs cover a landmark, and `@` covers everything.
- A crumb's spot can still be smelled after the crumb is taken.
- Smelling the nest or a crumb corrects a human ant's count by itself. A landmark only does so after `trust`. If the corrected place fits the last run at another stride, the count adopts that stride. During a smell, if `where` doesn't list the legs that a run, a `trust` or an `at` would leave, the count takes those of number 1.
- While the ant smells the nest or a crumb's spot, a `trust` or an `at` that would move the count off the certain place is refused, in one line that names the first smelled thing on the screen. Trusting a landmark that's out of sight is refused for that instead. Nothing is smelled before the first run.
- While the ant has such a smell, a landmark in sight that isn't where the map shows it is said to have been moved, and no place is offered by it. Every later sighting says the same, smell or not, and the screen no longer says that it should be here. Trusting it gets `The twig has been moved.`, unless it's refused for being out of sight or for a smell. A landmark that only `where` calls moved gets none of this, so it can still fool me.
- `assume` counts the last run again from its believed start, so it undoes a `trust`, an `at` or a `pick` since that run. Before the first run, and while the ant smells the nest or a crumb, it only changes the legs.
- `where` lists each possibility once: fewest tricks first, then north to south, then west to east, then stumps, normal legs, stilts. The count never affects the list. It gives the count's number, listed or not, if both the place and the legs match.
- `where` only draws the places that it lists. Things and `@` cover a `?`.
- `where` says that a landmark has been moved just when it's moved in every way that fits, seen or not. That includes the ways that need more than the fewest tricks.
- `pick` takes any number of the whole list, whether or not `where` was typed. Unlike `at`, it never adopts another stride that fits the last run.
- The word `pick` with anything else after it, or nothing, gets `Pick one of the numbers that "where" lists.` `pick2` is another word, so it's mistyped, as is any other line that starts with `where` or `try`.
- `where`, `pick` and `try` each answer within a second, even after a whole easy game lost in empty sand.
- When the computer ant has a sure win, it makes its usual run if that keeps the win. Otherwise it makes the one that it rates best of those that do, and doesn't call it a detour. Each reply comes within a second.
- The ant that the computer trickster imagines, to choose its tricks, doesn't look for a sure win.
- Without a sure win, the computer ant keeps its detours even when it has no runs to spare, and only heeds the heat on its last run. If it has all the food then, it makes the run that's likeliest to get it home. That may not be the one that suits its single best guess.
- The computer ant only announces a detour to a landmark that it expects to see, where it now thinks that landmark is.
- Giving the ant its normal legs back costs a trick. Giving it the legs that it already has is refused.
- A human ant's run takes half a second, so that the wait doesn't show whether there are tricks left. It takes longer only if the computer is still thinking, as it might be on a slow machine.
- The trickster's `back` takes back the last run just when it was a pass and the game isn't over. So it goes no further than the prompt after the latest trick. When the last run had a trick, it gets `That run had a trick, so it can't be taken back.` Before the first run it gets `No run can be taken back.`, and `back` with anything after it is mistyped.
- An empty line only passes once the trickster has no tricks left.
- `quit`, or the end of the input, reveals the game so far and exits with 0.
