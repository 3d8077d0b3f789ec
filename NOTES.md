# Notes

## Rules that must always hold
1. The ant is always exactly where its steps and the strides in force have taken it.
2. Every trick is recorded when it's played and counts against the budget, for good. No stride changes and no landmark moves without one.
3. The computer ant steers only by its count and what it has sensed.
4. When I'm the ant, the game tells me nothing before the ending that doesn't follow from my map, my runs and what I've sensed. So nothing else in that game gives a trick away, not even `where`, `pick` or `try`.
5. The possibilities that the computer tracks, and that `where all` lists, always include the place and legs that the ant really has, and never one that no legal tricks could have led to. The tricks on each line of the list are exactly the fewest.
6. The ant wins just when it gets home with all the food before the heat wins, and an ant that's left alone always can.
7. On either side, a line that's refused or mistyped costs nothing and changes nothing.
8. Whenever the screen says that I'm certainly at a place, my count is at that place, whatever I've typed. Its place and legs are then on `where`'s list too, unless I've used `assume` since my last run.
9. `where` and `try` change nothing, and `pick` changes only my count.
10. Once a run has been taken back, the game goes on just as it would have from the earlier prompt.
11. The computer ant never throws away a sure win. It has one when what it has sensed leaves one place, one kind of legs and no trick unspent, and some runs could win in time.
12. A landmark that the screen or `where` calls moved really has been, and the screen never goes back on that.

## Other rules

### The desert and the heat
- The heat allows the runs of the shortest trip on normal legs, as estimated from the map, plus some spare. On easy, fair and hard, a human ant has 11, 8 and 6 spare runs, and the computer ant has 3, 4 and 6.
- A seed gives the same map at every level, unless that map is drawn again because an ant that's left alone wouldn't get home in time.
- Getting home on the very last run wins. Visiting the nest without all the crumbs doesn't end the game or cool the ant.
- The desert has no edge, and nothing blocks a run or a moved landmark. The map zooms out when it has to.
- On every map, zoomed out or not, the nest and the crumbs cover a landmark, and `@` covers everything.
- A crumb's spot can still be smelled after the crumb is taken. Nothing is smelled before the first run.
- The believed path includes the ant's corrections, so a moved landmark bends it too. A run's believed stop is where the ant expected to end as it set off, before it sensed anything there.

### A human ant's count
- When a smell, a `trust` or an `at` puts the count at a place that fits the last run at another stride, the count adopts that stride. During a smell, if `where` doesn't list the legs that this would leave, the count takes those of number 1.
- `assume` counts the last run again from its believed start, so it undoes a `trust`, an `at` or a `pick` since that run. Before the first run, and during a smell, it only changes the legs.
- A `trust` is refused for the first of these reasons that applies: the landmark is out of sight, a smell rules out the place that it gives, or it's been called moved. An `at` is refused for the second alone. That refusal names the first smelled thing on the screen.
- Once a smell has shown that a landmark in sight has been moved, every sighting of it says so and offers no place, and the screen no longer says that it should be here. This doesn't happen to a landmark that only `where` calls moved.

### `where`, `pick` and `try`
- `where` lists the fewest tricks first, then north to south, then west to east, then stumps, normal legs, stilts. The count never affects the list. It gives the count's number, listed or not, if both the place and the legs match.
- `where` only draws the places that it lists. Things and `@` cover a `?`.
- `where` says that a landmark has been moved just when it's moved in every way that fits, seen or not. That includes the ways that need more than the fewest tricks.
- `pick` works whether or not `where` was typed. Unlike `at`, it never adopts another stride that fits the last run.
- The word `pick` with anything but a number on the list after it, or nothing, gets `Pick one of the numbers that "where" lists.` `pick2` is another word, so it's mistyped, as is any other line that starts with `where` or `try`.

### The trickster
- Either trickster sees everything. So "tracking possible positions" means, for either computer player, the places that the ant could be in for all that the ant knows.
- Giving the ant its normal legs back costs a trick.
- When the last run had a trick, `back` gets `That run had a trick, so it can't be taken back.` Before the first run it gets `No run can be taken back.`, and `back` with anything after it is mistyped.

### The computer ant
- With a sure win, it makes its usual run if that keeps the win. Otherwise it makes the one that it rates best of those that do, and doesn't call it a detour. Each reply comes within a second.
- Without a sure win, it keeps its detours even when it has no runs to spare, and only heeds the heat on its last run. If it has all the food then, it makes the run that's likeliest to get it home. That may not be the one that suits its single best guess.
- It only announces a detour to a landmark that it expects to see, where it now thinks that landmark is.
