# Reviews

## 2027-01-08, after `back`

**No bug found.**

### What was tried
All of it used the built program. The games were compared with a separate model of the rules, which isn't committed.
- 4,000 games as the trickster, at all levels, with random tricks, refused tricks, `map` and `back`. The positions, previews, tracked places, heat, ending table and winner all matched. Each accepted `back` printed the earlier screen byte for byte, and each game ended as it did when typed without its `back`s.
- Over 950 whole games as the ant, both careful and lost, with random `at`, `trust`, `assume` and `pick`. On every turn, `where all`, its moved landmarks, `try` and the count matched, and the list had the true place and legs. So did the ending's table and winner.
- 1,100 easy games meant to make the computer think for long. Its longest turn took 0.13 s of the half second.
- The given cases, extreme seeds and numbers, wrong options, capitals, tabs, CRLF, invalid UTF-8, a 50 MB line, 20,000 passes taken back, closed or unreadable input, Ctrl-C, and the program piped into itself.

### For the owner to decide
README.md or NOTES.md allows each of these, but a player could be hurt by it.
1. **`back` can't undo a trick, and doesn't say why.** With `--role trickster --seed 3`, `stilts` and then `back` gets `No run can be taken back.` A trick typed by mistake still means typing the game again, and the help only says "take back the ant's last run". This is NOTES.md's open question.
2. **`try` says "only sand" where the player knows there's a landmark.** With `--role ant --seed 182`, type `nw 3`, `se 2`, `sw 1`. The screen gives the ant's certain place, and where the moved twig now is. `try w 1` says `where the map shows only sand`, and `w 1` then sees the twig.
3. **The screen offers a place by a landmark that it has already called moved.** After that `w 1`, it says `Unless it has moved, you're at 7W 4S`, while `where` lists only 3W. `trust twig` is accepted, and moves a correct count 4 cells off.
4. **The computer ant can miss a sure win.** With `--role trickster --seed 2390`, type `p`, `stumps`, `normal`, `p`, `stumps` and Enter. The ant knows its place and legs, and that the tricks are spent. `w 5`, `sw 7`, `se 9`, `ne 9` would win, but it ends at 2W 2N. It missed such a win in 12 of its 221 losses, each time with no run to spare.
5. **A busy machine can show that a trick is left.** With `--role ant --seed 1026 --level easy`, run `sw6 s1 nw1 s1 se1 e1 nw1 ne1 ne1 sw1 ne1 n1 n5`, one to a line. On a core shared with seven busy loops, the last run, which had the only trick, took 0.61 s, and the others 0.52 s at most. On an idle machine, all took 0.50 s.

## 2027-01-08, a second look

**No bug found.**

### What was tried
The review above checked the game's numbers, so this one checked its pictures, its sentences and the terminal. All of it used the built program.
- The maps, `where` pictures and endings of 6,000 games as the trickster and 1,500 as the ant, read back by their printed row labels and ruler alone, at up to 42 cells to a row. Each thing, `@`, `?` and stop, and the actual path, was in its place or under another mark. No picture was wider than 80 columns.
- In those games, the ant's sightings, bearings, `log`, "It isn't!", "It has been moved!" and "That run ends at" all agreed with the count and the ending. The computer ant's odds added up and agreed with its belief, and it never named a crumb that it already had.
- Every single trick on every run of 24 easy games as the trickster, 33,368 games in all. Each came to an ending. One change of legs won 13 of 344, and one moved landmark never won.
- A real terminal: resizing, stopping and resuming at the prompt and during a run, an arrow key, Ctrl-D within a line and after one, non-blocking input and a hang-up. Also a full disk, and odd forms of `at` and of a run.
- 100 fresh seeds replayed exactly. 1,000 seeds each gave one map at every level and on both sides, and spare runs that differed as NOTES.md says.

### For the owner to decide
None of these breaks SPEC.md, README.md or NOTES.md, but each could mislead a player.
1. **A smell can leave the count on legs that the game knows are impossible.** With `--role ant --seed 156 --level easy`, type `w 6`, `n 2`, `n 1`. The screen says `you're certainly at 12W 3N` and `on normal legs`, with no warning, while `where` lists only stumps. This happened on 19 of 733 smells, for a player who never corrected the count.
2. **A moved landmark can hide a crumb or the nest on the trickster's map.** With `--role trickster --seed 11302`, type `move bush w 5`. Crumb 1 hasn't been taken, but from then on the map and the ending show only `B` there.
3. **The computer ant's stated purpose can be misleading.** With `--role trickster --seed 12541 --level easy`, type `stumps`. It runs `w 4`, back to where it smells the nest, and says that it's on its way to crumb 2, which is at 13E 7N. Only a run to a landmark is called a detour. With `--seed 12933 --level easy`, type `p`, `p`, `stumps` and six more `p`. It announces `a detour to check its bearings` on its last run, when it's sure of its place.
4. **One mistyped `at` can spoil the ending's picture.** With `--role ant --seed 5`, type `e 4`, `at 400e 200s`, `se 1`, `w 12` and `quit`. The ending zooms out to 12 cells to a row, so the actual path can't be made out. Its table is still right.
