# Reviews
The owner has answered every question of the two reviews of 2027-01-06. NOTES.md has the rules.

## 2027-01-06, of c9e6463
**No bug found.**

### What was tried
- All 600 deals, in random play at 80 by 24 and two random sizes each. A separate reader checked
  the 72,000 settled screens for solvable puzzles, dips, marks, hooks, trays, sums, labels, told
  moves and wins.
- The gap that a label with no room is left out. None was, in any position of any branching deal, at
  rest at 80 by 24 and at a second size where it fits: 5.4 million pictures.
- In the built program: Esc just before another key, function keys, a paste, bad UTF-8, 18,000 random
  bytes among resizes from 0 by 0 to 1000 by 400, a resize while suspended, holding N, R and Tab,
  100,000 moves in one puzzle, and no terminal.

### For the owner to decide
Each of these keeps to NOTES.md, but a child could notice it.
1. **Should "Take the 4 down: press A." stay up while a weight is picked?** In the level 3 puzzle
   with a tray of 1, 4 and 5, and hooks at 3 and 1 on the left and 2 on the right, type `4att1`. The
   tip still says that, but A now swaps the 1 in, and doesn't leave the hook empty.
2. **May a label sit midway between two strings?** Take the level 7 puzzle with a tray of 1, 2, 4
   and 8 that the ticket calls Wings, and type `h4a8b1c2d` at 80 by 24. It shows `│ weighs 12 │`, and
   the string on the right carries just the 1. That's the ticket's place, but labels can also be
   left of their strings, so it could be read as either's. It was seen in 20 deals, 4 of them at
   80 by 24. This bears on the open question in NOTES.md.
3. **Should help be forgotten when a puzzle comes around again?** At level 1, after `tt`, pressing N
   until the same puzzle came back and then winning it earned ★.
4. **Is the lag on a slow terminal still acceptable?** README.md names it. With output read at about
   115,200 baud, a swing of 1.3 seconds took 1.4 at 80 by 24, and 2.5 at 200 by 55.

## 2027-01-06, of f714715
**No bug found.** This looked where the review above didn't. Question 1 comes closest to a bug.

### What was tried
- Rods in mid-swing, with moves that interrupt each other: 9.3 million frames from all 600 deals, in
  windows of up to 300 by 130, which is past the 52 rows that README.md names. By count, no mark,
  hook, weight or label was missing.
- 967,000 more frames of the branching deals, checked by a separate reader for whole strings and
  weights, true labels, and true dips from the fourth frame. Tab never moved a label.
- 200,000 keys in long runs across the levels, with N, +, -, R, U and Enter among wins and tips. The
  stars, nudges, told moves and hung weights agreed with a model of the rules in NOTES.md.
- N from every deal. It never brings the same mobile and tray, and at level 12 took at most 0.2 seconds.
- In the built program: tmux, NO_COLOR, six values of TERM, four signals, the terminal closing,
  redirected input or output, unfinished escape sequences, Ctrl-S, and sitting idle.

### For the owner to decide
1. **Is it all right that 1 against nothing can dip no further than 9 against 1?** NOTES.md says that
   it dips further. At 80 by 24, take the level 8 puzzle with a tray of 1, 3, 4 and 8, which
   `3a1b4c8d` wins. The lowest rod is just as steep after `1a`, which is 1 against nothing, as after
   `3b1a`, which is 1 against 9. So a child who types `3b` and then `1a` finds the rod where it was.
   At 120 by 40 it does move. This is counted as rounding, since the heavier side is down and you
   asked for the dips "as now". If it stays, NOTES.md could say "where there's room to show it".
2. **May a label jump about during one swing?** At 80 by 24, take the level 9 puzzle with a tray of
   3, 4, 5, 6, 9 and 9, and type `h5b`. "weighs 5" changes its place beside the string five times in
   a second. Of 15,600 moves at that size, 139 made a label jump four times or more, and the most was
   seven. NOTES.md allows it, and this bears on its open question.
3. **Do the colors have to suit a light terminal that reports 16 colors?** With TERM=xterm, the stars
   and replies such as "Press Q again to quit" are sent as bright yellow, and the help's left sum as
   bright cyan. Those would be faint on white. With TERM=xterm-256color the mid-tones are used.
