# Reviews

## 2027-01-06, of c9e6463
**No bug found.**

### What was tried
- All 600 deals, in random play at 80 by 24 and two random sizes each. A separate reader checked
  the 72,000 settled screens for solvable puzzles, dips, marks, hooks, trays, sums, labels, told
  moves and wins.
- The gap that a label with no room is left out. None was, in any position of any branching deal, at
  rest at 80 by 24 and at a second size where it fits: 5.4 million pictures.
- In the built program: Esc just before another key, function keys, a paste, bad UTF-8, 18,000 random
  bytes among resizes from 0 by 0 to 1000 by 400, a resize while suspended, holding N, R and Tab,
  100,000 moves in one puzzle, and no terminal.

### For the owner to decide
Each of these keeps to NOTES.md, but a child could notice it.
1. **Should "Take the 4 down: press A." stay up while a weight is picked?** In the level 3 puzzle
   with a tray of 1, 4 and 5, and hooks at 3 and 1 on the left and 2 on the right, type `4att1`. The
   tip still says that, but A now swaps the 1 in, and doesn't leave the hook empty.
2. **May a label sit midway between two strings?** Take the level 7 puzzle with a tray of 1, 2, 4
   and 8 that the ticket calls Wings, and type `h4a8b1c2d` at 80 by 24. It shows `│ weighs 12 │`, and
   the string on the right carries just the 1. That's the ticket's place, but labels can also be
   left of their strings, so it could be read as either's. It was seen in 20 deals, 4 of them at
   80 by 24. This bears on the open question in NOTES.md.
3. **Should help be forgotten when a puzzle comes around again?** At level 1, after `tt`, pressing N
   until the same puzzle came back and then winning it earned ★.
4. **Is the lag on a slow terminal still acceptable?** README.md names it. With output read at about
   115,200 baud, a swing of 1.3 seconds took 1.4 at 80 by 24, and 2.5 at 200 by 55.
