# Notes

## Rules that must always hold
1. A rod dips toward the side with more weight times distance, counting everything beneath it.
2. A rod looks level only when it truly balances, and one that balances comes to rest level.
3. Every puzzle can be solved with the weights in its tray.
4. I win when all the weights are hung and every rod balances, however I did it, and never otherwise.
5. No weight is ever lost or doubled: each is in the tray or on one hook.
6. The help shows the real multiplication for the rod that I selected.
7. I can see every hook, weight and mark, however the rods tilt.
8. The mobile always hangs from the ceiling, and I can always read my level and my stars.
9. While the window is too small for the puzzle, no key but + and - changes the game. Other keys
   aren't kept for later, and Q, Ctrl-C and Ctrl-Z still work.
10. Doing just what a told move says makes that move, whatever is picked. From any position, such
    moves win, in at most two for each weight.
11. A nudge says "So far so good" exactly when I can still win without moving anything that's hung.
12. No star is ever lost or made smaller during a run, and a helped puzzle never earns ★.
13. Every label appears, and gives the true total of everything that hangs from its string. It's
    nearer to that string than to any other in its row, if any of its places allows that. Turning
    the help on or off moves no rod, hook or weight.
14. With 16 colors, nothing is ever drawn in a color outside README.md's list. There, as with more
    colors, a bare rod, a level rod, a tilted rod and the help's two sides all differ.

## Other rules

### Rods
- A level rod is a solid bar, and a tilted one is dotted. A bare rod balances, and hangs level.
- In the same puzzle and window, a rod at rest never dips less when its heavier side has a greater
  share of its weight times distance. Close shares may look alike.
- A rod may swing. It takes up to a fifth of a second to get over to its heavier side, and then
  bounces on that side only. One that has just balanced may rock both ways, for 1.3 seconds.
- If a rod could rise to meet the one above it, all the rods tilt less.

### Keys
- Hanging a weight on a full hook sends the one that was there back to the tray.
- Typing a number that isn't in the tray puts back the weight that was picked.
- Using a hook's letter selects the rod that it hangs from.
- Tab goes down each branch in turn, from left to right, and then back to the top rod.
- Ctrl-H counts as Backspace, = as +, and _ as -.
- Every level is open from the start. Changing level or puzzle takes the weights down.
- R, N, + and - act at once. After the last level, Enter deals another puzzle of that level.
- Any other key cancels a first Q, in a window of any size, unless it's pressed with Ctrl. Holding Q
  down counts as pressing it twice.

### The screen
- The level's name is at the ceiling's left end, and the stars are at its right. If either would
  cover the ┯ above the top string, it moves to just inside the ┯.
- The help gives each side of the selected rod the color of its sum, and stays on between puzzles.
- The prompt for a picked weight says that Esc puts it back.
- Where there are spare hooks, the prompt to hang all the weights ends "Some hooks will stay empty."
- The row of keys fits 72 columns, and has "Tab rod" only when there are several rods.
- A window is too small if the puzzle doesn't fit, or if it has under 72 columns. Once the puzzle
  fits, every key works, even in the same burst as the - that made it fit.
- The message in such a window gives the level's number and title, says that + and - change level
  and that Q quits, and after one Q says "Press Q again to quit". In a tiny window its lines wrap, and
  "Make the window bigger" comes first, and then "Press Q again to quit".

### Labels
- A rod has no label, such as "weighs 5", while no weight is beneath it, and a picked weight doesn't
  count. A label travels with its rod, changes as soon as the hung weights do, and stays through the
  celebration.
- Its places are beside the string, with one blank between. They begin in the row just above the
  rod's ● and go up two more rows, with the right before the left in each. The last is on the right
  in two rows, with "weighs" above the number.
- A place is free if the label would cover only blanks, confetti and the dots of a tilted rod, stay
  in the window, and touch no mark or other label.
- In each frame, a label takes the first free place that has no other string in the two columns past
  its far end. If there's none, it takes the first free place on the right.

### Tips
- After the nudge and the told move, further Ts repeat the move, whatever other keys come between.
  The tip stays in the prompt's place, even while a weight is picked or the help is on, though a
  passing reply covers it until the next key. It ends when the hung weights or the puzzle change, and
  then T starts with a nudge again.
- A tip aims at the winning arrangement, of all that there are, that leaves the most hung weights
  where they are. On a tie, the smaller weight wins from hook A onward, and an empty hook is 0.
- If a hung weight differs from that aim, the tip takes one such down, and otherwise it hangs a
  missing one. It chooses the hook with the most rods above it, and then the earliest letter.
- A nudge says "A weight has to move" or "So far so good", and names every hook that hangs directly
  from that hook's rod.
- A told move reads "Hang the 1 on A." or "Take the 4 down: press A." While a weight is picked, the
  second reads "Take the 4 down: press Esc, then A."
- T selects that rod, puts back any picked weight, and moves nothing else. After a win it does
  nothing, though like any key it ends a passing reply.

### Stepping back
- A step is a change to the hung weights: hanging, replacing, taking down, or all of an R. U can be
  repeated back to the bare mobile. Changing puzzle or level forgets the steps, and can't be undone.
- A key that leaves the hung weights as they were isn't a step, and doesn't end a tip. That includes
  R on a bare mobile, and replacing a 2 with another 2.
- U puts back any picked weight, keeps the selected rod, and lets the rods swing. With no step left,
  it only replies "Nothing to undo.", so a picked weight stays picked.
- U works after a win, and stepping back into a winning arrangement wins.

### Stars
- A puzzle is helped from its first told move until a different puzzle of that level is dealt, which
  means one with another mobile or another tray. R, U, and leaving the level and coming back to the
  same puzzle don't clear that. Nudges, H and U are free.
- Winning any puzzle of a level earns that level's star, and ★ replaces ✦. A helped win says "You
  balanced it with a tip!" "You have every star!" needs twelve ★, and an unhelped win.
