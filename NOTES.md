# Notes

## Open questions
- **May a rod swing on its way to its new tilt?** The spec wants rods to "tip and settle", and also
  to dip toward the heavier side. Here a rod takes up to a fifth of a second to get over to its
  heavier side, and then bounces on that side only. Even on the way, it's never drawn level. A rod
  that has just come into balance rocks both ways for 1.3 seconds. The swing is counted in frames,
  so on a slow connection it all takes longer. The alternative is to jump straight to the true side.
- **Does a rod with nothing on it balance?** Here it does, since 0 equals 0, so it hangs level.
- **Should a rod dip by the difference between its sides, or by their proportion?** Here it's the
  proportion, so 1 against nothing dips further than 9 against 1.
- **Should keys work while the window is too small?** Here they do, unseen, so that - can go back
  to a level that fits. But R or N can undo a child's work, and "Press Q again" isn't shown.
- **Should it be harder to lose work?** R, N, + and - take the weights down at once, with no undo.
  Holding Q down counts as pressing it twice, and the stars aren't saved.
- **Does Shift-Tab have to work on the Linux console?** That sends it as Esc and Tab, so it puts the
  picked weight back and selects the next rod. Left and Up work there. Telling them apart would
  mean taking a quick Esc and Tab for Shift-Tab on every terminal.

## Rules that must always hold
1. A rod dips toward the side with more weight times distance, counting everything beneath it.
2. A rod looks level only when it truly balances, and one that balances comes to rest level.
3. Every puzzle can be solved with the weights in its tray.
4. I win when all the weights are hung and every rod balances, however I did it, and never otherwise.
5. No weight is ever lost or doubled: each is in the tray or on one hook.
6. The help shows the real multiplication for the rod that I selected.
7. I can see every hook, weight and mark, however the rods tilt.

## Other rules
- Hanging a weight on a full hook sends the one that was there back to the tray.
- Some puzzles have more hooks than weights, and those hooks may stay empty.
- A level rod is a solid bar, and a tilted one is dotted.
- The greater the heavier side's share of a rod's weight times distance, the more the rod dips.
- If a rod could rise to meet the one above it, all the rods tilt less.
- Using a hook's letter selects the rod that it hangs from.
- Tab goes down each branch in turn, from left to right, and then back to the top rod.
- The help gives each side of the selected rod the color of its sum, and stays on between puzzles.
- Typing a number that isn't in the tray puts back the weight that was picked.
- Ctrl-H counts as Backspace, = as +, and _ as -.
- Every level is open from the start. Changing level or puzzle takes the weights down.
- A level's star is earned by winning any of its puzzles. Nothing is saved, so stars last one run.
- After the last level, Enter deals another puzzle of that level.
- A window that's too small for the puzzle, or under 72 columns, asks to be made bigger.
