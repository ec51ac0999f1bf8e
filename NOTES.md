# Notes

## Rules that must always hold
1. A rod dips toward the side with more weight times distance, counting everything beneath it.
2. A rod looks level only when it truly balances, and one that balances comes to rest level.
3. Every puzzle can be solved with the weights in its tray.
4. I win when all the weights are hung and every rod balances, however I did it, and never otherwise.
5. No weight is ever lost or doubled: each is in the tray or on one hook.
6. The help shows the real multiplication for the rod that I selected.
7. I can see every hook, weight and mark, however the rods tilt.
8. While I can't see the puzzle, no key but + and - changes it.
9. The mobile always hangs from the ceiling, and I can always read my level and my stars.
10. From any position, doing just what the tips tell me wins, in at most two moves for each weight.
11. A nudge says "So far so good" exactly when I can still win without moving anything that's hung.
12. No star is ever lost or made smaller during a run, and a helped puzzle never earns ★.
13. A label always gives the true total of everything that hangs from its string.
14. Turning the help on or off moves no rod, hook or weight.
15. Whenever a told move is on the screen, doing just what it says makes that move, whatever is picked.
16. With 16 colors, nothing is ever drawn in a color outside README.md's list.
17. Every label appears, and is nearer to its own string than to any other in its row, if any of its
    places allows that.

## Other rules
- Hanging a weight on a full hook sends the one that was there back to the tray.
- Some puzzles have more hooks than weights, and those hooks may stay empty.
- A level rod is a solid bar, and a tilted one is dotted.
- A bare rod balances, and hangs level.
- In the same puzzle and window, a rod at rest never dips less when its heavier side has a greater
  share of its weight times distance. Close shares may look alike.
- A rod may swing. It takes up to a fifth of a second to get over to its heavier side, and then
  bounces on that side only. One that has just balanced may rock both ways, for 1.3 seconds.
- A swing may lag on a slow terminal.
- If a rod could rise to meet the one above it, all the rods tilt less.
- Using a hook's letter selects the rod that it hangs from.
- Tab goes down each branch in turn, from left to right, and then back to the top rod.
- The help gives each side of the selected rod the color of its sum, and stays on between puzzles.
- A bare rod, a level rod, a tilted rod and the help's two sides have five different colors, even on
  a terminal with 16. There, weights may share colors.
- Typing a number that isn't in the tray puts back the weight that was picked.
- Ctrl-H counts as Backspace, = as +, and _ as -.
- Shift-Tab needn't work on the Linux console, which sends it as Esc and then Tab.
- Every level is open from the start. Changing level or puzzle takes the weights down.
- R, N, + and - act at once, and only R can be undone. Holding Q down counts as pressing it twice.
- The row of keys fits 72 columns, and has "Tab rod" only when there are several rods.
- The prompt for a picked weight says that Esc puts it back.
- Where there are spare hooks, the opening prompt ends "Some hooks will stay empty." It's the same
  when it comes back between moves.
- The level's name is at the ceiling's left end, and the stars are at its right. If either would
  cover the ┯ above the top string, it moves to just inside the ┯.
- After the last level, Enter deals another puzzle of that level.
- A window that's too small for the puzzle, or under 72 columns, asks to be made bigger.
- While it asks, only +, - and Q act, with Ctrl-C and Ctrl-Z. Other keys aren't kept for later.
  Once the puzzle fits, every key works, even in the same burst as the - that made it fit.
- That message gives the level's number and title, says that + and - change level and that Q quits,
  and after one Q says "Press Q again to quit". In a tiny window its lines wrap, and "Make the window
  bigger" comes first, and then "Press Q again to quit".
- Any other key cancels a first Q, in a window of any size, unless it's pressed with Ctrl.

### Labels
- While the help is on, each rod that hangs from another has a label, such as "weighs 5", unless no
  weight is beneath it. A picked weight doesn't count. The top rod never has one.
- A label is in the row just above its rod's ●, to the right of the string, with one blank between.
  It travels with the rod, changes as soon as the hung weights do, and stays through the celebration.
- It may lie over confetti, or the dots of a tilted rod. It never covers a mark, a hook, a weight, a
  string or another label, runs off the window, or touches a mark, which would read as another digit.
- Nor will a place do if another string is in either of the two columns just past the label's far end.
- If its place won't do, it goes to the left of the string, and then tries the next two rows up, right
  before left. Its last place is on the right in two rows, with "weighs" above the number.
- If none will do, it takes the first place on the right whose only fault is a string past its end.
- It takes its usual place whenever that will do, even if it then moves several times in a swing.

### Tips
- T gives a nudge, another T tells the move, and further Ts repeat it, whatever other keys come
  between. Once the hung weights or the puzzle change, T starts with a nudge again.
- A tip aims at the winning arrangement, of all that there are, that leaves the most hung weights
  where they are. On a tie, the smaller weight wins from hook A onward, and an empty hook is 0.
- If a hung weight differs from that aim, the tip takes one such down, and otherwise it hangs a
  missing one. It chooses the hook with the most rods above it, and then the earliest letter.
- A nudge says "A weight has to move" or "So far so good", and names every hook that hangs directly
  from that hook's rod.
- A told move reads "Hang the 1 on A." or "Take the 4 down: press A." While a weight is picked, the
  second reads "Take the 4 down: press Esc, then A."
- T selects that rod, puts back any picked weight, and moves nothing else. After a win it does
  nothing, though like any key it ends a passing reply.
- The tip takes the prompt's place until the hung weights or the puzzle change, even while a weight
  is picked or the help is on. A passing reply covers it until the next key.

### Stepping back
- U takes back the last change to the hung weights: hanging, replacing, taking down, or all of an R.
  It can be repeated back to the bare mobile. Changing puzzle or level forgets the steps.
- A key that leaves the hung weights as they were isn't a step, and doesn't end a tip. That includes
  R on a bare mobile, and replacing a 2 with another 2.
- U puts back any picked weight, keeps the selected rod, and lets the rods swing. With no step left,
  it only replies "Nothing to undo.", so a picked weight stays picked.
- U works after a win, and stepping back into a winning arrangement wins.

### Stars
- A level's star is earned by winning any of its puzzles. Nothing is saved, so stars last one run.
- A puzzle is helped from its first told move until a different puzzle of that level is dealt. R, U,
  and leaving the level and coming back to the same puzzle don't clear that. Nudges, H and U are free.
- A puzzle that comes around again by N is no longer helped, and can earn ★.
- Two puzzles are the same if they have the same mobile and the same tray.
- Winning a helped puzzle earns ✦, and says "You balanced it with a tip!" Any other win earns ★,
  which replaces a ✦. "You have every star!" needs twelve ★, and an unhelped win.
