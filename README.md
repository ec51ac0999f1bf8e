# Balance the Mobile

A puzzle for children. Hang all the numbered weights from the tray so that every rod is level. The
numbers along a rod are distances from its string, and a rod dips toward the side with more weight
times distance. There are twelve levels, from one rod to five. Some puzzles have more hooks than
weights, and those hooks may stay empty.

    ━ 7. Two Wings ━━━━━━━━━━━━━━━━━━━━━━┯━━━━━━━━━━━━━━━━ ☆ ☆ ☆ ☆ ☆ ☆ ☆ ☆ ☆ ☆ ☆ ☆ ━
                                         │
                                         │
                 4━━━━━3━━━━━2━━━━━1━━━━━●━━━━━1━━━━━2━━━━━3━━━━━4
                 │                                               │
                 │                                               │
                 │                                               │
                 │                                               │
           1⡀    │ weighs 3                             weighs 3 │   ⣀⣀1⣤⡴⠶⠞⠛2
           │⠙⠛⠛⠛⠶●⠶⣤⣤⣤⣄⣀⣀⣀                                  ⣀⣀⣤⣤[●]⠛⠛⠉⠉      │
         ▗▄A▄▖        ⠈1⠉⠉⠛⠛⠛2⠶⠶⠶⣤⣤3⣄⣀⣀⣀           ⣀⣀2⣤⡴⠶⠞⠛1⠉⠉              (D)
         ▐ 1 ▌                      ⠈⠉⠉⠉⠛4     3⠞⠛⠛⠉⠉
         ▝▀▀▀▘                           │     │
                                       ▗▄B▄▖ ▗▄C▄▖
                                       ▐ 2 ▌ ▐ 3 ▌
                                       ▝▀▀▀▘ ▝▀▀▀▘


                         Left: 3 × 3 = 9  >  Right: nothing = 0
                 The left side has more weight × distance, so it dips.
                                                    ▗▄▄▄▖
                             ▌   ·      ·      ·    ▐ 4 ▌ ▐
                             ▀▀▀▀▀▀▀▀▀▀▀▀▀▀▀▀▀▀▀▀▀▀▀▀▀▀▀▀▀▀
          H help  T tip  U undo  Tab rod  R restart  N new  + - level  Q quit

The help, H, shows the multiplication for the selected rod, and labels each lower rod with the total
that hangs from its string. A label moves aside where it would hide a mark, a hook or a weight, or
seem to belong to another string.

A child who is stuck can press T for a nudge, and again to be told the move. U steps back. Winning a
puzzle in which a move was told earns a small star, ✦, and any other win earns ★. Nothing is saved,
so stars last one run.

## Running it

    stet build
    tmp/main

It needs a UTF-8 terminal. 80 by 24 is enough, and the mobile grows to fill a larger one. A
window that's too small for the puzzle says so, and until it fits, only +, - and Q act.

The game can't know the terminal's background. So on one that reports 16 colors, such as TERM=xterm,
it keeps to the terminal's own text color, gray, red, magenta, bright blue, and a green that's
neither bright nor bold. Red and magenta may be bright, and some weights share a color.

| Key | What it does |
|-|-|
| 1 to 9 | Picks the weight with that number |
| A to G | Hangs the picked weight on that hook. With none picked, takes down the one that's there |
| Esc or Backspace | Puts the picked weight back |
| H or ? | Shows or hides the multiplication on each side of the selected rod, which has `[●]`, and what each lower rod weighs |
| T | Gives a nudge. Another T tells the move |
| U | Takes back the last change to the hung weights |
| Tab, Right or Down | Selects the next rod |
| Shift-Tab, Left or Up | Selects the rod before |
| Enter | Goes on to the next puzzle after a win |
| R | Takes all the weights down |
| N | Deals another puzzle of this level |
| + and - | Go up and down a level |
| Q, twice | Quits |

Shift-Tab doesn't work on the Linux console, but Left and Up do.

## What's proved
The proofs are about what the game works out. Three things are only tested, for every rule below:
that each key asks for the right action, that the screen shows the result rightly, and that the
program never panics or hangs.

- **Rods dip truly.** From the fourth frame after a move, a rod that doesn't balance slopes to the
  side with more weight times distance, counting everything beneath it. Its farthest end is at least
  a row from level. A rod is never level unless it balances, and one that balances settles level.
  Timing and counting the frames are only tested.
- **Winning.** A puzzle is won exactly when all its weights are hung and every rod balances, in any
  arrangement.
- **No dead ends.** From any position, you can win by taking everything down, and then hanging the
  puzzle's solution one weight at a time.
- **Stars.** Hanging the weight that wins earns ★, or ✦ if a tip has told a move in that puzzle. Only
  a told move counts against you, and it counts until a different puzzle of that level is dealt. A
  star is never lost or made smaller, and grows only by a win at its level. Starting with no stars,
  and telling whether two puzzles differ, are only tested.
- **Tips.** From any position, asking for each move and then doing just that wins, in at most two
  moves for each weight. A tip aims at a win that leaves the most hung weights where they are. It
  says to hang a weight exactly when you can still win without moving any. The choice among equally
  good moves, and the wording, are only tested.
- **Stepping back.** Undoing restores the weights from before the last step, and the steps lead back
  to the bare mobile. Every step changes the hung weights. That each move, including R, takes just
  one U to undo, and that a new puzzle has no steps, are only tested.
- **No weight is lost or doubled.** No more weights of a number are ever hung than the tray started
  with. Using a hook changes no other hook, and the mobile weighs just the total of what's hung.
  That the tray has all the rest is only tested.
- **The help's numbers.** The total for each side of a rod, and which side has more, are right.
  There's always a selected rod, and using a hook selects the one that it hangs from. That the help
  is about that rod, and the multiplication written before each total, are only tested.
- **The labels' numbers.** A lower rod's number is the total that's hanging beneath it now. An empty
  rod and the top rod have none, and there are no labels with the help off. That each label appears,
  and is beside the right string, is only tested.
- **16 colors.** Whatever a piece of text's color is, the one that's chosen for it on such a terminal
  is in the list above. That everything on the screen goes through that choice is only tested.
- **Keys that must do nothing.** Enter doesn't change the game before a win. While the window is too
  small, no key but + and - changes it, though Q still quits. Telling whether the window is too small
  is only tested.
- **Room on the ceiling.** In 72 columns or more, the stars and the level's name fit in the window,
  clear of each other and of the top string. That's for a name of up to 18 columns, and that the
  names are that short is only tested.

## What's checked as it runs
**Every puzzle can be solved.** Each is built around a solution, and is dealt only after a check that
the solution balances and has a hook for each weight. The check is proved right. That every puzzle
passes it is only tested.

## What's only tested
The tests of the screen read it as a child would, by following the strings, and judge it by plain
versions of the rules that share no logic with the program.

- That making a puzzle succeeds, and that its solution wins through the keys. The tests try all 600
  deals, and test/play.py solves each level of the built program by reading its screen.
- That each rod on the screen is down on its heavier side within a fifth of a second of a move, and
  looks level only if it balances. This is tried at every level, and in random play. It takes
  longer on a terminal that can't keep up with 20 frames a second.
- That a rod at rest on the screen never dips less when its heavier side has a greater share. This is
  measured at every level in two windows, and in random puzzles, windows and positions.
- That no mark, hook or weight is hidden. Every deal is tried at the steepest tilts, at 80 by 24, in
  the smallest window that it fits, and at the heights where its rods come closest, up to 52 rows.
  Other tilts and sizes are sampled.
- That the ┯ is directly above the top string, and the level and all twelve stars can be read. Every
  deal is tried at nine widths, and each level with its string in every column at four.
- The message in a small window, at every size up to 30 by 12, and keys that come in one burst or
  just after a resize.
- That the help's sums, verdict and colors are those of the rod that has the brackets.
- That a terminal with 16 colors is sent only those in the list, through a whole win and in random
  play, and that the rods' colors still differ there.
- That each label on the screen is there, is true, and is in the first of its places that's free and
  nearer to its own string than to any other, and that the help moves nothing and hides no mark, hook,
  weight or string. Every branching deal is tried with the widest labels at the steepest tilts, at 80
  by 24 and in the smallest window that it fits. One deal of each branching level is read in every
  frame of its swings, for all of that but the choice of place. Other weights, tilts and sizes are
  sampled.
- Each tip's move, rod and words. They're followed to a win in all 600 deals, from every position in
  levels 2 and 4, and from random positions.
- That pressing the keys that a told move names makes that move, whatever has been picked since. It's
  tried in random positions, with each weight picked in turn.
- That T answers within a tenth of a second. test/play.py times it in each puzzle of the last level,
  and allows five tries.
- The keys, the tray, the tip, the steps, the stars and the win, which are compared with a plain
  version of the game after each key. That includes the keys that should do nothing, windows that
  are too small, and the common ways that terminals send Backspace, Enter and the arrows. Quitting
  and the confetti have tests of their own.
