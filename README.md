# Balance the Mobile

This is a puzzle for children that fills the terminal, and gives them practice in adding and
multiplying. A child hangs numbered weights on a mobile until the tray is empty and every rod is
level. A rod dips toward the side with more weight times distance, counting everything that hangs
beneath it. There are twelve levels, which grow from one rod to five.

## Build it and win a puzzle
You need the Stet toolchain, and a UTF-8 terminal of 80 by 24 or more. In this folder, run:

    stet build
    tmp/main

The first puzzle is dealt at random, so yours may differ from this one. To follow along, press N
until the screen matches, which takes at most 15 presses.

    ━ 1. Seesaw ━━━━━━━━━━━━━━━┯━━━━━━━━━━━━━━━━━━━━━━━━━━ ☆ ☆ ☆ ☆ ☆ ☆ ☆ ☆ ☆ ☆ ☆ ☆ ━
                               │
                               │
                               │
                               │
                               │
                               │
                  1━━━━━━━━━━━[●]━━━━━━━━━━━1━━━━━━━━━━━━2━━━━━━━━━━━━3
                  │                                                   │
                  │                                                   │
                  │                                                   │
                  │                                                   │
                 (A)                                                 (B)






           Hang all the weights so that it's level. Press a weight's number.
                                      ▗▄▄▄▖  ▗▄▄▄▖
                                    ▌ ▐ 1 ▌  ▐ 3 ▌ ▐
                                    ▀▀▀▀▀▀▀▀▀▀▀▀▀▀▀▀
               H help  T tip  U undo  R restart  N new  + - level  Q quit

The numbers along the rod are distances from its string, so hook A is 1 away and hook B is 3 away.

1. Press 3 to pick that weight, and then A to hang it. The rod dips to the left.
2. Press H for help. It shows `Left: 3 × 1 = 3  >  Right: nothing = 0`.
3. Press 1 and then B. Both sides now come to 3, so the rod swings level, and the game says
   `You balanced it!` The first ☆ turns into ★.
4. Press Enter to go on to `2. Pick a Hook`, or press Q twice to quit.

## Playing
Any arrangement that balances all the weights wins. Some puzzles have more hooks than weights, and
those hooks may stay empty. A win earns its level's ★, or a small ✦ if a tip told a move in that
puzzle. Nothing is saved, so stars last for one run.

| Key | What it does |
|-|-|
| 1 to 9 | Picks the weight with that number |
| A to G | Hangs the picked weight on that hook. With none picked, takes down the one that's there |
| Esc or Backspace | Puts the picked weight back |
| H or ? | Shows or hides the help, which has the multiplication on each side of the selected rod, `[●]`, and labels each rod but the top one with what it weighs |
| T | Gives a nudge. Another T tells the move |
| U | Takes back the last change to the hung weights |
| Tab, Right or Down | Selects the next rod |
| Shift-Tab, Left or Up | Selects the rod before. The Linux console has only Left and Up |
| Enter | Goes on to the next puzzle after a win |
| R | Takes all the weights down |
| N | Deals another puzzle of this level |
| + and - | Go up and down a level |
| Q, twice | Quits |

The mobile grows to fill a larger window, and a window that's too small for it says so. The rods'
swings may lag on a slow terminal.

The game can't know the terminal's background. So on one that reports 16 colors, such as TERM=xterm,
it keeps to the terminal's own text color, gray, red, magenta, bright blue, and a green that's
neither bright nor bold. Red and magenta may be bright, and some weights share a color. Setting
NO_COLOR=1 turns the colors off.

## What's proved
`stet prove` shows that these hold for what the game works out, in every puzzle and position.

- A rod that doesn't balance is never level, and slopes to its heavier side from the fourth step of
  its swing. A rod that balances settles level.
- A puzzle is won exactly when all its weights are hung and every rod balances.
- No more weights of a number are hung than the tray started with, and the mobile weighs their total.
- You can always win by taking everything down and hanging the puzzle's solution.
- Following the tips wins in at most two moves for each weight. A tip says to hang a weight exactly
  when you can win without moving any.
- Undoing restores the weights from before the last step, and the steps lead back to the bare mobile.
- A star never shrinks, and grows only by a win at its level. A told move keeps its puzzle from
  earning ★, until a different puzzle of that level is dealt.
- The help's total for each side, its heavier side and each label's number are right.
- Enter doesn't change the game before a win. Once a window is found too small, only + and - do.
- The color that's chosen for a terminal with 16 is in the list above.
- In 72 columns or more, the stars and a level's name of up to 18 columns fit on the ceiling, clear of
  each other and of the string.

That a puzzle can be solved is checked as it's dealt, by a check that's proved right.

## What's only tested
`stet test --scripts` tries the rest. Most tests read the screen as a child would, and judge it by
plain versions of the rules that are written apart from the program.

- All 600 deals pass that check, and can be won through the keys.
- Each key asks for the right action, and a told move's words name the right keys.
- The screen shows what was worked out: the dips, tray, sums, labels, prompts, stars and colors.
- No mark, hook, weight or label is hidden, and each label is beside its own string. Every deal is
  tried at its steepest tilts in the tightest windows, and other tilts and sizes are sampled.
- A rod at rest never dips less when its heavier side has a greater share.
- The game tells rightly when a window is too small, and when two puzzles are the same.
- A rod gets to its heavier side within a fifth of a second, and T answers within a tenth.
- The program doesn't panic or hang, and it puts the terminal back when it ends.
