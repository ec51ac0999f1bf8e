# Balance the Mobile

A puzzle for children. Hang all the numbered weights from the tray so that every rod is level. The
numbers along a rod are distances from its string, and a rod dips toward the side with more weight
times distance. There are twelve levels, from one rod to five.

    ━ 7. Two Wings ━━━━━━━━━━━━━━━━━━━━━━┯━━━━━━━━━━━━━━━━ ☆ ☆ ☆ ☆ ☆ ☆ ☆ ☆ ☆ ☆ ☆ ☆ ━
                                         │
                                         │
                 4━━━━━3━━━━━2━━━━━1━━━━━●━━━━━1━━━━━2━━━━━3━━━━━4
                 │                                               │
                 │                                               │
                 │                                               │
                 │                                               │
           1⡀    │                                               │   ⣀⣀1⣤⡴⠶⠞⠛2
           │⠙⠛⠛⠛⠶●⠶⣤⣤⣤⣄⣀⣀⣀                                  ⣀⣀⣤⣤[●]⠛⠛⠉⠉      │
         ▗▄A▄▖        ⠈1⠉⠉⠛⠛⠛2⠶⠶⠶⣤⣤3⣄⣀⣀⣀           ⣀⣀2⣤⡴⠶⠞⠛1⠉⠉              (D)
         ▐ 1 ▌                      ⠈⠉⠉⠉⠛4     3⠞⠛⠛⠉⠉
         ▝▀▀▀▘                           │     │
                                       ▗▄B▄▖ ▗▄C▄▖
                                       ▐ 2 ▌ ▐ 3 ▌
                                       ▝▀▀▀▘ ▝▀▀▀▘


                         Left: 3 × 3 = 9  >  Right: nothing = 0
                 The left side has more weight × distance, so it dips.
                                                    ▗▄▄▄▖
                             ▌   ·      ·      ·    ▐ 4 ▌ ▐
                             ▀▀▀▀▀▀▀▀▀▀▀▀▀▀▀▀▀▀▀▀▀▀▀▀▀▀▀▀▀▀
                  H help  Tab rod  R restart  N new  + - level  Q quit

## Running it

    stet build
    tmp/main

It needs a UTF-8 terminal. 80 by 24 is enough, and the mobile grows to fill a larger one.

| Key | What it does |
|-|-|
| 1 to 9 | Picks the weight with that number |
| A to G | Hangs the picked weight on that hook. With none picked, takes down the one that's there |
| Esc or Backspace | Puts the picked weight back |
| H or ? | Shows or hides the multiplication on each side of the selected rod, which has `[●]` |
| Tab or an arrow | Selects another rod |
| Enter | Goes on to the next puzzle after a win |
| R | Takes all the weights down |
| N | Deals another puzzle of this level |
| + and - | Go up and down a level |
| Q, twice | Quits |

## What's proved
- The tilt that's worked out for a rod is toward the side with more weight times distance, counting
  everything beneath it, from the fourth frame after a move. It's never level unless the rod
  balances, and a rod that balances comes to rest level.
- A puzzle is won exactly when all its weights are hung and every rod balances, in any arrangement.
- No more weights of a number are ever hung than the tray started with, and hanging or taking down
  a weight changes no other hook.

## What's checked as it runs
Every puzzle is built around a solution, and is checked to balance with it before it's dealt.

## What's only tested
- That making a puzzle succeeds, and that its solution wins through the keys. The tests try all 600
  deals, and test/play.py solves each level of the built program by reading its screen.
- The drawing: that each rod is shown at its tilt, that no mark, hook or weight is hidden, and that
  each weight is on the screen exactly once.
- The sums in the help, the keys, the stars and the celebration.
