// The celebration of a win: falling confetti, and a banner whose colors chase each other.
import random
import extra/tui { Frame, Style }
import ./mobile { Weight }
import ./palette

pub const party_ticks = 100

// The last piece of confetti sets off early enough to be gone when the party ends.
const slowest_fall_ticks = 50

// There is no ★ or ✦ here, since those stand for a level that was won.
const confetti = ["*", "•", "▪", "◆", "+", "o", "~"]

pub fn is_confetti(char: Char) -> Bool { confetti.any(piece => piece == "{char}") }

fn rainbow(step: Int) -> Style {
  Style { color: palette.weight_color(Weight(1 + step.floor_mod(9))), bold: true }
}

// Every tick draws the same random numbers, so the pieces need no state.
pub fn draw_confetti(edit air: Frame, tick: Size) {
  var rng = random.new(0)
  for piece in 0..2 * air.columns {
    airborne = tick - rng.below(party_ticks - slowest_fall_ticks)
    fall_ticks = rng.between(slowest_fall_ticks / 2, slowest_fall_ticks)
    flutter = [0, 1, 0, -1][(tick + piece) / 4 % 4]
    column = rng.below(air.columns) + flutter
    if 0 <= airborne < fall_ticks {
      row = airborne * air.rows / fall_ticks
      air.put(column, row, confetti[piece % confetti.size], rainbow(piece))
    }
  }
}

// BALANCED!
const banner: [[Str; 3]; 9] = [
  ["█▀▀▄", "█▀▀▄", "▀▀▀ "],
  ["▄▀▀▄", "█▀▀█", "▀  ▀"],
  ["█   ", "█   ", "▀▀▀▀"],
  ["▄▀▀▄", "█▀▀█", "▀  ▀"],
  ["█▄ █", "█ ▀█", "▀  ▀"],
  ["▄▀▀▀", "█   ", " ▀▀▀"],
  ["█▀▀▀", "█▀▀ ", "▀▀▀▀"],
  ["█▀▀▄", "█  █", "▀▀▀ "],
  ["█   ", "▀   ", "▀   "],
]

const letter_columns = 5

pub fn draw_banner(edit screen: Frame, row: Int, tick: Size) {
  left = (screen.columns - banner.size * letter_columns) / 2 + letter_columns / 2
  for place, letter in banner {
    for down, strokes in letter {
      screen.put(left + place * letter_columns, row + down, strokes, rainbow(place - tick / 2))
    }
  }
}
