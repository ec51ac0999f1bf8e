// The colors. They're all mid-tones, to show up on a dark terminal or a light one.
import extra/tui { Color, Style }
import ./mobile { Weight }

pub const plain = Style {}
pub const strong = Style { bold: true }
pub const faint = Style { color: :numbered(245) }
pub const wood = Style { color: :numbered(137) }
pub const tilted = Style { color: :numbered(172), bold: true }
pub const left_side = Style { color: :numbered(33), bold: true }
pub const right_side = Style { color: :numbered(170), bold: true }
pub const gold = Style { color: :numbered(178), bold: true }
pub const level = Style { color: :numbered(35), bold: true }

pub table weight_color(weight: Weight) -> Color {
  1 => :numbered(203)
  2 => :numbered(208)
  3 => :numbered(178)
  4 => :numbered(71)
  5 => :numbered(37)
  6 => :numbered(33)
  7 => :numbered(99)
  8 => :numbered(170)
  9 => :numbered(168)
}
