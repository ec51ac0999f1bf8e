// The colors, which have to show up on a dark terminal or a light one.
import extra/tui { Color, Frame, Style }
import ./mobile { Weight }

const bright_black: Color = :numbered(8)
const bright_red: Color = :numbered(9)
const bright_blue: Color = :numbered(12)
const bright_magenta: Color = :numbered(13)

// A terminal with 16 colors has no mid-tones, and the nearest that it has can vanish on white. So
// there it gets the basic color, in which each kind of rod and each of the help's sides still
// differ. An ink is named for its mid-tone, so `yellow` comes out magenta there.
table Ink | mid_tone: Color | basic: Color {
  gray    | :numbered(245)  | bright_black
  brown   | :numbered(137)  | :usual
  amber   | :numbered(172)  | :red
  blue    | :numbered(33)   | bright_blue
  orchid  | :numbered(170)  | :magenta
  yellow  | :numbered(178)  | bright_magenta
  jade    | :numbered(35)   | :green
  coral   | :numbered(203)  | bright_red
  orange  | :numbered(208)  | :red
  leaf    | :numbered(71)   | :green
  teal    | :numbered(37)   | bright_blue
  violet  | :numbered(99)   | :magenta
  rose    | :numbered(168)  | bright_red
}

// A frame keeps only a cell's color, so `basic_color` needs the mid-tone to say which ink it was.
claim every one: Ink, other: Ink { one == other or one.mid_tone != other.mid_tone }

// The styles are named for what they're used for.
pub const plain = Style {}
pub const strong = Style { bold: true }
pub const faint = Style { color: Ink.gray.mid_tone }
pub const wood = Style { color: Ink.brown.mid_tone }
pub const tilted_rod = Style { color: Ink.amber.mid_tone, bold: true }
pub const level_rod = Style { color: Ink.jade.mid_tone, bold: true }
pub const left_side = Style { color: Ink.blue.mid_tone, bold: true }
pub const right_side = Style { color: Ink.orchid.mid_tone, bold: true }
pub const earned_star = Style { color: Ink.yellow.mid_tone, bold: true }
pub const reply = Style { color: Ink.amber.mid_tone, bold: true }
pub const praise = Style { color: Ink.jade.mid_tone, bold: true }

const weight_inks: [Ink; 9] = [
  :coral,
  :orange,
  :yellow,
  :leaf,
  :teal,
  :blue,
  :violet,
  :orchid,
  :rose,
]

pub fn weight_color(weight: Weight) -> Color { weight_inks[weight - 1].mid_tone }

// Returns the frame as a terminal with 16 colors should show it.
pub fn in_basic_colors(frame: Frame) -> Frame {
  var recolored = Frame.new((frame.columns, frame.rows))
  for row, runs in frame.runs() {
    recolored.put_row(0, row, runs.map(run => tui.Run { ..run, style: basic_style(run.style) }))
  }

  recolored
}

fn basic_style(style: Style) -> Style {
  // Whatever was drawn, it comes out in a color that shows on white and on black.
  claim match result.color {
    :usual | :red | :magenta | :numbered(8 | 9 | 12 | 13) => true
    :green => not result.bold
    else => false
  }

  color = basic_color(style.color)

  // Many terminals show bold as bright.
  Style { ..style, color, bold: style.bold and color is not :green }
}

// A color that's no ink's mid-tone turns into the terminal's own text color. So give a new color a
// row in `Ink`, or it will be lost on a terminal with 16.
fn basic_color(mid_tone: Color) -> Color {
  Ink.all.first_where(ink => ink.mid_tone == mid_tone)?.basic else :usual
}
