// Draws a mobile: its strings, its rods with their marks, and its hooks and weights.
//
// The labels find room by reading this picture back, through `part_of`. So if you change a
// character that's drawn here, see that `part_of` still tells it apart.
import extra/tui { Frame, Style }
import ./layout { Layout, Line, dots_per_row }
import ./mobile { Load, Rod, Weight, hook_letter, rods_of }
import ./palette
import ./swing { Tilt }

// `tilts` has an entry for each rod, in the order of `Load.rods`. With `colors_sides`, the two
// sides of the selected rod have the colors of their sums in the help.
pub data Picture {
  layout: Layout,
  hung: [Weight?],
  tilts: [Tilt],
  selected_rod: Size? = none,
  colors_sides: Bool = false,
}

// The rod is one of `rods`, and its line slopes as its own tilt does. Their tilts start at `first`.
spec fn has_own_slope(rod: Rod, line: Line, rods: [Rod], tilts: [Tilt], first: Int) -> Bool {
  any at in 0..rods.size {
    rods[at] == rod and tilts.get(first + at) is some(tilt) and line.fall.sign() == tilt.sign()
  }
}

// Where a rod's ● is.
pub data Pivot { column: Int, row: Int }

// Returns where each rod was drawn, in the order of `Load.rods`.
pub fn Picture.draw(self, edit frame: Frame, whole: Load) -> List<Pivot> {
  var pivots = List<Pivot>()
  draw_string(edit frame, @layout.column, 0, @layout.row)
  @draw_load(edit frame, whole, @layout.column, @layout.row, edit pivots)
  pivots
}

fn Picture.draw_load(
  self,
  edit frame: Frame,
  load: Load,
  column: Int,
  row: Int,
  edit pivots: List<Pivot>,
) {
  claim pivots.size == old pivots.size + rods_of(load).size
  claim before Picture.draw_rod(_, _, drawn, line, _) {
    has_own_slope(drawn, line, rods_of(load), @tilts, old pivots.size)
  }

  match load {
    :hook(hook) => @draw_hook(edit frame, hook, column, row)
    :rod(rod) => {
      line = @layout.line(rod, column, row, @tilts[pivots.size])
      @draw_rod(edit frame, rod, line, @selected_rod == pivots.size)
      pivots.push(Pivot { column, row })
      for done, arm in rod.arms {
        invariant pivots.size
          == old pivots.size + 1 + rod.arms[..done].flat_map(past => rods_of(past.load)).size

        // This arm's rods come next in the list, so their tilts do too.
        prove rods_of(load)
          == [rod]
            + rod.arms[..done].flat_map(past => rods_of(past.load))
            + rods_of(arm.load)
            + rod.arms[done + 1..].flat_map(past => rods_of(past.load))
        prove every at in 0..rods_of(arm.load).size {
          rods_of(load)[pivots.size - old pivots.size + at] == rods_of(arm.load)[at]
        }

        offset = arm.mark * @layout.mark_width
        top = line.row_at(offset)
        bottom = top + if arm.load is :hook(_) { @layout.hook_drop } else { @layout.rod_drop }
        draw_string(edit frame, column + offset, top + 1, bottom)
        @draw_load(edit frame, arm.load, column + offset, bottom, edit pivots)
      }
    }
  }
}

fn draw_string(edit frame: Frame, column: Int, top: Int, end: Int) {
  for row in top..end { frame.put(column, row, "│", palette.faint) }
}

// A level rod is a solid bar and a tilted one is dotted, so they differ even without color.
// This is public only so that the view's claim can name it.
pub fn Picture.draw_rod(self, edit frame: Frame, rod: Rod, line: Line, is_selected: Bool) {
  is_bare = Load.rod(rod).weight(@hung) == 0
  style = if is_bare {
    palette.wood
  } else if line.fall == 0 {
    palette.level_rod
  } else {
    palette.tilted_rod
  }

  for offset in line.first * @layout.mark_width..=line.last * @layout.mark_width {
    side_style = if offset < 0 { palette.left_side } else { palette.right_side }
    ink = if is_selected and @colors_sides { side_style } else { style }
    if line.fall == 0 {
      frame.put(line.column + offset, line.row, "━", ink)
    } else {
      draw_dots(edit frame, line, offset, ink)
    }
  }

  for mark in line.first..=line.last {
    offset = mark * @layout.mark_width
    if mark == 0 and is_selected {
      frame.put(line.column - 1, line.row, "[●]", palette.strong)
    } else if mark == 0 {
      frame.put(line.column, line.row, "●", style)
    } else {
      ink = if rod.arms.any(arm => arm.mark == mark) { palette.strong } else { palette.faint }
      frame.put(line.column + offset, line.row_at(offset), "{mark.abs()}", ink)
    }
  }
}

const blank_braille = 0x2800

// The bits of a Braille character's left and right dots, from the top down.
const dot_bits: [[Int; 4]; 2] = [[0x01, 0x02, 0x04, 0x40], [0x08, 0x10, 0x20, 0x80]]

// Draws one column of a tilted rod. The rod is two dots thick, so it may lie across two rows.
fn draw_dots(edit frame: Frame, line: Line, offset: Int, style: Style) {
  middle = line.row_at(offset)
  for row in middle - 1..=middle + 1 {
    var bits = 0
    for half, half_bits in dot_bits {
      upper_dot = (line.row - row) * dots_per_row + 1 + line.fall_at(4 * offset + 2 * half - 1)
      for dot, bit in half_bits {
        if upper_dot <= dot <= upper_dot + 1 { bits += bit }
      }
    }

    if bits == 0 { continue }
    dots = Char.of(u32(blank_braille + bits)) else panic("every Braille pattern is a character")
    frame.put(line.column + offset, row, "{dots}", style)
  }
}

fn Picture.draw_hook(self, edit frame: Frame, hook: Size, column: Int, row: Int) {
  if @hung[hook] is some(weight) {
    draw_weight(edit frame, weight, column, row)
  } else {
    frame.put(column - 1, row, "( )", palette.faint)
  }

  frame.put(column, row, "{hook_letter(hook)}", palette.strong)
}

// `column` is the weight's middle, and `row` is its top.
pub fn draw_weight(edit frame: Frame, weight: Weight, column: Int, row: Int) {
  edge = Style { color: palette.weight_color(weight) }
  for down, outline in ["▗▄▄▄▖", "▐   ▌", "▝▀▀▀▘"] {
    frame.put(column - 2, row + down, outline, edge)
  }

  frame.put(column - 1, row + 1, " {weight} ", Style { ..edge, reverse: true, bold: true })
}

// What a character of the picture belongs to. `dots` are a tilted rod's, and a `number` is a mark's
// or a weight's.
pub type Part = blank | dots | number | string | other

pub table part_of(char: Char) -> Part {
  ' '       => :blank
  '⠁'..='⣿' => :dots
  '0'..='9' => :number
  '│'       => :string
  else      => :other
}
