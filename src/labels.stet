// The help's labels, which say what each lower rod weighs. They fit around a mobile that's been
// drawn already, so they move nothing.
import extra/tui { Frame }
import ./mobile { Load, Weight }
import ./palette
import ./party
import ./picture { Pivot }

// Returns the number on each rod's label, in the order of `Load.rods`, or none if it has no label.
pub fn totals(whole: Load, hung: [Weight?]) -> List<Int?> {
  rods = whole.rods()
  List.filled_by(rods.size, at => {
    total = Load.rod(rods[at]).weight(hung)
    if at > 0 and total > 0 { total } else { none }
  })
}

// One row of a label. Its text is ASCII, and includes the blank beside the string.
data Strip { column: Int, row: Int, text: Text }

// `frame` has the mobile on it. Each of its rods has an entry in `pivots` and in `rod_totals`.
pub fn draw(edit frame: Frame, pivots: [Pivot], rod_totals: [Int?]) {
  space = Space.of(frame)
  for at, pivot in pivots {
    total = rod_totals[at] else continue
    strip = Strip { column: pivot.column + 1, row: pivot.row - 1, text: " weighs {total}" }
    if space.has_room(strip) {
      frame.put(strip.column, strip.row, strip.text, palette.plain)
    }
  }
}

// A label may cover only what's open, which includes confetti and the dots of a tilted rod.
type Cell = open | writing | solid

fn Cell.of(char: Char) -> Cell {
  match char {
    ' ' | '⠁'..='⣿' => :open
    '0'..='9' => :writing
    else => if party.is_confetti(char) { :open } else { :solid }
  }
}

type Space { rows: List<List<Cell>> }

fn Space.of(frame: Frame) -> Space {
  var rows = frame.text().lines().map(line => line.char_list().map(char => Cell.of(char)))
  for edit cells in rows { cells.grow_to(frame.columns, :open) }
  Space { rows }
}

// Returns none outside the window.
fn Space.at(self, column: Int, row: Int) -> Cell? {
  cells = try @rows.get(row)
  cells.get(column)
}

fn Space.has_room(self, strip: Strip) -> Bool {
  end = strip.column + strip.text.size
  for column in strip.column..end {
    if @at(column, strip.row) != :open { return false }
  }

  // A mark right after "weighs 1" would read as part of its number.
  @at(end, strip.row) != :writing
}
