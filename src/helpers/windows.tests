// The sizes of window that the tests try, and the room that they leave for the mobile.
import ../layout { Layout }
import ../mobile { Load }

pub const usual_window = (80, 24)

// Every puzzle fits in these, since the widest needs 75 columns and the tallest 24 rows.
pub type WindowColumns = Int where 75 <= it <= 160
pub type WindowRows = Int where 24 <= it <= 60

// These go further, for a test that's quick enough.
pub type LargeWindowColumns = Int where 80 <= it <= 250
pub type LargeWindowRows = Int where 24 <= it <= 77

// The rows at the bottom of a window, from the help's sums to the keys.
pub const desk_rows = 6

// Returns the size of the air that the mobile hangs in, between the ceiling's one row and the desk.
pub fn air_in(window: (Int, Int)) -> (Int, Int) { (window.0, window.1 - 1 - desk_rows) }

// Shrinks the usual window for as long as the game would still show this mobile, which it does in
// no fewer than 72 columns. Returns the size of the air that's left.
pub fn smallest_air(whole: Load) -> (Int, Int) {
  var (columns, rows) = air_in(usual_window)
  while columns > 72 and Layout.of(whole, columns - 1, rows) is not none { columns -= 1 }
  while Layout.of(whole, columns, rows - 1) is not none { rows -= 1 }
  (columns, rows)
}
