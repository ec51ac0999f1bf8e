// Puts a row of text in the middle of the window.
import extra/tui { Frame, Run }

pub fn put_centered(edit frame: Frame, row: Int, runs: [Run]) {
  frame.put_row(max(0, (frame.columns - tui.row_width(runs)) / 2), row, runs)
}
