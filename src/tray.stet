// Draws the tray, with the weights that are still to be hung.
import extra/tui { Frame }
import ./app { App }
import ./palette
import ./picture

const slot_columns = 7

// Each weight has a place of its own in the tray, which it leaves empty while it's on a hook.
pub fn draw(edit frame: Frame, app: App, row: Int) {
  weights = app.game.puzzle.weights()
  width = weights.size * slot_columns
  left = (frame.columns - width) / 2
  for slot, weight in weights {
    column = left + slot * slot_columns + slot_columns / 2
    alike_from_here = weights[slot..].count(other => other == weight)
    in_tray = app.game.in_tray(weight)
    if alike_from_here > in_tray {
      frame.put(column, row + 1, "·", palette.faint)
      continue
    }

    if app.picked == weight and alike_from_here == in_tray {
      frame.put(column - 3, row + 1, "▶     ◀", palette.strong)
    }

    picture.draw_weight(edit frame, weight, column, row)
  }

  // This covers the weights' bottom edges, so that they stand on it.
  frame.put(left - 1, row + 1, "▌", palette.wood)
  frame.put(left + width, row + 1, "▐", palette.wood)
  frame.put(left - 1, row + 2, "▀".repeat(width + 2), palette.wood)
}
