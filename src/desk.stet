// The rows below the mobile, which have the help's sums, the prompt, the tray and the keys.
import extra/tui { Frame, Run }
import ./app { App }
import ./centering { put_centered }
import ./help
import ./palette
import ./party
import ./prompt
import ./tray

// These count from the top of the desk.
const sums_row = 0
const prompt_row = 1
const tray_row = 2
const keys_row = tray_row + tray_height

// After a win, the banner takes the same rows.
const tray_height = 3

pub const height = keys_row + 1

// The desk takes the last rows of the frame.
pub fn draw(edit frame: Frame, app: App) {
  top = frame.rows - height
  if app.shows_help {
    put_centered(edit frame, top + sums_row, help.sums(app.rods()[app.selected_rod], app.game.hung))
  }

  put_centered(edit frame, top + prompt_row, [prompt.line(app)])
  if app.game.is_won() {
    party.draw_banner(edit frame, top + tray_row, app.tick)
  } else {
    tray.draw(edit frame, app, top + tray_row)
  }

  put_centered(edit frame, top + keys_row, key_hints(app))
}

fn key_hints(app: App) -> List<Run> {
  hints = [
    ("H", "help"),
    ("T", "tip"),
    ("U", "undo"),
    ("Tab", "rod"),
    ("R", "restart"),
    ("N", "new"),
    ("+ -", "level"),
    ("Q", "quit"),
  ]
  var runs = List<Run>()
  for (key, action) in hints {
    if key == "Tab" and app.rods().size == 1 { continue }
    runs.push(Run { text: " {key}", style: palette.strong })
    runs.push(Run { text: " {action} ", style: palette.faint })
  }

  runs
}
