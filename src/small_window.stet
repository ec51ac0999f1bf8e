// What a window shows while it's too small for the puzzle.
import extra/tui { Frame, Run }
import ./app { App }
import ./centering { put_centered }
import ./levels
import ./palette

// The ceiling, the sums, the prompts and the row of keys all fit in this many.
pub const least_columns = 72

// The lines come in order of need, since a tiny window shows only the first of them.
pub fn ask_for_room(edit frame: Frame, app: App) {
  request = Run { text: "Make the window bigger\n" }
  advice = Run { text: "(80 by 24 is enough)\n\n" }
  warning = Run {
    text: if app.notice == :confirm_quit { "Press Q again to quit\n" } else { "" },
    style: palette.reply,
  }

  choices = Run { text: "{levels.name(app.level)}\n+ and - change level\nQ quits" }
  var lines = tui.wrap([request, advice, warning, choices], frame.columns)
  if lines.size > frame.rows { lines = tui.wrap([request, warning, choices], frame.columns) }

  top = max(0, (frame.rows - lines.size) / 2)
  for down, edit line in lines {
    tui.trim_row_end(edit line)
    put_centered(edit frame, top + down, line)
  }
}
