// The whole screen. From the top, it has the ceiling, the mobile, the help, a prompt, the tray and
// the keys.
import colors { ColorSupport }
import extra/term_ui as ui
import extra/tui { Frame, Run, Style }
import ./app { App }
import ./ceiling
import ./centering { put_centered }
import ./help
import ./keys
import ./labels
import ./layout { Layout }
import ./palette
import ./party
import ./picture { Picture }
import ./prompt
import ./small_window { least_columns }
import ./swing

// The rows below the mobile.
const desk_rows = 6

pub fn show(edit app: App, color_support: ColorSupport) {
  ui.with_size((columns, rows) => {
    ui.canvas((edit frame) => {
      draw(edit frame, app)
      if color_support is :ansi16 { frame = palette.in_basic_colors(frame) }
    })

    if app.is_animating() and ui.every("tick", swing.tick_time) { app.next_tick() }
    ui.intercept_keys(event => {
      (key, mods) = keys.for_game(event) else return false

      // The key before this one may have changed the puzzle, with nothing drawn since.
      sees_puzzle = fit(app, columns, rows) is not none
      if keys.press(edit app, key, mods, sees_puzzle) is :quit { ui.quit() }
      true
    })
  })
}

// Returns none if a window of this size is too small for the puzzle.
fn fit(app: App, columns: Int, rows: Int) -> Layout? {
  if columns < least_columns { return none }
  Layout.of(app.game.puzzle.whole, columns, rows - desk_rows - 1)
}

pub fn draw(edit frame: Frame, app: App) {
  // Whatever rod is drawn, its line slopes as the weights that are hanging say that it should.
  claim before Picture.draw_rod(_, _, rod, line, _) {
    swing.is_true_tilt(line.fall, rod, app.game.hung, app.tick)
  }

  // Labels come only with the help, and go by the weights that are hanging now.
  claim before labels.draw(_, _, rod_totals) {
    app.shows_help and labels.are_true_totals(rod_totals, app.game.puzzle.whole, app.game.hung)
  }

  whole = app.game.puzzle.whole
  desk = frame.rows - desk_rows
  fitted =
    fit(app, frame.columns, frame.rows) else return small_window.ask_for_room(edit frame, app)

  var air = Frame.new((frame.columns, desk - 1))
  if app.game.is_won() { party.draw_confetti(edit air, app.tick) }
  tilts = app.tilts()
  mobile = Picture {
    layout: fitted,
    hung: app.game.hung,
    tilts,
    selected_rod: app.selected_rod,
    colors_sides: app.shows_help,
  }

  pivots = mobile.draw(edit air, whole)
  if app.shows_help {
    labels.draw(edit air, pivots, labels.totals(whole, app.game.hung))
  }

  frame.put_frame(0, 1, air)

  ceiling.draw(edit frame, app, fitted.column)
  if app.shows_help { put_centered(edit frame, desk, sums(app)) }
  put_centered(edit frame, desk + 1, [prompt.line(app)])
  if app.game.is_won() {
    party.draw_banner(edit frame, desk + 2, app.tick)
  } else {
    draw_tray(edit frame, app, desk + 2)
  }

  put_centered(edit frame, desk + 5, key_hints(app))
}

fn sums(app: App) -> List<Run> {
  rod = app.rods()[app.selected_rod]
  hung = app.game.hung
  [
    Run { text: "Left: {help.sum_text(rod, :left, hung)}", style: palette.left_side },
    Run { text: "  {help.comparison(rod.heavy_side(hung))}  ", style: palette.strong },
    Run { text: "Right: {help.sum_text(rod, :right, hung)}", style: palette.right_side },
  ]
}

const slot_columns = 7

// Each weight has a place of its own in the tray, which it leaves empty while it's on a hook.
fn draw_tray(edit frame: Frame, app: App, row: Int) {
  weights = app.game.puzzle.weights()
  width = weights.size * slot_columns
  left = (frame.columns - width) / 2
  for slot, weight in weights {
    column = left + slot * slot_columns + slot_columns / 2
    alike_from_here = weights[slot..].count(other => other == weight)
    in_tray = app.game.in_tray(weight)
    if alike_from_here > in_tray {
      frame.put(column, row + 1, "·", palette.faint)
      continue
    }

    if app.picked == weight and alike_from_here == in_tray {
      frame.put(column - 3, row + 1, "▶     ◀", palette.strong)
    }

    picture.draw_weight(edit frame, weight, column, row)
  }

  // This covers the weights' bottom edges, so that they stand on it.
  frame.put(left - 1, row + 1, "▌", palette.wood)
  frame.put(left + width, row + 1, "▐", palette.wood)
  frame.put(left - 1, row + 2, "▀".repeat(width + 2), palette.wood)
}

fn key_hints(app: App) -> List<Run> {
  hints = [
    ("H", "help"),
    ("T", "tip"),
    ("U", "undo"),
    ("Tab", "rod"),
    ("R", "restart"),
    ("N", "new"),
    ("+ -", "level"),
    ("Q", "quit"),
  ]
  var runs = List<Run>()
  for (key, action) in hints {
    if key == "Tab" and app.rods().size == 1 { continue }
    runs.push(Run { text: " {key}", style: palette.strong })
    runs.push(Run { text: " {action} ", style: palette.faint })
  }

  runs
}
