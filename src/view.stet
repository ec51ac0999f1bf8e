// The whole screen. From the top, it has the ceiling, the air that the mobile hangs in, and the
// desk.
import colors { ColorSupport }
import extra/term_ui as ui
import extra/tui { Frame }
import ./app { App }
import ./ceiling
import ./desk
import ./keys
import ./labels
import ./layout { Layout }
import ./palette
import ./party
import ./picture { Picture }
import ./small_window { least_columns }
import ./swing

pub fn show(edit app: App, color_support: ColorSupport) {
  ui.with_size((columns, rows) => {
    ui.canvas((edit frame) => {
      draw(edit frame, app)
      if color_support is :ansi16 { frame = palette.in_basic_colors(frame) }
    })

    if app.is_animating() and ui.every("tick", swing.tick_time) { app.next_tick() }
    ui.intercept_keys(event => {
      (key, mods) = keys.for_game(event) else return false

      // The key before this one may have changed the puzzle, with nothing drawn since.
      sees_puzzle = fit(app, columns, rows) is not none
      if keys.press(edit app, key, mods, sees_puzzle) is :quit { ui.quit() }
      true
    })
  })
}

fn air_rows(window_rows: Int) -> Int { window_rows - ceiling.height - desk.height }

// Returns none if a window of this size is too small for the puzzle.
fn fit(app: App, columns: Int, rows: Int) -> Layout? {
  if columns < least_columns { return none }
  Layout.of(app.game.puzzle.whole, columns, air_rows(rows))
}

pub fn draw(edit frame: Frame, app: App) {
  // Whatever rod is drawn, its line slopes as the weights that are hanging say that it should.
  claim before Picture.draw_rod(_, _, rod, line, _) {
    swing.is_true_tilt(line.fall, rod, app.game.hung, app.tick)
  }

  // Labels come only with the help, and go by the weights that are hanging now.
  claim before labels.draw(_, _, rod_totals) {
    app.shows_help and labels.are_true_totals(rod_totals, app.game.puzzle.whole, app.game.hung)
  }

  whole = app.game.puzzle.whole
  fitted =
    fit(app, frame.columns, frame.rows) else return small_window.ask_for_room(edit frame, app)

  var air = Frame.new((frame.columns, air_rows(frame.rows)))
  if app.game.is_won() { party.draw_confetti(edit air, app.tick) }
  tilts = app.tilts()
  mobile = Picture {
    layout: fitted,
    hung: app.game.hung,
    tilts,
    selected_rod: app.selected_rod,
    colors_sides: app.shows_help,
  }

  pivots = mobile.draw(edit air, whole)
  if app.shows_help {
    labels.draw(edit air, pivots, labels.totals(whole, app.game.hung))
  }

  frame.put_frame(0, ceiling.height, air)
  ceiling.draw(edit frame, app, fitted.column)
  desk.draw(edit frame, app)
}
