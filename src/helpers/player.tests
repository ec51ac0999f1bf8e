// A child at the keyboard, who plays the game through its keys and its screen, with no terminal.
import colors { ColorSupport }
import extra/term_ui as ui
import extra/tui { Frame }
import ../app { App }
import ../levels { Deal, Level }
import ../mobile { Side }
import ../swing
import ../view
import ./model { Model }
import ./moves { Move, solution_keys }
import ./plain { heavier_side, labels_due, multiplication }
import ./puzzles { Named }
import ./reading { SeenMobile, read_mobile }
import ./screen { banner_top, help_row, prompt_row, read_top, tray, weights_in }
import ./windows { desk_rows, usual_window }

pub data Player { app: App, session: ui.Session, color_support: ColorSupport = :ansi256 }

// This is for a test that tries many puzzles. One that needs a certain puzzle gives its name.
pub fn Player.dealt(level: Level, deal: Deal = 0, size: (Int, Int) = usual_window) -> Player {
  Player { app: App.new(level, deal), session: ui.Session.new(size) }
}

pub fn Player.new(named: Named, size: (Int, Int) = usual_window) -> Player {
  Player.dealt(named.level, named.deal, size)
}

// Returns a player who carries on from here in the usual window, and leaves this one as it is.
pub fn Player.branch(self) -> Player { Player { app: @app, session: ui.Session.new(usual_window) } }

fn Player.render(edit self) -> Frame {
  @session.render((edit provider) => with ui.View = edit provider {
    view.show(edit @app, @color_support)
  })
}

pub fn Player.look(edit self) -> Text { @render().text() }

// Returns the screen just after these keys.
pub fn Player.press(edit self, typed: Str) -> Text {
  @session.send_keys(typed, uses_alt: false)
  @look()
}

// Returns the prompt just after these keys.
pub fn Player.hear(edit self, typed: Str) -> Text { prompt_row(@press(typed)) }

// Jumps the swing and the party ahead, with nothing drawn on the way.
pub fn Player.skip(edit self, ticks: Size) {
  for _ in 0..ticks { @app.next_tick() }
}

// Presses any keys, and returns the screen once everything has stopped moving. Each frame on the
// way is drawn, unless a test that settles very often `skips_swing` to save time.
pub fn Player.settle(edit self, typed: Str = "", skips_swing: Bool = false) -> Text {
  _ = @press(typed)
  if skips_swing { @skip(swing.swing_ticks) }
  while @session.next_timeout() is some(timeout) {
    @session.advance(timeout)
    _ = @look()
  }

  @look()
}

// Returns the screen just after a random move. A pause lasts for one tick.
pub fn Player.play(edit self, move: Move) -> Text {
  if move is :pause { @session.advance(swing.tick_time) }
  @press(move.keys(@app.game.puzzle).join(""))
}

// Returns the keys that solve the puzzle on the screen.
pub fn Player.solution_keys(self) -> Text { solution_keys(@app.game.puzzle) }

// Returns the screen in a window of this size.
pub fn Player.resize(edit self, size: (Int, Int)) -> Text {
  @session.resize(size)
  @look()
}

// The mobile is between the ceiling and the help. This expects the help to add only labels to it.
pub fn Player.mobile(edit self) -> SeenMobile {
  frame = @render()
  if not @app.shows_help { return read_mobile(frame, 1, frame.rows - desk_rows) }

  var unhelped = copy @app, bare = Frame.new((frame.columns, frame.rows))
  unhelped.shows_help = false
  view.draw(edit bare, unhelped)
  read_mobile(frame, 1, frame.rows - desk_rows, bare)
}

// Returns the side of each rod that's down on the screen.
pub fn Player.dips(edit self) -> List<Side?> { @mobile().rods.map(seen => seen.dip) }

// Returns the star of the level that's showing.
pub fn Player.star(edit self) -> Char {
  (number, stars) = read_top(@look())
  stars[number - 1]
}

pub fn Player.read_screen(edit self) -> Model {
  (screen, mobile) = (@look(), @mobile())
  (level, stars) = read_top(screen)
  expect screen.contains(banner_top) or not screen.contains("Press Enter")

  Model {
    level,
    stars,
    hung: mobile.hung,
    tray: weights_in(tray(screen)),
    picked: weights_in(tray(screen).cut_text("▶").1 else "").first(),
    selected_rod: mobile.rods.find_where(rod => rod.is_selected) else panic("no rod is selected"),
    shows_help: not help_row(screen).is_empty(),
    is_won: screen.contains(banner_top),
  }
}

// These expect what NOTES.md says of the rods, and judge by nothing but what's on the screen.
pub fn Player.expect_no_false_level(edit self) {
  mobile = @mobile()
  for seen in mobile.rods {
    expect seen.dip is not none or heavier_side(seen.rod, mobile.hung) is none
  }
}

pub fn Player.expect_true_dips_soon(edit self) {
  for _ in 0..20 {
    @expect_no_false_level()
    @session.advance(10ms)
  }

  mobile = @mobile()
  for seen in mobile.rods {
    if heavier_side(seen.rod, mobile.hung) is some(side) { expect seen.dip == side }
  }
}

pub fn Player.expect_true_dips_at_rest(edit self) {
  _ = @settle()
  mobile = @mobile()
  for seen in mobile.rods { expect seen.dip == heavier_side(seen.rod, mobile.hung) }
}

pub table Verdict | sign: Str | words: Str {
  left_dips       | ">"       | "The left side has more weight × distance, so it dips."
  right_dips      | "<"       | "The right side has more weight × distance, so it dips."
  level           | "="       | "Both sides have the same weight × distance, so this rod is level."
}

// Expects the help to be right for the rod that has the brackets, going by what's on the screen.
// That includes every rod's label. Returns the verdict that's due, though another prompt may be
// showing in its place.
pub fn Player.expect_true_help(edit self) -> Verdict {
  mobile = @mobile()
  expect mobile.rods.map(seen => seen.label?.total)
    == labels_due(mobile.rods.map(seen => seen.rod), mobile.hung)

  [selected] = mobile.rods.filter(seen => seen.is_selected) else panic("one rod is selected")
  verdict: Verdict = match heavier_side(selected.rod, mobile.hung) {
    some(:left) => :left_dips
    some(:right) => :right_dips
    none => :level
  }

  frame = @render()
  [left, sign, right] = frame.runs()[frame.rows - desk_rows].filter(run => not run.text.is_blank())
    else panic("the help has two sums and a sign")
  expect left.text.trim() == "Left: {multiplication(selected.rod, :left, mobile.hung)}"
  expect right.text.trim() == "Right: {multiplication(selected.rod, :right, mobile.hung)}"
  expect sign.text.trim() == verdict.sign
  for other in Verdict.all {
    expect other == verdict or not frame.text().contains(other.words)
  }

  // Each side of that rod has the color of its own sum, and no other rod has either.
  colors = [left.style.color, right.style.color]
  expect selected.colors == (colors[0], colors[1]) and colors[0] != colors[1]
  for seen in mobile.rods {
    expect seen.is_selected or not (colors.has(seen.colors.0) or colors.has(seen.colors.1))
  }

  verdict
}
