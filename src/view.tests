// These tests play the game through its keys and its screen, with no terminal.
import ./helpers/model { Model }
import ./helpers/moves { Move, every_key, hang_keys, usual_spelling }
import ./helpers/player { Player }
import ./helpers/puzzles { Named }
import ./helpers/screen { help_row, keys_row, prompt_row, read_ceiling, read_top, tip_on, tray }
import ./levels { Deal, Level, level_count }

test "the first screen has the mobile, the tray and what to do" {
  var player = Player(:seesaw)
  screen = player.look()
  expect screen.starts_with("━ 1. Seesaw ━") and screen.contains("Press a weight's number")
  expect screen.contains(" 1━━━━━━━━━━━[●]━━━━━━━━━━━1━━━━━━━━━━━━2━━━━━━━━━━━━3\n")
  expect screen.contains("(A)") and screen.contains("(B)") and tray(screen) == "▌▐1▌▐3▌▐"
}

test "the opening prompt says when some hooks will stay empty" {
  var player = Player(:spare_hooks)
  opening = "Hang all the weights so that it's level."
  expect prompt_row(player.resize((72, 24))) == "{opening} Some hooks will stay empty."
  expect prompt_row(player.press(each("+", "-"))) == "{opening} Press a weight's number."
}

test "the row of keys fits 72 columns, and has Tab only when there are several rods" {
  var player = Player(:clothesline, size: (72, 24))
  expect keys_row(player.look()) == "H help  T tip  U undo  R restart  N new  + - level  Q quit"
  expect keys_row(player.press("+"))
    == "H help  T tip  U undo  Tab rod  R restart  N new  + - level  Q quit"
}

test "a small window asks for room, and the game goes on when it has it" {
  var player = Player(:seesaw, size: each((0, 0), (1, 1), (71, 24), (80, 13)))
  screen = player.press("3a")
  expect screen.size < 9 or screen.contains("Make the window bigger")
  expect tray(player.resize((80, 24))) == "▌▐1▌▐3▌▐"
  expect tray(player.press("3a")) == "▌▐1▌·▐"
}

test "keys that are tapped in a small window leave a child's work as it was" {
  var player = Player(:wings)
  before = player.settle("1a4b2")
  expect player.resize((60, 20)).contains("Make the window bigger")
  for key in ["r", "n", "c", "8", "d", "h", "\t", "\x1b", "\r"] { _ = player.press(key) }
  expect player.resize((80, 24)) == before

  seen = player.read_screen()
  expect seen.hung == [1, 4, none, none] and seen.picked == 2
  expect seen.selected_rod == 1 and not seen.shows_help
  expect player.press("c8d").contains("You balanced it!")
}

test "Enter doesn't leave a won puzzle in a small window" {
  var player = Player(:wings)
  before = player.settle("1a4b2c8d")
  _ = player.resize((60, 20))
  _ = player.press("\r")
  expect player.resize((80, 24)) == before
  expect before.contains("You balanced it!") and before.count("★") == 1
}

test "a small window gives the level and the keys that work" {
  var player = Player(:other_wings, size: (30, 8))
  expect player.look().trim_end() == """

        Make the window bigger
         (80 by 24 is enough)

             7. Two Wings
         + and - change level
               Q quits
    """
}

fn without_blanks(text: Str) -> Text { text.replace(" ", "").replace("\n", "") }

test "a tiny window has as much of the message as fits, starting with the request for room" {
  (keys, warning) = each(("", ""), ("q", "Press Q again to quit"))
  var player = Player(:three)
  _ = player.press(keys)
  needed = without_blanks(
    "Make the window bigger {warning} 3. Two Against One + and - change level Q quits"
  )
  for columns in 0..=30 {
    for rows in 0..=12 {
      screen = player.resize((columns, rows))
      shown = without_blanks(screen).replace("(80by24isenough)", "")
      expect needed.starts_with(shown)
      if columns >= 22 and rows >= 1 { expect screen.contains("Make the window bigger") }
      if columns >= 22 and rows >= 2 { expect screen.contains(warning) }
      if columns >= 6 and rows >= 4 { expect shown.starts_with("Makethewindowbigger") }
      if columns >= 22 and rows >= 5 or screen.contains("80") { expect shown == needed }
    }
  }
}

// Level 4 has one rod, which fits in 18 rows. Level 5 has two, which don't.
test "each key of a burst acts only if the puzzle fits when its turn comes" {
  var player = Player(:clothesline, size: (80, 18))
  message = player.press(each("+", "+h"))
  expect message.contains("Make the window bigger") and message.contains("5. First Branch")
  expect not player.app.shows_help
  screen = player.press("-h")
  expect screen.contains("4. Clothesline") and help_row(screen).starts_with("Left: nothing")
}

test "a key goes by the window's new size, even before that's been drawn" {
  var player = Player(:seesaw)
  _ = player.press("3a")
  player.session.resize((60, 20))
  _ = player.press("r")
  player.session.resize((80, 24))
  expect player.press("1b").contains("You balanced it!")
}

test "a mobile whose string is far to the right still hangs from the ceiling" {
  var player = Player(:wings)
  lines = player.look().lines()
  expect lines[0].char_list().find('┯') == 55 and lines[1].char_list().find('│') == 55
  expect lines[0].contains(" 7. Two Wings ") and lines[0].count("☆") == 12
}

test "T and U do nothing in a small window" {
  var player = Player(:wings)
  _ = player.press("1at")
  _ = player.resize((60, 20))
  _ = player.press("ttu")
  expect prompt_row(player.resize((80, 24))) == "So far so good. Think about A and B."
  expect player.mobile().hung == [1, none, none, none]
  expect player.press("4b2c8d").count("★") == 1
}

test "a window of any size either asks for room, or shows the whole game and its help" {
  set_time_limit(120s)
  var player = Player.dealt(each(0..level_count))
  _ = player.press("h")
  for hook, weight in player.app.game.puzzle.weights().reversed() {
    _ = player.press(hang_keys(weight, hook))
  }

  _ = player.settle()
  expected = player.read_screen()
  for columns in [71, 72, 75, 80, 133] {
    for rows in 8..=36 {
      player.session.resize((columns, rows))
      if player.look().contains("Make the window bigger") {
        expect columns < 80 or rows < 24
        continue
      }

      expect columns >= 72 and player.read_screen() == expected
      player.expect_true_dips_at_rest()
      _ = player.expect_true_help()
    }
  }
}

test "in every puzzle, the letters reach every hook and the sums fit the narrowest screen" {
  set_time_limit(120s)
  var player = Player.dealt(each(0..level_count), each(0..levels.deal_count))
  expect player.press("h" + player.solution_keys()).contains("You balanced it!")
  for _ in player.app.rods() {
    player.app.move_selection(1)
    expect tui.row_width(sums(player.app)) <= least_columns
  }
}

test "it takes two Qs in a row to quit" {
  var player = Player(:seesaw)
  expect player.press("q").contains("Press Q again") and not player.session.has_quit()
  expect player.press("1q").contains("Press Q again") and not player.session.has_quit()
  _ = player.press("Q")
  expect player.session.has_quit()
}

test "a small window says when Q was pressed once, and a second Q quits" {
  var player = Player(:other_wings, size: (60, 20))
  message = player.look()
  expect player.press("q").contains("Press Q again to quit")
  expect player.press("r") == message and not message.contains("Press Q again")
  expect player.press("q").contains("Press Q again to quit") and not player.session.has_quit()
  _ = player.press(each("q", "Q"))
  expect player.session.has_quit()
}

test "each key cancels a first Q in a small window just as it does in a large one" {
  key = each(every_key())
  var small = Player(:seesaw, size: (60, 20)), large = Player(:seesaw)
  expect small.press("q{key}").contains("Press Q again")
    == large.press("q{key}").contains("Press Q again")
  _ = (small.press("q"), large.press("q"))
  expect small.session.has_quit() == large.session.has_quit()
}

test "whatever is pressed, each weight is on the screen once, and the rods and the help are true" (
  level: Level,
  deal: Deal,
  moves: List<Move>,
) {
  set_time_limit(120s)
  var player = Player.dealt(level, deal)
  for move in moves.first_items(70) {
    screen = player.play(move)
    weights = player.app.game.puzzle.weights()
    for weight in 1..=9 {
      expect screen.count("▐ {weight} ▌") == weights.count(other => other == weight)
    }

    player.expect_no_false_level()
    if player.app.shows_help { _ = player.expect_true_help() }
  }

  player.expect_true_dips_soon()
  player.expect_true_dips_at_rest()
  mobile = player.mobile()
  expect mobile.whole == player.app.game.puzzle.whole and mobile.hung == player.app.game.hung
}

fn only_star(level: Level) -> [Char; level_count] {
  var stars = ['☆'; level_count]
  stars[level] = '★'
  stars
}

// The fewest rows that each level fits in. None may need more to make room on the ceiling.
const least_rows: [Int; level_count] = [14, 14, 14, 14, 19, 19, 19, 24, 19, 24, 24, 24]

test "every deal hangs from the ceiling, with its level and stars, in the windows that it fits" {
  set_time_limit(300s)
  level = each(0..level_count)
  var player = Player.dealt(level, each(0..levels.deal_count))
  _ = player.press(player.solution_keys())

  // The widest puzzles have 14 marks between their outermost hooks, and need 75 columns.
  (left, right) = player.app.game.puzzle.whole.extent()
  for columns in [72, 73, 74, 75, 76, 80, 90, 100, 133] {
    screen = player.resize((columns, least_rows[level]))
    if columns < 75 and right - left == 14 {
      expect screen.contains("Make the window bigger")
    } else {
      expect read_top(screen) == (level + 1, only_star(level))
    }
  }
}

test "the ceiling can be read wherever the string meets it" {
  set_time_limit(120s)
  level = each(0..level_count)
  var player = Player.dealt(level)
  _ = player.press(player.solution_keys())
  for columns in [72, 73, 80, 133] {
    for string_column in 0..columns {
      var frame = Frame.new((columns, 1))
      draw_ceiling(edit frame, player.app, string_column)
      expect read_ceiling(frame.text().trim_end(), string_column) == (level + 1, only_star(level))
    }
  }
}

// These are on both sides of the sizes at which the puzzles stop fitting.
const windows: [(Int, Int); 8] = [
  (80, 24),
  (0, 0),
  (60, 20),
  (71, 24),
  (72, 24),
  (80, 13),
  (80, 18),
  (80, 19),
]

// Presses a key in the game and in the model, and expects the screen to show what the model has.
// The window has the size `window` just for that key, and is read at 80 by 24.
fn Player.press_with(edit self, edit model: Model, key: Str, window: (Int, Int) = (80, 24)) {
  before = @mobile()
  sees_puzzle = @resize(window).contains("●")
  _ = @press(key)
  @session.resize((80, 24))
  if model.press(usual_spelling(key), before, sees_puzzle) {
    model.start(@mobile(), @app.game.puzzle.weights())
  } else {
    expect @mobile().whole == before.whole
  }

  expect @read_screen() == model.on_screen()
  if @app.notice is none { expect tip_on(@look()) == model.tip() }
  if @app.notice is none and model.is_won {
    expect @look().contains("with a tip!") == model.memory.helped.has(model.level)
  }
}

fn Player.start_model(edit self) -> Model {
  var model = Model { level: @app.level + 1 }
  model.start(@mobile(), @app.game.puzzle.weights())
  model
}

test "each key does what a plain version of the game does, however the terminal sends it" {
  set_time_limit(120s)
  var player = Player(each(Named.seesaw, :other_wings, :crowded_fours))
  var model = player.start_model()

  // This plays to the middle of a puzzle, to a nudge, to a told move, or to a win.
  opening = each("1a2b3", "t", "1a2btt", "h1a2b3c4d5e6f7g\t2", player.solution_keys().lower_ascii())
  for char in opening.chars { player.press_with(edit model, "{char}") }

  // No puzzle fits the second window, and only those with one rod fit the third.
  window = each((80, 24), (60, 20), (80, 18))
  for key in every_key() {
    var branch = player.branch()
    var expected = copy model
    branch.press_with(edit expected, key, window)
  }
}

test "the screen agrees with a plain version of the game after any moves" (
  level: Level,
  deal: Deal,
  moves: List<Move>,
) {
  set_time_limit(120s)
  var player = Player.dealt(level, deal)
  var model = player.start_model()
  for move in moves.first_items(55) {
    for key in move.keys(player.app.game.puzzle) { player.press_with(edit model, key) }
  }

  expect player.read_screen() == model.on_screen()
}

test "the screen agrees with a plain version of the game as the window shrinks and grows" (
  level: Level,
  deal: Deal,
  moves: List<(Move, u8)>,
) {
  set_time_limit(120s)
  var player = Player.dealt(level, deal)
  var model = player.start_model()
  for (move, choice) in moves.first_items(28) {
    for key in move.keys(player.app.game.puzzle) {
      player.press_with(edit model, key, windows[choice % windows.size])
    }
  }

  expect player.read_screen() == model.on_screen()
}
