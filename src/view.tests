// These tests play the game through its keys and its screen, with no terminal.
import ./helpers/model { Model }
import ./helpers/moves { Move, every_key, hang_keys, usual_spelling }
import ./helpers/player { Player, Verdict }
import ./helpers/puzzles { Named }
import ./helpers/screen {
  air_rows, help_row, keys_row, prompt_row, read_ceiling, read_top, tip_on, tray,
}
import ./levels { Deal, Level, level_count }

test "the first screen has the mobile, the tray and what to do" {
  var player = Player(:seesaw)
  screen = player.look()
  expect screen.starts_with("━ 1. Seesaw ━") and screen.contains("Press a weight's number")
  expect screen.contains(" 1━━━━━━━━━━━[●]━━━━━━━━━━━1━━━━━━━━━━━━2━━━━━━━━━━━━3\n")
  expect screen.contains("(A)") and screen.contains("(B)") and tray(screen) == "▌▐1▌▐3▌▐"
}

test "the opening prompt says when some hooks will stay empty" {
  var player = Player(:spare_hooks)
  opening = "Hang all the weights so that it's level."
  expect prompt_row(player.resize((72, 24))) == "{opening} Some hooks will stay empty."
  expect prompt_row(player.press(each("+", "-"))) == "{opening} Press a weight's number."
}

test "the row of keys fits 72 columns, and has Tab only when there are several rods" {
  var player = Player(:clothesline, size: (72, 24))
  expect keys_row(player.look()) == "H help  T tip  U undo  R restart  N new  + - level  Q quit"
  expect keys_row(player.press("+"))
    == "H help  T tip  U undo  Tab rod  R restart  N new  + - level  Q quit"
}

test "a small window asks for room, and the game goes on when it has it" {
  var player = Player(:seesaw, size: each((0, 0), (1, 1), (71, 24), (80, 13)))
  screen = player.press("3a")
  expect screen.size < 9 or screen.contains("Make the window bigger")
  expect tray(player.resize((80, 24))) == "▌▐1▌▐3▌▐"
  expect tray(player.press("3a")) == "▌▐1▌·▐"
}

test "keys that are tapped in a small window leave a child's work as it was" {
  var player = Player(:wings)
  before = player.settle("1a4b2")
  expect player.resize((60, 20)).contains("Make the window bigger")
  for key in ["r", "n", "c", "8", "d", "h", "\t", "\x1b", "\r"] { _ = player.press(key) }
  expect player.resize((80, 24)) == before

  seen = player.read_screen()
  expect seen.hung == [1, 4, none, none] and seen.picked == 2
  expect seen.selected_rod == 1 and not seen.shows_help
  expect player.press("c8d").contains("You balanced it!")
}

test "Enter doesn't leave a won puzzle in a small window" {
  var player = Player(:wings)
  before = player.settle("1a4b2c8d")
  _ = player.resize((60, 20))
  _ = player.press("\r")
  expect player.resize((80, 24)) == before
  expect before.contains("You balanced it!") and before.count("★") == 1
}

test "a small window gives the level and the keys that work" {
  var player = Player(:other_wings, size: (30, 8))
  expect player.look().trim_end() == """

        Make the window bigger
         (80 by 24 is enough)

             7. Two Wings
         + and - change level
               Q quits
    """
}

fn without_blanks(text: Str) -> Text { text.replace(" ", "").replace("\n", "") }

test "a tiny window has as much of the message as fits, starting with the request for room" {
  (keys, warning) = each(("", ""), ("q", "Press Q again to quit"))
  var player = Player(:three)
  _ = player.press(keys)
  needed = without_blanks(
    "Make the window bigger {warning} 3. Two Against One + and - change level Q quits"
  )
  for columns in 0..=30 {
    for rows in 0..=12 {
      screen = player.resize((columns, rows))
      shown = without_blanks(screen).replace("(80by24isenough)", "")
      expect needed.starts_with(shown)
      if columns >= 22 and rows >= 1 { expect screen.contains("Make the window bigger") }
      if columns >= 22 and rows >= 2 { expect screen.contains(warning) }
      if columns >= 6 and rows >= 4 { expect shown.starts_with("Makethewindowbigger") }
      if columns >= 22 and rows >= 5 or screen.contains("80") { expect shown == needed }
    }
  }
}

// Level 4 has one rod, which fits in 18 rows. Level 5 has two, which don't.
test "each key of a burst acts only if the puzzle fits when its turn comes" {
  var player = Player(:clothesline, size: (80, 18))
  message = player.press(each("+", "+h"))
  expect message.contains("Make the window bigger") and message.contains("5. First Branch")
  expect not player.app.shows_help
  screen = player.press("-h")
  expect screen.contains("4. Clothesline") and help_row(screen).starts_with("Left: nothing")
}

test "a key goes by the window's new size, even before that's been drawn" {
  var player = Player(:seesaw)
  _ = player.press("3a")
  player.session.resize((60, 20))
  _ = player.press("r")
  player.session.resize((80, 24))
  expect player.press("1b").contains("You balanced it!")
}

test "a mobile whose string is far to the right still hangs from the ceiling" {
  var player = Player(:wings)
  lines = player.look().lines()
  expect lines[0].char_list().find('┯') == 55 and lines[1].char_list().find('│') == 55
  expect lines[0].contains(" 7. Two Wings ") and lines[0].count("☆") == 12
}

test "T and U do nothing in a small window" {
  var player = Player(:wings)
  _ = player.press("1at")
  _ = player.resize((60, 20))
  _ = player.press("ttu")
  expect prompt_row(player.resize((80, 24))) == "So far so good. Think about A and B."
  expect player.mobile().hung == [1, none, none, none]
  expect player.press("4b2c8d").count("★") == 1
}

test "the help key shows and hides the sums, which follow each move" {
  var player = Player(:seesaw)
  key = each("h", "H", "?")
  expect help_row(player.press(key)) == "Left: nothing = 0  =  Right: nothing = 0"
  expect help_row(player.press("1a3b")) == "Left: 1 × 1 = 1  <  Right: 3 × 3 = 9"
  expect player.look().contains("The right side has more")
  expect help_row(player.press(key)) == ""
}

test "the help is for the rod that was used last, or the one that Tab or an arrow selects" {
  var player = Player(:first_branch)
  lower = "Left: 1 × 1 = 1  <  Right: 2 × 2 = 4"
  expect help_row(player.press("h3c1a2b")) == lower
  key = each("\t", "\x1b[Z", "\x1b[A", "\x1b[B", "\x1b[C", "\x1b[D")
  expect help_row(player.press(key)) == "Left: (1+2) × 2 = 6  =  Right: 3 × 2 = 6"
  expect player.settle().contains("━[●]━")
  expect help_row(player.press(key)) == lower and not player.look().contains("━[●]━")
}

// With two rods, the one before is also the one after, so this takes a puzzle with five.
test "Tab, Right and Down go to the next rod, and Shift-Tab, Left and Up to the one before" {
  var player = Player(:crowded_fours)
  (key, order) = each(
    ("\t", [1, 2, 3, 4, 0]),
    ("\x1b[C", [1, 2, 3, 4, 0]),
    ("\x1b[B", [1, 2, 3, 4, 0]),
    ("\x1b[Z", [4, 3, 2, 1, 0]),
    ("\x1b[D", [4, 3, 2, 1, 0]),
    ("\x1b[A", [4, 3, 2, 1, 0]),
  )
  for rod in order {
    _ = player.press(key)
    expect player.read_screen().selected_rod == rod
  }
}

test "the help names the side that dips, or says that the rod is level" {
  var player = Player(:seesaw)
  (keys, verdict) = each(("3a", Verdict.left_dips), ("3b", :right_dips), ("", :level))
  expect player.press("h{keys}").contains(verdict.words) and player.expect_true_help() == verdict
}

test "at every level, each rod's sums, verdict and colors are true as the hooks fill up" {
  set_time_limit(120s)
  var player = Player.dealt(each(0..level_count))
  _ = player.press("h")
  for hook, weight in player.app.game.puzzle.weights() {
    _ = player.press(hang_keys(weight, hook))
    for _ in player.app.rods() {
      screen = player.press("\t")
      verdict = player.expect_true_help()
      expect screen.contains(
        if player.app.game.is_won() { "You balanced it!" } else { verdict.words }
      )
    }
  }
}

test "a window of any size either asks for room, or shows the whole game and its help" {
  set_time_limit(120s)
  var player = Player.dealt(each(0..level_count))
  _ = player.press("h")
  for hook, weight in player.app.game.puzzle.weights().reversed() {
    _ = player.press(hang_keys(weight, hook))
  }

  _ = player.settle()
  expected = player.read_screen()
  for columns in [71, 72, 75, 80, 133] {
    for rows in 8..=36 {
      player.session.resize((columns, rows))
      if player.look().contains("Make the window bigger") {
        expect columns < 80 or rows < 24
        continue
      }

      expect columns >= 72 and player.read_screen() == expected
      player.expect_true_dips_at_rest()
      _ = player.expect_true_help()
    }
  }
}

test "without the help, a rod is all one color, which is green only when it balances a load" {
  var player = Player(:seesaw)
  (keys, style) = each(("", palette.wood), ("3a", palette.tilted), ("3a1b", palette.level))
  _ = player.settle("hh{keys}")
  expect player.mobile().rods[0].colors == (style.color, style.color)
}

test "with 16 colors, bare, tilted and level rods and the help's two sides all differ" {
  var player = Player(:wings)
  player.color_support = :ansi16
  _ = player.settle("h8d")
  _ = player.expect_true_help()
  [top, bare, selected] = player.mobile().rods.map(seen => seen.colors) else panic("it has 3 rods")
  expect top == (:red, :red) and bare == (:usual, :usual)
  expect selected == (:numbered(12), :magenta)

  _ = player.settle("1a4b2c")
  expect player.mobile().rods[0].colors == (:green, :green)
}

test "16 colors change no character on the screen" (level: Level, deal: Deal, moves: List<Move>) {
  set_time_limit(120s)
  var player = Player.dealt(level, deal)
  for move in moves.first_items(35) {
    screen = player.play(move)
    var basic = player.branch()
    basic.color_support = :ansi16
    expect basic.look() == screen
    if basic.app.shows_help { _ = basic.expect_true_help() }
  }
}

test "in every puzzle, the letters reach every hook and the sums fit the narrowest screen" {
  set_time_limit(120s)
  var player = Player.dealt(each(0..level_count), each(0..levels.deal_count))
  expect player.press("h" + player.solution_keys()).contains("You balanced it!")
  for _ in player.app.rods() {
    player.app.move_selection(1)
    expect tui.row_width(sums(player.app)) <= least_columns
  }
}

// A label's w belongs two columns right of its rod's ●, and one row above it.
const usual_place = (2, 1)

// Expects the rods' labels to have these numbers, with each label in its usual place.
fn Player.expect_usual_labels(edit self, totals: [Int?]) {
  labels = @mobile().rods.map(seen => seen.label)
  expect labels.map(label => label?.total) == totals
  expect labels.all(label => label is none or label?.place == usual_place)
}

// Expects the help to be true, and the label of the rod at this position to be in this place.
fn Player.expect_label_at(edit self, rod: Size, place: (Int, Int)) {
  _ = @expect_true_help()
  expect @mobile().rods[rod].label?.place == place
}

test "the help labels a lower rod once a weight hangs from it" {
  var player = Player(:wings)
  cases: List<(Text, List<Int?>)> = [
    ("h", [none, none, none]),
    ("4b", [none, 4, none]),
    ("1a", [none, 5, none]),
  ]
  for (keys, totals) in cases {
    _ = player.settle(keys)
    player.expect_usual_labels(totals)
  }

  expect player.look().contains("│ weighs 5")
}

test "the labels cost no star, and stay through the celebration" {
  var player = Player(:wings)
  _ = player.settle("h1a4b8d")
  player.expect_usual_labels([none, 5, 8])
  expect player.press("2c").contains("You balanced it!") and player.star() == '★'
  while player.app.is_animating() {
    screen = player.look()
    expect screen.count("│ weighs 5") == 1 and screen.count("│ weighs 10") == 1
    player.skip(1)
  }

  player.expect_usual_labels([none, 5, 10])
}

test "H shows and hides a label, and moves nothing" {
  var player = Player(:wings)
  before = player.settle("1a4b")
  player.expect_usual_labels([none, none, none])
  labeled = player.press("h")
  expect air_rows(labeled.replace("weighs 5", "        ")) == air_rows(before)
  expect player.press("h") == before
  for key in ["h", "\t", "t"] {
    _ = player.settle(key)
    player.expect_usual_labels([none, 5, none])
  }

  _ = player.settle("h")
  player.expect_usual_labels([none, none, none])
}

test "a label follows a replaced weight, U and R, and doesn't count a picked weight" {
  var player = Player(:wings)
  cases: List<(Text, Int?)> = [("h1a4b8b", 9), ("u", 5), ("2", 5), ("r", none), ("u", 5)]
  for (keys, total) in cases {
    _ = player.settle(keys)
    player.expect_usual_labels([none, total, none])
  }
}

test "a label counts the weights on the rods further down" {
  var player = Player(:stairs)
  expect player.solution_keys() == "3A1B4C8D"
  _ = player.settle("h4c")
  player.expect_usual_labels([none, 4, none])
  _ = player.settle("3a1b")
  player.expect_usual_labels([none, 8, 4])
}

test "a mobile with one rod has no label" {
  var player = Player.dealt(0, each(0..levels.deal_count))
  _ = player.settle("h{player.app.game.puzzle.weights()[0]}a")
  player.expect_usual_labels([none])
}

test "a label goes to the left of its string while a mark is in its place" {
  var player = Player(:wings)
  expect player.settle("h2c").contains("weighs 2 │")
  player.expect_label_at(2, (-9, 1))
  _ = player.settle("8d")
  player.expect_label_at(2, usual_place)
}

test "a label doesn't sit midway between two strings" {
  var player = Player(:wings)
  screen = player.settle("h4a8b1c2d")
  expect screen.contains("weighs 12 │") and screen.contains("│ weighs 3")
  player.expect_label_at(1, (-10, 1))
  player.expect_label_at(2, usual_place)
}

test "a label doesn't touch another string" {
  var player = Player(:chimes)
  expect player.settle("h5b").contains("weighs 5 │")
  player.expect_label_at(1, (-9, 2))
}

test "in a crowded mobile, a label climbs its string until it has room" {
  (named, keys, rod, place) = each(
    (Named.crowded_ones, "1b9c9d6e2f", 3, (2, 2)),
    (:crowded_fours, "4a4c3d9e8g", 2, (-9, 2)),
    (:crowded_threes, "5a9b2d3e3g", 2, (2, 3)),
    (:crowded_chimes, "3b4c5d2e6f", 1, (-9, 3)),
  )
  var player = Player(named)
  _ = player.settle("h{keys}")
  player.expect_label_at(rod, place)
}

test "a label that the window's edge would cut short takes two rows, if its left is full" {
  var player = Player(:crowded_fours)
  rows = air_rows(player.settle("h3a2b9c8e4f9g"))
  player.expect_label_at(4, (2, 2))
  expect rows[7].ends_with("│ weighs") and rows[8].ends_with("│ 13")
}

test "at every level, H adds true labels and changes nothing else, in each frame of a swing" {
  set_time_limit(120s)
  var player = Player.dealt(each(4..level_count))
  for hook, weight in player.app.game.puzzle.weights() {
    _ = player.press(hang_keys(weight, hook))
    for _ in 0..=swing.swing_frames {
      bare = air_rows(player.look())
      _ = player.press("h")
      _ = player.expect_true_help()
      expect air_rows(player.press("h")) == bare
      player.skip(1)
    }
  }
}

test "a label keeps its place beside the string in a larger window" {
  var player = Player(:wings)
  _ = player.press("h1a4b")
  _ = player.resize((120, 40))
  _ = player.settle()
  player.expect_usual_labels([none, 5, none])
}

test "it takes two Qs in a row to quit" {
  var player = Player(:seesaw)
  expect player.press("q").contains("Press Q again") and not player.session.has_quit()
  expect player.press("1q").contains("Press Q again") and not player.session.has_quit()
  _ = player.press("Q")
  expect player.session.has_quit()
}

test "a small window says when Q was pressed once, and a second Q quits" {
  var player = Player(:other_wings, size: (60, 20))
  message = player.look()
  expect player.press("q").contains("Press Q again to quit")
  expect player.press("r") == message and not message.contains("Press Q again")
  expect player.press("q").contains("Press Q again to quit") and not player.session.has_quit()
  _ = player.press(each("q", "Q"))
  expect player.session.has_quit()
}

test "each key cancels a first Q in a small window just as it does in a large one" {
  key = each(every_key())
  var small = Player(:seesaw, size: (60, 20)), large = Player(:seesaw)
  expect small.press("q{key}").contains("Press Q again")
    == large.press("q{key}").contains("Press Q again")
  _ = (small.press("q"), large.press("q"))
  expect small.session.has_quit() == large.session.has_quit()
}

test "whatever is pressed, each weight is on the screen once, and the rods and the help are true" (
  level: Level,
  deal: Deal,
  moves: List<Move>,
) {
  set_time_limit(120s)
  var player = Player.dealt(level, deal)
  for move in moves.first_items(70) {
    screen = player.play(move)
    weights = player.app.game.puzzle.weights()
    for weight in 1..=9 {
      expect screen.count("▐ {weight} ▌") == weights.count(other => other == weight)
    }

    player.expect_no_false_level()
    if player.app.shows_help { _ = player.expect_true_help() }
  }

  player.expect_true_dips_soon()
  player.expect_true_dips_at_rest()
  mobile = player.mobile()
  expect mobile.whole == player.app.game.puzzle.whole and mobile.hung == player.app.game.hung
}

fn only_star(level: Level) -> [Char; level_count] {
  var stars = ['☆'; level_count]
  stars[level] = '★'
  stars
}

// The fewest rows that each level fits in. None may need more to make room on the ceiling.
const least_rows: [Int; level_count] = [14, 14, 14, 14, 19, 19, 19, 24, 19, 24, 24, 24]

test "every deal hangs from the ceiling, with its level and stars, in the windows that it fits" {
  set_time_limit(300s)
  level = each(0..level_count)
  var player = Player.dealt(level, each(0..levels.deal_count))
  _ = player.press(player.solution_keys())

  // The widest puzzles have 14 marks between their outermost hooks, and need 75 columns.
  (left, right) = player.app.game.puzzle.whole.extent()
  for columns in [72, 73, 74, 75, 76, 80, 90, 100, 133] {
    screen = player.resize((columns, least_rows[level]))
    if columns < 75 and right - left == 14 {
      expect screen.contains("Make the window bigger")
    } else {
      expect read_top(screen) == (level + 1, only_star(level))
    }
  }
}

test "the ceiling can be read wherever the string meets it" {
  set_time_limit(120s)
  level = each(0..level_count)
  var player = Player.dealt(level)
  _ = player.press(player.solution_keys())
  for columns in [72, 73, 80, 133] {
    for string_column in 0..columns {
      var frame = Frame.new((columns, 1))
      draw_ceiling(edit frame, player.app, string_column)
      expect read_ceiling(frame.text().trim_end(), string_column) == (level + 1, only_star(level))
    }
  }
}

// These are on both sides of the sizes at which the puzzles stop fitting.
const windows: [(Int, Int); 8] = [
  (80, 24),
  (0, 0),
  (60, 20),
  (71, 24),
  (72, 24),
  (80, 13),
  (80, 18),
  (80, 19),
]

// Presses a key in the game and in the model, and expects the screen to show what the model has.
// The window has the size `window` just for that key, and is read at 80 by 24.
fn Player.press_with(edit self, edit model: Model, key: Str, window: (Int, Int) = (80, 24)) {
  before = @mobile()
  sees_puzzle = @resize(window).contains("●")
  _ = @press(key)
  @session.resize((80, 24))
  if model.press(usual_spelling(key), before, sees_puzzle) {
    model.start(@mobile(), @app.game.puzzle.weights())
  } else {
    expect @mobile().whole == before.whole
  }

  expect @read_screen() == model.on_screen()
  if @app.notice is none { expect tip_on(@look()) == model.tip() }
  if @app.notice is none and model.is_won {
    expect @look().contains("with a tip!") == model.memory.helped.has(model.level)
  }
}

fn Player.start_model(edit self) -> Model {
  var model = Model { level: @app.level + 1 }
  model.start(@mobile(), @app.game.puzzle.weights())
  model
}

test "each key does what a plain version of the game does, however the terminal sends it" {
  set_time_limit(120s)
  var player = Player(each(Named.seesaw, :other_wings, :crowded_fours))
  var model = player.start_model()

  // This plays to the middle of a puzzle, to a nudge, to a told move, or to a win.
  opening = each("1a2b3", "t", "1a2btt", "h1a2b3c4d5e6f7g\t2", player.solution_keys().lower_ascii())
  for char in opening.chars { player.press_with(edit model, "{char}") }

  // No puzzle fits the second window, and only those with one rod fit the third.
  window = each((80, 24), (60, 20), (80, 18))
  for key in every_key() {
    var branch = player.branch()
    var expected = copy model
    branch.press_with(edit expected, key, window)
  }
}

test "the screen agrees with a plain version of the game after any moves" (
  level: Level,
  deal: Deal,
  moves: List<Move>,
) {
  set_time_limit(120s)
  var player = Player.dealt(level, deal)
  var model = player.start_model()
  for move in moves.first_items(55) {
    for key in move.keys(player.app.game.puzzle) { player.press_with(edit model, key) }
  }

  expect player.read_screen() == model.on_screen()
}

test "the screen agrees with a plain version of the game as the window shrinks and grows" (
  level: Level,
  deal: Deal,
  moves: List<(Move, u8)>,
) {
  set_time_limit(120s)
  var player = Player.dealt(level, deal)
  var model = player.start_model()
  for (move, choice) in moves.first_items(28) {
    for key in move.keys(player.app.game.puzzle) {
      player.press_with(edit model, key, windows[choice % windows.size])
    }
  }

  expect player.read_screen() == model.on_screen()
}
