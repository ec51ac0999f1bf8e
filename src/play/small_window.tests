// What shows, and which keys act, in a window that's too small for the puzzle.
import ../helpers/moves { hang_keys }
import ../helpers/player { Player }
import ../helpers/screen { help_row, prompt_row, tray }
import ../levels { level_count }

test "a small window asks for room, and the game goes on when it has it" {
  var player = Player(:seesaw, size: each((0, 0), (1, 1), (71, 24), (80, 13)))
  screen = player.press("3a")
  expect screen.size < 9 or screen.contains("Make the window bigger")
  expect tray(player.resize((80, 24))) == "▌▐1▌▐3▌▐"
  expect tray(player.press("3a")) == "▌▐1▌·▐"
}

test "a small window gives the level and the keys that work" {
  var player = Player(:other_wings, size: (30, 8))
  expect player.look().trim_end() == """

        Make the window bigger
         (80 by 24 is enough)

             7. Two Wings
         + and - change level
               Q quits
    """
}

fn without_blanks(text: Str) -> Text { text.replace(" ", "").replace("\n", "") }

test "a tiny window has as much of the message as fits, starting with the request for room" {
  (keys, warning) = each(("", ""), ("q", "Press Q again to quit"))
  var player = Player(:three)
  _ = player.press(keys)
  needed = without_blanks(
    "Make the window bigger {warning} 3. Two Against One + and - change level Q quits"
  )
  for columns in 0..=30 {
    for rows in 0..=12 {
      screen = player.resize((columns, rows))
      shown = without_blanks(screen).replace("(80by24isenough)", "")
      expect needed.starts_with(shown)
      if columns >= 22 and rows >= 1 { expect screen.contains("Make the window bigger") }
      if columns >= 22 and rows >= 2 { expect screen.contains(warning) }
      if columns >= 6 and rows >= 4 { expect shown.starts_with("Makethewindowbigger") }
      if columns >= 22 and rows >= 5 or screen.contains("80") { expect shown == needed }
    }
  }
}

test "a window of any size either asks for room, or shows the whole game and its help" {
  set_time_limit(120s)
  var player = Player.dealt(each(0..level_count))
  _ = player.press("h")
  for hook, weight in player.app.game.puzzle.weights().reversed() {
    _ = player.press(hang_keys(weight, hook))
  }

  _ = player.settle()
  expected = player.read_screen()
  for columns in [71, 72, 75, 80, 133] {
    for rows in 8..=36 {
      player.session.resize((columns, rows))
      if player.look().contains("Make the window bigger") {
        expect columns < 80 or rows < 24
        continue
      }

      expect columns >= 72 and player.read_screen() == expected
      player.expect_true_dips_at_rest()
      _ = player.expect_true_help()
    }
  }
}

test "keys that are tapped in a small window leave a child's work as it was" {
  var player = Player(:wings)
  before = player.settle("1a4b2")
  expect player.resize((60, 20)).contains("Make the window bigger")
  for key in ["r", "n", "c", "8", "d", "h", "\t", "\x1b", "\r"] { _ = player.press(key) }
  expect player.resize((80, 24)) == before

  seen = player.read_screen()
  expect seen.hung == [1, 4, none, none] and seen.picked == 2
  expect seen.selected_rod == 1 and not seen.shows_help
  expect player.press("c8d").contains("You balanced it!")
}

test "Enter doesn't leave a won puzzle in a small window" {
  var player = Player(:wings)
  before = player.settle("1a4b2c8d")
  _ = player.resize((60, 20))
  _ = player.press("\r")
  expect player.resize((80, 24)) == before
  expect before.contains("You balanced it!") and before.count("★") == 1
}

test "T and U do nothing in a small window" {
  var player = Player(:wings)
  _ = player.press("1at")
  _ = player.resize((60, 20))
  _ = player.press("ttu")
  expect prompt_row(player.resize((80, 24))) == "So far so good. Think about A and B."
  expect player.mobile().hung == [1, none, none, none]
  expect player.press("4b2c8d").count("★") == 1
}

// Level 4 has one rod, which fits in 18 rows. Level 5 has two, which don't.
test "each key of a burst acts only if the puzzle fits when its turn comes" {
  var player = Player(:clothesline, size: (80, 18))
  message = player.press(each("+", "+h"))
  expect message.contains("Make the window bigger") and message.contains("5. First Branch")
  expect not player.app.shows_help
  screen = player.press("-h")
  expect screen.contains("4. Clothesline") and help_row(screen).starts_with("Left: nothing")
}

test "a key goes by the window's new size, even before that's been drawn" {
  var player = Player(:seesaw)
  _ = player.press("3a")
  player.session.resize((60, 20))
  _ = player.press("r")
  player.session.resize((80, 24))
  expect player.press("1b").contains("You balanced it!")
}
