// The help's sums and verdict, and selecting the rod that they're about.
import extra/tui
import ../help
import ../helpers/moves { hang_keys }
import ../helpers/player { Player, Verdict }
import ../helpers/screen { help_row, prompt_row }
import ../levels { level_count }
import ../small_window { least_columns }

test "the help key shows and hides the sums, which follow each move" {
  var player = Player(:seesaw)
  key = each("h", "H", "?")
  expect help_row(player.press(key)) == "Left: nothing = 0  =  Right: nothing = 0"
  expect help_row(player.press("1a3b")) == "Left: 1 × 1 = 1  <  Right: 3 × 3 = 9"
  expect player.look().contains("The right side has more")
  expect help_row(player.press(key)) == ""
}

test "the help is for the rod that was used last, or the one that Tab or an arrow selects" {
  var player = Player(:first_branch)
  lower = "Left: 1 × 1 = 1  <  Right: 2 × 2 = 4"
  expect help_row(player.press("h3c1a2b")) == lower
  key = each("\t", "\x1b[Z", "\x1b[A", "\x1b[B", "\x1b[C", "\x1b[D")
  expect help_row(player.press(key)) == "Left: (1+2) × 2 = 6  =  Right: 3 × 2 = 6"
  expect player.settle().contains("━[●]━")
  expect help_row(player.press(key)) == lower and not player.look().contains("━[●]━")
}

// With two rods, the one before is also the one after, so this takes a puzzle with five.
test "Tab, Right and Down go to the next rod, and Shift-Tab, Left and Up to the one before" {
  var player = Player(:crowded_fours)
  (key, order) = each(
    ("\t", [1, 2, 3, 4, 0]),
    ("\x1b[C", [1, 2, 3, 4, 0]),
    ("\x1b[B", [1, 2, 3, 4, 0]),
    ("\x1b[Z", [4, 3, 2, 1, 0]),
    ("\x1b[D", [4, 3, 2, 1, 0]),
    ("\x1b[A", [4, 3, 2, 1, 0]),
  )
  for rod in order {
    _ = player.press(key)
    expect player.read_screen().selected_rod == rod
  }
}

test "the help names the side that dips, or says that the rod is level" {
  var player = Player(:seesaw)
  (keys, verdict) = each(("3a", Verdict.left_dips), ("3b", :right_dips), ("", :level))
  expect player.press("h{keys}").contains(verdict.words) and player.expect_true_help() == verdict
}

test "at every level, each rod's sums, verdict and colors are true as the hooks fill up" {
  set_time_limit(120s)
  var player = Player.dealt(each(0..level_count))
  _ = player.press("h")
  for hook, weight in player.app.game.puzzle.weights() {
    _ = player.press(hang_keys(weight, hook))
    for _ in player.app.rods() {
      screen = player.press("\t")
      verdict = player.expect_true_help()
      expect screen.contains(
        if player.app.game.is_won() { "You balanced it!" } else { verdict.words }
      )
    }
  }
}

test "with the tray empty, the help's verdict comes before the prompt to take a weight down" {
  var player = Player(:wings)
  expect player.hear("h4a1b8c2d") == "The left side has more weight × distance, so it dips."
  expect player.read_screen().tray.is_empty()
  screen = player.press("\t")
  expect help_row(screen) == "Left: (4+1) × 4 = 20  =  Right: (8+2) × 2 = 20"
  expect prompt_row(screen) == "Both sides have the same weight × distance, so this rod is level."
  expect player.hear("h") == "Not level yet. Press a hook's letter to take its weight down."
}

test "in every puzzle, the letters reach every hook and the sums fit the narrowest screen" {
  set_time_limit(120s)
  var player = Player.dealt(each(0..level_count), each(0..levels.deal_count))
  expect player.press("h" + player.solution_keys()).contains("You balanced it!")
  for rod in player.app.rods() {
    expect tui.row_width(help.sums(rod, player.app.game.hung)) <= least_columns
  }
}
