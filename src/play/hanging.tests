// Picking a weight, hanging it, taking it down and putting it back.
import ../helpers/player { Player }
import ../helpers/screen { prompt_row, tray }

test "a weight is picked by its number, and hung by a hook's letter in either case" {
  var player = Player(:seesaw)
  picked = player.press("3")
  expect tray(picked) == "▌▐1▌▶▐3▌◀▐"
  expect prompt_row(picked) == "Hang the 3: press a hook's letter, or Esc to put it back."
  expect tray(player.press(each("a", "A"))) == "▌▐1▌·▐"
  expect player.app.game.hung == [3, none]
}

test "a wrong arrangement is taken down, and the right one wins" {
  var player = Player(:seesaw)
  expect player.press("1a3b").contains("Not level yet")
  expect tray(player.press("b")) == "▌·▐3▌▐"
  expect tray(player.press("3a")) == "▌▐1▌·▐"
  expect player.press("1b").contains("You balanced it!")
  _ = player.settle()
  expect player.app.tilts() == [0]
}

test "a key that can't be used says why, until the next key" {
  var player = Player(:seesaw)
  expect player.press("a").contains("Pick a weight first")
  expect player.press("17").contains("This puzzle has no 7") and player.app.picked is none
  expect player.press("1a1").contains("The 1 is hanging up")
  expect player.press("z").contains("Press a weight's number")
}

test "0 is answered like any other number that isn't in the tray" {
  var player = Player(:seesaw)
  screen = player.press("30")
  expect tray(screen) == "▌▐1▌▐3▌▐" and screen.contains("This puzzle has no 0")
}

test "Esc or Backspace puts a weight back, and R takes them all down" {
  var player = Player(:seesaw)
  expect tray(player.press("1")) == "▌▶▐1▌◀▐3▌▐"
  expect tray(player.press(each("\x1b", "\x7f"))) == "▌▐1▌▐3▌▐"
  expect player.press("a").contains("Pick a weight first")
  expect tray(player.press("1a3br")) == "▌▐1▌▐3▌▐"
  expect tray(player.press("1a3r")) == "▌▐1▌▐3▌▐"
}

test "Backspace puts a weight back on a terminal that sends it as Ctrl-H" {
  var player = Player(:seesaw)
  screen = player.look()
  expect player.press("1\x08") == screen
}

test "a key does nothing with Ctrl held" {
  var player = Player(:seesaw)
  screen = player.press("3")
  expect player.press(each("\x01", "\x0e", "\x12")) == screen
}

test "a letter that no hook has leaves the weight picked" {
  var player = Player(:wings)
  expect player.hear("4e") == "Hang the 4: press a hook's letter, or Esc to put it back."
  expect player.read_screen().picked == 4
  _ = player.press("b")
  expect player.mobile().hung == [none, 4, none, none]
}
