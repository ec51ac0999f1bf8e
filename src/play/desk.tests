// The prompt, the tray and the row of keys, which are below the mobile.
import ../helpers/player { Player }
import ../helpers/screen { keys_row, prompt_row, tray }

test "the first screen has the mobile, the tray and what to do" {
  var player = Player(:seesaw)
  screen = player.look()
  expect screen.starts_with("━ 1. Seesaw ━") and screen.contains("Press a weight's number")
  expect screen.contains(" 1━━━━━━━━━━━[●]━━━━━━━━━━━1━━━━━━━━━━━━2━━━━━━━━━━━━3\n")
  expect screen.contains("(A)") and screen.contains("(B)") and tray(screen) == "▌▐1▌▐3▌▐"
}

test "the opening prompt says when some hooks will stay empty" {
  var player = Player(:spare_hooks)
  opening = "Hang all the weights so that it's level."
  expect prompt_row(player.resize((72, 24))) == "{opening} Some hooks will stay empty."
  expect prompt_row(player.press(each("+", "-"))) == "{opening} Press a weight's number."
}

test "the row of keys fits 72 columns, and has Tab only when there are several rods" {
  var player = Player(:clothesline, size: (72, 24))
  expect keys_row(player.look()) == "H help  T tip  U undo  R restart  N new  + - level  Q quit"
  expect keys_row(player.press("+"))
    == "H help  T tip  U undo  Tab rod  R restart  N new  + - level  Q quit"
}

test "of two weights that are alike, the first leaves the tray first and comes back last" {
  var player = Player(:twins)
  expect tray(player.press("2")) == "▌▶▐2▌◀▐2▌▐3▌▐"
  expect tray(player.press("a2")) == "▌·▶▐2▌◀▐3▌▐"
  expect tray(player.press("b")) == "▌··▐3▌▐"
  expect tray(player.press("a")) == "▌·▐2▌▐3▌▐"
}
