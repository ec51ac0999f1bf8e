// The banner and the confetti of a win.
import ../helpers/player { Player }
import ../helpers/screen { banner_top }

test "a win brings a banner and confetti, which clears away" {
  var player = Player(:seesaw)
  expect player.press("3a1b").contains(banner_top)
  player.skip(40)
  expect player.look().contains("◆")

  afterward = player.settle()
  expect afterward.contains(banner_top) and afterward.count("★") == 1
  expect not ["*", "•", "▪", "◆", "~"].any(piece => afterward.contains(piece))
}

test "there's no party for a wrong arrangement, or once a weight is taken down" {
  var player = Player(:seesaw)
  _ = player.press(each("1a3b", "3a1bb"))
  player.skip(40)
  expect not player.look().contains(banner_top) and not player.look().contains("◆")
}

test "there's no party and no star if the top rod is level and a lower one isn't" {
  var player = Player(:first_branch)
  _ = player.press("3c1a2b")
  player.skip(40)
  expect player.dips() == [none, :right]
  screen = player.look()
  expect not [banner_top, "◆", "★", "Press Enter"].any(sign => screen.contains(sign))
}

test "a reply covers the praise, and the win still stands" {
  var player = Player(:wings)
  expect player.press("1a4b2c8d").contains(banner_top)
  expect player.hear("4") == "The 4 is hanging up. Press its letter to take it down."
  expect player.look().contains(banner_top)
  screen = player.press("\r")
  expect screen.starts_with("━ 8. Staircase ") and screen.count("★") == 1
}
