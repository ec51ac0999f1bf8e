// Quitting with two Qs, and what cancels the first.
import ../helpers/moves { every_key }
import ../helpers/player { Player }

test "it takes two Qs in a row to quit" {
  var player = Player(:seesaw)
  expect player.press("q").contains("Press Q again") and not player.session.has_quit()
  expect player.press("1q").contains("Press Q again") and not player.session.has_quit()
  _ = player.press("Q")
  expect player.session.has_quit()
}

test "a small window says when Q was pressed once, and a second Q quits" {
  var player = Player(:other_wings, size: (60, 20))
  message = player.look()
  expect player.press("q").contains("Press Q again to quit")
  expect player.press("r") == message and not message.contains("Press Q again")
  expect player.press("q").contains("Press Q again to quit") and not player.session.has_quit()
  _ = player.press(each("q", "Q"))
  expect player.session.has_quit()
}

test "each key cancels a first Q in a small window just as it does in a large one" {
  key = each(every_key())
  var small = Player(:seesaw, size: (60, 20)), large = Player(:seesaw)
  expect small.press("q{key}").contains("Press Q again")
    == large.press("q{key}").contains("Press Q again")
  _ = (small.press("q"), large.press("q"))
  expect small.session.has_quit() == large.session.has_quit()
}

test "a key that's pressed with Ctrl doesn't cancel a first Q" {
  var player = Player(:seesaw)
  expect player.hear("q\x01") == "Press Q again to quit, or carry on playing."
  _ = player.press("q")
  expect player.session.has_quit()
}
