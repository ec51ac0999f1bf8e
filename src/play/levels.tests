// Going on to another puzzle, by Enter, N, + and -.
import ../helpers/player { Player }
import ../levels { level_count }

test "Enter moves on only after a win, and each level's first win earns a star" {
  var player = Player(:seesaw)
  for level in 0..level_count {
    screen = player.press("\r")
    expect screen.starts_with("━ {level + 1}. ") and screen.count("★") == level
    expect player.press("\r") == screen
    expect player.press(player.solution_keys()).count("★") == level + 1
  }

  expect player.look().contains("You have every star!")
  last = player.app.game.puzzle
  expect player.press("\r").count("★") == level_count
  expect player.app.level == level_count - 1 and not player.app.game.puzzle.looks_like(last)
}

test "Enter changes nothing when all the weights are hung and the rod isn't level" {
  var player = Player(:seesaw)
  before = player.settle("1a3b")
  expect player.press("\r") == before
  expect player.mobile().hung == [1, 3] and before.count("★") == 0
}

test "Enter changes nothing when the top rod is level and the lower ones aren't" {
  var player = Player(:wings)
  before = player.settle("4a1b8c2d")
  expect player.dips() == [none, :left, :left] and before.contains("Not level yet")
  expect player.press("\r") == before
}

test "+ and - change the level, as far as there are levels" {
  var player = Player(:seesaw)
  expect player.press("3a-").contains("1. Seesaw") and player.app.game.hung == [3, none]
  expect player.press("+=").contains("3. Two Against One")
  expect player.press("+".repeat(20)).contains("12. Grand Mobile")
  expect player.press("-").contains("11. Chandelier") and player.look().count("★") == 0
}

test "N always brings a different puzzle of the same level" {
  var player = Player(:seesaw)
  for _ in 0..=levels.deal_count {
    before = player.app.game.puzzle
    expect player.press("n").contains("1. Seesaw") and not player.app.game.puzzle.looks_like(before)
  }
}
