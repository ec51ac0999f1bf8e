// Which star a win earns, and how long a puzzle counts as helped.
import ../helpers/player { Player }
import ../helpers/puzzles { Named }
import ../helpers/screen { banner_top, tray }
import ../levels { Deal, level_count }

const helped_praise = "You balanced it with a tip! Press Enter for the next puzzle."

test "a full star outlasts U and a helped win" {
  var player = Player(:wings)
  expect player.press("1a4b8t2c8dt").contains("You balanced it!") and player.star() == '★'
  screen = player.press("u")
  expect tray(screen) == "▌···▐8▌▐" and not screen.contains(banner_top) and player.star() == '★'
  expect player.hear("tt8d") == helped_praise and player.star() == '★'
}

test "a puzzle stays helped through R and a visit to another level, and the next one is fresh" {
  var player = Player(:wings)
  expect player.hear("ttr+-1a4b2c8d") == helped_praise and player.star() == '✦'
  for keys in ["u8d", "ru", "r1a4b2c8d", "\r-1a4b2c8d"] {
    expect player.hear(keys) == helped_praise and player.star() == '✦'
  }

  _ = player.press("n")
  expect player.star() == '✦'
  expect player.hear(player.solution_keys()).contains("You balanced it!") and player.star() == '★'
}

test "nudges, H and U are free" {
  var player = Player(:wings)
  expect player.hear("th2atut1at4bt2ct8d").contains("You balanced it!") and player.star() == '★'
}

test "each level remembers its own help" {
  var player = Player(:wings)
  _ = player.press("tt+")
  _ = player.press(player.solution_keys())
  expect player.star() == '★'
  expect player.hear("utt-1a4b2c8d") == helped_praise and player.star() == '✦'
}

// N moves every level on to its next deal, so it changes what a child comes back to.
fn Player.come_back_to_deal(edit self, deal: Deal) {
  _ = @press("+".repeat(4))
  while @app.game.puzzle != levels.make_puzzle(@app.level, deal) { _ = @press("n") }
  _ = @press("-".repeat(4))
  expect @app.game.puzzle == levels.make_puzzle(@app.level, deal)
}

// In levels 2 and 4, these two deals were made from different solutions.
test "a puzzle stays helped if another deal brings back the same mobile and tray" {
  (level, deal, twin) = each((0, 0, 9), (1, 0, 28), (3, 12, 34))
  var player = Player.dealt(level, deal)
  before = player.look()
  _ = player.press("tt")
  player.come_back_to_deal(twin)
  expect player.look() == before
  expect player.hear(player.solution_keys()) == helped_praise and player.star() == '✦'
}

test "coming back to a different puzzle clears the help for good" {
  var player = Player(:wings)
  _ = player.press("tt")
  player.come_back_to_deal(Named.wings.deal + 1)
  if each(true, false) { player.come_back_to_deal(Named.wings.deal) }
  expect player.hear(player.solution_keys()).contains("You balanced it!") and player.star() == '★'
}

test "a helped puzzle that comes around again by N can earn a full star" {
  var player = Player(:seesaw)
  _ = player.press("ttn")
  while player.app.game.puzzle != Named.seesaw.puzzle() { _ = player.press("n") }
  expect player.hear("3a1b").starts_with("You balanced it!") and player.star() == '★'
}

test "having every star takes twelve full ones, and an unhelped win" {
  var player = Player(:seesaw)
  _ = player.press("tt3a1b")
  for _ in 1..level_count {
    _ = player.press("\r")
    expect player.hear(player.solution_keys()).starts_with("You balanced it!")
  }

  _ = player.press("-".repeat(11) + "n")
  expect player.hear(player.solution_keys()).starts_with("You have every star!")
  expect player.hear("rttu") == helped_praise and player.look().count("★") == level_count
}
