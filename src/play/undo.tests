// Stepping back with U.
import ../helpers/player { Player }
import ../helpers/screen { banner_top, prompt_row, tray }
import ../mobile { Weight }

test "U takes back each change to the hung weights, as far as the bare mobile" {
  var player = Player(:wings)
  _ = player.press("1a4b2acrr")
  key = each("u", "U")
  steps: List<List<Weight?>> = [
    [2, 4, none, none],
    [1, 4, none, none],
    [1, none, none, none],
    [none, none, none, none],
  ]
  for hung in steps {
    expect not player.press(key).contains("Nothing to undo") and player.mobile().hung == hung
  }

  expect prompt_row(player.press(key)) == "Nothing to undo."
}

test "changing puzzle or level forgets the steps" {
  var player = Player(:wings)
  expect prompt_row(player.press(each("1a+-u", "1anu", "1a4b2c8d\ru"))) == "Nothing to undo."
}

test "replacing a weight with one like it isn't a step" {
  var player = Player(:grand_mobile)
  _ = player.press("2a2au")
  expect player.mobile().hung.all(entry => entry is none)
}

test "U puts back the picked weight, keeps the selected rod and lets the rods swing" {
  var player = Player(:wings)
  _ = player.settle("1a4b\t2")
  expect player.app.tilts() == [-85, 0, 0]
  _ = player.press("u")
  seen = player.read_screen()
  expect seen.picked is none and seen.selected_rod == 2

  // The rods set off from where they were, but one that doesn't balance can't look level.
  expect player.app.tilts() == [-85, -1, 0]
  player.expect_true_dips_soon()
  player.expect_true_dips_at_rest()
}

test "with no step left, U only replies" {
  var player = Player(:wings)
  before = player.press("2")
  expect prompt_row(player.press("u")) == "Nothing to undo." and not player.app.is_animating()
  expect player.press("z") == before
}

test "U steps out of a win, and back into one" {
  var player = Player(:wings)
  screen = player.press("1a4b2c8du")
  expect tray(screen) == "▌···▐8▌▐" and screen.count("★") == 1
  expect not player.press(each("8dr", "8da")).contains(banner_top)
  expect player.press("u").contains(banner_top) and player.look().contains("You balanced it!")
  expect player.press("\r").contains("8. Staircase")
}
