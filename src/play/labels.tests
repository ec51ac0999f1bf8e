// The help's labels, as a child plays. src/labels.tests tries them at every tilt.
import ../helpers/moves { hang_keys }
import ../helpers/player { Player }
import ../helpers/puzzles { Named }
import ../helpers/screen { air_rows }
import ../levels { level_count }
import ../swing

// A label's w belongs two columns right of its rod's ●, and one row above it.
const usual_place = (2, 1)

// Expects the rods' labels to have these numbers, with each label in its usual place.
fn Player.expect_usual_labels(edit self, totals: [Int?]) {
  labels = @mobile().rods.map(seen => seen.label)
  expect labels.map(label => label?.total) == totals
  expect labels.all(label => label is none or label?.place == usual_place)
}

test "the help labels a lower rod once a weight hangs from it" {
  var player = Player(:wings)
  cases: List<(Text, List<Int?>)> = [
    ("h", [none, none, none]),
    ("4b", [none, 4, none]),
    ("1a", [none, 5, none]),
  ]
  for (keys, totals) in cases {
    _ = player.settle(keys)
    player.expect_usual_labels(totals)
  }

  expect player.look().contains("│ weighs 5")
}

test "the labels cost no star, and stay through the celebration" {
  var player = Player(:wings)
  _ = player.settle("h1a4b8d")
  player.expect_usual_labels([none, 5, 8])
  expect player.press("2c").contains("You balanced it!") and player.star() == '★'
  while player.app.is_animating() {
    screen = player.look()
    expect screen.count("│ weighs 5") == 1 and screen.count("│ weighs 10") == 1
    player.skip(1)
  }

  player.expect_usual_labels([none, 5, 10])
}

test "H shows and hides a label, and moves nothing" {
  var player = Player(:wings)
  before = player.settle("1a4b")
  player.expect_usual_labels([none, none, none])
  labeled = player.press("h")
  expect air_rows(labeled.replace("weighs 5", "        ")) == air_rows(before)
  expect player.press("h") == before
  for key in ["h", "\t", "t"] {
    _ = player.settle(key)
    player.expect_usual_labels([none, 5, none])
  }

  _ = player.settle("h")
  player.expect_usual_labels([none, none, none])
}

test "a label follows a replaced weight, U and R, and doesn't count a picked weight" {
  var player = Player(:wings)
  cases: List<(Text, Int?)> = [("h1a4b8b", 9), ("u", 5), ("2", 5), ("r", none), ("u", 5)]
  for (keys, total) in cases {
    _ = player.settle(keys)
    player.expect_usual_labels([none, total, none])
  }
}

test "a label counts the weights on the rods further down" {
  var player = Player(:stairs)
  expect player.solution_keys() == "3A1B4C8D"
  _ = player.settle("h4c")
  player.expect_usual_labels([none, 4, none])
  _ = player.settle("3a1b")
  player.expect_usual_labels([none, 8, 4])
}

test "a mobile with one rod has no label" {
  var player = Player.dealt(0, each(0..levels.deal_count))
  _ = player.settle("h{player.app.game.puzzle.weights()[0]}a")
  player.expect_usual_labels([none])
}

test "a label keeps its place beside the string in a larger window" {
  var player = Player(:wings)
  _ = player.press("h1a4b")
  _ = player.resize((120, 40))
  _ = player.settle()
  player.expect_usual_labels([none, 5, none])
}

test "at every level, H adds true labels and changes nothing else, in each frame of a swing" {
  set_time_limit(120s)
  var player = Player.dealt(each(4..level_count))
  for hook, weight in player.app.game.puzzle.weights() {
    _ = player.press(hang_keys(weight, hook))
    for _ in 0..=swing.swing_ticks {
      bare = air_rows(player.look())
      _ = player.press("h")
      _ = player.expect_true_help()
      expect air_rows(player.press("h")) == bare
      player.skip(1)
    }
  }
}

// Expects the help to be true, and the label of the rod at this position to be in this place.
fn Player.expect_label_at(edit self, rod: Size, place: (Int, Int)) {
  _ = @expect_true_help()
  expect @mobile().rods[rod].label?.place == place
}

test "a label goes to the left of its string while a mark is in its place" {
  var player = Player(:wings)
  expect player.settle("h2c").contains("weighs 2 │")
  player.expect_label_at(2, (-9, 1))
  _ = player.settle("8d")
  player.expect_label_at(2, usual_place)
}

test "a label doesn't sit midway between two strings" {
  var player = Player(:wings)
  screen = player.settle("h4a8b1c2d")
  expect screen.contains("weighs 12 │") and screen.contains("│ weighs 3")
  player.expect_label_at(1, (-10, 1))
  player.expect_label_at(2, usual_place)
}

test "a label doesn't touch another string" {
  var player = Player(:chimes)
  expect player.settle("h5b").contains("weighs 5 │")
  player.expect_label_at(1, (-9, 2))
}

test "in a crowded mobile, a label climbs its string until it has room" {
  (named, keys, rod, place) = each(
    (Named.crowded_ones, "1b9c9d6e2f", 3, (2, 2)),
    (:crowded_fours, "4a4c3d9e8g", 2, (-9, 2)),
    (:crowded_threes, "5a9b2d3e3g", 2, (2, 3)),
    (:crowded_chimes, "3b4c5d2e6f", 1, (-9, 3)),
  )
  var player = Player(named)
  _ = player.settle("h{keys}")
  player.expect_label_at(rod, place)
}

test "a label that the window's edge would cut short takes two rows, if its left is full" {
  var player = Player(:crowded_fours)
  rows = air_rows(player.settle("h3a2b9c8e4f9g"))
  player.expect_label_at(4, (2, 2))
  expect rows[7].ends_with("│ weighs") and rows[8].ends_with("│ 13")
}
