// Which way the rods dip on the screen, how far, and how soon.
import ../helpers/moves { Slot, hang_keys }
import ../helpers/plain { has_greater_share }
import ../helpers/player { Player }
import ../helpers/reading { SeenRod }
import ../helpers/windows { WindowColumns, WindowRows }
import ../levels { Deal, Level, level_count }
import ../mobile { Side, hook_letter }

test "a rod tips after a move, and then the screen rests" {
  var player = Player(:seesaw)
  start = player.press("3a")
  expect player.settle() != start and player.app.tilts() == [-85]
}

test "a rod is shown dipping to the side with more weight times distance" {
  var player = Player(:seesaw)
  (keys, dip) = each(("3a", Side.left), ("1a", :left), ("1b", :right), ("1a3b", :right))
  _ = player.settle(keys)
  expect player.dips() == [dip]
}

test "each rod is shown at its own tilt, which counts the weights on the rods beneath it" {
  var player = Player(:first_branch)
  cases: List<(Text, List<Side?>)> = [
    ("3c", [:right, none]),
    ("2a", [:right, :left]),
    ("1b", [none, none]),
    ("c", [:left, none]),
    ("a", [:left, :right]),
    ("r", [none, none]),
  ]
  for (keys, dips) in cases {
    _ = player.settle(keys)
    expect player.dips() == dips
  }
}

test "a move in mid-swing doesn't make the rod jump" {
  var player = Player(:seesaw)
  _ = player.press("3a")
  player.skip(3)
  before = player.app.tilts()
  _ = player.press("1b")
  expect player.app.tilts() == before and before == [-39]
}

test "at every level, the rods dip truly within a fifth of a second of each move, and at rest" {
  set_time_limit(120s)
  var player = Player.dealt(each(0..level_count))
  weights = player.app.game.puzzle.weights()

  // This fills the hooks in the tray's order, and then empties them, which swings rods both ways.
  moves = List.filled_by(weights.size, at => hang_keys(weights[at], at))
    + List.filled_by(weights.size, at => "{hook_letter(at)}")
  for keys in moves + [player.solution_keys()] {
    _ = player.press(keys)
    player.expect_true_dips_soon()
    player.expect_true_dips_at_rest()
  }

  expect player.dips().all(dip => dip is none) and player.look().contains("You balanced it!")
}

fn lowest_of_stairs(typed: Str, size: (Int, Int)) -> SeenRod {
  var player = Player(:stairs, size)
  _ = player.settle(typed)
  player.mobile().rods[2]
}

test "close shares may look alike in a small window, and differ in a larger one" {
  for keys in ["3b", "3b1a"] { expect lowest_of_stairs(keys, (80, 24)).dip == :right }
  expect lowest_of_stairs("3b", (80, 24)).drop == lowest_of_stairs("3b1a", (80, 24)).drop
  expect lowest_of_stairs("1a", (80, 24)).drop == lowest_of_stairs("3b1a", (80, 24)).drop
  expect lowest_of_stairs("3b", (120, 40)).drop > lowest_of_stairs("3b1a", (120, 40)).drop
}

// Compares each rod on the screen after each of these moves with itself after each of the others.
fn Player.expect_dips_in_order(edit self, moves: [Text]) {
  mobiles = moves.map(keys => {
    _ = @settle(keys, skips_swing: true)
    @mobile()
  })

  for mobile in mobiles {
    for other in mobiles {
      for at, seen in mobile.rods {
        if has_greater_share(seen.rod, mobile.hung, other.hung) {
          expect seen.drop >= other.rods[at].drop
        }
      }
    }
  }
}

test "at every level, a rod at rest never dips less for a greater share" {
  set_time_limit(120s)
  var player = Player.dealt(each(0..level_count), size: each((80, 24), (120, 40)))
  weights = player.app.game.puzzle.weights()
  hook_count = player.app.game.hung.size

  // This fills the hooks in the tray's order, starting from each hook in turn.
  var moves = List<Text>()
  for start in 0..hook_count {
    moves.push("r")
    for at, weight in weights { moves.push(hang_keys(weight, (start + at) % hook_count)) }
  }

  player.expect_dips_in_order(moves)
}

test "a rod at rest never dips less for a greater share, in any puzzle and window" (
  level: Level,
  deal: Deal,
  columns: WindowColumns,
  rows: WindowRows,
  moves: [(Slot, Slot); 12],
) {
  set_time_limit(120s)
  var player = Player.dealt(level, deal, (columns, rows))
  (weights, hook_count) = (player.app.game.puzzle.weights(), player.app.game.hung.size)
  player.expect_dips_in_order(moves.map(((slot, hook)) => {
    hang_keys(weights[slot % weights.size], hook % hook_count)
  }))
}
