// Every key, and random play, checked against all the rules at once and against the model.
import ../helpers/model { Model }
import ../helpers/moves { Move, every_key, usual_spelling }
import ../helpers/player { Player }
import ../helpers/puzzles { Named }
import ../helpers/screen { tip_on }
import ../levels { Deal, Level }

test "whatever is pressed, each weight is on the screen once, and the rods and the help are true" (
  level: Level,
  deal: Deal,
  moves: List<Move>,
) {
  set_time_limit(120s)
  var player = Player.dealt(level, deal)
  for move in moves.first_items(70) {
    screen = player.play(move)
    weights = player.app.game.puzzle.weights()
    for weight in 1..=9 {
      expect screen.count("▐ {weight} ▌") == weights.count(other => other == weight)
    }

    player.expect_no_false_level()
    if player.app.shows_help { _ = player.expect_true_help() }
  }

  player.expect_true_dips_soon()
  player.expect_true_dips_at_rest()
  mobile = player.mobile()
  expect mobile.whole == player.app.game.puzzle.whole and mobile.hung == player.app.game.hung
}

fn Player.start_model(edit self) -> Model {
  var model = Model { level: @app.level + 1 }
  model.start(@mobile(), @app.game.puzzle.weights())
  model
}

// Presses a key in the game and in the model, and expects the screen to show what the model has.
// The window has the size `window` just for that key, and is read at 80 by 24.
fn Player.press_with(edit self, edit model: Model, key: Str, window: (Int, Int) = (80, 24)) {
  before = @mobile()
  sees_puzzle = @resize(window).contains("●")
  _ = @press(key)
  @session.resize((80, 24))
  if model.press(usual_spelling(key), before, sees_puzzle) {
    model.start(@mobile(), @app.game.puzzle.weights())
  } else {
    expect @mobile().whole == before.whole
  }

  expect @read_screen() == model.on_screen()
  if @app.notice is none { expect tip_on(@look()) == model.tip() }
  if @app.notice is none and model.is_won {
    expect @look().contains("with a tip!") == model.memory.helped.has(model.level)
  }
}

test "each key does what a plain version of the game does, however the terminal sends it" {
  set_time_limit(120s)
  var player = Player(each(Named.seesaw, :other_wings, :crowded_fours))
  var model = player.start_model()

  // This plays to the middle of a puzzle, to a nudge, to a told move, or to a win.
  opening = each("1a2b3", "t", "1a2btt", "h1a2b3c4d5e6f7g\t2", player.solution_keys().lower_ascii())
  for char in opening.chars { player.press_with(edit model, "{char}") }

  // No puzzle fits the second window, and only those with one rod fit the third.
  window = each((80, 24), (60, 20), (80, 18))
  for key in every_key() {
    var branch = player.branch()
    var expected = copy model
    branch.press_with(edit expected, key, window)
  }
}

test "the screen agrees with a plain version of the game after any moves" (
  level: Level,
  deal: Deal,
  moves: List<Move>,
) {
  set_time_limit(120s)
  var player = Player.dealt(level, deal)
  var model = player.start_model()
  for move in moves.first_items(55) {
    for key in move.keys(player.app.game.puzzle) { player.press_with(edit model, key) }
  }

  expect player.read_screen() == model.on_screen()
}

// These are on both sides of the sizes at which the puzzles stop fitting.
const windows: [(Int, Int); 8] = [
  (80, 24),
  (0, 0),
  (60, 20),
  (71, 24),
  (72, 24),
  (80, 13),
  (80, 18),
  (80, 19),
]

test "the screen agrees with a plain version of the game as the window shrinks and grows" (
  level: Level,
  deal: Deal,
  moves: List<(Move, u8)>,
) {
  set_time_limit(120s)
  var player = Player.dealt(level, deal)
  var model = player.start_model()
  for (move, choice) in moves.first_items(28) {
    for key in move.keys(player.app.game.puzzle) {
      player.press_with(edit model, key, windows[choice % windows.size])
    }
  }

  expect player.read_screen() == model.on_screen()
}
