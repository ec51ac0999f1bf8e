import ./mobile { Rod }
import ./helpers/samples { branching, hook_at }

fn branching_game() -> Game {
  Game.new(Puzzle.of(branching(), [2, 1, 2]) else panic("it balances"))
}

// The tray has a 1 and a 2, and there are hooks at all four marks.
fn game_with_spare_hooks() -> Game {
  rod = Rod { arms: [hook_at(-2, 0), hook_at(-1, 1), hook_at(1, 2), hook_at(2, 3)] }
  Game.new(Puzzle.of(rod, [1, none, 2, none]) else panic("it balances"))
}

test "a bare mobile is level, but it hasn't won" {
  game = branching_game()
  expect game.puzzle.whole.is_balanced(game.hung) and not game.is_won()
}

test "hanging the last weight wins, and taking it down undoes that" {
  var game = branching_game()
  game.hang(2, 0)
  game.hang(1, 1)
  expect not game.is_won()
  game.hang(2, 2)
  expect game.is_won()
  game.take_down(2)
  expect not game.is_won() and game.in_tray(2) == 1
}

test "a level top rod isn't enough" {
  var game = branching_game()
  game.hang(2, 0)
  game.hang(2, 1)
  game.hang(1, 2)
  expect game.is_tray_empty() and not game.is_won()
}

test "an arrangement that the puzzle wasn't made from wins too" {
  var game = game_with_spare_hooks()
  game.hang(2, 1)
  game.hang(1, 3)
  expect game.hung != game.puzzle.solution and game.is_won()
}

test "a weight that's replaced goes back to the tray" {
  var game = game_with_spare_hooks()
  game.hang(1, 0)
  game.hang(2, 0)
  expect game.hung == [2, none, none, none] and game.in_tray(1) == 1 and game.in_tray(2) == 0
}
