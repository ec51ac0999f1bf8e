import ./helpers/samples { branching, hook_at, seesaw }

test "a puzzle's tray holds the weights of its solution, in order of size" {
  puzzle = Puzzle.of(branching(), [2, 1, 2]) else panic("it balances")
  expect puzzle.weights() == [1, 2, 2]
  expect puzzle.stock(2) == 2 and puzzle.stock(3) == 0
}

test "there's no puzzle without a solution" {
  expect Puzzle.of(seesaw(), [2, 1]) is none
  expect Puzzle.of(branching(), [2, 2, 1]) is none
}

test "each weight of a solution needs a hook of its own" {
  expect Puzzle.of(seesaw(), [1, 2, 3]) is none
  expect Puzzle.of(seesaw(), [1]) is none
  expect Puzzle.of(Rod { arms: [hook_at(-1, 0), hook_at(1, 0)] }, [1, 1]) is none
}
