import ./levels { deal_count, level_count, make_puzzle }
import ./helpers/plain
import ./helpers/puzzles { Named }

test "a puzzle may be won in one way, or in several" {
  expect all_wins(Named.wings.puzzle()) == [[1, 4, 2, 8]]
  expect all_wins(Named.two_ways.puzzle()) == [[2, 6, 4, 3], [3, 4, 6, 2]]
  expect all_wins(Named.spare_hooks.puzzle()) == [[none, 6, none, 2], [2, none, 6, none]]
}

test "every puzzle has just the wins that a plain search finds" {
  set_time_limit(120s)
  puzzle = make_puzzle(each(0..level_count), each(0..deal_count))
  found = all_wins(puzzle)
  expected = plain.ways_to_win(puzzle.whole.rods(), puzzle.solution.size, puzzle.weights())
  expect found.size == expected.size and expected.all(win => found.has(win))
}
