import ./game { Game }

// This follows the spec's words, and shares no code with the program. It returns the weight of the
// load, or none if one of its rods doesn't balance.
fn weight_if_level(load: Load, hung: [Weight?]) -> Int? {
  match load {
    :hook(hook) => Int(hung[hook] else 0)
    :rod(rod) => {
      var left = 0, right = 0, total = 0
      for arm in rod.arms {
        weight = try weight_if_level(arm.load, hung)
        if arm.mark < 0 { left += weight * -arm.mark } else { right += weight * arm.mark }
        total += weight
      }

      if left == right { total } else { none }
    }
  }
}

// Returns how far right of the top string each hook is.
fn hook_places(load: Load, from: Int) -> List<Int> {
  match load {
    :hook(_) => [from]
    :rod(rod) => rod.arms.flat_map(arm => hook_places(arm.load, from + arm.mark))
  }
}

test "every puzzle can be won from its tray, and its hooks are side by side" {
  set_time_limit(120s)
  puzzle = make_puzzle(each(0..level_count), each(0..deal_count))
  var game = Game.new(puzzle)
  for hook, entry in puzzle.solution {
    expect not game.is_won()
    if entry is some(weight) { game.hang(weight, hook) }
    if game.is_tray_empty() { break }
  }

  expect game.is_won() and weight_if_level(puzzle.whole, game.hung) == puzzle.weights().sum()

  places = hook_places(puzzle.whole, 0)
  for at in 1..places.size { expect places[at - 1] < places[at] }
}

test "early puzzles have one rod, and later ones branch several times" {
  rod_counts = List.filled_by(level_count, level => make_puzzle(level, 0).whole.rods().size)
  expect rod_counts == [1, 1, 1, 1, 2, 2, 3, 3, 3, 4, 4, 5]
}

test "each level has many different puzzles" {
  set_time_limit(120s)
  level = each(0..level_count)
  var different = List<Puzzle>()
  for deal in 0..deal_count { different.push_unique(make_puzzle(level, deal)) }
  expect different.size >= 6
}
