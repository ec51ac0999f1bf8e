// Why each tip brings a win one move nearer.
part of tips

proof fn in_place_bounds(hung: [Weight?], win: [Weight?]) {
  require hung.size == win.size
  claim 0 <= in_place(hung, win) <= filled(hung) and in_place(hung, win) <= filled(win)
  claim (in_place(hung, win) == filled(hung)) == keeps_all(hung, win)
  claim (moves_between(hung, win) == 0) == (hung == win)

  if hung.size > 0 {
    last = hung.size - 1
    in_place_bounds(hung[..last], win[..last])
    prove in_place(hung, win)
      == in_place(hung[..last], win[..last])
        + Int(hung[last] is not none and hung[last] == win[last])
  }
}

// No win takes fewer moves than the one that keeps the most, and it keeps all if any does.
proof fn aim_is_nearest(
  puzzle: Puzzle,
  hung: [Weight?],
  target: List<Weight?>,
  other: List<Weight?>,
) {
  require wins(puzzle, target), wins(puzzle, other), hung.size == target.size
  require in_place(hung, other) <= in_place(hung, target)
  claim moves_between(hung, target) <= moves_between(hung, other)
  claim if keeps_all(hung, other) { keeps_all(hung, target) }
  claim if hung == other { hung == target }

  // Both have as many weights as the tray.
  solver.leaves_spare_hooks(puzzle, target)
  solver.leaves_spare_hooks(puzzle, other)
  in_place_bounds(hung, target)
  in_place_bounds(hung, other)
}

proof fn tip_saves_a_move(tip: Tip, hung: [Weight?], target: [Weight?]) {
  require leads_toward(tip, hung, target)
  claim moves_between(after(tip, hung), target) == moves_between(hung, target) - 1

  prove in_place(after(tip, hung), target) == in_place(hung, target) + Int(tip.action is :hang)
}

// A weight that's missing from its hook is in the tray, as long as no other is out of place.
proof fn missing_weight_is_spare(hung: [Weight?], win: [Weight?], hook: Int, weight: Weight) {
  require keeps_all(hung, win)
  claim hung.count(entry => entry == weight)
      + Int(0 <= hook < hung.size and hung[hook] is none and win[hook] == weight)
    <= win.count(entry => entry == weight)

  if hung.size > 0 {
    missing_weight_is_spare(hung[..hung.size - 1], win[..win.size - 1], hook, weight)
  }
}

// At worst, every weight comes down and goes up again.
pub proof fn two_moves_each_is_enough(game: Game) {
  claim can_win_in(game.puzzle, game.hung, 2 * filled(game.puzzle.solution))

  solver.makes_up_the_rest(game.hung, game.puzzle.solution, none)
  in_place_bounds(game.hung, game.puzzle.solution)
  prove wins(game.puzzle, game.puzzle.solution)
}

pub proof fn no_moves_means_won(puzzle: Puzzle, hung: List<Weight?>) {
  require hung.size == puzzle.solution.size
  claim if can_win_in(puzzle, hung, 0) { wins(puzzle, hung) }

  prove every win: List<Weight?> {
    if wins(puzzle, win) and moves_between(hung, win) <= 0 { hung == win }
  }
}
