// Two ways to play that always win. They're here for their claims, and the game never calls them.
part of app

// From any position in any puzzle, a child can win by taking everything down, and then picking and
// hanging one weight at a time.
pub fn can_be_won(take app: App) -> Bool {
  claim result

  puzzle = copy app.game.puzzle
  app.take_all_down()
  for hook, entry in puzzle.solution {
    invariant app.game.puzzle == puzzle
    invariant every at, hung in app.game.hung {
      if at < hook { hung == puzzle.solution[at] } else { hung is none }
    }

    weight = entry else continue
    app.pick(weight)
    app.use_hook(hook)
  }

  app.game.is_won()
}

// From any position, a child who does just what the tips say wins, in at most two moves for each
// weight.
pub fn tips_lead_to_a_win(take app: App) -> Bool {
  claim result

  puzzle = copy app.game.puzzle
  most_moves = 2 * puzzle.solution.count(entry => entry is not none)
  proof tips.two_moves_each_is_enough(app.game)
  for done in 0..most_moves {
    invariant app.game.puzzle == puzzle
    invariant can_win_in(puzzle, app.game.hung, most_moves - done)

    app.ask_for_tip()
    app.ask_for_tip()
    some(:move(tip)) = app.advice else return app.game.is_won()
    spec hung = tips.after(tip, app.game.hung)
    if tip.action is :hang { app.pick(tip.weight) }
    app.use_hook(tip.hook)
    prove app.game.hung == hung
  }

  proof tips.no_moves_means_won(puzzle, app.game.hung)
  app.game.is_won()
}
