import ./levels { Deal, Level, deal_count, level_count, make_puzzle }
import ./helpers/plain

// Does just what the tips say. Each has to be the one that the plain rules give.
fn expect_tips_win(take game: Game) {
  (whole, tray) = (copy game.puzzle.whole, game.puzzle.weights())
  ways = plain.ways_to_win(whole.rods(), game.hung.size, tray)
  for _ in 0..2 * tray.size {
    tip = next_tip(game) else break
    said = plain.PlainTip {
      rod: tip.rod(whole),
      nudge: tip.nudge_text(whole),
      move: tip.move_text(none),
    }

    expect said == plain.tip_for(whole.rods(), ways, game.hung)
    expect said.nudge.starts_with("So far so good") == ways.any(win => only_adds_to(game.hung, win))
    match tip.action {
      :take_down => game.take_down(tip.hook)
      :hang => game.hang(tip.weight, tip.hook)
    }
  }

  expect ways.has(game.hung) and next_tip(game) is none
}

fn only_adds_to(hung: [Weight?], win: [Weight?]) -> Bool {
  List.filled_by(hung.size, hook => hung[hook] else win[hook]) == win
}

test "in every puzzle, the tips lead to a win from the tray's order" {
  set_time_limit(120s)
  var game = Game.new(make_puzzle(each(0..level_count), each(0..deal_count)))
  for hook, weight in game.puzzle.weights() { game.hang(weight, hook) }
  expect_tips_win(game)
}

test "the tips lead to a win from any position" (level: Level, deal: Deal, moves: List<(u8, u8)>) {
  set_time_limit(120s)
  var game = Game.new(make_puzzle(level, deal))
  tray = game.puzzle.weights()
  for (slot, hook) in moves {
    weight = tray[slot % tray.size]
    if game.in_tray(weight) > 0 { game.hang(weight, hook % game.hung.size) }
  }

  expect_tips_win(game)
}

// These have spare hooks or four weights on one rod, so they have the most ties between wins.
test "the tips lead to a win from every position in levels 2 and 4" {
  set_time_limit(120s)
  var positions: List<Game> = [Game.new(make_puzzle(each(1, 3), each(0..deal_count)))]
  for hook in 0..4 {
    for game in copy positions {
      for weight in 1..=9 {
        if game.in_tray(weight) == 0 { continue }
        var fuller = game
        fuller.hang(weight, hook)
        positions.push(fuller)
      }
    }
  }

  for game in positions { expect_tips_win(game) }
}
