// The next move on the way to the nearest win, and how it's put to a child.
part proofs/tips

import ./game { Game }
import ./mobile { Load, Weight, hook_letter }
import ./puzzle { Puzzle }
import ./solver { wins }

pub type Action = take_down | hang
pub data Tip { action: Action, weight: Weight, hook: Size }

// How many of the hung weights an arrangement leaves where they are.
spec fn in_place(hung: [Weight?], arrangement: [Weight?]) -> Int {
  range_list(0, hung.size)
    .count(hook => hung.get(hook) is some(some(_)) and hung.get(hook) == arrangement.get(hook))
}

// The arrangement leaves them all where they are.
spec fn keeps_all(hung: [Weight?], arrangement: [Weight?]) -> Bool {
  hung.size == arrangement.size
    and every hook, entry in hung { entry is none or entry == arrangement[hook] }
}

// How many hooks have a weight.
pub spec fn filled(hung: [Weight?]) -> Int { hung.size - hung.count(entry => entry == none) }

// A weight that's out of place takes one move to come down, and a missing one takes one to go up.
pub spec fn moves_between(hung: [Weight?], arrangement: [Weight?]) -> Int {
  filled(hung) + filled(arrangement) - 2 * in_place(hung, arrangement)
}

pub spec fn can_win_in(puzzle: Puzzle, hung: [Weight?], moves: Int) -> Bool {
  any win: List<Weight?> { wins(puzzle, win) and moves_between(hung, win) <= moves }
}

// What hangs once the tip has been followed.
pub spec fn after(tip: Tip, hung: [Weight?]) -> [Weight?] {
  require tip.hook < hung.size

  hung.with_item_at(tip.hook, if tip.action is :hang { tip.weight } else { none })
}

fn kept(hung: [Weight?], arrangement: [Weight?]) -> Size {
  require hung.size == arrangement.size
  claim result == in_place(hung, arrangement)

  var count = 0
  for hook, entry in hung {
    if entry is not none and entry == arrangement[hook] { count += 1 }
  }

  count
}

// Returns the win that keeps the most. A tie goes to the smaller weights, from the first hook on.
fn aim(game: Game) -> List<Weight?> {
  claim wins(game.puzzle, result)
  claim every other: List<Weight?> {
    if wins(game.puzzle, other) { in_place(game.hung, other) <= in_place(game.hung, result) }
  }

  ways = solver.all_wins(game.puzzle)
  ways.min_by(win => (-kept(game.hung, win), win.map(entry => Int(entry else 0))))
    else panic("a puzzle's own solution wins")
}

// Returns none if the game is won.
pub fn next_tip(game: Game) -> Tip? {
  claim (result is none) == wins(game.puzzle, game.hung)

  // It says to hang a weight exactly when there's a way to win without moving any that are hung.
  claim if result is some(tip) {
    (tip.action is :hang)
      == any win: List<Weight?> { wins(game.puzzle, win) and keeps_all(game.hung, win) }
  }

  // The weight is where the tip says that it is.
  claim if result is some(tip) {
    tip.hook < game.hung.size and match tip.action {
      :take_down => game.hung[tip.hook] == tip.weight
      :hang => game.hung[tip.hook] is none and game.in_tray(tip.weight) > 0
    }
  }

  // However near a win is, following the tip brings it one move nearer.
  claim if result is some(tip) {
    every moves: Int {
      if can_win_in(game.puzzle, game.hung, moves) {
        can_win_in(game.puzzle, after(tip, game.hung), moves - 1)
      }
    }
  }

  target = aim(game)
  next = tip_toward(game, target)
  prove every other: List<Weight?> {
    if wins(game.puzzle, other) {
      moves_between(game.hung, target) <= moves_between(game.hung, other)
        and (keeps_all(game.hung, target) or not keeps_all(game.hung, other))
        and (game.hung == target or game.hung != other)
    }
  } by {
    aim_is_nearest(game.puzzle, game.hung, target, other)
  }

  if next is some(tip) {
    proof tip_saves_a_move(tip, game.hung, target)
    if tip.action is :hang {
      proof missing_weight_is_spare(game.hung, target, tip.hook, tip.weight)
    }
  }

  next
}

// The tip takes down a weight that differs from the target. If none does, it hangs a missing one.
spec fn leads_toward(tip: Tip, hung: [Weight?], target: [Weight?]) -> Bool {
  tip.hook < hung.size == target.size and match tip.action {
    :take_down => hung[tip.hook] == tip.weight and target[tip.hook] != tip.weight
    :hang => keeps_all(hung, target) and hung[tip.hook] is none and target[tip.hook] == tip.weight
  }
}

fn tip_toward(game: Game, target: [Weight?]) -> Tip? {
  require target.size == game.hung.size
  claim if result is some(tip) { leads_toward(tip, game.hung, target) } else { game.hung == target }

  var misplaced = List<Tip>(), missing = List<Tip>()
  for hook, entry in game.hung {
    invariant every tip in misplaced {
      tip.action is :take_down and leads_toward(tip, game.hung, target)
    }

    invariant every tip in missing {
      tip.action is :hang
        and tip.hook < hook
        and game.hung[tip.hook] is none
        and target[tip.hook] == tip.weight
    }

    invariant if misplaced.is_empty() {
      every at in 0..hook {
        game.hung[at] == target[at] or (game.hung[at] is none and not missing.is_empty())
      }
    }

    if entry == target[hook] { continue }
    if entry is some(weight) {
      misplaced.push(Tip { action: :take_down, weight, hook })
    } else if target[hook] is some(weight) {
      missing.push(Tip { action: :hang, weight, hook })
    }
  }

  // On a tie, this is the earliest hook.
  choices = if misplaced.is_empty() { missing } else { misplaced }
  choices.min_by(tip => -rods_above(game.puzzle.whole, tip.hook))
}

fn rods_above(whole: Load, hook: Size) -> Size {
  whole.rods().count(rod => Load.rod(rod).hooks().has(hook))
}

// Returns the position in `whole.rods()` of the rod that the tip is about.
pub fn Tip.rod(self, whole: Load) -> Size {
  whole.rod_with(@hook) else panic("a puzzle's hooks all hang from rods")
}

pub fn Tip.nudge_text(self, whole: Load) -> Text {
  var letters = List<Text>()
  for arm in whole.rods()[@rod(whole)].arms {
    if arm.load is :hook(hook) { letters.push("{hook_letter(hook)}") }
  }

  match @action {
    :take_down => "A weight has to move. Think about {listed(letters)}."
    :hang => "So far so good. Think about {listed(letters)}."
  }
}

// A hook's letter would hang a weight that's picked, so that has to go back before one comes down.
pub fn Tip.move_text(self, picked: Weight?) -> Text {
  match @action {
    :take_down if picked is not none =>
      "Take the {@weight} down: press Esc, then {hook_letter(@hook)}."
    :take_down => "Take the {@weight} down: press {hook_letter(@hook)}."
    :hang => "Hang the {@weight} on {hook_letter(@hook)}."
  }
}

// Returns "A", "A and B" or "A, B and C".
fn listed(words: [Text]) -> Text {
  last = words.size - 1
  if last == 0 { words[0] } else { "{words[..last].join(", ")} and {words[last]}" }
}
