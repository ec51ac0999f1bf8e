// The next move on the way to the nearest win, and how it's put to a child.
import ./game { Game }
import ./mobile { Load, Weight }
import ./picture { hook_letter }
import ./solver

pub type Action = take_down | hang
pub data Tip { action: Action, weight: Weight, hook: Size }

// Returns how many of the hung weights an arrangement leaves where they are.
fn kept(hung: [Weight?], arrangement: [Weight?]) -> Size {
  require hung.size == arrangement.size

  var count = 0
  for hook, entry in hung {
    if entry is not none and entry == arrangement[hook] { count += 1 }
  }

  count
}

// Returns the win that keeps the most. A tie goes to the smaller weights, from the first hook on.
fn aim(game: Game) -> List<Weight?> {
  solver.all_wins(game.puzzle)
      .min_by(win => (-kept(game.hung, win), win.map(entry => Int(entry else 0))))
    else panic("a puzzle's own solution wins")
}

// Returns none if the game is won.
pub fn next_tip(game: Game) -> Tip? {
  target = aim(game)
  var misplaced = List<Tip>(), missing = List<Tip>()
  for hook, entry in game.hung {
    if entry == target[hook] { continue }
    if entry is some(weight) {
      misplaced.push(Tip { action: :take_down, weight, hook })
    } else if target[hook] is some(weight) {
      missing.push(Tip { action: :hang, weight, hook })
    }
  }

  // On a tie, this is the earliest hook.
  choices = if misplaced.is_empty() { missing } else { misplaced }
  choices.min_by(tip => -rods_above(game.puzzle.whole, tip.hook))
}

fn rods_above(whole: Load, hook: Size) -> Size {
  whole.rods().count(rod => Load.rod(rod).hooks().has(hook))
}

// Returns the position in `whole.rods()` of the rod that the tip is about.
pub fn Tip.rod(self, whole: Load) -> Size {
  whole.rod_with(@hook) else panic("a puzzle's hooks all hang from rods")
}

pub fn Tip.nudge_text(self, whole: Load) -> Text {
  var letters = List<Text>()
  for arm in whole.rods()[@rod(whole)].arms {
    if arm.load is :hook(hook) { letters.push("{hook_letter(hook)}") }
  }

  match @action {
    :take_down => "A weight has to move. Think about {listed(letters)}."
    :hang => "So far so good. Think about {listed(letters)}."
  }
}

pub fn Tip.move_text(self) -> Text {
  match @action {
    :take_down => "Take the {@weight} down: press {hook_letter(@hook)}."
    :hang => "Hang the {@weight} on {hook_letter(@hook)}."
  }
}

// Returns "A", "A and B" or "A, B and C".
fn listed(words: [Text]) -> Text {
  last = words.size - 1
  if last == 0 { words[0] } else { "{words[..last].join(", ")} and {words[last]}" }
}
