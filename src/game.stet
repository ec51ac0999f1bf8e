// A puzzle in play: what hangs where, how it got there, and whether that wins.
part proofs/game

import ./mobile { Weight, hooks_of, nothing_turns, weight_beneath }
import ./puzzle { Puzzle }
import ./solver

// The tray isn't stored. It's whatever isn't on a hook, so a weight can't be lost.
pub type Game {
  pub readonly puzzle: Puzzle,
  pub readonly hung: List<Weight?>,
  // The game before the last step. It's shared, since the screen copies the game for every event.
  pub readonly previous: Frozen<Game>? = none,
}
  claim @hung.size == @puzzle.solution.size
  // No weight is doubled.
  claim every weight: Weight { @on_hooks(weight) <= @puzzle.stock(weight) }
  // Every step changed the hung weights, and the first one started from the bare mobile.
  claim match @previous {
    some(previous) => previous.puzzle == @puzzle and previous.hung != @hung
    none => every entry in @hung { entry is none }
  }
  // A change to the hung weights is one step, and nothing else is a step.
  claim every method {
    if @hung == old @hung {
      self == old self
    } else {
      @previous is some(previous) and previous.value == old self
    }
  }

pub fn Game.new(take puzzle: Puzzle) -> Game {
  claim result.puzzle == puzzle and every entry in result.hung { entry is none }

  Game { hung: List.filled(puzzle.solution.size, none), puzzle }
}

fn Game.on_hooks(self, weight: Weight) -> Size { @hung.count(entry => entry == weight) }

// Returns how many weights with this number are in the tray.
pub fn Game.in_tray(self, weight: Weight) -> Int { @puzzle.stock(weight) - @on_hooks(weight) }

pub fn Game.is_tray_empty(self) -> Bool {
  claim result == every weight: Weight { @on_hooks(weight) == @puzzle.stock(weight) }

  for weight in 1..=9 {
    if @in_tray(weight) > 0 { return false }
  }

  true
}

// Every move goes through here. It's a step only if it changes something.
fn Game.rearrange(edit self, take hung: List<Weight?>) {
  proved require hung.size == @hung.size
  proved require every weight: Weight {
    hung.count(entry => entry == weight) <= @puzzle.stock(weight)
  }

  if hung != @hung {
    self = Game { puzzle: copy @puzzle, hung, previous: Frozen.of(self) }
  }
}

// Hangs a weight from the tray. Whatever was on the hook goes back there.
pub fn Game.hang(edit self, weight: Weight, hook: Size) {
  require hook < @hung.size
  proved require @in_tray(weight) > 0
  claim @puzzle == old @puzzle
  claim every at, entry in @hung {
    entry == if at == hook { weight } else { (old @hung)[at] }
  }

  var hung = @hung
  hung[hook] = weight
  @rearrange(hung)
}

pub fn Game.take_down(edit self, hook: Size) {
  require hook < @hung.size
  claim @puzzle == old @puzzle
  claim every at, entry in @hung {
    if at == hook { entry is none } else { entry == (old @hung)[at] }
  }

  var hung = @hung
  hung[hook] = none
  @rearrange(hung)
}

pub fn Game.take_all_down(edit self) {
  claim @puzzle == old @puzzle and every entry in @hung { entry is none }

  @rearrange(List.filled(@hung.size, none))
}

pub fn Game.is_won(self) -> Bool {
  // Any arrangement of all the weights wins if it balances, and nothing else does.
  claim result
    == (nothing_turns(@puzzle.whole, @hung)
      and every weight: Weight { @on_hooks(weight) == @puzzle.stock(weight) })

  claim result == solver.wins(@puzzle, @hung)  // The tips go by the same rule.

  // So there's always a way to win.
  claim if @hung == @puzzle.solution { result }

  @is_tray_empty() and @puzzle.whole.is_balanced(@hung)
}
