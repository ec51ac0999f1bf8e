// Finds every way to win a puzzle, by trying every arrangement. Seven hooks have at most 5,040.
part proofs/solver

import ./mobile { Weight, nothing_turns }
import ./puzzle { Puzzle }

// The arrangement has all the tray's weights, and every rod balances.
pub spec fn wins(puzzle: Puzzle, arrangement: [Weight?]) -> Bool {
  arrangement.size == puzzle.solution.size
    and nothing_turns(puzzle.whole, arrangement)
    and every weight: Weight {
      arrangement.count(entry => entry == weight) == puzzle.stock(weight)
    }
}

pub fn all_wins(puzzle: Puzzle) -> List<List<Weight?>> {
  claim every found in result { wins(puzzle, found) }
  claim every other: List<Weight?> {
    if wins(puzzle, other) { result.has(other) }
  }

  wins_starting(puzzle, [])
}

// `start` has the entries for the first hooks.
fn wins_starting(puzzle: Puzzle, start: [Weight?]) -> List<List<Weight?>> {
  proved require start.size <= puzzle.solution.size
  proved require every entry: Weight? { copies(start, entry) <= copies(puzzle.solution, entry) }
  claim every found in result { wins(puzzle, found) }
  claim every other: List<Weight?> {
    if wins(puzzle, other) and start.is_prefix_of(other) { result.has(other) }
  }

  var found = List<List<Weight?>>()
  if start.size == puzzle.solution.size {
    prove every weight: Weight { copies(start, weight) == puzzle.stock(weight) } by {
      makes_up_the_rest(start, puzzle.solution, weight)
    }

    if puzzle.whole.is_balanced(start) { found.push(start) }
    return found
  }

  // No weight is 0, so that leaves the next hook empty.
  for number in 0..10 {
    invariant every other: List<Weight?> {
      if wins(puzzle, other) and start.is_prefix_of(other) and (other[start.size] else 0) < number {
        found.has(other)
      }
    }

    next = Weight.of(number)
    prove every other: List<Weight?> {
      if wins(puzzle, other) and start.is_prefix_of(other) and other[start.size] == next {
        copies(start, next) < copies(puzzle.solution, next) and (start + [next]).is_prefix_of(other)
      }
    } by {
      next_is_left_over(puzzle, other, start)
    }

    if copies(start, next) < copies(puzzle.solution, next) {
      found.append(wins_starting(puzzle, start + [next]))
    }
  }

  found
}

fn copies(entries: [Weight?], wanted: Weight?) -> Size { entries.count(entry => entry == wanted) }
