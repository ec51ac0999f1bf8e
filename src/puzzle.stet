// A mobile and its tray of weights. A puzzle can only be made from one of its solutions.
import ./mobile { Load, Rod, Weight, hooks_of, nothing_turns }

// `solution` has an entry for each hook, and the tray starts with exactly its weights.
pub type Puzzle { pub readonly whole: Load, pub readonly solution: List<Weight?> }
  claim @whole is :rod(_)
  claim nothing_turns(@whole, @solution)
  claim has_own_hooks(@whole, @solution.size)

// The mobile has one hook for each of this many entries, and no others.
pub spec fn has_own_hooks(whole: Load, count: Int) -> Bool {
  hooks = hooks_of(whole)
  hooks.size == count and every at, hook in hooks { hook == at }
}

// Returns none unless the hooks are numbered from 0, each has an entry, and the mobile balances.
pub fn Puzzle.of(take top: Rod, take solution: List<Weight?>) -> Puzzle? {
  claim (result is not none)
    == (has_own_hooks(:rod(top), solution.size) and nothing_turns(:rod(top), solution))
  claim if result is some(puzzle) { puzzle.whole == :rod(top) and puzzle.solution == solution }

  whole = Load.rod(top)
  if whole.hooks() != List.filled_by(solution.size, hook => hook) { return none }
  if not whole.is_balanced(solution) { return none }
  Puzzle { whole, solution }
}

// Returns how many weights with this number the tray starts with.
pub fn Puzzle.stock(self, weight: Weight) -> Size { @solution.count(entry => entry == weight) }

// Returns the weights that the tray starts with. They're sorted, so they give nothing away.
pub fn Puzzle.weights(self) -> List<Weight> { @solution.filter_map(entry => entry).sorted() }

// Returns whether there are more hooks than weights.
pub fn Puzzle.has_spare_hooks(self) -> Bool { @solution.any(entry => entry is none) }

// To a child they're the same puzzle, even if they were made from different solutions. So the game
// always asks this, and not `==`, which compares the solutions too.
pub fn Puzzle.looks_like(self, other: Puzzle) -> Bool {
  @whole == other.whole and @weights() == other.weights()
}
