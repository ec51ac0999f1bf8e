// A mobile and its tray of weights. A puzzle can only be made from one of its solutions.
import ./mobile { Load, Rod, Weight, nothing_turns }

// `solution` has an entry for each hook, and the tray starts with exactly its weights.
pub type Puzzle { pub readonly whole: Load, pub readonly solution: List<Weight?> }
  claim nothing_turns(@whole, @solution)

// Returns none unless the hooks are numbered from 0, each has an entry, and the mobile balances.
pub fn Puzzle.of(take top: Rod, take solution: List<Weight?>) -> Puzzle? {
  whole = Load.rod(top)
  if whole.hooks() != List.filled_by(solution.size, hook => hook) { return none }
  if not whole.is_balanced(solution) { return none }
  Puzzle { whole, solution }
}

// Returns how many weights with this number the tray starts with.
pub fn Puzzle.stock(self, weight: Weight) -> Size { @solution.count(entry => entry == weight) }

// Returns the weights that the tray starts with. They're sorted, so they give nothing away.
pub fn Puzzle.weights(self) -> List<Weight> { @solution.filter_map(entry => entry).sorted() }
