// The levels, and how their puzzles are made.
//
// A puzzle is built from the bottom up, already solved: weights are drawn at random, and each rod's
// loads are moved to marks where they balance. A level and a deal always give the same puzzle, and
// there are few enough of both for the tests to try every one.
import random { Rng }
import ./mobile { Arm, Load, Mark, Rod, Weight }
import ./puzzle { Puzzle }

pub const level_count = 12
pub const deal_count = 50

pub type Level = Int where 0 <= it < level_count
pub type Deal = Int where 0 <= it < deal_count

// The most marks between the outermost hooks. It's what fits in 80 columns.
const max_span = 14

// A tray is dull if it has more weights of one number than this.
const max_alike = 2

// What hangs from what. A spare hook is one that the solution leaves empty.
type Shape = hook | spare | rod(List<Shape>)

// `reach` is the farthest mark from a rod's string.
type Recipe { title: Text, reach: Mark, heaviest: Weight, loads: List<Shape> }

const pair: Shape = :rod([:hook, :hook])
const trio: Shape = :rod([:hook, :hook, :hook])
const chain: Shape = :rod([:hook, pair])

const recipes: List<Recipe> = [
  Recipe { title: "Seesaw", reach: 3, heaviest: 4, loads: [:hook, :hook] },
  Recipe { title: "Pick a Hook", reach: 4, heaviest: 6, loads: [:hook, :hook, :spare, :spare] },
  Recipe { title: "Two Against One", reach: 3, heaviest: 5, loads: [:hook, :hook, :hook] },
  Recipe { title: "Clothesline", reach: 4, heaviest: 6, loads: [:hook, :hook, :hook, :hook] },
  Recipe { title: "First Branch", reach: 3, heaviest: 6, loads: [:hook, pair] },
  Recipe { title: "Apple Tree", reach: 4, heaviest: 7, loads: [:hook, :hook, pair] },
  Recipe { title: "Two Wings", reach: 4, heaviest: 8, loads: [pair, pair] },
  Recipe { title: "Staircase", reach: 4, heaviest: 9, loads: [:hook, chain] },
  Recipe { title: "Wind Chimes", reach: 5, heaviest: 9, loads: [:hook, pair, trio] },
  Recipe { title: "Jellyfish", reach: 5, heaviest: 9, loads: [pair, chain] },
  Recipe { title: "Chandelier", reach: 5, heaviest: 9, loads: [trio, chain] },
  Recipe { title: "Grand Mobile", reach: 5, heaviest: 9, loads: [:hook, chain, chain] },
]

pub fn title(level: Level) -> Str { recipes[level].title }

// Returns the level as a child sees it, such as "1. Seesaw".
pub fn name(level: Level) -> Text { "{level + 1}. {title(level)}" }

pub fn make_puzzle(level: Level, deal: Deal) -> Puzzle {
  recipe = recipes[level]
  var rng = random.stream(level, deal), solution = List<Weight?>()
  top = make_rod(recipe.loads, recipe, edit solution, edit rng)
  Puzzle.of(top, solution) else panic("every rod was built to balance")
}

// Adds an entry to `solution` for each hook of the new load.
fn make_load(shape: Shape, recipe: Recipe, edit solution: List<Weight?>, edit rng: Rng) -> Load {
  match shape {
    :rod(shapes) => return :rod(make_rod(shapes, recipe, edit solution, edit rng))
    :hook => solution.push(rng.between(1, recipe.heaviest))
    :spare => solution.push(none)
  }

  :hook(solution.size - 1)
}

// Makes new loads until there's a way to balance them on one rod.
fn make_rod(shapes: [Shape], recipe: Recipe, edit solution: List<Weight?>, edit rng: Rng) -> Rod {
  first_hook = solution.size
  var order = copy shapes
  loop {
    rng.shuffle(edit order)
    loads = order.map(shape => make_load(shape, recipe, edit solution, edit rng))
    if is_varied(solution[first_hook..]) {
      if rng.choice(balanced_rods(loads, recipe.reach, solution)) is some(rod) { return rod }
    }

    solution.truncate(first_hook)
  }
}

// Weights that are all alike would leave the child nothing to choose.
fn is_varied(entries: [Weight?]) -> Bool {
  weights = entries.filter_map(entry => entry)
  weights.all(weight => {
    alike = weights.count(other => other == weight)
    alike <= max_alike and alike < weights.size
  })
}

// Returns each rod on which the loads balance, in their order and side by side.
fn balanced_rods(loads: [Load], reach: Mark, solution: [Weight?]) -> List<Rod> {
  weights = loads.map(load => load.weight(solution))
  var rods = List<Rod>()
  for marks in spacings(loads, reach) {
    var turning = 0
    for at, mark in marks { turning += mark * weights[at] }
    if turning != 0 { continue }

    rod = Rod { arms: List.filled_by(loads.size, at => Arm { mark: marks[at], load: loads[at] }) }
    (left, right) = Load.rod(rod).extent()
    if right - left <= max_span { rods.push(rod) }
  }

  rods
}

// Returns each way to give the loads marks so that every load is wholly left of the next.
fn spacings(loads: [Load], reach: Mark) -> List<List<Mark>> {
  var found: List<List<Mark>> = [[]], previous_right = 0
  for load in loads {
    (left, right) = load.extent()
    var longer = List<List<Mark>>()
    for marks in found {
      first = if marks.last() is some(last) { last + previous_right - left + 1 } else { -reach }
      for mark in first..=reach {
        if mark != 0 { longer.push(marks + [mark]) }
      }
    }

    (found, previous_right) = (longer, right)
  }

  found
}
