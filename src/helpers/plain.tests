// The spec's rules for rods and for winning, written plainly. They share no code with the program.
import ../mobile { Load, Rod, Side, Weight }

// Returns the weights that hang from a load, from left to right.
fn weights_on(load: Load, hung: [Weight?]) -> List<Int> {
  match load {
    :hook(hook) => if hung[hook] is some(weight) { [weight] } else { [] }
    :rod(rod) => rod.arms.flat_map(arm => weights_on(arm.load, hung))
  }
}

// Returns the number that the help owes each rod, if any. The top rod comes first.
pub fn labels_due(rods: [Rod], hung: [Weight?]) -> List<Int?> {
  var due: List<Int?> = [none]
  for rod in rods[1..] {
    weights = weights_on(:rod(rod), hung)
    due.push(if weights.is_empty() { none } else { weights.sum() })
  }

  due
}

// Returns the weight times distance on the left and on the right, counting everything beneath.
fn side_totals(rod: Rod, hung: [Weight?]) -> (Int, Int) {
  var left = 0, right = 0
  for arm in rod.arms {
    for weight in weights_on(arm.load, hung) {
      if arm.mark < 0 { left += weight * -arm.mark } else { right += weight * arm.mark }
    }
  }

  (left, right)
}

pub fn heavier_side(rod: Rod, hung: [Weight?]) -> Side? {
  (left, right) = side_totals(rod, hung)
  if left > right { :left } else if left < right { :right } else { none }
}

// Returns whether the rod's heavier side has a greater share with `hung` than it has with `other`.
pub fn has_greater_share(rod: Rod, hung: [Weight?], other: [Weight?]) -> Bool {
  ((left, right), (other_left, other_right)) = (side_totals(rod, hung), side_totals(rod, other))
  max(left, right) * (other_left + other_right) > max(other_left, other_right) * (left + right)
}

// Returns the multiplication on one side of a rod, as README.md shows it.
pub fn multiplication(rod: Rod, side: Side, hung: [Weight?]) -> Text {
  var products = List<Text>(), total = 0
  for arm in rod.arms {
    distance = if side is :left { -arm.mark } else { arm.mark }
    weights = weights_on(arm.load, hung)
    if distance < 0 or weights.is_empty() { continue }

    added = weights.map(weight => "{weight}").join("+")
    products.push(if weights.size > 1 { "({added}) × {distance}" } else { "{added} × {distance}" })
    total += weights.sum() * distance
  }

  if products.is_empty() { "nothing = 0" } else { "{products.join(" + ")} = {total}" }
}

// Puts each weight on each free hook in turn, and returns the arrangements that level every rod.
pub fn ways_to_win(rods: [Rod], hook_count: Size, tray: [Weight]) -> List<List<Weight?>> {
  var arrangements = Set.of([List.filled<Weight?>(hook_count, none)])
  for weight in tray {
    var fuller = Set<List<Weight?>>()
    for hung in arrangements {
      for hook, entry in hung {
        if entry is none { fuller.add(hung[..hook] + [weight] + hung[hook + 1..]) }
      }
    }

    arrangements = fuller
  }

  arrangements.keys().filter(hung => rods.all(rod => heavier_side(rod, hung) is none))
}

const letters = ["A", "B", "C", "D", "E", "F", "G"]

// Returns how many rods are above each of a load's hooks, from left to right.
fn depths(load: Load) -> List<Int> {
  :rod(rod) = load else return [0]
  rod.arms.flat_map(arm => depths(arm.load)).map(depth => depth + 1)
}

fn staying(hung: [Weight?], win: [Weight?]) -> Int {
  List.filled_by(hung.size, hook => Int(hung[hook] is not none and hung[hook] == win[hook])).sum()
}

fn is_nearer(hung: [Weight?], win: [Weight?], other: [Weight?]) -> Bool {
  if staying(hung, win) != staying(hung, other) { return staying(hung, win) > staying(hung, other) }
  for hook in 0..hung.size {
    if win[hook] != other[hook] { return (win[hook] else 0) < (other[hook] else 0) }
  }

  false
}

// `rod` is a position in the list of rods.
pub data PlainTip { rod: Int, nudge: Text, move: Text }

// Returns the tip that NOTES.md gives for a position that isn't won. The top rod comes first.
pub fn tip_for(rods: [Rod], wins: [List<Weight?>], hung: [Weight?]) -> PlainTip {
  var aim = wins[0]
  for win in wins {
    if is_nearer(hung, win, aim) { aim = win }
  }

  differing = List.filled_by(hung.size, hook => hook).filter(hook => hung[hook] != aim[hook])
  wrong = differing.filter(hook => hung[hook] is not none)
  hooks = if wrong.is_empty() { differing } else { wrong }
  depth = depths(:rod(rods[0]))
  chosen = hooks.sorted_by(hook => (-depth[hook], letters[hook]))[0]

  rod = rods.find_where(each_rod => each_rod.arms.any(arm => arm.load == :hook(chosen)))
    else panic("the hook is on no rod")
  named =
    rods[rod].arms.filter_map(arm => if arm.load is :hook(hook) { letters[hook] } else { none })
  names = match named {
    [a] => "{a}"
    [a, b] => "{a} and {b}"
    [a, b, c] => "{a}, {b} and {c}"
    [a, b, c, d] => "{a}, {b}, {c} and {d}"
    else => panic("no rod has more than four hooks")
  }

  (opening, move) = if hung[chosen] is some(weight) {
    ("A weight has to move.", "Take the {weight} down: press {letters[chosen]}.")
  } else {
    ("So far so good.", "Hang the {aim[chosen] else 0} on {letters[chosen]}.")
  }

  PlainTip { rod, nudge: "{opening} Think about {names}.", move }
}
