// The spec's rules for rods and for winning, written plainly. They share no code with the program.
import ./mobile { Load, Rod, Side, Weight }

// Returns the weights that hang from a load, from left to right.
fn weights_on(load: Load, hung: [Weight?]) -> List<Int> {
  match load {
    :hook(hook) => if hung[hook] is some(weight) { [weight] } else { [] }
    :rod(rod) => rod.arms.flat_map(arm => weights_on(arm.load, hung))
  }
}

// Returns the side with more weight times distance, counting everything that hangs beneath it.
pub fn heavier_side(rod: Rod, hung: [Weight?]) -> Side? {
  var left = 0, right = 0
  for arm in rod.arms {
    for weight in weights_on(arm.load, hung) {
      if arm.mark < 0 { left += weight * -arm.mark } else { right += weight * arm.mark }
    }
  }

  if left > right { :left } else if left < right { :right } else { none }
}

// Returns the multiplication on one side of a rod, as README.md shows it.
pub fn multiplication(rod: Rod, side: Side, hung: [Weight?]) -> Text {
  var products = List<Text>(), total = 0
  for arm in rod.arms {
    distance = if side is :left { -arm.mark } else { arm.mark }
    weights = weights_on(arm.load, hung)
    if distance < 0 or weights.is_empty() { continue }

    added = weights.map(weight => "{weight}").join("+")
    products.push(if weights.size > 1 { "({added}) × {distance}" } else { "{added} × {distance}" })
    total += weights.sum() * distance
  }

  if products.is_empty() { "nothing = 0" } else { "{products.join(" + ")} = {total}" }
}

// Puts each weight on each free hook in turn, and returns the arrangements that level every rod.
pub fn ways_to_win(rods: [Rod], hook_count: Size, tray: [Weight]) -> List<List<Weight?>> {
  var arrangements = Set.of([List.filled<Weight?>(hook_count, none)])
  for weight in tray {
    var fuller = Set<List<Weight?>>()
    for hung in arrangements {
      for hook, entry in hung {
        if entry is none { fuller.add(hung[..hook] + [weight] + hung[hook + 1..]) }
      }
    }

    arrangements = fuller
  }

  arrangements.keys().filter(hung => rods.all(rod => heavier_side(rod, hung) is none))
}
