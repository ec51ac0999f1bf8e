// The spec's rule for a rod, in its own words. It shares no code with the program, which it checks.
import ./mobile { Load, Rod, Side, Weight }

// Returns the weights that hang from a load, from left to right.
pub fn weights_on(load: Load, hung: [Weight?]) -> List<Int> {
  match load {
    :hook(hook) => if hung[hook] is some(weight) { [weight] } else { [] }
    :rod(rod) => rod.arms.flat_map(arm => weights_on(arm.load, hung))
  }
}

// Returns the side with more weight times distance, counting everything that hangs beneath it.
pub fn heavier_side(rod: Rod, hung: [Weight?]) -> Side? {
  var left = 0, right = 0
  for arm in rod.arms {
    for weight in weights_on(arm.load, hung) {
      if arm.mark < 0 { left += weight * -arm.mark } else { right += weight * arm.mark }
    }
  }

  if left > right { :left } else if left < right { :right } else { none }
}
