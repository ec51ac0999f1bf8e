// The multiplication on each side of a rod, written out for a child.
import extra/tui { Run }
import ./mobile { Arm, Rod, Side, Weight }
import ./palette

// Returns both sides' sums, with the sign that compares them.
pub fn sums(rod: Rod, hung: [Weight?]) -> List<Run> {
  [
    Run { text: "Left: {sum_text(rod, :left, hung)}", style: palette.left_side },
    Run { text: "  {comparison(rod.heavy_side(hung))}  ", style: palette.strong },
    Run { text: "Right: {sum_text(rod, :right, hung)}", style: palette.right_side },
  ]
}

// Returns a sum such as "3 × 2 + (1+4) × 1 = 11", in which each weight comes before its distance.
fn sum_text(rod: Rod, side: Side, hung: [Weight?]) -> Text {
  terms = rod.arms.filter(arm => arm.side() == side).filter_map(arm => term(arm, hung))
  (left, right) = rod.pulls(hung)
  total = if side is :left { left } else { right }
  if terms.is_empty() { "nothing = {total}" } else { "{terms.join(" + ")} = {total}" }
}

// Returns none if nothing hangs from the arm.
fn term(arm: Arm, hung: [Weight?]) -> Text? {
  weights = arm.load.hooks().filter_map(hook => hung[hook]).map(weight => "{weight}")
  match weights {
    [] => none
    [only] => "{only} × {arm.mark.abs()}"
    else => "({weights.join("+")}) × {arm.mark.abs()}"
  }
}

table comparison(heavy_side: Side?) -> Str {
  some(:left)  => ">"
  some(:right) => "<"
  none         => "="
}

pub table verdict(heavy_side: Side?) -> Str {
  some(:left)  => "The left side has more weight × distance, so it dips."
  some(:right) => "The right side has more weight × distance, so it dips."
  none         => "Both sides have the same weight × distance, so this rod is level."
}
