// How far a rod tilts, tick by tick, as it tips and settles after a move.
import ./mobile { Rod, Weight, turning }

// A percentage of the steepest tilt that the screen has room for. It's negative if the left side is
// down, and only 0 is drawn level.
pub type Tilt = Int where -100 <= it <= 100

// Swings and parties move on one step at each tick.
pub const tick_time = 50ms

// A rod that's out by just 1 still comes to rest at a tilt that can't be missed.
const least_rest = 50
const most_rest = 85

// The percentage of the way that's still to go at each tick. Below 0, the rod has overshot.
const still_to_go: [Tilt; 26] = [
  100, 93, 77, 55, 30, 6, -14, -27, -33, -32, -26, -17, -7, 2, 9, 12, 13, 11, 8, 4, -1, -3, -5, -4,
  -3, -2,
]

pub const swing_ticks = still_to_go.size

// The greater the heavier side's share of the pull, the more a rod tilts. The screen may not have
// the room to tell close shares apart.
fn resting_tilt(rod: Rod, hung: [Weight?]) -> Tilt {
  claim result.sign() == turning(rod, hung).sign()
  claim result == 0 or result.abs() >= least_rest

  (left, right) = rod.pulls(hung)
  if left == right { return 0 }
  steepness = least_rest + (most_rest - least_rest) * (right - left).abs() / (left + right)
  if left > right { -steepness } else { steepness }
}

// What `tilt_at` claims, for the code that passes its result on. Only the tilt's sign matters.
pub spec fn is_true_tilt(tilt: Int, rod: Rod, hung: [Weight?], tick: Int) -> Bool {
  turn = turning(rod, hung)
  if turn == 0 { return tick < swing_ticks or tilt == 0 }
  tilt != 0 and (tick < 4 or tilt.sign() == turn.sign())
}

// Returns a rod's tilt at this tick after a move, which found it at the tilt `from`.
pub fn tilt_at(rod: Rod, hung: [Weight?], from: Tilt, tick: Size) -> Tilt {
  // A rod that doesn't balance is never level, even in passing.
  claim if turning(rod, hung) != 0 { result != 0 }

  // It's over on its heavier side after four ticks, and never bounces back from there.
  claim if tick >= 4 and turning(rod, hung) < 0 { result < 0 }
  claim if tick >= 4 and turning(rod, hung) > 0 { result > 0 }

  // A rod that balances comes to rest level.
  claim if tick >= swing_ticks and turning(rod, hung) == 0 { result == 0 }

  rest = resting_tilt(rod, hung)
  if tick >= swing_ticks { return rest }

  // An overshoot stops at the edge of the room that the rod has.
  tilt = (rest + (from - rest) * still_to_go[tick] / 100).clamp(-100, 100)
  if tilt == 0 { rest.sign() } else { tilt }
}
