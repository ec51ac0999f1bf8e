import ./helpers/samples { seesaw }

fn tilts(hung: [Weight?], from: Tilt) -> List<Int> {
  List.filled_by(swing_ticks + 1, tick => Int(tilt_at(seesaw(), hung, from, tick)))
}

test "a rod that's nearly right dips less than one that's far out" {
  expect resting_tilt(seesaw(), [4, 9]) == 52
  expect resting_tilt(seesaw(), [1, 9]) == 72
  expect resting_tilt(seesaw(), [1, none]) == -85
}

test "a rod sets off from where it was, overshoots, and settles" {
  path = tilts([4, 9], -85)
  expect path.first() == -85 and path.max() == 97 and path.last() == 52
}

test "a rod that balances rocks both ways before it's level" {
  path = tilts([1, 2], 85)
  expect path.min() == -28 and path.last() == 0
}

test "a rod that a move didn't touch stays still" {
  expect tilts([4, 9], 52).all(tilt => tilt == 52)
  expect tilts([1, 2], 0).all(tilt => tilt == 0)
}
