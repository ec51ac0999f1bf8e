// The parts of a mobile, and which way each rod dips. Rods and strings weigh nothing.
part proofs/mobile

// A weight is picked by typing its number, so it has one digit.
pub type Weight = Int where 1 <= it <= 9

// A place on a rod, counted from the rod's string. Marks to the left of it are negative.
pub type Mark = Int where -9 <= it <= 9 and it != 0

// Hooks are numbered, and a list named `hung` says what is on each of them.
pub type Load = hook(Size) | rod(Rod)
pub data Arm { mark: Mark, load: Load }
pub data Rod { arms: List<Arm> }

pub type Side = left | right

// The weight of everything that hangs from a load.
pub spec fn weight_beneath(load: Load, hung: [Weight?]) -> Int {
  match load {
    :hook(hook) => if hung.get(hook) is some(some(weight)) { weight } else { 0 }
    :rod(rod) => rod.arms.sum(arm => weight_beneath(arm.load, hung))
  }
}

// Weight times distance, added up along a rod. It's negative if the left side has more.
pub spec fn turning(rod: Rod, hung: [Weight?]) -> Int {
  rod.arms.sum(arm => arm.mark * weight_beneath(arm.load, hung))
}

// Weight times distance, added up along one side of a rod.
pub spec fn pull_on(rod: Rod, side: Side, hung: [Weight?]) -> Int {
  outward = if side is :left { -1 } else { 1 }
  rod.arms.sum(arm => max(0, outward * arm.mark) * weight_beneath(arm.load, hung))
}

// No rod in the load turns either way.
pub spec fn nothing_turns(load: Load, hung: [Weight?]) -> Bool {
  match load {
    :hook(_) => true
    :rod(rod) => turning(rod, hung) == 0 and every arm in rod.arms { nothing_turns(arm.load, hung) }
  }
}

// The numbers of the load's hooks, arm by arm.
pub spec fn hooks_of(load: Load) -> [Size] {
  match load {
    :hook(hook) => [hook]
    :rod(rod) => rod.arms.flat_map(arm => hooks_of(arm.load))
  }
}

// The load's rods, each just before those that hang beneath it.
pub spec fn rods_of(load: Load) -> [Rod] {
  match load {
    :hook(_) => []
    :rod(rod) => [rod] + rod.arms.flat_map(arm => rods_of(arm.load))
  }
}

// A child knows the hooks as A, B, C and so on.
pub fn hook_letter(hook: Size) -> Char { Char(u8(Int('A') + hook)) }

// Returns the hook that this letter would name, in either case. A mobile may not have that many.
pub fn hook_named(letter: Char) -> Size? {
  lower = letter.lower_ascii()
  if lower is 'a'..='z' { Size(Int(lower) - Int('a')) } else { none }
}

pub fn Arm.side(self) -> Side {
  if @mark < 0 { :left } else { :right }
}

pub fn Load.weight(self, hung: [Weight?]) -> Int {
  claim result == weight_beneath(self, hung)
  claim result >= 0

  match self {
    :hook(hook) => hung[hook] else 0
    :rod(rod) => rod.arms.sum(arm => arm.load.weight(hung))
  }
}

// Returns the totals of weight times distance to the left of the string, and to its right.
pub fn Rod.pulls(self, hung: [Weight?]) -> (Int, Int) {
  claim result.0 >= 0 and result.1 >= 0
  claim result.1 - result.0 == turning(self, hung)
  claim result.0 == pull_on(self, :left, hung) and result.1 == pull_on(self, :right, hung)

  var left = 0, right = 0
  for done, arm in @arms {
    // The two totals differ by the turning of the arms so far.
    invariant right - left == @arms[..done].sum(past => past.mark * weight_beneath(past.load, hung))

    pull = arm.mark.abs() * arm.load.weight(hung)
    if arm.side() is :left { left += pull } else { right += pull }
  }

  (left, right)
}

// Returns the side that dips, or none if the rod balances.
pub fn Rod.heavy_side(self, hung: [Weight?]) -> Side? {
  claim (result == :left) == (turning(self, hung) < 0)
  claim (result == :right) == (turning(self, hung) > 0)

  (left, right) = @pulls(hung)
  if left > right { :left } else if right > left { :right } else { none }
}

// Returns whether every rod in the load balances.
pub fn Load.is_balanced(self, hung: [Weight?]) -> Bool {
  claim result == nothing_turns(self, hung)

  match self {
    :hook(_) => true
    :rod(rod) => rod.heavy_side(hung) is none and rod.arms.all(arm => arm.load.is_balanced(hung))
  }
}

// Returns the numbers of the load's hooks, arm by arm.
pub fn Load.hooks(self) -> List<Size> {
  claim result == hooks_of(self)

  match self {
    :hook(hook) => [hook]
    :rod(rod) => rod.arms.flat_map(arm => arm.load.hooks())
  }
}

// Returns the load's rods. Each comes just before those that hang beneath it.
pub fn Load.rods(self) -> List<Rod> {
  claim result == rods_of(self)

  :rod(rod) = self else return []
  var rods: List<Rod> = [rod]
  for done, arm in rod.arms {
    invariant rods == [rod] + rod.arms[..done].flat_map(past => rods_of(past.load))

    rods.append(arm.load.rods())
  }

  rods
}

// Returns where the outermost hooks are, in marks from the string that the load hangs by.
pub fn Load.extent(self) -> (Int, Int) {
  :rod(rod) = self else return (0, 0)
  var left = 0, right = 0
  for arm in rod.arms {
    (arm_left, arm_right) = arm.load.extent()
    left = min(left, arm.mark + arm_left)
    right = max(right, arm.mark + arm_right)
  }

  (left, right)
}

// Returns the position in `rods()` of the rod that a hook hangs straight from.
pub fn Load.rod_with(self, hook: Size) -> Size? {
  @rods().find_where(rod => rod.arms.any(arm => arm.load == :hook(hook)))
}
