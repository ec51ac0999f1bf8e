// What the lists of a mobile's rods and hooks are proved to hold.
part of mobile

// The rod is the load itself, or hangs somewhere beneath it.
pub spec fn has_rod(load: Load, rod: Rod) -> Bool {
  load is :rod(top) and (top == rod or any arm in top.arms { has_rod(arm.load, rod) })
}

// The list leaves out no rod, and makes none up.
pub proof fn every_rod_is_listed(load: Load, rod: Rod) {
  claim rods_of(load).has(rod) == has_rod(load, rod)
}

// A load weighs just what's on its hooks.
pub proof fn weight_is_on_hooks(load: Load, hung: [Weight?]) {
  claim weight_beneath(load, hung) == weight_on(hooks_of(load), hung)

  if load is :rod(rod) { arms_weigh_their_hooks(rod.arms, hung) }
}

pub spec fn weight_on(hooks: [Size], hung: [Weight?]) -> Int {
  hooks.sum(hook => if hung.get(hook) is some(some(weight)) { weight } else { 0 })
}

proof fn arms_weigh_their_hooks(arms: [Arm], hung: [Weight?]) {
  claim arms.sum(arm => weight_beneath(arm.load, hung))
    == weight_on(arms.flat_map(arm => hooks_of(arm.load)), hung)

  if arms.size > 0 {
    weight_is_on_hooks(arms[arms.size - 1].load, hung)
    arms_weigh_their_hooks(arms[..arms.size - 1], hung)
  }
}
