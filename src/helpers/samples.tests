// Small mobiles for the tests, which were worked out by hand.
import ../mobile { Arm, Mark, Rod }

pub fn hook_at(mark: Mark, hook: Size) -> Arm { Arm { mark, load: :hook(hook) } }

//  2──1──●──1
//  A        B
pub fn seesaw() -> Rod { Rod { arms: [hook_at(-2, 0), hook_at(1, 1)] } }

// This balances with 2, 1 and 2 on its hooks.
//
//  3──2──1──●──1──2
//  A        2──1──●──1
//           B        C
pub fn branching() -> Rod {
  lower = Rod { arms: [hook_at(-2, 1), hook_at(1, 2)] }
  Rod { arms: [hook_at(-3, 0), Arm { mark: 2, load: :rod(lower) }] }
}
