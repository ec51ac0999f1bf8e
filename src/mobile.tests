import ./helpers/samples { branching, hook_at, seesaw }

test "a rod dips toward more weight times distance, and not just more weight" {
  expect seesaw().heavy_side([3, 5]) == :left
  expect seesaw().heavy_side([3, 7]) == :right
  expect seesaw().heavy_side([3, 6]) is none
}

test "rods and strings weigh nothing" {
  expect branching().heavy_side([none, none, none]) is none
  expect branching().heavy_side([1, none, none]) == :left
}

test "all the hooks on a side add up" {
  rod = Rod { arms: [hook_at(-3, 0), hook_at(-1, 1), hook_at(2, 2)] }
  expect rod.pulls([2, 4, 5]) == (10, 10)
}

test "a lower rod pulls from its own string, wherever its weights hang" {
  expect branching().pulls([none, 3, none]) == (0, 6)
  expect branching().pulls([none, none, 3]) == (0, 6)
  expect branching().pulls([none, 3, 4]) == (0, 14)
}

test "a mobile balances only if every rod does" {
  whole = Load.rod(branching())
  expect whole.is_balanced([2, 1, 2])
  expect not whole.is_balanced([3, 1, 2])
  expect branching().heavy_side([2, 2, 1]) is none and not whole.is_balanced([2, 2, 1])
}

test "hooks and rods are listed in order" {
  whole = Load.rod(branching())
  expect whole.hooks() == [0, 1, 2]
  expect whole.rods().map(rod => rod.arms[0].mark) == [-3, -2]
  expect whole.rod_with(0) == 0 and whole.rod_with(2) == 1 and whole.rod_with(3) is none
}

test "the extent takes in the lower rods" { expect Load.rod(branching()).extent() == (-3, 3) }

test "a hook's letter names that hook, and other characters name none" {
  for hook in 0..26 {
    letter = hook_letter(hook)
    expect hook_named(letter) == hook and hook_named(letter.lower_ascii()) == hook
  }

  expect "@[`?1é".char_list().all(char => hook_named(char) is none)
}
