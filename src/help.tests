import ./levels { make_puzzle }
import ./helpers/samples { branching, hook_at, seesaw }

test "each side has its own sum" {
  expect sum_text(seesaw(), :left, [3, 5]) == "3 × 2 = 6"
  expect sum_text(seesaw(), :right, [3, 5]) == "5 × 1 = 5"
  expect sum_text(seesaw(), :right, [3, none]) == "nothing = 0"
}

test "hooks on one side are added, and empty ones are left out" {
  rod = Rod { arms: [hook_at(-3, 0), hook_at(-2, 1), hook_at(-1, 2), hook_at(2, 3)] }
  expect sum_text(rod, :left, [2, none, 4, 5]) == "2 × 3 + 4 × 1 = 10"
}

test "the weights on a lower rod are added before they're multiplied" {
  expect sum_text(branching(), :right, [none, 3, 4]) == "(3+4) × 2 = 14"
  expect sum_text(branching(), :right, [none, none, 4]) == "4 × 2 = 8"
}

fn number(text: Str) -> Int { text.to_int() else panic("{text} isn't a number") }

// Works a sum out from its text, and expects the answer that it gives.
fn checked_answer(sum: Str) -> Int {
  (terms, some(answer)) = sum.cut_text(" = ") else panic("{sum} has no answer")
  var total = 0
  for product in terms.split_text(" + ") {
    if product == "nothing" { continue }
    (weights, some(distance)) = product.cut_text(" × ") else panic("{product} isn't a product")
    total += weights.trim_prefix("(").trim_suffix(")").split('+').map(number).sum()
      * number(distance)
  }

  expect total == number(answer)
  total
}

test "the sums are right, and agree with the comparison, whatever is on the hooks" (
  level: levels.Level,
  deal: levels.Deal,
  hung: [Weight?; 7],
) {
  set_time_limit(120s)
  for rod in make_puzzle(level, deal).whole.rods() {
    left = checked_answer(sum_text(rod, :left, hung))
    right = checked_answer(sum_text(rod, :right, hung))
    expected = if left > right { ">" } else if left < right { "<" } else { "=" }
    expect comparison(rod.heavy_side(hung)) == expected
  }
}
