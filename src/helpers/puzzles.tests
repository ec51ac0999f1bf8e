// The puzzles that the tests know by name. A `level` counts from 0, so the screen shows one more.
import ../levels { Deal, Level }
import ../puzzle { Puzzle }

pub table Named    | level: Level | deal: Deal | tray: Str {
  // A is at 1 on the left, and B is at 3 on the right.
  seesaw           | 0            | 0          | "1 3"
  // It has hooks at 1 and 3 on each side.
  spare_hooks      | 1            | 36         | "2 6"
  // A is at 3 and B is at 1 on the left, and C is at 2 on the right.
  three            | 2            | 11         | "1 4 5"
  // A is at 2 and B is at 1 on the left, and C is at 2 on the right.
  twins            | 2            | 12         | "2 2 3"
  // This is of the last level that has one rod.
  clothesline      | 3            | 0          | "2 3 3 4"
  // It can be won in two ways.
  two_ways         | 3            | 27         | "2 3 4 6"
  // A rod at 2 on the left has hooks at 1 and 2, and C is at 2 on the right.
  first_branch     | 4            | 0          | "1 2 3"
  // Its solution has a weight with the same number as a mark beside it.
  weight_like_mark | 5            | 5          | "2 4 4 5"
  // The top rod has a rod at 4 on the left and a rod at 2 on the right. Each of those has a hook at
  // 4 on the left and a hook at 1 on the right.
  wings            | 6            | 24         | "1 2 4 8"
  other_wings      | 6            | 0          | "1 2 3 6"
  // The top rod has D and a rod, which has C and the rod with A and B.
  stairs           | 7            | 0          | "1 3 4 8"
  chimes           | 8            | 28         | "3 4 5 6 9 9"
  // A lower rod is long enough to reach the one above it.
  long_rod         | 9            | 36         | "1 3 3 5 8"
  grand_mobile     | 11           | 13         | "2 2 4 6 6 8 8"
  // These leave little room for their labels.
  crowded_chimes   | 8            | 11         | "2 3 4 4 5 6"
  crowded_ones     | 11           | 4          | "1 1 2 2 6 9 9"
  crowded_threes   | 11           | 15         | "1 2 3 3 4 5 9"
  crowded_fours    | 11           | 0          | "2 3 4 4 8 9 9"
}

pub fn Named.puzzle(self) -> Puzzle { levels.make_puzzle(@level, @deal) }

test "each named puzzle has the tray that's listed for it" {
  for named in Named.all {
    expect named.puzzle().weights().map(weight => "{weight}").join(" ") == named.tray
  }
}
