import ./helpers/poses { Pose, steepest_tilts }
import ./helpers/puzzles { Named }
import ./helpers/samples { branching }
import ./helpers/windows { LargeWindowColumns, LargeWindowRows, air_in, smallest_air, usual_window }
import ./levels { deal_count, level_count, make_puzzle }

fn expect_readable(whole: Load, hung: [Weight?], tilts: [Tilt], size: (Int, Int)) {
  pose = Pose { whole, hung, tilts, size }
  (frame, _) = pose.draw()
  _ = pose.read_back(frame)
}

test "a mobile is drawn with its marks, hooks and weights" {
  whole = Load.rod(branching())
  (frame, _) = Pose { whole, hung: [3, none, none], tilts: [-85, 0], size: (40, 12) }.draw()
  expect frame.text().trim_end() == """
                        │     ⣀⣀⣀⣀2
               ⣀⣀⣀⣀1⣤⣤⡴⠶●⠶⠞⠛⠛1⠉⠉⠉⠉│
         3⠶⠞⠛⠛2⠉⠉⠉⠉               │
         │                        │
       ▗▄A▄▖            2━━━━1━━━━●━━━━1
       ▐ 3 ▌            │              │
       ▝▀▀▀▘           (B)            (C)
    """
}

test "all of every puzzle can be read, whichever way each rod tilts as far as it can" {
  set_time_limit(300s)
  puzzle = make_puzzle(each(0..level_count), each(0..deal_count))
  var hung = copy puzzle.solution
  for edit entry in hung { entry = entry else 9 }
  for tilts in steepest_tilts(puzzle.whole) {
    expect_readable(puzzle.whole, hung, tilts, air_in(usual_window))
    expect_readable(puzzle.whole, hung, tilts, smallest_air(puzzle.whole))
  }
}

test "a puzzle can be read at any tilt, on any larger screen" (
  level: levels.Level,
  deal: levels.Deal,
  tilts: [Tilt; 5],
  columns: LargeWindowColumns,
  rows: LargeWindowRows,
) {
  set_time_limit(120s)
  puzzle = make_puzzle(level, deal)
  expect_readable(puzzle.whole, puzzle.solution, tilts, air_in((columns, rows)))
}

test "a steep rod can be read where a weight has the same number as its mark" {
  puzzle = Named.weight_like_mark.puzzle()
  expect_readable(puzzle.whole, puzzle.solution, [0, 97], (86, 33))
}

// Each rod tilts the other way from the one that it hangs from, which brings their ends closest.
fn zigzag(load: Load, tilt: Tilt) -> List<Tilt> {
  :rod(rod) = load else return []
  [tilt] + rod.arms.flat_map(arm => zigzag(arm.load, -tilt))
}

// A taller screen lets the rods tilt further, and the strings are shortest just where it does.
test "no rod rises through the one above it, on the screens with the least room to spare" {
  set_time_limit(300s)
  puzzle = make_puzzle(each(4..level_count), each(0..deal_count))
  var dip_rows = 0
  for rows in 0..=45 {
    fitted = Layout.of(puzzle.whole, 100, rows) else continue
    if replace(edit dip_rows, fitted.dip_rows) == fitted.dip_rows { continue }
    for tilt in [Tilt(-100), 100] {
      expect_readable(puzzle.whole, puzzle.solution, zigzag(puzzle.whole, tilt), (100, rows))
    }
  }

  expect dip_rows >= 3
}

test "a long lower rod doesn't hide a mark on the rod above" {
  puzzle = Named.long_rod.puzzle()
  expect_readable(puzzle.whole, puzzle.solution, [0, 95, -62, 0], (80, 25))
}

test "a mobile that doesn't fit has no layout" {
  expect Layout.of(:rod(branching()), 35, 12) is not none
  expect Layout.of(:rod(branching()), 34, 12) is none
  expect Layout.of(:rod(branching()), 35, 11) is none
}
