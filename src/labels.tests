import ./layout { Layout }
import ./levels { Deal, deal_count, level_count, make_puzzle }
import ./picture { Picture }
import ./plain { labels_due }
import ./reading { may_be_covered, read_mobile }
import ./samples { smallest_size }
import ./swing { Tilt }

// Returns whether the ticket's place for a label is inside the window, hides nothing that matters
// and has no mark right after it.
fn is_place_free(bare: Frame, pivot: Pivot, total: Int) -> Bool {
  line = bare.text().lines()[pivot.row - 1].char_list() + List.filled(bare.columns + 1, ' ')
  last = pivot.column + if total < 10 { 9 } else { 10 }
  last < bare.columns
    and line[pivot.column + 1..=last].all(char => may_be_covered(char))
    and not line[last + 1].is_digit()
}

// Expects the whole mobile to be readable, with a true label on each rod that's owed one, in the
// ticket's place whenever that's free. Returns the picture.
fn expect_labeled(whole: Load, hung: [Weight?], tilts: [Tilt], size: (Int, Int)) -> Text {
  fitted = Layout.of(whole, size.0, size.1) else panic("it doesn't fit")
  var frame = Frame.new(size)
  pivots = Picture { layout: fitted, hung, tilts }.draw(edit frame, whole)
  bare = copy frame
  draw(edit frame, pivots, totals(whole, hung))

  seen = read_mobile(frame, 0, size.1, bare)
  expect seen.whole == whole and seen.hung == hung
  due = labels_due(seen.rods.map(rod => rod.rod), hung)
  for at, rod in seen.rods {
    expect (rod.dip == :left) == (tilts[at] < 0) and (rod.dip == :right) == (tilts[at] > 0)
    expect rod.label?.total == due[at]
    label = rod.label else continue
    expect (label.place == (2, 1)) == is_place_free(bare, pivots[at], label.total)
  }

  frame.text().trim_end()
}

// With a 9 on every hook, each label is as wide as it can be and has the least room.
test "every deal has room for all its labels, whichever way each rod tilts as far as it can" {
  set_time_limit(300s)
  puzzle = make_puzzle(each(4..level_count), each(0..deal_count))
  rod_count = puzzle.whole.rods().size
  hung = List.filled<Weight?>(puzzle.solution.size, 9)
  for ways in 0..1 << rod_count {
    tilts =
      List.filled_by(rod_count, rod => Tilt(if ((ways >> rod) & 1) == 0 { -100 } else { 100 }))
    _ = expect_labeled(puzzle.whole, hung, tilts, (80, 17))
    _ = expect_labeled(puzzle.whole, hung, tilts, smallest_size(puzzle.whole))
  }
}

type Columns = Int where 75 <= it <= 160
type Rows = Int where 17 <= it <= 50

test "the labels are true and hide nothing, with any weights, at any tilt and on any screen" (
  level: levels.Level,
  deal: Deal,
  weights: [Weight?; 7],
  tilts: [Tilt; 5],
  columns: Columns,
  rows: Rows,
) {
  set_time_limit(120s)
  puzzle = make_puzzle(level, deal)
  _ = expect_labeled(puzzle.whole, weights[..puzzle.solution.size], tilts, (columns, rows))
}
