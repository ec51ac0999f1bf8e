import ./levels { deal_count, level_count, make_puzzle }
import ./samples { branching }

fn drawn(whole: Load, hung: [Weight?], tilts: [Tilt], size: (Int, Int)) -> (Layout, Text) {
  fitted = Layout.of(whole, size.0, size.1) else panic("it doesn't fit")
  var frame = Frame.new(size)
  Picture { layout: fitted, hung, tilts }.draw(edit frame, whole)
  (fitted, frame.text())
}

// Reads a picture as a child would, by following the strings down from the top.
type Reader {
  cells: List<List<Char>>,
  mark_width: Int,
  hung: [Weight?],
  tilts: [Tilt],
  rods_read: Size = 0,
}

fn Reader.at(self, column: Int, row: Int) -> Char {
  line = @cells.get(row) else return ' '
  line.get(column) else ' '
}

// Returns the row of a mark, which is the nearest to `near` that has its number.
fn Reader.find_mark(self, mark: Int, column: Int, near: Int) -> Int {
  for away in 0..@cells.size {
    for row in [near - away, near + away] {
      is_on_weight = @at(column - 2, row) == '▐'
      if @at(column, row).to_digit(10) == mark.abs() and not is_on_weight { return row }
    }
  }

  panic("mark {mark} is hidden")
}

fn Reader.expect_load(edit self, load: Load, column: Int, top: Int) {
  var row = top
  while @at(column, row) == '│' { row += 1 }
  expect row > top

  match load {
    :hook(hook) => {
      expect @at(column, row) == hook_letter(hook)
      if @hung[hook] is some(weight) {
        expect @at(column, row + 1).to_digit(10) == weight
        expect @at(column - 2, row) == '▗' and @at(column + 2, row) == '▖'
        expect @at(column - 2, row + 2) == '▝' and @at(column + 2, row + 2) == '▘'
      }
    }
    :rod(rod) => @expect_rod(rod, column, row)
  }
}

fn Reader.expect_rod(edit self, rod: Rod, column: Int, row: Int) {
  tilt = @tilts[@rods_read]
  @rods_read += 1
  expect @at(column, row) == '●'
  expect (@at(column + 1, row) == '━') == (tilt == 0)

  // Walk out to each end, from mark to mark.
  var rows = Map.of_pairs([(0, row)])
  (first, last) = (Int(rod.arms[0].mark), Int(rod.arms[rod.arms.size - 1].mark))
  for mark in reverse first..0 {
    rows[mark] = @find_mark(mark, column + mark * @mark_width, rows[mark + 1])
  }

  for mark in 1..=last {
    rows[mark] = @find_mark(mark, column + mark * @mark_width, rows[mark - 1])
  }

  expect (rows[last] - rows[first]).sign() == tilt.sign()
  for mark in first..last { expect (rows[mark + 1] - rows[mark]) * tilt >= 0 }

  for arm in rod.arms {
    @expect_load(arm.load, column + arm.mark * @mark_width, rows[arm.mark] + 1)
  }
}

fn expect_readable(whole: Load, hung: [Weight?], tilts: [Tilt], size: (Int, Int)) {
  (fitted, text) = drawn(whole, hung, tilts, size)
  cells = text.lines().map(line => line.char_list())
  var reader = Reader { cells, mark_width: fitted.mark_width, hung, tilts }
  reader.expect_load(whole, fitted.column, 0)
}

test "a mobile is drawn with its marks, hooks and weights" {
  (_, text) = drawn(:rod(branching()), [3, none, none], [-85, 0], (40, 12))
  expect text.trim_end() == """
                        │     ⣀⣀⣀⣀2
               ⣀⣀⣀⣀1⣤⣤⡴⠶●⠶⠞⠛⠛1⠉⠉⠉⠉│
         3⠶⠞⠛⠛2⠉⠉⠉⠉               │
         │                        │
       ▗▄A▄▖            2━━━━1━━━━●━━━━1
       ▐ 3 ▌            │              │
       ▝▀▀▀▘           (B)            (C)
    """
}

// An 80 by 24 terminal leaves 17 rows for the mobile.
test "all of every puzzle can be read, whichever way each rod tilts as far as it can" {
  set_time_limit(300s)
  puzzle = make_puzzle(each(0..level_count), each(0..deal_count))
  rod_count = puzzle.whole.rods().size
  var hung = copy puzzle.solution
  for edit entry in hung { entry = entry else 9 }
  for ways in 0..1 << rod_count {
    tilts =
      List.filled_by(rod_count, rod => Tilt(if ((ways >> rod) & 1) == 0 { -100 } else { 100 }))
    expect_readable(puzzle.whole, hung, tilts, (80, 17))
  }
}

type Columns = Int where 80 <= it <= 250
type Rows = Int where 17 <= it <= 70

test "a puzzle can be read at any tilt, on any larger screen" (
  level: levels.Level,
  deal: levels.Deal,
  tilts: [Tilt; 5],
  columns: Columns,
  rows: Rows,
) {
  set_time_limit(120s)
  puzzle = make_puzzle(level, deal)
  expect_readable(puzzle.whole, puzzle.solution, tilts, (columns, rows))
}

test "a steep rod can be read where a weight has the same number as its mark" {
  puzzle = make_puzzle(5, 5)
  expect_readable(puzzle.whole, puzzle.solution, [0, 97], (86, 33))
}

test "a mobile that doesn't fit has no layout" {
  expect Layout.of(:rod(branching()), 35, 12) is not none
  expect Layout.of(:rod(branching()), 34, 12) is none
  expect Layout.of(:rod(branching()), 35, 11) is none
}
