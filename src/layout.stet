// Where the parts of a mobile go on the screen. It's drawn as large as will fit, however it tilts.
//
// A tilted rod keeps its columns and only its rows change, so hooks never slide into each other.
import ./mobile { Load, Rod }
import ./swing { Tilt }

// Tilted rods are drawn in Braille dots.
pub const dots_per_row = 4

pub const weight_columns = 5
const weight_rows = 3

pub type Layout {
  // Where the top rod hangs from its string.
  pub readonly column: Int,
  pub readonly row: Int,
  // The columns from one mark to the next. It's the same on every rod.
  pub readonly mark_width: Int,
  // The most rows that the end of a rod rises or falls.
  pub readonly dip_rows: Int,
  // The rows from a mark down to a rod that hangs there, and down to a hook.
  pub readonly rod_drop: Int,
  pub readonly hook_drop: Int,
}
  claim @mark_width > 0

// Returns how many rods there are on the longest way down.
fn tiers(load: Load) -> Int {
  :rod(rod) = load else return 0
  var most = 0
  for arm in rod.arms { most = max(most, tiers(arm.load)) }
  most + 1
}

// A lower rod may rise at one end while the rod above it comes down.
fn least_rod_drop(dip_rows: Int) -> Int { max(4, dip_rows * 5 / 2 + 1) }
const least_hook_drop = 2

fn rows_needed(tier_count: Int, dip_rows: Int) -> Int {
  tilting = (tier_count + 1) * dip_rows
  tilting + (tier_count - 1) * least_rod_drop(dip_rows) + least_hook_drop + weight_rows
}

// Returns none if the mobile doesn't fit.
pub fn Layout.of(whole: Load, columns: Int, rows: Int) -> Layout? {
  (left, right) = whole.extent()
  tier_count = tiers(whole)
  mark_width = min((columns - weight_columns) / (right - left), columns / 6)
  if mark_width < weight_columns or rows < rows_needed(tier_count, 1) { return none }

  var dip_rows = 1
  while dip_rows < rows / 5 and rows_needed(tier_count, dip_rows + 1) <= rows { dip_rows += 1 }

  // A long rod can still reach up to the one above it. Then they all tilt less, on longer strings.
  column = (columns - (right + left) * mark_width) / 2
  loop {
    layout = fill_rows(rows, tier_count, column, mark_width, dip_rows)
    if dip_rows == 1 or whole.rods().all(rod => layout.keeps_clear_of(rod)) { return layout }
    dip_rows -= 1
  }
}

// Rows that are left over go to make all the strings longer.
fn fill_rows(rows: Int, tier_count: Int, column: Int, mark_width: Int, dip_rows: Int) -> Layout {
  require mark_width > 0

  spare_rows = rows - rows_needed(tier_count, dip_rows)
  slack = spare_rows / (tier_count + 1)
  Layout {
    column,
    row: dip_rows + spare_rows - slack * tier_count,
    mark_width,
    dip_rows,
    rod_drop: least_rod_drop(dip_rows) + slack,
    hook_drop: least_hook_drop + slack,
  }
}

// A rod's dots can spill into the next row, and would hide another rod's mark there.
const least_rows_apart = 2

// Returns whether the rods that hang from this one stay well below it, however they all tilt.
fn Layout.keeps_clear_of(self, rod: Rod) -> Bool {
  for arm in rod.arms {
    :rod(lower_rod) = arm.load else continue
    for (upper_tilt, lower_tilt) in [(-100, 100), (100, -100)] {
      upper = @line(rod, 0, 0, upper_tilt)
      lower = @line(lower_rod, 0, upper.row_at(arm.mark * @mark_width) + @rod_drop, lower_tilt)
      for mark in lower.first..=lower.last {
        mark_above = arm.mark + mark
        gap = lower.row_at(mark * @mark_width) - upper.row_at(mark_above * @mark_width)
        if upper.first <= mark_above <= upper.last and gap < least_rows_apart { return false }
      }
    }
  }

  true
}

// A rod as it's drawn. `column` and `row` are where it hangs, and its ends are at the marks `first`
// and `last`. The line falls by `fall` dots in `run` columns.
pub data Line { column: Int, row: Int, first: Int, last: Int, fall: Int, run: Int }

// This puts the end of a rod in another row than its string.
const least_fall = dots_per_row / 2

pub fn Layout.line(self, rod: Rod, column: Int, row: Int, tilt: Tilt) -> Line {
  // The slightest tilt is drawn sloping the right way, by enough to see.
  claim result.fall.sign() == tilt.sign()
  claim tilt == 0 or result.fall.abs() >= least_fall

  // It has fallen that far by a mark that a load hangs from, so `row_at` puts that in another row.
  claim result.row == row
  claim if not rod.arms.is_empty() {
    result.run > 0 and any arm in rod.arms { arm.mark.abs() * @mark_width == result.run }
  }

  var first = 0, last = 0
  for arm in rod.arms { (first, last) = (min(first, arm.mark), max(last, arm.mark)) }
  run = max(-first, last) * @mark_width

  // A short rod would be too steep if it used all the room.
  room = min(@dip_rows * dots_per_row + 1, run * 3 / 4 + 1)
  fall = tilt.sign() * max(least_fall, (tilt.abs() * room + 50) / 100)
  Line { column, row, first, last, fall, run }
}

// Halves round away from 0, so that a rod looks the same tilted either way.
fn divide_rounding(n: Int, divisor: Int) -> Int {
  n.sign() * ((2 * n.abs() + divisor) / (2 * divisor))
}

// Returns how many dots the line has fallen, this many quarters of a column right of its string.
pub fn Line.fall_at(self, quarters: Int) -> Int { divide_rounding(@fall * quarters, 4 * @run) }

// Returns the row that the line is in, this many columns right of its string.
pub fn Line.row_at(self, columns: Int) -> Int {
  // No part of a rod is on the wrong side of its string's row, and its far end is never in that
  // row.
  claim if @run > 0 {
    result == @row or (result - @row).sign() == @fall.sign() * columns.sign()
  }

  claim if columns.abs() == @run > 0 and @fall.abs() >= least_fall { result != @row }

  @row + divide_rounding(@fall_at(4 * columns), dots_per_row)
}
