// Reads a mobile off the screen as a child would, by following the strings down from the top.
//
// It's told nothing about the puzzle, and uses none of the code that draws it. A test fails here if
// a mark, a hook or a weight can't be made out.
import extra/tui { Color, Frame, Style }
import ../mobile { Arm, Load, Rod, Side, Weight }

// `dip` is the side that's down, or none if the rod looks level, and `drop` is how many dots lower
// that end of its bar is than the other. `colors` has the bar's color on the left, and on the
// right.
pub data SeenRod {
  rod: Rod,
  dip: Side?,
  drop: Int,
  is_selected: Bool,
  colors: (Color, Color),
  label: SeenLabel?,
}

// `place` is how many columns right of the rod's ● the w is, and how many rows above it. A stacked
// label has its number beneath the word.
pub data SeenLabel { total: Int, place: (Int, Int), is_stacked: Bool }

// Each of `rods` comes just before those that hang beneath it.
pub data SeenMobile { whole: Load, hung: List<Weight?>, rods: List<SeenRod> }

// The mobile hangs from the top of the rows `first_row..end_row`, and nothing else is in them. If
// it may have labels, `bare` is the same screen without the help.
pub fn read_mobile(
  frame: Frame,
  first_row: Size,
  end_row: Size,
  bare: Frame? = none,
) -> SeenMobile {
  var reader = Reader.of(frame, first_row, end_row)
  if bare is some(plain) {
    reader.lift_labels(Reader.of(plain, first_row, end_row))
  } else {
    expect not frame.text().contains("weighs")
  }

  column = reader.cells[0].find_where(cell => cell.char == '│') else panic("there's no string")
  (whole, rods) = reader.read_load(column, 0)
  expect reader.labels.size == rods.count(seen => seen.label is not none)
  SeenMobile { whole, hung: reader.hung, rods }
}

// A cell that's covered has a label over it.
data Cell { char: Char, style: Style, is_covered: Bool = false }

fn cells_of(runs: [tui.Run]) -> List<Cell> {
  runs.flat_map(run => run.text.char_list().map(char => Cell { char, style: run.style }))
}

// A label that begins at `column` and `row`, and is beside the string in `string_column`.
data Label { total: Int, column: Int, row: Int, string_column: Int, is_stacked: Bool }

type Reader {
  cells: List<List<Cell>>,
  labels: List<Label> = [],
  hung: List<Weight?> = [],
  mark_width: Int? = none,
}

fn Reader.of(frame: Frame, first_row: Size, end_row: Size) -> Reader {
  Reader { cells: frame.runs()[first_row..end_row].map(runs => cells_of(runs)) }
}

fn Reader.at(self, column: Int, row: Int) -> Char {
  line = @cells.get(row) else return ' '
  line.get(column)?.char else ' '
}

// Returns whether a label may lie over this: a blank, a tilted rod's dots or a piece of confetti.
pub fn may_be_covered(char: Char) -> Bool {
  char is ' ' | '⠁'..='⣿' | '*' | '•' | '▪' | '◆' | '+' | 'o' | '~'
}

// Reads the labels, and then lifts them off. They have to be all that differs from `bare`.
fn Reader.lift_labels(edit self, bare: Reader) {
  for row in 0..@cells.size {
    while @cells[row].find_where(cell => cell.char == 'w' and not cell.is_covered) is some(column) {
      @labels.push(@read_label(column, row))
    }
  }

  for row, edit line in @cells {
    for column, edit cell in line {
      beneath = bare.at(column, row)
      expect if cell.is_covered { may_be_covered(beneath) } else { cell.char == beneath }
      cell.char = beneath
    }

    expect bare.cells[row].last_items(max(0, bare.cells[row].size - line.size))
      .all(cell => cell.char == ' ')
  }
}

// A label belongs to the string on its left, or else to the one on its right. Its number follows
// the word, or else is beneath it.
fn Reader.read_label(edit self, column: Int, row: Int) -> Label {
  for offset, char in "weighs".char_list() { expect @at(column + offset, row) == char }
  is_one_row = @at(column + 6, row) == ' ' and @at(column + 7, row).is_digit()
  (start, number_row) = if is_one_row { (column + 7, row) } else { (column, row + 1) }
  var end = start, total = 0
  while @at(end, number_row).to_digit(10) is some(digit) {
    (total, end) = (10 * total + digit, end + 1)
  }

  expect total > 0
  (blank, string_column) = if @at(column - 2, row) == '│' {
    (column - 1, column - 2)
  } else {
    (end, end + 1)
  }

  expect @at(string_column, row) == '│' and @at(blank, row) == ' ' and @at(column - 1, row) != '│'

  @cover(row, min(column, blank), max(column + 6, blank + 1))
  @cover(number_row, min(column, blank), end)
  Label { total, column, row, string_column, is_stacked: not is_one_row }
}

fn Reader.cover(edit self, row: Int, start: Int, end: Int) {
  for edit cell in @cells[row][start..end] { cell.is_covered = true }
}

// Returns the label that's beside the string of the rod whose ● is here.
fn Reader.label_of(self, column: Int, row: Int) -> SeenLabel? {
  var above = row - 1
  while @at(column, above) == '│' {
    if @labels.first_where(label => label.string_column == column and label.row == above)
        is some(label) {
      return SeenLabel {
        total: label.total,
        place: (label.column - column, row - above),
        is_stacked: label.is_stacked,
      }
    }

    above -= 1
  }

  none
}

// Follows the string that starts here.
fn Reader.read_load(edit self, column: Int, top: Int) -> (Load, List<SeenRod>) {
  var row = top
  while @at(column, row) == '│' { row += 1 }
  expect row > top

  if @at(column, row) == '●' { @read_rod(column, row) } else { (@read_hook(column, row), []) }
}

fn Reader.read_hook(edit self, column: Int, row: Int) -> Load {
  hook = "ABCDEFG".char_list().find(@at(column, row)) else panic("a hook's letter is hidden")
  @hung.grow_to(hook + 1, none)
  if @at(column - 1, row) == '(' and @at(column + 1, row) == ')' { return :hook(hook) }

  expect @at(column - 2, row) == '▗' and @at(column + 2, row) == '▖'
  expect @at(column - 2, row + 2) == '▝' and @at(column + 2, row + 2) == '▘'
  @hung[hook] = Weight(@at(column, row + 1).to_digit(10) else panic("a weight's number is hidden"))
  :hook(hook)
}

fn Reader.read_rod(edit self, column: Int, row: Int) -> (Load, List<SeenRod>) {
  (left, right) = (@read_half(column, row, -1), @read_half(column, row, 1))
  var arms = List<Arm>(), beneath = List<SeenRod>()
  for place in left.marks.reversed() + right.marks {
    // The marks are evenly spaced, and as far apart as on every other rod.
    @mark_width = @mark_width else (place.column - column) / place.mark
    expect (place.column - column) % place.mark == 0
    expect (place.column - column) / place.mark == @mark_width

    if @at(place.column, place.row + 1) != '│' { continue }
    (load, rods) = @read_load(place.column, place.row + 1)
    arms.push(Arm { mark: place.mark, load })
    beneath.append(rods)
  }

  seen = SeenRod {
    rod: Rod { arms },
    dip: dip_of(left, row, right),
    drop: (@end_depth(left, -1) - @end_depth(right, 1)).abs(),
    is_selected: @at(column - 1, row) == '[' and @at(column + 1, row) == ']',
    colors: (left.color(), right.color()),
    label: @label_of(column, row),
  }

  (:rod(seen.rod), [seen] + beneath)
}

data Place { mark: Int, column: Int, row: Int }

// A cell of the bar between a rod's marks.
data Stroke { cell: Cell, column: Int, row: Int }

// One side of a rod, from its string outward.
data Half { marks: List<Place> = [], strokes: List<Stroke> = [] }

fn Half.color(self) -> Color {
  color = @strokes[0].cell.style.color
  expect @strokes.all(stroke => stroke.cell.is_covered or stroke.cell.style.color == color)
  color
}

fn is_bar(char: Char) -> Bool { char is '━' | '⠁'..='⣿' }

// Walks along a rod from its string, where `step` is -1 for left and 1 for right. The rod ends at
// its last mark, though the rod above may come close enough to lead on from there.
fn Reader.read_half(self, string_column: Int, string_row: Int, step: Int) -> Half {
  var half = Half {}, since_mark = List<Stroke>(), column = string_column, row = string_row
  if @at(column + step, row) is '[' | ']' { column += step }
  loop {
    column += step
    near = [row, row - 1, row + 1]
    number = half.marks.size + 1
    if near.first_where(other => @at(column, other).to_digit(10) == number) is some(mark_row) {
      row = mark_row
      half.marks.push(Place { mark: step * number, column, row })
      half.strokes.append(replace(edit since_mark, []))
    } else {
      row = near.first_where(other => is_bar(@at(column, other))) else return half
      since_mark.push(Stroke { cell: @cells[row][column], column, row })
    }
  }
}

// Unicode's numbers for a Braille character's left and right dots, from the top down.
const dot_numbers: [[Int; 4]; 2] = [[1, 2, 3, 7], [4, 5, 6, 8]]

fn has_dot(char: Char, number: Int) -> Bool {
  char is '⠁'..='⣿' and ((Int(char) >> (number - 1)) & 1) == 1
}

// Returns how many dots down the screen the top edge of a bar is, at the outer end of this half.
// The bar is two dots thick, so that edge can be in the row above the stroke, or in the row below.
fn Reader.end_depth(self, half: Half, step: Int) -> Int {
  stroke = half.strokes[half.strokes.size - 1]
  if stroke.cell.char == '━' { return 4 * stroke.row }

  numbers = dot_numbers[if step < 0 { 0 } else { 1 }]
  for depth in 4 * stroke.row - 2..=4 * stroke.row + 4 {
    if has_dot(@at(stroke.column, depth.floor_div(4)), numbers[depth.floor_mod(4)]) { return depth }
  }

  panic("the end of the bar is hidden")
}

// Returns how many dots down the screen a dotted stroke's top edge is, at its left and its right.
fn Stroke.depths(self) -> List<Int> {
  dot_numbers.filter_map(numbers => {
    down = try numbers.find_where(number => has_dot(@cell.char, number))
    4 * @row + down
  })
}

// A rod has to be solid and in one row, or else dotted and sloping one way from end to end.
fn dip_of(left: Half, string_row: Int, right: Half) -> Side? {
  rows = left.marks.reversed().map(place => place.row)
    + [string_row]
    + right.marks.map(place => place.row)
  fall = (rows[rows.size - 1] - rows[0]).sign()
  strokes = left.strokes.reversed() + right.strokes
  expect strokes.all(stroke => (stroke.cell.char == '━') == (fall == 0))
  expect only_falls(rows, fall)
  if fall == 0 { return none }

  depths = strokes.flat_map(stroke => stroke.depths())
  expect only_falls(depths, fall) and depths.first() != depths.last()
  if fall < 0 { :left } else { :right }
}

// Returns whether the numbers only ever change in the direction of `fall`, which is -1, 0 or 1.
fn only_falls(numbers: [Int], fall: Int) -> Bool {
  for at in 1..numbers.size {
    change = (numbers[at] - numbers[at - 1]).sign()
    if change != 0 and change != fall { return false }
  }

  true
}
