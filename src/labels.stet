// The help's labels, which say what each lower rod weighs. They fit around a mobile that's been
// drawn already, so they move nothing.
import extra/tui { Frame }
import ./mobile { Load, Weight, rods_of, weight_beneath }
import ./palette
import ./party
import ./picture { Pivot }

// Each rod but the top one has the weight of all that hangs from its string, unless nothing does.
pub spec fn are_true_totals(rod_totals: [Int?], whole: Load, hung: [Weight?]) -> Bool {
  rod_totals.size == rods_of(whole).size and every at, rod in rods_of(whole) {
    weight = weight_beneath(:rod(rod), hung)
    if at == 0 or weight == 0 { rod_totals[at] is none } else { rod_totals[at] == weight }
  }
}

// Returns the number on each rod's label, in the order of `Load.rods`, or none if it has no label.
pub fn totals(whole: Load, hung: [Weight?]) -> List<Int?> {
  claim are_true_totals(result, whole, hung)

  rods = whole.rods()
  List.filled_by(rods.size, at => {
    total = Load.rod(rods[at]).weight(hung)
    if at > 0 and total > 0 { total } else { none }
  })
}

// A place beside a rod's string, some rows above its ●. A stacked label has its number in a second
// row, and is narrow enough for the tightest corner.
type Place = right(Int) | left(Int) | stacked

// The first is where a label belongs, and the rest are for when that's taken.
const places: List<Place> = [
  :right(1),
  :left(1),
  :right(2),
  :left(2),
  :right(3),
  :left(3),
  :stacked,
]

// One row of a label. Its text is ASCII, and includes the blank beside the string.
data Strip { column: Int, row: Int, text: Text }

fn Strip.end(self) -> Int { @column + @text.size }

fn Place.strips(self, pivot: Pivot, total: Int) -> List<Strip> {
  (column, row) = (pivot.column, pivot.row)
  text = "weighs {total}"
  match self {
    :right(up) => [Strip { column: column + 1, row: row - up, text: " {text}" }]
    :left(up) => [Strip { column: column - 1 - text.size, row: row - up, text: "{text} " }]
    :stacked => [
      Strip { column: column + 1, row: row - 2, text: " weighs" },
      Strip { column: column + 1, row: row - 1, text: " {total}" },
    ]
  }
}

// `frame` has the mobile on it. Each of its rods has an entry in `pivots` and in `rod_totals`.
pub fn draw(edit frame: Frame, pivots: [Pivot], rod_totals: [Int?]) {
  // Each label has the number that was given for its own pivot.
  claim before Place.strips(_, pivot, total) {
    any at in 0..pivots.size {
      pivots[at] == pivot and rod_totals.get(at) == some(some(total))
    }
  }

  var space = Space.of(frame), is_placed = List.filled(pivots.size, false)

  // A label settles for a place near another string only once it has tried them all.
  for may_settle in [false, true] {
    // Every label tries one place before any tries the next, so none loses its own to one that
    // moved.
    for place in places {
      for at, pivot in pivots {
        if is_placed[at] { continue }
        total = rod_totals[at] else continue
        strips = place.strips(pivot, total)
        if not strips.all(strip => space.has_room(strip)) { continue }

        // Words just to the right of a string read as its label, so the left is never settled for.
        is_unclear = strips.any(strip => space.ends_near_string(strip, place))
        if is_unclear and (place is :left(_) or not may_settle) { continue }

        is_placed[at] = true
        for strip in strips {
          space.fill(strip)
          frame.put(strip.column, strip.row, strip.text, palette.plain)
        }
      }
    }
  }
}

// A label may cover only what's open, which includes confetti and the dots of a tilted rod.
type Cell = open | writing | string | solid

fn Cell.of(char: Char) -> Cell {
  match char {
    ' ' | '⠁'..='⣿' => :open
    '0'..='9' => :writing
    '│' => :string
    else => if party.is_confetti(char) { :open } else { :solid }
  }
}

type Space { rows: List<List<Cell>> }

fn Space.of(frame: Frame) -> Space {
  var rows = frame.text().lines().map(line => line.char_list().map(char => Cell.of(char)))
  for edit cells in rows { cells.grow_to(frame.columns, :open) }
  Space { rows }
}

// Returns none outside the window.
fn Space.at(self, column: Int, row: Int) -> Cell? {
  cells = try @rows.get(row)
  cells.get(column)
}

fn Space.has_room(self, strip: Strip) -> Bool {
  for column in strip.column..strip.end() {
    if @at(column, strip.row) != :open { return false }
  }

  // A mark or another label mustn't run into it. "weighs 1" and then a 2 would read as 12.
  @at(strip.column - 1, strip.row) != :writing and @at(strip.end(), strip.row) != :writing
}

// A string in the two columns past a label's far end is as near to it as its own.
fn Space.ends_near_string(self, strip: Strip, place: Place) -> Bool {
  first = if place is :left(_) { strip.column - 2 } else { strip.end() }
  [first, first + 1].any(column => @at(column, strip.row) == :string)
}

fn Space.fill(edit self, strip: Strip) {
  for column in strip.column..strip.end() { @rows[strip.row][column] = :writing }
}
