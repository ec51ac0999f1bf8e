// The help's labels, which say what each lower rod weighs. They fit around a mobile that's been
// drawn already, so they move nothing.
import extra/tui { Frame }
import ./mobile { Load, Weight, rods_of, weight_beneath }
import ./palette
import ./party
import ./picture { Pivot }

// Each rod but the top one has the weight of all that hangs from its string, unless nothing does.
pub spec fn are_true_totals(rod_totals: [Int?], whole: Load, hung: [Weight?]) -> Bool {
  rod_totals.size == rods_of(whole).size and every at, rod in rods_of(whole) {
    weight = weight_beneath(:rod(rod), hung)
    if at == 0 or weight == 0 { rod_totals[at] is none } else { rod_totals[at] == weight }
  }
}

// Returns the number on each rod's label, in the order of `Load.rods`, or none if it has no label.
pub fn totals(whole: Load, hung: [Weight?]) -> List<Int?> {
  claim are_true_totals(result, whole, hung)

  rods = whole.rods()
  List.filled_by(rods.size, at => {
    total = Load.rod(rods[at]).weight(hung)
    if at > 0 and total > 0 { total } else { none }
  })
}

// A place beside a rod's string, some rows above its ●. A stacked label has its number in a second
// row, and is narrow enough for the tightest corner.
type Place = right(Int) | left(Int) | stacked

// A place, and whether a label will take it even with another string just past its far end.
data Choice { place: Place, allows_near_string: Bool = false }

// A label takes the first of these that will do.
const choices: List<Choice> = [
  Choice { place: :right(1) },
  Choice { place: :left(1) },
  Choice { place: :right(2) },
  Choice { place: :left(2) },
  Choice { place: :right(3) },
  Choice { place: :left(3) },
  Choice { place: :stacked },
  // Between two strings, words read as the label of the one before them, so these are on the right.
  Choice { place: :right(1), allows_near_string: true },
  Choice { place: :right(2), allows_near_string: true },
  Choice { place: :right(3), allows_near_string: true },
  Choice { place: :stacked, allows_near_string: true },
]

// One row of a label. Its text is ASCII, and includes the blank beside the string.
data Strip { column: Int, row: Int, text: Text }

fn Strip.end(self) -> Int { @column + @text.size }

fn Place.strips(self, pivot: Pivot, total: Int) -> List<Strip> {
  (column, row) = (pivot.column, pivot.row)
  text = "weighs {total}"
  match self {
    :right(up) => [Strip { column: column + 1, row: row - up, text: " {text}" }]
    :left(up) => [Strip { column: column - 1 - text.size, row: row - up, text: "{text} " }]
    :stacked => [
      Strip { column: column + 1, row: row - 2, text: " weighs" },
      Strip { column: column + 1, row: row - 1, text: " {total}" },
    ]
  }
}

// `frame` has the mobile on it. Each of its rods has an entry in `pivots` and in `rod_totals`.
pub fn draw(edit frame: Frame, pivots: [Pivot], rod_totals: [Int?]) {
  // Each label has the number that was given for its own pivot.
  claim before Place.strips(_, pivot, total) {
    any at in 0..pivots.size {
      pivots[at] == pivot and rod_totals.get(at) == some(some(total))
    }
  }

  var space = Space.of(frame), is_placed = List.filled(pivots.size, false)

  // Every label tries one choice before any tries the next, so none loses its place to one that
  // moved.
  for choice in choices {
    for at, pivot in pivots {
      if rod_totals[at] is some(total) and not is_placed[at] {
        strips = choice.place.strips(pivot, total)
        is_placed[at] = strips.all(strip => space.suits(strip, choice))
        if is_placed[at] { space.write(edit frame, strips) }
      }
    }
  }
}

// A label may cover only what's open, which includes confetti and the dots of a tilted rod.
type Cell = open | writing | string | solid

fn Cell.of(char: Char) -> Cell {
  match picture.part_of(char) {
    :blank | :dots => :open
    :number => :writing
    :string => :string
    :other => if party.is_confetti(char) { :open } else { :solid }
  }
}

type Space { rows: List<List<Cell>> }

fn Space.of(frame: Frame) -> Space {
  var rows = frame.text().lines().map(line => line.char_list().map(char => Cell.of(char)))
  for edit cells in rows { cells.grow_to(frame.columns, :open) }
  Space { rows }
}

// Returns none outside the window.
fn Space.at(self, column: Int, row: Int) -> Cell? {
  cells = try @rows.get(row)
  cells.get(column)
}

fn Space.has_room(self, strip: Strip) -> Bool {
  for column in strip.column..strip.end() {
    if @at(column, strip.row) != :open { return false }
  }

  // A mark or another label mustn't run into it. "weighs 1" and then a 2 would read as 12.
  @at(strip.column - 1, strip.row) != :writing and @at(strip.end(), strip.row) != :writing
}

// A string in the two columns past a label's far end is as near to it as its own.
fn Space.ends_near_string(self, strip: Strip, place: Place) -> Bool {
  first = if place is :left(_) { strip.column - 2 } else { strip.end() }
  [first, first + 1].any(column => @at(column, strip.row) == :string)
}

fn Space.suits(self, strip: Strip, choice: Choice) -> Bool {
  @has_room(strip) and (choice.allows_near_string or not @ends_near_string(strip, choice.place))
}

// Draws a label, and keeps later ones off it.
fn Space.write(edit self, edit frame: Frame, strips: [Strip]) {
  for strip in strips {
    frame.put(strip.column, strip.row, strip.text, palette.plain)
    for column in strip.column..strip.end() { @rows[strip.row][column] = :writing }
  }
}
