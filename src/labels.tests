import ./helpers/plain { labels_due }
import ./helpers/poses { Pose, steepest_tilts }
import ./helpers/reading { SeenLabel, may_be_covered }
import ./helpers/windows { WindowColumns, WindowRows, air_in, smallest_air, usual_window }
import ./levels { Deal, deal_count, level_count, make_puzzle }
import ./swing { Tilt }

// A row of a label's words, without the blank beside the string.
data Words { row: Int, first: Int, last: Int }

// Returns a label's places, in the order that NOTES.md gives.
fn places_of(pivot: Pivot, total: Int) -> List<List<Words>> {
  (column, digits) = (pivot.column, "{total}".size)
  var found = List<List<Words>>()
  for up in 1..=3 {
    found.push([Words { row: pivot.row - up, first: column + 2, last: column + 8 + digits }])
    found.push([Words { row: pivot.row - up, first: column - 8 - digits, last: column - 2 }])
  }

  found.push([
    Words { row: pivot.row - 2, first: column + 2, last: column + 7 },
    Words { row: pivot.row - 1, first: column + 2, last: column + 1 + digits },
  ])
  found
}

fn place_taken(label: SeenLabel, pivot: Pivot) -> List<Words> {
  places_of(pivot, label.total).first_where(place => {
    (place[0].first - pivot.column, pivot.row - place[0].row) == label.place
      and (place.size == 2) == label.is_stacked
  }) else panic("the label is in none of its places")
}

// The mobile without its labels.
data Scene { lines: List<List<Char>>, columns: Int }

fn Scene.at(self, column: Int, row: Int) -> Char { @lines[row].get(column) else ' ' }

// Returns whether a place is inside the window, hides nothing that matters, and runs into no mark
// and none of the other labels.
fn Scene.is_free(self, place: [Words], pivot: Pivot, others: [Words]) -> Bool {
  place.all(words => {
    (first, last) = (min(words.first, pivot.column + 1), max(words.last, pivot.column - 1))
    if words.row < 0 or first < 0 or last >= @columns { return false }
    for column in first..=last {
      if not may_be_covered(@at(column, words.row)) { return false }
    }

    not @at(first - 1, words.row).is_digit()
      and not @at(last + 1, words.row).is_digit()
      and others.all(
        other => other.row != words.row or other.last < first - 1 or other.first > last + 1
      )
  })
}

fn Words.distance(self, column: Int) -> Int { max(@first - column, column - @last) }

// Returns whether a place is nearer to its own string than to any other in its row.
fn Scene.is_nearest(self, place: [Words], pivot: Pivot) -> Bool {
  for words in place {
    for column, char in @lines[words.row] {
      if char != '│' or column == pivot.column { continue }
      if words.distance(column) <= words.distance(pivot.column) { return false }
    }
  }

  true
}

// Expects the whole mobile to be readable, with a true label on each rod that's owed one. Each has
// to be in the first of its places that's free and nearest to its own string, if there is one.
fn expect_labeled(whole: Load, hung: [Weight?], tilts: [Tilt], size: (Int, Int)) {
  pose = Pose { whole, hung, tilts, size }
  (bare, pivots) = pose.draw()
  var frame = copy bare
  draw(edit frame, pivots, totals(whole, hung))

  seen = pose.read_back(frame, bare)
  due = labels_due(seen.rods.map(rod => rod.rod), hung)
  scene = Scene { lines: bare.text().lines().map(line => line.char_list()), columns: size.0 }
  taken = List.filled_by(pivots.size, at => {
    seen.rods[at].label.map(label => place_taken(label, pivots[at])) else []
  })

  for at, rod in seen.rods {
    expect rod.label?.total == due[at]
    label = rod.label else continue
    (pivot, others) = (pivots[at], (taken[..at] + taken[at + 1..]).flat_map(place => place))
    choices = places_of(pivot, label.total)
    free = choices.filter(place => scene.is_free(place, pivot, others))
    expect taken[at]
      == (free.first_where(place => scene.is_nearest(place, pivot))
        else free.first_where(place => place[0].first > pivot.column))

    // No other label can push it out of a usual place that will do.
    if scene.is_free(choices[0], pivot, []) and scene.is_nearest(choices[0], pivot) {
      expect taken[at] == choices[0]
    }
  }
}

// With a 9 on every hook, each label is as wide as it can be and has the least room.
test "every deal has room for all its labels, whichever way each rod tilts as far as it can" {
  set_time_limit(300s)
  puzzle = make_puzzle(each(4..level_count), each(0..deal_count))
  hung = List.filled<Weight?>(puzzle.solution.size, 9)
  for tilts in steepest_tilts(puzzle.whole) {
    expect_labeled(puzzle.whole, hung, tilts, air_in(usual_window))
    expect_labeled(puzzle.whole, hung, tilts, smallest_air(puzzle.whole))
  }
}

test "the labels are true and hide nothing, with any weights, at any tilt and on any screen" (
  level: levels.Level,
  deal: Deal,
  weights: [Weight?; 7],
  tilts: [Tilt; 5],
  columns: WindowColumns,
  rows: WindowRows,
) {
  set_time_limit(120s)
  puzzle = make_puzzle(level, deal)
  expect_labeled(puzzle.whole, weights[..puzzle.solution.size], tilts, air_in((columns, rows)))
}

// Returns a picture that was made by hand, with a label on the rod whose ● is in its last row.
fn labeled(picture: Str) -> Text {
  lines = picture.lines()
  var frame = Frame.new((30, lines.size))
  for row, line in lines { frame.put(0, row, line, palette.plain) }
  column = lines[lines.size - 1].char_list().find('●') else panic("there's no rod")
  draw(edit frame, [Pivot { column, row: lines.size - 1 }], [5])
  frame.text().trim_end()
}

// No puzzle has been found to be as crowded as these.
test "a label takes two rows before it sits between two strings" {
  before = """
    │          │
    │          │
    ●
    """
  expect labeled(before) == """
    │ weighs   │
    │ 5        │
    ●
    """
}

test "a label with no clear place takes the first that's free on the right" {
  before = """
    │          │          │
    │          │          │
    │          │ 2        │
               ●
    """
  expect labeled(before) == """
    │          │          │
    │          │ weighs 5 │
    │          │ 2        │
               ●
    """
}
