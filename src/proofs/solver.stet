// The counting that shows that the search uses up the tray, and misses no arrangement.
part of solver

// Each entry is empty, or is one of the nine weights.
proof fn copies_add_up(entries: List<Weight?>) {
  claim entries.size
    == copies(entries, none)
      + (copies(entries, 1) + copies(entries, 2) + copies(entries, 3))
      + (copies(entries, 4) + copies(entries, 5) + copies(entries, 6))
      + (copies(entries, 7) + copies(entries, 8) + copies(entries, 9))
}

// If an arrangement has no more of anything else than another does, it has as many of this entry.
pub proof fn makes_up_the_rest(one: List<Weight?>, another: List<Weight?>, entry: Weight?) {
  require one.size == another.size
  require every other: Weight? {
    other == entry or copies(one, other) <= copies(another, other)
  }

  claim copies(one, entry) >= copies(another, entry)

  copies_add_up(one)
  copies_add_up(another)
}

// Every win leaves as many hooks empty.
pub proof fn leaves_spare_hooks(puzzle: Puzzle, win: List<Weight?>) {
  require wins(puzzle, win)
  claim win.count(entry => entry == none) == puzzle.solution.count(entry => entry == none)

  makes_up_the_rest(win, puzzle.solution, none)
  makes_up_the_rest(puzzle.solution, win, none)
}

// Whatever a win has on its next hook is left over from the hooks before it.
proof fn next_is_left_over(puzzle: Puzzle, win: List<Weight?>, start: List<Weight?>) {
  require wins(puzzle, win), start.is_prefix_of(win), start.size < win.size
  claim copies(start, win[start.size]) < copies(puzzle.solution, win[start.size])

  leaves_spare_hooks(puzzle, win)
  if win[start.size] is some(weight) { prove copies(win, weight) == puzzle.stock(weight) }
  prove copies(win[..start.size], win[start.size]) < copies(win, win[start.size])
}
