// The top row of the screen, with the level's name, the stars and the ┯ that the mobile hangs from.
import extra/tui { Frame }
import ./app { App }
import ./levels
import ./palette
import ./small_window { least_columns }

pub const height = 1

// Each star has a blank on either side, which it shares with its neighbor.
const stars_columns = 2 * levels.level_count + 1

// Returns the columns where the level's name and the stars begin. They keep to the two ends of the
// ceiling, but one that would cover the top string goes just inside it.
fn place_name_and_stars(columns: Int, name_columns: Size, string_column: Int) -> (Int, Int) {
  // Neither is cut off, and neither covers the other or the string. No name needs over 20 columns.
  claim if columns >= least_columns and name_columns <= 20 {
    (name, stars) = result
    0 <= name
      and name + name_columns <= stars
      and stars + stars_columns <= columns
      and not (name <= string_column < name + name_columns)
      and not (stars <= string_column < stars + stars_columns)
  }

  var name = 1, stars = columns - 1 - stars_columns
  if name <= string_column < name + name_columns { name = string_column + 1 }
  if stars <= string_column < stars + stars_columns { stars = string_column - stars_columns }
  (name, stars)
}

pub fn draw(edit frame: Frame, app: App, string_column: Int) {
  name = " {levels.name(app.level)} "
  (name_column, stars_column) =
    place_name_and_stars(frame.columns, tui.display_width(name), string_column)
  frame.put(0, 0, "━".repeat(frame.columns), palette.wood)
  frame.put(string_column, 0, "┯", palette.wood)
  frame.put(name_column, 0, name, palette.strong)
  for level, star in app.stars {
    (sign, style) = match star {
      :unearned => (" ☆ ", palette.faint)
      :small => (" ✦ ", palette.earned_star)
      :full => (" ★ ", palette.earned_star)
    }

    frame.put(stars_column + 2 * level, 0, sign, style)
  }
}
