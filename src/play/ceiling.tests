// The top row, with the level's name, the ┯ and the stars.
import extra/tui { Frame }
import ../ceiling
import ../helpers/player { Player }
import ../helpers/screen { read_ceiling, read_top }
import ../levels { Level, level_count }

test "a mobile whose string is far to the right still hangs from the ceiling" {
  var player = Player(:wings)
  lines = player.look().lines()
  expect lines[0].char_list().find('┯') == 55 and lines[1].char_list().find('│') == 55
  expect lines[0].contains(" 7. Two Wings ") and lines[0].count("☆") == 12
}

fn only_star(level: Level) -> [Char; level_count] {
  var stars = ['☆'; level_count]
  stars[level] = '★'
  stars
}

// The fewest rows that each level fits in. None may need more to make room on the ceiling.
const least_rows: [Int; level_count] = [14, 14, 14, 14, 19, 19, 19, 24, 19, 24, 24, 24]

test "every deal hangs from the ceiling, with its level and stars, in the windows that it fits" {
  set_time_limit(300s)
  level = each(0..level_count)
  var player = Player.dealt(level, each(0..levels.deal_count))
  _ = player.press(player.solution_keys())

  // The widest puzzles have 14 marks between their outermost hooks, and need 75 columns.
  (left, right) = player.app.game.puzzle.whole.extent()
  for columns in [72, 73, 74, 75, 76, 80, 90, 100, 133] {
    screen = player.resize((columns, least_rows[level]))
    if columns < 75 and right - left == 14 {
      expect screen.contains("Make the window bigger")
    } else {
      expect read_top(screen) == (level + 1, only_star(level))
    }
  }
}

test "the ceiling can be read wherever the string meets it" {
  set_time_limit(120s)
  level = each(0..level_count)
  var player = Player.dealt(level)
  _ = player.press(player.solution_keys())
  for columns in [72, 73, 80, 133] {
    for string_column in 0..columns {
      var frame = Frame.new((columns, 1))
      ceiling.draw(edit frame, player.app, string_column)
      expect read_ceiling(frame.text().trim_end(), string_column) == (level + 1, only_star(level))
    }
  }
}
