// Reads the parts of the screen that are above and below the mobile. It goes by the text alone.
import ../levels { level_count }
import ../mobile { Weight }
import ./windows { desk_rows }

// Returns the level's number and the stars. The ceiling has to have the ┯ in this column, the
// level's whole title and then every star, and nothing else.
pub fn read_ceiling(ceiling: Str, string_column: Int) -> (Int, [Char; level_count]) {
  expect ceiling.count("┯") == 1 and ceiling.char_list().find('┯') == string_column

  labels = ceiling.replace("┯", "━").split_text("━").filter(label => not label.is_empty()).join("━")
  number = labels.cut('.').0.trim().to_int() else panic("the level has no number")
  rest = labels.strip_prefix(" {number}. {levels.title(number - 1)} ") else panic("no title")
  signs = rest.trim_prefix("━").words().list()
  expect signs.size == level_count and signs.all(sign => sign == "★" or sign == "✦" or sign == "☆")

  var stars = ['☆'; level_count]
  for level, sign in signs { stars[level] = sign.char_list()[0] }
  (number, stars)
}

pub fn read_top(screen: Str) -> (Int, [Char; level_count]) {
  lines = screen.lines()
  read_ceiling(lines[0], lines[1].char_list().find('│') else panic("there's no top string"))
}

// Returns the rows between the ceiling and the help, with nothing at their ends.
pub fn air_rows(screen: Str) -> List<Text> {
  lines = screen.lines()
  lines[1..lines.size - desk_rows].map(line => Text(line.trim_end()))
}

pub fn help_row(screen: Str) -> Text {
  lines = screen.lines()
  lines[lines.size - desk_rows].trim()
}

pub fn prompt_row(screen: Str) -> Text {
  lines = screen.lines()
  lines[lines.size - 5].trim()
}

pub fn tip_on(screen: Str) -> Text? {
  said = prompt_row(screen)
  if ["Think about", "down: press", " on "].any(words => said.contains(words)) {
    said
  } else {
    none
  }
}

pub fn tray(screen: Str) -> Text {
  lines = screen.lines()
  lines[lines.size - 3].trim().replace(" ", "")
}

pub fn weights_in(text: Str) -> List<Weight> {
  text.char_list().filter_map(char => Weight.of(try char.to_digit(10)))
}

pub const banner_top = "█▀▀▄ ▄▀▀▄ █    ▄▀▀▄"

pub fn keys_row(screen: Str) -> Text {
  lines = screen.lines()
  lines[lines.size - 1].trim()
}
