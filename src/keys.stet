// What each key does.
import extra/tui { Key }
import ./app { App }
import ./levels { Level }
import ./mobile { Weight }

pub fn press(edit app: App, key: Key) {
  app.notice = none
  match key {
    :char(char) => type_char(edit app, char.lower_ascii())
    :enter if app.game.is_won() => app.move_on()
    :escape | :backspace => app.put_back()
    else => {}
  }
}

fn type_char(edit app: App, char: Char) {
  hook = Int(char) - Int('a')
  match char {
    '1'..='9' => app.pick(Weight(Int(char) - Int('0')))
    _ if 0 <= hook < app.game.hung.size => app.use_hook(hook)
    'r' => app.take_all_down()
    'n' => app.new_puzzle()
    '+' | '=' => if Level.of(app.level + 1) is some(harder) { app.go_to_level(harder) }
    '-' | '_' => if Level.of(app.level - 1) is some(easier) { app.go_to_level(easier) }
    else => {}
  }
}
