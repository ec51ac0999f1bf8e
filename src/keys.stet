// What each key does.
import extra/tui { Event, Key, Mods }
import ./app { App }
import ./levels { Level }
import ./mobile { hook_named }

pub type Outcome = carry_on | quit

// Returns the key that was pressed, or none if the event isn't for the game. That leaves Ctrl-C and
// Ctrl-Z to the terminal library.
pub fn for_game(event: Event) -> (Key, Mods)? {
  match event {
    :key(:char('h'), :ctrl) => (:backspace, :plain)  // Some terminals send Backspace this way.
    :key(key, mods) if mods is :plain | :shift => (key, mods)
    else => none
  }
}

// The puzzle and all that the child has done are the same. The reply to the last key may not be.
spec fn is_as_it_was(now: App, earlier: App) -> Bool {
  now.level == earlier.level
    and now.game == earlier.game
    and now.picked == earlier.picked
    and now.selected_rod == earlier.selected_rod
    and now.shows_help == earlier.shows_help
    and now.advice == earlier.advice
    and now.helped == earlier.helped
    and now.stars == earlier.stars
}

// `sees_puzzle` is false while the window is too small for it.
pub fn press(edit app: App, key: Key, mods: Mods, sees_puzzle: Bool) -> Outcome {
  // Out of sight, a child can lose work only by changing level.
  claim if not sees_puzzle and key is not :char('+' | '=' | '-' | '_') {
    is_as_it_was(app, old app)
  }

  // Enter goes on only after a win.
  claim if key is :enter and not (old app).game.is_won() { is_as_it_was(app, old app) }

  // No key costs a child a star.
  claim every level, star in app.stars { star.rank >= (old app).stars[level].rank }

  previous_notice = app.notice.take()
  match key {
    // Q is right beside 1, 2 and A, and a slip shouldn't cost a child their stars.
    :char('q' | 'Q') if previous_notice == :confirm_quit => return :quit
    :char('q' | 'Q') => app.notice = :confirm_quit
    :char('+' | '=') => if Level.of(app.level + 1) is some(harder) { app.go_to_level(harder) }
    :char('-' | '_') => if Level.of(app.level - 1) is some(easier) { app.go_to_level(easier) }
    _ if not sees_puzzle => {}
    :char(char) => type_char(edit app, char.lower_ascii())
    :enter if app.game.is_won() => app.move_on()
    :tab => app.move_selection(if mods.has_shift { -1 } else { 1 })
    :right | :down => app.move_selection(1)
    :left | :up => app.move_selection(-1)
    :escape | :backspace => app.put_back()
    else => {}
  }

  :carry_on
}

fn type_char(edit app: App, char: Char) {
  match char {
    '0'..='9' => app.pick(Int(char) - Int('0'))
    _ if hook_named(char) is some(hook) and hook < app.game.hung.size => app.use_hook(hook)
    'h' | '?' => app.shows_help = not app.shows_help
    't' => app.ask_for_tip()
    'u' => app.undo()
    'r' => app.take_all_down()
    'n' => app.new_puzzle()
    else => {}
  }
}
