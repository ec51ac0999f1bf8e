// mobile
//
// Balance the Mobile, a puzzle for children that fills the terminal.
import cli
import io
import screen_io { ScreenIo }
import terminal
import extra/term_ui as ui
import ./app { App }
import ./levels
import ./view

// Hang all the weights on the mobile so that every rod is level.
data Options is cli.Cli {}

// How long the program has to finish after a signal such as SIGTERM.
const time_to_stop = 5s

// A quick key after Esc is a key of its own, and not Alt with that key.
fn screen_options() -> ui.Options { ui.Options { uses_mouse: false, uses_alt: false } }

// Takes over the terminal, runs the view until it ends, and then puts the terminal back.
fn run_on_screen(edit app: App) -> ui.Ending {
  (ending, received) = terminal.full_screen(time_to_stop, screen => with ScreenIo = screen.io() {
    color_support = ScreenIo.palette()
    ui.run(edit app, screen_options(), (edit draft, edit provider) => with ui.View = edit provider {
      view.show(edit draft, color_support)
    })
  })

  // If a signal stopped the program, it exits by that signal once main has returned.
  if received is some(signal) { Signals.exit_with_signal(signal) }
  ending
}

fn main() -> u8 {
  _ = cli.read<Options>("mobile") catch e { return cli.report(e) }
  var app = App.new(0, Random.below(levels.deal_count))
  ending = run_on_screen(edit app) catch e {
    return io.report(1, "mobile: can't use the terminal: {e}")
  }

  match ending {
    :quit => 0
    :interrupted => 130  // as a shell reports Ctrl-C
  }
}
