// These tests run the real main on a fake terminal. Time is simulated, so waiting takes no time.
import sockets { FakeSignals }
import system { FakeEnv, FakeLog, FakeStdin, FakeStdout }
import unix { FakeTerminal }
import extra/tui { Color, Style }
import ./helpers/moves { Move, solution_keys }
import ./helpers/player { Player }
import ./helpers/puzzles { Named }
import ./levels { Deal, Level }

with Env = FakeEnv.new(),
  Log = FakeLog.new(),
  Signals = FakeSignals.new(),
  Stdin = FakeStdin { input: [], stays_open: true },
  Stdout, Console = FakeStdout.new(),
  Terminal = FakeTerminal.new()

test "q twice quits, and the terminal is put back" {
  // If the q were lost, the program would rightly keep running.
  run_as_written()
  Stdin.after(1s, "a")
  Stdin.after(2s, "qq")
  expect main() == 0 and Terminal.mode is :normal
  expect Stdout.out.contains("Pick a weight first")
}

test "Q, Ctrl-A and Q is a success" {
  run_as_written()
  Stdin.after(1s, "q\x01")
  Stdin.after(2s, "q")
  expect main() == 0
}

test "Esc puts a weight back, whether the next key comes at once or later" {
  run_as_written()
  Stdin.after(1s, "1")
  if each(true, false) {
    Stdin.after(2s, "\x1ba")
  } else {
    Stdin.after(2s, "\x1b")
    Stdin.after(3s, "a")
  }

  Stdin.after(4s, "qq")
  expect main() == 0 and Stdout.out.contains("Pick a weight first")
}

test "in a small window, R cancels a first Q, and two in a row quit" {
  run_as_written()
  (Terminal.columns, Terminal.rows) = (60, 20)
  Stdin.after(1s, "q")
  Stdin.after(2s, "r")
  Stdin.after(3s, "q")
  Stdin.after(4s, "q")
  start = Clock.monotonic()
  expect main() == 0 and Clock.monotonic() - start >= 4s
  expect Stdout.out.contains("Press Q again to quit")
}

test "Ctrl-C isn't a success, in a window of any size" {
  run_as_written()
  Terminal.columns = each(80, 60)
  Stdin.after(1s, "\x03")
  expect main() == 130
}

test "the terminal is put back after SIGTERM" {
  run_as_written()  // If the signal were lost, the program would rightly keep running.
  Signals.after(1s, :term)
  _ = main()
  expect Terminal.mode is :normal and Signals.exit_signal == :term
}

test "it says so if there's no terminal" {
  Terminal.attached = false
  expect main() == 1 and Log.lines.any(line => line.contains("can't use the terminal"))
}

// Plays on this kind of terminal, with 6 seconds after each burst of keys, which outlasts a party.
fn play_on(term: Str, deal: Deal, bursts: [Text]) {
  run_as_written()
  Env.vars["TERM"] = term
  Random.below.answer_next(deal)
  for at, keys in bursts + ["\x03"] { Stdin.after(1s + 6s * at, keys) }
  expect main() == 130
}

// Goes up to the level of the puzzle named Wings, and plays on from there.
fn play_wings_on(term: Str, bursts: [Text]) {
  play_on(term, Named.wings.deal, ["+".repeat(Named.wings.level)] + bursts)
}

// Returns each style that the terminal has been sent.
fn styles_sent() -> List<Style> {
  var styles = List<Style>(), style = Style {}
  for sequence in Stdout.out.split('\x1b') {
    body = sequence.strip_prefix("[") else continue
    end = body.find_where(byte => byte.is_letter()) else continue
    if body[end] != 'm' { continue }
    style = style.after_codes(body[..end])
    styles.push_unique(style)
  }

  styles
}

// The colors that README.md lists for a terminal with 16.
fn is_listed(style: Style) -> Bool {
  style.background is :usual and match style.color {
    :usual | :red | :magenta | :numbered(8 | 9 | 12 | 13) => true
    :green => not style.bold
    else => false
  }
}

// This wins the puzzle, and shows the help and a reply on the way.
fn styles_in_wings(term: Str) -> List<Style> {
  play_wings_on(term, ["h8d", "q", "1a4b2c"])
  expect Stdout.out.contains("Press Q again to quit") and Stdout.out.contains("You balanced it!")
  styles_sent()
}

test "with 16 colors, a whole game keeps to those that show on white and on black" {
  expect styles_in_wings("xterm").filter(style => not is_listed(style)) == []
}

test "with 256 colors, the game has its mid-tones" {
  mid_tones = [33, 35, 37, 71, 99, 137, 168, 170, 172, 178, 203, 208, 245]
  expect Set.of(styles_in_wings("xterm-256color").map(style => style.color))
    == Set.of([Color.usual] + mid_tones.map(number => Color.numbered(u8(number))))
}

test "with 16 colors, nothing is drawn in any other, whatever is pressed in whichever puzzle" (
  level: Level,
  deal: Deal,
  wins_first: Bool,
  is_small: Bool,
  moves: List<Move>,
) {
  set_time_limit(120s)
  puzzle = levels.make_puzzle(level, deal)
  opening = "+".repeat(level) + if wins_first { solution_keys(puzzle) } else { "" }
  if is_small { Terminal.after(10s, 60, 20) }
  keys = moves.first_items(12).map(move => move.keys(puzzle).join(""))
  play_on("xterm", deal, [opening] + keys)
  expect styles_sent().all(style => is_listed(style))
}

// Returns what an 80 by 24 terminal showed just before the program gave its screen back.
fn last_screen() -> tui.Frame {
  var pane = tui.Pane.new(80, 24, 0)
  _ = pane.push(Stdout.out.cut_bytes("\x1b[?1049l").0)
  pane.frame(0)
}

test "NO_COLOR takes away every color, and changes no character" {
  is_colorless = each(true, false)
  if is_colorless { Env.vars["NO_COLOR"] = "1" }
  play_wings_on("xterm-256color", ["h1a4b8d"])
  expect styles_sent().all(style => style.color is :usual and style.background is :usual)
    == is_colorless

  var player = Player(:wings)
  expect last_screen().text() == player.settle("h1a4b8d")
}
