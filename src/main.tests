// These tests run the real main on a fake terminal. Time is simulated, so waiting takes no time.
import sockets { FakeSignals }
import system { FakeEnv, FakeLog, FakeStdin, FakeStdout }
import unix { FakeTerminal }

with Env = FakeEnv.new(),
  Log = FakeLog.new(),
  Signals = FakeSignals.new(),
  Stdin = FakeStdin { input: [], stays_open: true },
  Stdout, Console = FakeStdout.new(),
  Terminal = FakeTerminal.new()

test "q twice quits, and the terminal is put back" {
  // If the q were lost, the program would rightly keep running.
  run_as_written()
  Stdin.after(1s, "a")
  Stdin.after(2s, "qq")
  expect main() == 0 and Terminal.mode is :normal
  expect Stdout.out.contains("Pick a weight first")
}

test "Esc puts a weight back, whether the next key comes at once or later" {
  run_as_written()
  Stdin.after(1s, "1")
  if each(true, false) {
    Stdin.after(2s, "\x1ba")
  } else {
    Stdin.after(2s, "\x1b")
    Stdin.after(3s, "a")
  }

  Stdin.after(4s, "qq")
  expect main() == 0 and Stdout.out.contains("Pick a weight first")
}

test "in a small window, R cancels a first Q, and two in a row quit" {
  run_as_written()
  (Terminal.columns, Terminal.rows) = (60, 20)
  Stdin.after(1s, "q")
  Stdin.after(2s, "r")
  Stdin.after(3s, "q")
  Stdin.after(4s, "q")
  start = Clock.monotonic()
  expect main() == 0 and Clock.monotonic() - start >= 4s
  expect Stdout.out.contains("Press Q again to quit")
}

test "Ctrl-C isn't a success, in a window of any size" {
  run_as_written()
  Terminal.columns = each(80, 60)
  Stdin.after(1s, "\x03")
  expect main() == 130
}

test "the terminal is put back after SIGTERM" {
  run_as_written()  // If the signal were lost, the program would rightly keep running.
  Signals.after(1s, :term)
  _ = main()
  expect Terminal.mode is :normal and Signals.exit_signal == :term
}

test "it says so if there's no terminal" {
  Terminal.attached = false
  expect main() == 1 and Log.lines.any(line => line.contains("can't use the terminal"))
}
