// These tests run the real main on a fake terminal. Time is simulated, so waiting takes no time.
import sockets { FakeSignals }
import system { FakeEnv, FakeLog, FakeStdin, FakeStdout }
import unix { FakeTerminal }
import extra/tui

with Env = FakeEnv.new(),
  Log = FakeLog.new(),
  Signals = FakeSignals.new(),
  Stdin = FakeStdin { input: [], stays_open: true },
  Stdout, Console = FakeStdout.new(),
  Terminal = FakeTerminal.new()

test "q quits, and the terminal is put back" {
  // If the q were lost, the program would rightly keep running.
  run_as_written()
  Stdin.after(1s, "a")
  Stdin.after(2s, "qy")
  expect main() == 0 and Terminal.mode is :normal
  expect Stdout.out.contains("The Tenor Among the Altos")
}

test "Ctrl-C isn't a success" {
  run_as_written()
  Stdin.after(1s, "\x03")
  expect main() == 130
}

test "Ctrl-C doesn't ask, even if there's work to lose" {
  run_as_written()
  Stdin.after(1s, each("a", "an", "an2", "aq", "atg", "ak"))
  Stdin.after(2s, "\x03")
  expect main() == 130 and Terminal.mode is :normal
}

test "Ctrl-C still quits in a terminal that's too small" {
  run_as_written()
  Terminal.columns = 60
  Stdin.after(1s, "q")
  Stdin.after(2s, "\x03")
  expect main() == 130 and Terminal.mode is :normal
}

test "the terminal is put back after SIGTERM" {
  run_as_written()  // If the signal were lost, the program would rightly keep running.
  Signals.after(1s, :term)
  _ = main()
  expect Terminal.mode is :normal and Signals.exit_signal == :term
}

test "it says so if there's no terminal" {
  Terminal.attached = false
  expect main() == 1 and Log.lines.any(line => line.contains("can't use the terminal"))
}

// Returns what the terminal showed just before the program left its full screen.
fn last_screen() -> Text {
  var pane = tui.Pane.new(80, 24, 0)
  _ = pane.push(Stdout.out.cut_bytes("\x1b[?1049l").0)
  pane.frame(0).text()
}

test "the options choose the first case" {
  run_as_written()
  number = each(42, 0, Int.max_value(), Int.min_value())
  Env.arguments = ["--grade", "medium", "--case", "{number}"]
  Stdin.after(1s, "q")
  expect main() == 0 and last_screen().contains("medium case {number}")
}

test "a grade that doesn't exist is refused" {
  run_as_written()
  Env.arguments = ["--grade", "fiendish"]
  expect main() == 2
}
