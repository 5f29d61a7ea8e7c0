// These tests run the real main on a fake terminal. Time is simulated, so waiting takes no time.
import sockets { FakeSignals }
import system { FakeEnv, FakeLog, FakeStdin, FakeStdout }
import unix { FakeTerminal }

with Env = FakeEnv.new(),
  Log = FakeLog.new(),
  Signals = FakeSignals.new(),
  Stdin = FakeStdin { input: [], stays_open: true },
  Stdout, Console = FakeStdout.new(),
  Terminal = FakeTerminal.new()

test "q quits, and the terminal is put back" {
  // If the q were lost, the program would rightly keep running.
  run_as_written()
  Stdin.after(1s, "  ")
  Stdin.after(2s, "q")
  expect main() == 0 and Terminal.mode is :normal
  expect Stdout.out.contains("paused")
}

test "the game is drawn to suit the terminal that it's on" {
  run_as_written()
  (name, value, expected) = each(
    ("COLORTERM", "truecolor", "48;2;255;140;195mKim"),
    ("TERM", "xterm-256color", "48;5;212mKim"),
    ("TERM", "xterm", "97;45mKim"),
    ("TERM", "screen", "97;45mKim"),
    ("TERM", "linux", "97;45mKim"),
    ("NO_COLOR", "1", "7m SOFA "),
  )

  Env.vars["TERM"] = "xterm"
  Env.vars[name] = value
  Env.arguments = ["--seed", "3"]
  Env.trusts_arguments = true
  Stdin.after(1s, "  ")
  Stdin.after(2s, "q")
  expect main() == 0 and Stdout.out.contains(expected)
}

test "a seed that isn't a number from 0 to 4294967295 is refused" {
  Env.arguments = ["--seed", each("x", "-1", "4294967296")]
  Env.trusts_arguments = true
  expect main() == 2 and Stdout.out.is_empty()
  expect Log.lines.any(line => line.contains("--seed"))
}

test "Ctrl-C isn't a success" {
  run_as_written()
  Stdin.after(1s, "\x03")
  expect main() == 130
}

test "the terminal is put back after SIGTERM" {
  run_as_written()  // If the signal were lost, the program would rightly keep running.
  Signals.after(1s, :term)
  _ = main()
  expect Terminal.mode is :normal and Signals.exit_signal == :term
}

test "it says so if there's no terminal" {
  Terminal.attached = false
  expect main() == 1 and Log.lines.any(line => line.contains("can't use the terminal"))
}
