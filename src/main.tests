// These tests run the real main on a fake terminal. Time is simulated, so waiting takes no time.
import sockets { FakeSignals }
import system { FakeDisk, FakeEnv, FakeLog, FakeStdin, FakeStdout }
import unix { FakeTerminal }
import ./tests/helpers/keyboard { ctrl_c, ctrl_q }

with Env = FakeEnv { vars: Map.of_pairs([("HOME", "/here")]) },
  Fs, Disk, FileInfo, FileControl = FakeDisk.new(),
  Log = FakeLog.new(),
  Signals = FakeSignals.new(),
  Stdin = FakeStdin { input: [], stays_open: true },
  Stdout, Console = FakeStdout.new(),
  Terminal = FakeTerminal.new()

test "Ctrl-Q quits, and the terminal is put back" {
  // If the key were lost, the program would rightly keep running.
  run_as_written()
  Env.arguments = ["--no-save"]
  Stdin.after(1s, "car\rcat\rdog\r\r")
  Stdin.after(2s, ctrl_q)
  expect main() == 0 and Terminal.mode is :normal
  expect Stdout.out.contains("Headwaters") and Stdout.out.contains("start with --coast 2")
}

test "quitting on the first coast doesn't say how to come back" {
  run_as_written()
  if each(false, true) { Env.arguments = ["--no-save"] }
  Stdin.after(1s, ctrl_q)
  expect main() == 0 and not Stdout.out.contains("--coast")
}

test "a voyage that wasn't saved is reported on standard error" {
  run_as_written()
  Env.arguments = ["--save", "my log"]
  Fs.files["my log"] = voyage.encode(App(1).voyage())
  Fs.free_bytes = 0
  Stdin.after(1s, "car\r{ctrl_q}")
  expect main() == 1 and not Stdout.out.contains("--coast")
  expect Log.lines == ["delta: this voyage wasn't saved to my log: the disk is full"]
}

test "Ctrl-C isn't a success" {
  run_as_written()
  Stdin.after(1s, each("", "*", "!") + ctrl_c)
  expect main() == 130
}

test "Ctrl-Q quits from the logbook, the help or a warning" {
  run_as_written()
  Stdin.after(1s, each("*", "?", "!") + ctrl_q)
  expect main() == 0
}

test "the terminal is put back after SIGTERM" {
  run_as_written()  // If the signal were lost, the program would rightly keep running.
  Signals.after(1s, :term)
  _ = main()
  expect Terminal.mode is :normal and Signals.exit_signal == :term
}

test "with --no-save, SIGTERM says how to come back, and the game ends by that signal" {
  run_as_written()
  Env.arguments = ["--no-save", "--coast", "3"]
  Signals.after(1s, :term)
  _ = main()
  expect Stdout.out.ends_with("To come back to this coast, start with --coast 3\n")
  expect Signals.exit_signal == :term
}

test "it says so if there's no terminal" {
  Terminal.attached = false
  expect main() == 1 and Log.lines.any(line => line.contains("can't use the terminal"))
}

test "--coast chooses where to start" {
  run_as_written()
  Env.arguments = ["--coast", "5"]
  Stdin.after(1s, ctrl_q)
  expect main() == 0 and Stdout.out.contains("The Staircase")
}

test "there's no coast 0" {
  Env.arguments = ["--coast", "0"]
  expect main() == 2 and Log.lines.any(line => line.contains("must be 1 or more"))
}

test "--save and --no-save can't both be given" {
  Env.arguments = ["--save", "log", "--no-save"]
  expect main() == 2 and Fs.files.is_empty()
}

test "it says so if there's no home folder" {
  Env.vars = Map()
  expect main() == 1 and Log.lines.any(line => line.contains(".delta-of-words"))
}
