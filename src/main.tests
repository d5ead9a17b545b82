// These tests run the real main on a fake terminal. Time is simulated, so waiting takes no time.
import sockets { FakeSignals }
import system { FakeDisk, FakeEnv, FakeLog, FakeStdin, FakeStdout }
import unix { FakeTerminal }
import extra/tui
import ./drafts { Draft }

fn disk_with_reports() -> FakeDisk {
  var disk = FakeDisk.new()
  disk.files["reports/1@abc.xml"] = copy "<testsuite><testcase name='t'/></testsuite>".bytes
  disk
}

with Env = FakeEnv { arguments: ["reports"] },
  Fs, Disk, FileInfo, FileControl = disk_with_reports(),
  Log = FakeLog.new(),
  Signals = FakeSignals.new(),
  Stdin = FakeStdin { input: [], stays_open: true },
  Stdout, Console = FakeStdout.new(),
  Terminal = FakeTerminal.new()

test "q quits, and the terminal is put back" {
  // If the q were lost, the program would rightly keep running.
  run_as_written()
  Stdin.after(2s, "q")
  expect main() == 0 and Terminal.mode is :normal
  expect Stdout.out.contains("revision abc")
}

test "the total on the screen is the reports' own" (one: Draft, other: Draft) {
  run_as_written()
  Fs.files["reports/2@def/a.xml"] = one.xml().into_bytes()
  Fs.files["reports/2@def/b.xml"] = other.xml().into_bytes()
  Stdin.after(1s, "q")
  expect main() == 0

  cases = one.expected() + other.expected()
  failed = cases.count(((_, letter)) => letter == 'F')

  // The first screen ends with the help for the key that quits.
  var screen = tui.Pane.new(80, 24, 0)
  _ = screen.push(Stdout.out.cut_bytes("quit").0)
  expect screen.frame(0).text().lines()[1].starts_with("{failed} failed of {cases.size}:")
}

test "Ctrl-C isn't a success" {
  run_as_written()
  Stdin.after(1s, "\x03")
  expect main() == 130
}

test "the terminal is put back after SIGTERM" {
  run_as_written()  // If the signal were lost, the program would rightly keep running.
  Signals.after(1s, :term)
  _ = main()
  expect Terminal.mode is :normal and Signals.exit_signal == :term
}

test "it says so if there's no terminal" {
  run_as_written()
  Terminal.attached = false
  expect main() == 1 and Log.lines.any(line => line.contains("can't use the terminal"))
}

test "it says why if no report can be used" {
  run_as_written()
  Fs.files["reports/1@abc.xml"] = []
  expect main() == 1
  expect Log.lines == [
    `failures: "1@abc.xml": "it's empty"`,
    "failures: that folder has no usable JUnit XML report",
  ]
}

test "it says so if the folder is missing" with Env = FakeEnv { arguments: ["nowhere"] } {
  run_as_written()
  expect main() == 1 and Log.lines == [`failures: "nowhere": no such file or folder`]
}
