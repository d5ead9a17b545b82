// The command line, the terminal and the exit codes. These tests run the real main on a fake
// terminal. Time is simulated, so waiting takes no time.
import sockets { FakeSignals }
import system { FakeDisk, FakeEnv, FakeLog, FakeStdin, FakeStdout }
import unix { FakeTerminal }
import extra/tui
import ./drafts { Draft }
import ./helpers { failing, passing, suite }
import ./screens { text_of }

fn disk_with_reports() -> FakeDisk {
  var disk = FakeDisk.new()
  disk.files["reports/1@abc.xml"] = suite(passing).into_bytes()
  disk
}

with Env = FakeEnv { arguments: ["reports"] },
  Fs, Disk, FileInfo, FileControl = disk_with_reports(),
  Log = FakeLog.new(),
  Signals = FakeSignals.new(),
  Stdin = FakeStdin { input: [], stays_open: true },
  Stdout, Console = FakeStdout.new(),
  Terminal = FakeTerminal.new()

// Runs main on just these files, and returns the screen after the keys. It has fakes of its own, so
// that a test in any file can call it.
pub fn run_main(
  files: [(Str, Text)],
  keys: Str = "",
  rows: Size = 24,
  take arguments: List<Text> = ["reports"],
) -> Text {
  with Env = FakeEnv { arguments },
      Fs, Disk, FileInfo, FileControl = FakeDisk.new(),
      Log = FakeLog.new(),
      Signals = FakeSignals.new(),
      Stdin = FakeStdin { input: [], stays_open: true },
      Stdout, Console = FakeStdout.new(),
      Terminal = FakeTerminal.new() {
    run_as_written()
    Terminal.rows = rows
    for (name, contents) in files { Fs.files["reports/{name}"] = copy contents.bytes }
    Stdin.after(1s, keys)
    Stdin.after(2s, "q")
    expect main() == 0

    // This is all that's drawn before the program leaves the alternate screen.
    var screen = tui.Pane.new(80, rows, 0)
    _ = screen.push(Stdout.out.cut_bytes("\x1b[?1049l").0)
    text_of(screen.frame(0))
  }
}

test "q quits, and the terminal is put back" {
  // If the q were lost, the program would rightly keep running.
  run_as_written()
  Stdin.after(2s, "q")
  expect main() == 0 and Terminal.mode is :normal
  expect Stdout.out.contains("revision abc")
}

test "the total on the screen is the reports' own" (one: Draft, other: Draft) {
  run_as_written()
  Fs.files["reports/2@def/a.xml"] = one.xml().into_bytes()
  Fs.files["reports/2@def/b.xml"] = other.xml().into_bytes()
  Stdin.after(1s, "q")
  expect main() == 0

  cases = one.expected() + other.expected()
  failed = cases.count(((_, letter)) => letter == 'F')

  // The first screen ends with the help for the key that quits.
  var screen = tui.Pane.new(80, 24, 0)
  _ = screen.push(Stdout.out.cut_bytes("quit").0)
  expect screen.frame(0).text().lines()[1].starts_with("{failed} failed of {cases.size}:")
}

test "Ctrl-C isn't a success" {
  run_as_written()
  Stdin.after(1s, "\x03")
  expect main() == 130
}

test "the terminal is put back after SIGTERM" {
  run_as_written()  // If the signal were lost, the program would rightly keep running.
  Signals.after(1s, :term)
  _ = main()
  expect Terminal.mode is :normal and Signals.exit_signal == :term
}

test "it says so if there's no terminal" {
  run_as_written()
  Terminal.attached = false
  expect main() == 1 and Log.lines.any(line => line.contains("can't use the terminal"))
}

test "it says why if no report can be used" {
  run_as_written()
  Fs.files["reports/1@abc.xml"] = []
  expect main() == 1
  expect Log.lines == [
    `failures: "1@abc.xml": "it's empty"`,
    "failures: that folder has no usable JUnit XML report",
  ]
}

test "it says so if the folder is missing" with Env = FakeEnv { arguments: ["nowhere"] } {
  run_as_written()
  expect main() == 1 and Log.lines == [`failures: "nowhere": no such file or folder`]
}

test "--forget says how soon a flake is forgotten, and without it none is" {
  (arguments, totals): (List<Text>, Str) = each(
    (["--forget", "2", "reports"], "1 new 0 longstanding 0 erratic"),
    (["reports", "--forget=2"], "1 new 0 longstanding 0 erratic"),
    (["--forget", "3", "reports"], "0 new 0 longstanding 1 erratic"),
    (["--forget", "1000", "reports"], "0 new 0 longstanding 1 erratic"),
    (["reports"], "0 new 0 longstanding 1 erratic"),
  )

  files = [
    ("1@a.xml", suite(failing)),
    ("2@a.xml", suite(passing)),
    ("3@b.xml", suite(passing)),
    ("4@c.xml", suite(passing)),
    ("5@d.xml", suite(failing)),
  ]
  expect run_main(files, arguments: arguments).contains(totals)
}

test "--forget is refused without a whole number of 2 or more, before the screen is taken over" {
  run_as_written()
  value: List<Text> = each(["1"], ["0"], ["-3"], ["soon"], ["2.5"], [""], [])
  option: List<Text> = ["--forget"]
  arguments = each(option + value + ["reports"], ["reports"] + option + value, option + value)
  with Env = FakeEnv { arguments } { expect main() == 2 }
  expect Log.lines is [line] and line.contains("--forget")
  expect not Terminal.has_set_mode and Stdout.out.is_empty()
}

test "--forget is refused if its number doesn't fit in 64 bits" {
  run_as_written()
  with Env = FakeEnv { arguments: ["--forget", "9223372036854775808", "example"] } {
    expect main() == 2
  }

  expect Log.lines == ["failures: --forget is out of range (see --help)"]
}

test "it says so if no folder is given" {
  run_as_written()
  (arguments, message): (List<Text>, Str) = each(
    ([], "too few arguments for FOLDER: expected 1"),
    (["--forget", "3"], "expected a number after --forget, and a FOLDER"),
  )

  with Env = FakeEnv { arguments } { expect main() == 2 }
  expect Log.lines == ["failures: {message} (see --help)"]
}

test "--help describes --forget" with Env = FakeEnv { arguments: ["--help"] } {
  run_as_written()
  _ = cli.read<Options>("failures", prints_help: false) catch e {
    expect e.help.any(line => "{line}".contains("--forget N  forget a test's flakes"))
    return
  }

  panic("it didn't ask for help")
}
