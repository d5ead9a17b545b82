// These tests run the real main on a fake terminal. Time is simulated, so waiting takes no time.
import sockets { FakeSignals }
import system { FakeDisk, FakeEnv, FakeLog, FakeStdin, FakeStdout }
import unix { FakeTerminal }
import extra/tui
import ./drafts { Draft }
import ./helpers { failing, passing, suite }
import ./screens { text_of }

fn disk_with_reports() -> FakeDisk {
  var disk = FakeDisk.new()
  disk.files["reports/1@abc.xml"] = suite(passing).into_bytes()
  disk
}

with Env = FakeEnv { arguments: ["reports"] },
  Fs, Disk, FileInfo, FileControl = disk_with_reports(),
  Log = FakeLog.new(),
  Signals = FakeSignals.new(),
  Stdin = FakeStdin { input: [], stays_open: true },
  Stdout, Console = FakeStdout.new(),
  Terminal = FakeTerminal.new()

// Runs main on just these files, and returns the screen after the keys. It has fakes of its own, so
// that a test in any file can call it.
fn run_main(
  files: [(Str, Text)],
  keys: Str = "",
  rows: Size = 24,
  take arguments: List<Text> = ["reports"],
) -> Text {
  with Env = FakeEnv { arguments },
      Fs, Disk, FileInfo, FileControl = FakeDisk.new(),
      Log = FakeLog.new(),
      Signals = FakeSignals.new(),
      Stdin = FakeStdin { input: [], stays_open: true },
      Stdout, Console = FakeStdout.new(),
      Terminal = FakeTerminal.new() {
    run_as_written()
    Terminal.rows = rows
    for (name, contents) in files { Fs.files["reports/{name}"] = copy contents.bytes }
    Stdin.after(1s, keys)
    Stdin.after(2s, "q")
    expect main() == 0

    // This is all that's drawn before the program leaves the alternate screen.
    var screen = tui.Pane.new(80, rows, 0)
    _ = screen.push(Stdout.out.cut_bytes("\x1b[?1049l").0)
    text_of(screen.frame(0))
  }
}

test "q quits, and the terminal is put back" {
  // If the q were lost, the program would rightly keep running.
  run_as_written()
  Stdin.after(2s, "q")
  expect main() == 0 and Terminal.mode is :normal
  expect Stdout.out.contains("revision abc")
}

test "the total on the screen is the reports' own" (one: Draft, other: Draft) {
  run_as_written()
  Fs.files["reports/2@def/a.xml"] = one.xml().into_bytes()
  Fs.files["reports/2@def/b.xml"] = other.xml().into_bytes()
  Stdin.after(1s, "q")
  expect main() == 0

  cases = one.expected() + other.expected()
  failed = cases.count(((_, letter)) => letter == 'F')

  // The first screen ends with the help for the key that quits.
  var screen = tui.Pane.new(80, 24, 0)
  _ = screen.push(Stdout.out.cut_bytes("quit").0)
  expect screen.frame(0).text().lines()[1].starts_with("{failed} failed of {cases.size}:")
}

test "a break is new, though both builds have one Maven version" {
  version = "1.0-SNAPSHOT"
  second: List<(Str, Text)> = each(
    [("2@bbb.xml", suite(failing, revision: version))],
    [("2@bbb/a.xml", suite(failing, revision: version)), ("2@bbb/b.xml", suite(revision: "2.0"))],
  )

  screen = run_main(second + [("1@aaa.xml", suite(passing, revision: version))])
  expect screen.starts_with("2 revision bbb run 2 of 2\n1 failed of 1: 1 new")
}

test "names with no label go by their property" {
  version = "1.0-SNAPSHOT"
  screen = run_main([
    ("1.xml", suite(passing, revision: version)),
    ("2.xml", suite(failing, revision: version)),
  ])
  expect screen.contains("0 new 0 longstanding 1 erratic")
}

test "a suite from a cache doesn't make the newest run the oldest" {
  fresh = suite(failing, time: "2027-01-06T10:00:00")
  cached = suite("<testcase name='u'/>", time: "2027-01-04T10:00:00")
  first = suite(passing, time: "2027-01-05T10:00:00")
  second: List<(Str, Text)> = each(
    [("2@bbb.xml", "<testsuites>{fresh}{cached}</testsuites>")],
    [("2@bbb/a.xml", fresh), ("2@bbb/b.xml", cached)],
  )

  screen = run_main(second + [("1@aaa.xml", first)], "5")
  expect screen.starts_with("2 revision bbb run 2 of 2\n1 failed of 2: 1 new")
  expect screen.contains("Run Revision Time (UTC) Failed Tests\n2 bbb 2027-01-06 10:00 1 2")
}

// The test passes on f00d123, and fails on abc1234, whose name comes first.
fn a_break(passed_at: Str, failed_at: Str) -> List<(Str, Text)> {
  [
    ("@f00d123.xml", suite(passing, time: passed_at)),
    ("@abc1234.xml", suite(failing, time: failed_at)),
  ]
}

// The warnings are between the totals and the tabs.
fn warnings_on(screen: Str) -> List<Text> {
  screen.cut_text("\n1 Failures (").0.lines()[2..].map(line => "{line}")
}

test "a break is new, in whichever form its time is written" {
  (passed_at, failed_at) = each(
    ("Tue, 05 Jan 2027 10:00:00 GMT", "Wed, 06 Jan 2027 10:00:00 GMT"),
    ("05 Jan 2027 10:00:00 +0000", "06 Jan 2027 10:00:00 +0000"),
    ("2027-01-05T10:00:00 UTC", "2027-01-06T10:00:00 UTC"),
    ("Wed, 06 Jan 2027 11:00:00 +0200", "Wed, 06 Jan 2027 10:00:00 GMT"),
  )

  screen = run_main(a_break(passed_at, failed_at))
  expect screen.starts_with("@abc1234 revision abc1234 run 2 of 2\n1 failed of 1: 1 new")
  expect warnings_on(screen).is_empty()
}

test "a timestamp that can't be read gets a warning on every screen" {
  keys = each("", "2", "2\r", "3", "4", "5", "[", "[\r", "[\r\r")
  screen = run_main(a_break("Tue, 05 Jan 2027 10:00:00 GMT", "yesterday"), keys)
  expect screen.contains(if keys.starts_with("[") { "abc1234 run 1 of 2" } else { "run 2 of 2" })
  expect warnings_on(screen)
    == ["Runs are in order of name. @abc1234: can't read its timestamp, 'yesterday'"]
}

test "a run with no time gets a warning, if another has one" {
  timed = a_break("Tue, 05 Jan 2027 10:00:00 GMT", "Wed, 06 Jan 2027 10:00:00 GMT")
  expect warnings_on(run_main(timed + [("@0000aaa.xml", "<testsuites/>")]))
    == ["Runs are in order of name. @0000aaa: it has no time"]
}

test "there's no warning if no run has a timestamp, or all are empty" {
  files = each(a_break("", ""), [("1@a.xml", suite(passing)), ("2@b.xml", suite(failing))])
  expect warnings_on(run_main(files)).is_empty()
}

type Stamp = readable | counts_as_none | unreadable

const stamps_of_no_time: List<Str> = ["", " ", "Thu, 01 Jan 1970 00:00:00 GMT"]

const unreadable_stamps: List<Str> = [
  "yesterday",
  "1799229600",
  "2027-01-06",
  "06/01/2027 10:00:00",
  "2027-02-30T10:00:00",
  "Wed, 06 Jan 2027 10:00:00 CST",
  "2027-01-06T10:00:00 UTC or so",
]

fn Stamp.written(self, day: Int, choice: u8) -> Text {
  match self {
    :readable => "0{day} Jan 2027 10:00:00 GMT"
    :counts_as_none => stamps_of_no_time[choice % stamps_of_no_time.size]
    :unreadable => unreadable_stamps[choice % unreadable_stamps.size]
  }
}

// Each run has a few parts, and each part has a timestamp.
type Stamps = List<(Stamp, u8)> where 1 <= it.size <= 2
type StampedRuns = List<Stamps> where 1 <= it.size <= 3

test "no time is lost or missing without a warning of its run, and of the order that's used" (
  runs: StampedRuns,
) {
  // The runs' names are in the opposite order to their times.
  var files = List<(Text, Text)>(), untimed = List<Text>(), unread = List<Text>()
  for at, stamps in runs {
    label = "{9 - at}@a"
    for part, (stamp, choice) in stamps {
      files.push(("{label}/{part}.xml", suite(time: stamp.written(at + 1, choice))))
    }

    if not stamps.any(((stamp, _)) => stamp == :readable) { untimed.push(label) }
    if stamps.any(((stamp, _)) => stamp == :unreadable) { unread.push(label) }
  }

  screen = run_main(files.map(((name, xml)) => (name[..], xml)))
  (order, newest) = if untimed.is_empty() { ("time", 10 - runs.size) } else { ("name", 9) }
  expect screen.starts_with("{newest} revision a run {runs.size} of {runs.size}")

  warnings = warnings_on(screen)
  if unread.is_empty() and (untimed.is_empty() or untimed.size == runs.size) {
    expect warnings.is_empty()
  } else {
    at_fault = if unread.is_empty() { untimed } else { unread }
    expect warnings is [only]
      and at_fault.any(label => only.starts_with("Runs are in order of {order}. {label}: "))
  }
}

test "on ten rows, a list and the keys are in sight beside both kinds of warning" {
  files = a_break("Tue, 05 Jan 2027 10:00:00 GMT", "yesterday") + [("@torn.xml", "")]
  (keys, chosen) = each(
    ("[", "\nnew 1 (no message)\n"),
    ("[\r", "\nt\n"),
    ("[\r\r", "\n@abc1234 abc1234 ✗ failed"),
    ("2", "\nt\n"),
    ("5", "\n@f00d123 f00d123 2027-01-05 10:00"),
  )

  screen = run_main(files, keys, rows: 10)
  expect warnings_on(screen) == [
    "1 report left out. @torn.xml: it's empty",
    "Runs are in order of name. @abc1234: can't read its timestamp, 'yesterday'",
  ]
  expect screen.contains(chosen) and screen.lines()[9].contains("q quit")
}

test "a status that isn't a pass fixes nothing" {
  (status, children, shown) = each(
    ("skip", "", "Fixed (0) 3 Not run (1)"),
    ("untested", "", "Fixed (0) 3 Not run (1)"),
    ("broken", "", "1 longstanding"),
    ("PASSED", "", "Fixed (1)"),
    ("run", "", "Fixed (1)"),
    ("", "", "Fixed (1)"),
    ("untested", "<failure/>", "1 longstanding"),
  )

  case = "<testcase name='t' status='{status}'>{children}</testcase>"
  expect run_main([("1@a.xml", suite(failing)), ("2@b.xml", suite(case))]).contains(shown)
}

test "a result that isn't a pass fixes nothing" {
  (not_run, longstanding) = ("Fixed (0) 3 Not run (1)", "1 longstanding")
  (status, stated, shown) = each(
    ("run", "Skipped", not_run),
    ("run", "suppressed", not_run),
    ("run", "interrupted", not_run),
    ("run", "failed", longstanding),
    ("run", "ERROR", longstanding),
    ("run", "completed", "Fixed (1)"),
    ("run", "Passed", "Fixed (1)"),
    ("run", "", "Fixed (1)"),
    ("notrun", "completed", not_run),
    ("notrun", "failed", longstanding),
  )

  case = "<testcase name='t' status='{status}' result='{stated}'/>"
  expect run_main([("1@a.xml", suite(failing)), ("2@b.xml", suite(case))]).contains(shown)
}

test "a packed report, an error page and a report with only its counts each get a warning" {
  (name, files): (Str, List<(Str, Text)>) = each(
    ("2@bbb.xml.gz", [("2@bbb.xml.gz", "packed")]),
    ("2@bbb", [("2@bbb/TEST-a.xml", suite(passing)), ("2@bbb/TEST-b.xml", "<html>502</html>")]),
    ("2@bbb.xml", [("2@bbb.xml", `<testsuite name="s" tests="0" errors="1"/>`)]),
  )

  screen = run_main(files + [("1@aaa.xml", suite(passing))], "5")
  expect screen.contains("1 report left out. {name}: ") and screen.contains("\n{name} left out\n")
}

const empty_suite = "<testsuite name='db' tests='0' errors='1'/>"

fn beside_a_sound_suite(other: Str) -> Text {
  "<testsuites>{suite("<testcase name='u'/>{failing}")}{other}</testsuites>"
}

test "a suite that couldn't start gets a warning on every screen, and its run is kept" {
  screen = run_main([("1@a.xml", beside_a_sound_suite(empty_suite))], each("", "\r", "\r\r", "5"))
  expect screen.contains("1 failed of 2")
  expect warnings_on(screen) == ["A suite couldn't start in 1 run: 1@a (db)"]
}

test "a suite gets no warning if it declares no error, or its failure is in a suite inside it" {
  other = each(
    "<testsuite tests='0' errors='0'/>",
    "<testsuite failures='1'>{suite(failing)}</testsuite>",
  )
  expect warnings_on(run_main([("1@a.xml", beside_a_sound_suite(other))])).is_empty()
}

table Declared | xml: Str                  | is_trouble: Bool {
  nothing      | "tests='3' skipped='3'"   | false
  zeros        | "failures='0' errors='0'" | false
  failures     | "failures='2' errors='0'" | true
  errors       | "errors='1'"              | true
}

table Held | xml: Str                      | is_result: Bool {
  nothing  | ""                            | false
  output   | "<system-err>no</system-err>" | false
  skip     | "<skipped/>"                  | false
  case     | "<testcase/>"                 | true
  failure  | "<failure/>"                  | true
  error    | "<error/>"                    | true
}

data Leaf { declared: Declared, held: Held }
type Leaves = List<Leaf> where it.size <= 2

// A suite with others inside it.
data Branch { own: Leaf, leaves: Leaves }
type Branches = List<Branch> where it.size <= 2

fn Leaf.xml(self, inside: Str = "") -> Text {
  "<testsuite {@declared.xml}>{@held.xml}{inside}</testsuite>"
}

fn Branch.xml(self) -> Text { @own.xml(inside: @leaves.map(leaf => leaf.xml()).join("")) }

fn Branch.has_lost_suite(self) -> Bool {
  is_empty = not @own.held.is_result and not @leaves.any(leaf => leaf.held.is_result)
  (@own.declared.is_trouble and is_empty)
    or @leaves.any(leaf => leaf.declared.is_trouble and not leaf.held.is_result)
}

test "the warning names just the runs with a suite that has lost what it declares, at any depth" (
  older: Branches,
  newer: Branches,
  is_older_chosen: Bool,
) {
  [older_xml, newer_xml] = [older, newer].map(
    branches => beside_a_sound_suite(branches.map(branch => branch.xml()).join(""))
  ) else panic("two")
  screen = run_main(
    [("1@a.xml", older_xml), ("2@b/a.xml", newer_xml), ("2@b/b.xml", suite(passing))],
    if is_older_chosen { "[" } else { "" },
  )

  // The chosen run comes first, so that a narrow screen never cuts it off.
  var runs: List<(Str, Branches)> = [("2@b", newer), ("1@a", older)]
  if is_older_chosen { runs.reverse() }
  runs.retain(((_, branches)) => branches.any(branch => branch.has_lost_suite()))

  names = runs.map(((label, _)) => label).join(", ")
  warning = "A suite couldn't start in {runs.size.with_noun("run", "runs")}: {names}"
  expect warnings_on(screen) == if runs.is_empty() { [] } else { [warning] }
  expect screen.contains(" of 2\n")
}

test "a report of no tests, a log and other XML get no warning" {
  files: List<(Str, Text)> = each(
    [("2@bbb.xml", `<testsuite name="s" tests="0" errors="0"/>`)],
    [
      ("2@bbb/TEST-a.xml", suite(passing)),
      ("2@bbb/build.log.gz", "packed"),
      ("2@bbb/coverage.xml", "<coverage/>"),
    ],
  )

  screen = run_main(files + [("1@aaa.xml", suite(passing))], "5")
  expect screen.contains("run 2 of 2") and not screen.contains("left out")
}

test "Ctrl-C isn't a success" {
  run_as_written()
  Stdin.after(1s, "\x03")
  expect main() == 130
}

test "the terminal is put back after SIGTERM" {
  run_as_written()  // If the signal were lost, the program would rightly keep running.
  Signals.after(1s, :term)
  _ = main()
  expect Terminal.mode is :normal and Signals.exit_signal == :term
}

test "it says so if there's no terminal" {
  run_as_written()
  Terminal.attached = false
  expect main() == 1 and Log.lines.any(line => line.contains("can't use the terminal"))
}

test "it says why if no report can be used" {
  run_as_written()
  Fs.files["reports/1@abc.xml"] = []
  expect main() == 1
  expect Log.lines == [
    `failures: "1@abc.xml": "it's empty"`,
    "failures: that folder has no usable JUnit XML report",
  ]
}

test "it says so if the folder is missing" with Env = FakeEnv { arguments: ["nowhere"] } {
  run_as_written()
  expect main() == 1 and Log.lines == [`failures: "nowhere": no such file or folder`]
}

test "--forget says how soon a flake is forgotten, and without it none is" {
  (arguments, totals): (List<Text>, Str) = each(
    (["--forget", "2", "reports"], "1 new 0 longstanding 0 erratic"),
    (["reports", "--forget=2"], "1 new 0 longstanding 0 erratic"),
    (["--forget", "3", "reports"], "0 new 0 longstanding 1 erratic"),
    (["--forget", "1000", "reports"], "0 new 0 longstanding 1 erratic"),
    (["reports"], "0 new 0 longstanding 1 erratic"),
  )

  files = [
    ("1@a.xml", suite(failing)),
    ("2@a.xml", suite(passing)),
    ("3@b.xml", suite(passing)),
    ("4@c.xml", suite(passing)),
    ("5@d.xml", suite(failing)),
  ]
  expect run_main(files, arguments: arguments).contains(totals)
}

test "--forget is refused without a whole number of 2 or more, before the screen is taken over" {
  run_as_written()
  value: List<Text> = each(["1"], ["0"], ["-3"], ["soon"], ["2.5"], [""], [])
  option: List<Text> = ["--forget"]
  arguments = each(option + value + ["reports"], ["reports"] + option + value, option + value)
  with Env = FakeEnv { arguments } { expect main() == 2 }
  expect Log.lines is [line] and line.contains("--forget")
  expect not Terminal.has_set_mode and Stdout.out.is_empty()
}

test "it says so if no folder is given" {
  run_as_written()
  (arguments, message): (List<Text>, Str) = each(
    ([], "too few arguments for FOLDER: expected 1"),
    (["--forget", "3"], "expected a number after --forget, and a FOLDER"),
  )

  with Env = FakeEnv { arguments } { expect main() == 2 }
  expect Log.lines == ["failures: {message} (see --help)"]
}

test "--help describes --forget" with Env = FakeEnv { arguments: ["--help"] } {
  run_as_written()
  _ = cli.read<Options>("failures", prints_help: false) catch e {
    expect e.help.any(line => "{line}".contains("--forget N  forget a test's flakes"))
    return
  }

  panic("it didn't ask for help")
}
