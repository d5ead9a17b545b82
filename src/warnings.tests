// The warnings about the reports, as the real main shows them.
import ./archive { LeftOut }
import ./helpers { a_break, example, failing, passing, suite }
import ./main { run_main }
import ./screens { screen_of }

// The warnings are between the totals and the tabs.
pub fn warnings_on(screen: Str) -> List<Text> {
  screen.cut_text("\n1 Failures (").0.lines()[2..].map(line => "{line}")
}

test "a report that was left out is always in sight" {
  reports = Archive { ..example(), left_out: [LeftOut { name: "102.xml", reason: "it's empty" }] }
  expect screen_of(reports, each("", "[")).contains("1 report left out. 102.xml: it's empty")
}

test "a packed report, an error page and a report with only its counts each get a warning" {
  (name, files): (Str, List<(Str, Text)>) = each(
    ("2@bbb.xml.gz", [("2@bbb.xml.gz", "packed")]),
    ("2@bbb", [("2@bbb/TEST-a.xml", suite(passing)), ("2@bbb/TEST-b.xml", "<html>502</html>")]),
    ("2@bbb.xml", [("2@bbb.xml", `<testsuite name="s" tests="0" errors="1"/>`)]),
  )

  screen = run_main(files + [("1@aaa.xml", suite(passing))], "5")
  expect screen.contains("1 report left out. {name}: ") and screen.contains("\n{name} left out\n")
}

test "a report of no tests, a log and other XML get no warning" {
  files: List<(Str, Text)> = each(
    [("2@bbb.xml", `<testsuite name="s" tests="0" errors="0"/>`)],
    [
      ("2@bbb/TEST-a.xml", suite(passing)),
      ("2@bbb/build.log.gz", "packed"),
      ("2@bbb/coverage.xml", "<coverage/>"),
    ],
  )

  screen = run_main(files + [("1@aaa.xml", suite(passing))], "5")
  expect screen.contains("run 2 of 2") and not screen.contains("left out")
}

test "a timestamp that can't be read gets a warning on every screen" {
  keys = each("", "2", "2\r", "3", "4", "5", "[", "[\r", "[\r\r")
  screen = run_main(a_break("Tue, 05 Jan 2027 10:00:00 GMT", "yesterday"), keys)
  expect screen.contains(if keys.starts_with("[") { "abc1234 run 1 of 2" } else { "run 2 of 2" })
  expect warnings_on(screen)
    == ["Runs are in order of name. @abc1234: can't read its timestamp, 'yesterday'"]
}

// A report with a suite for each timestamp.
fn suites_at(times: [Str]) -> Text {
  "<testsuites>{times.map(time => suite(passing, time: time)).join("")}</testsuites>"
}

test "a run keeps the time of its other suites, and the warning names the last such run" {
  screen = run_main([
    ("1@a.xml", suites_at(["2027-01-07T10:00:00", "soon"])),
    ("2@b.xml", suites_at(["2027-01-06T10:00:00", "later"])),
  ])
  expect screen.starts_with("1 revision a run 2 of 2\n")
  expect warnings_on(screen) == ["Runs are in order of time. 1@a: can't read its timestamp, 'soon'"]
}

test "the warning quotes the last unreadable timestamp of the first part that has one" {
  parts = [("1@a/a.xml", suites_at(["now", "soon"])), ("1@a/b.xml", suites_at(["later"]))]
  expect warnings_on(run_main(parts))
    == ["Runs are in order of name. 1@a: can't read its timestamp, 'soon'"]
}

test "a run that has nothing but its revision for a name goes by that" {
  screen = run_main([(each("@b.xml", "@b@b.xml"), suites_at(["soon"]))])
  expect screen.starts_with("@b revision b run 1 of 1\n")
  expect warnings_on(screen) == ["Runs are in order of name. @b: can't read its timestamp, 'soon'"]
}

test "a run with no time gets a warning, if another has one" {
  timed = a_break("Tue, 05 Jan 2027 10:00:00 GMT", "Wed, 06 Jan 2027 10:00:00 GMT")
  expect warnings_on(run_main(timed + [("@0000aaa.xml", "<testsuites/>")]))
    == ["Runs are in order of name. @0000aaa: it has no time"]
}

test "there's no warning if no run has a timestamp, or all are empty" {
  files = each(a_break("", ""), [("1@a.xml", suite(passing)), ("2@b.xml", suite(failing))])
  expect warnings_on(run_main(files)).is_empty()
}

type Stamp = readable | counts_as_none | unreadable

const stamps_of_no_time: List<Str> = ["", " ", "Thu, 01 Jan 1970 00:00:00 GMT"]

const unreadable_stamps: List<Str> = [
  "yesterday",
  "1799229600",
  "2027-01-06",
  "06/01/2027 10:00:00",
  "2027-02-30T10:00:00",
  "Wed, 06 Jan 2027 10:00:00 CST",
  "2027-01-06T10:00:00 UTC or so",
]

fn Stamp.written(self, day: Int, choice: u8) -> Text {
  match self {
    :readable => "0{day} Jan 2027 10:00:00 GMT"
    :counts_as_none => stamps_of_no_time[choice % stamps_of_no_time.size]
    :unreadable => unreadable_stamps[choice % unreadable_stamps.size]
  }
}

// Each run has a few parts, and each part has a timestamp.
type Stamps = List<(Stamp, u8)> where 1 <= it.size <= 2
type StampedRuns = List<Stamps> where 1 <= it.size <= 3

test "no time is lost or missing without a warning of its run, and of the order that's used" (
  runs: StampedRuns,
) {
  // The runs' names are in the opposite order to their times.
  var files = List<(Text, Text)>(), untimed = List<Text>(), unread = List<Text>()
  for at, stamps in runs {
    label = "{9 - at}@a"
    for part, (stamp, choice) in stamps {
      files.push(("{label}/{part}.xml", suite(time: stamp.written(at + 1, choice))))
    }

    if not stamps.any(((stamp, _)) => stamp == :readable) { untimed.push(label) }
    if stamps.any(((stamp, _)) => stamp == :unreadable) { unread.push(label) }
  }

  screen = run_main(files.map(((name, xml)) => (name[..], xml)))
  (order, newest) = if untimed.is_empty() { ("time", 10 - runs.size) } else { ("name", 9) }
  expect screen.starts_with("{newest} revision a run {runs.size} of {runs.size}")

  warnings = warnings_on(screen)
  if unread.is_empty() and (untimed.is_empty() or untimed.size == runs.size) {
    expect warnings.is_empty()
  } else {
    at_fault = if unread.is_empty() { untimed } else { unread }
    expect warnings is [only]
      and at_fault.any(label => only.starts_with("Runs are in order of {order}. {label}: "))
  }
}

const empty_suite = "<testsuite name='db' tests='0' errors='1'/>"

fn beside_a_sound_suite(other: Str) -> Text {
  "<testsuites>{suite("<testcase name='u'/>{failing}")}{other}</testsuites>"
}

test "a suite that couldn't start gets a warning on every screen, and its run is kept" {
  screen = run_main([("1@a.xml", beside_a_sound_suite(empty_suite))], each("", "\r", "\r\r", "5"))
  expect screen.contains("1 failed of 2")
  expect warnings_on(screen) == ["A suite couldn't start in 1 run: 1@a (db)"]
}

fn with_unstarted(names: [Str]) -> Text {
  unstarted = names.map(name => "<testsuite name='{name}' errors='1'/>").join("")
  "<testsuites>{suite(passing)}{unstarted}</testsuites>"
}

test "the warning lists the chosen run and then the newest, each with its first such suite" {
  files = [
    ("1@a.xml", with_unstarted(["db", "mail"])),
    ("2@c.xml", with_unstarted(["api"])),
    ("@b.xml", with_unstarted([""])),
  ]
  (keys, places) = each(
    ("", "@b, 2@c (api), 1@a (db)"),
    ("[", "2@c (api), @b, 1@a (db)"),
    ("[[", "1@a (db), @b, 2@c (api)"),
  )

  expect warnings_on(run_main(files, keys)) == ["A suite couldn't start in 3 runs: {places}"]
}

test "a suite gets no warning if it declares no error, or its failure is in a suite inside it" {
  other = each(
    "<testsuite tests='0' errors='0'/>",
    "<testsuite failures='1'>{suite(failing)}</testsuite>",
  )
  expect warnings_on(run_main([("1@a.xml", beside_a_sound_suite(other))])).is_empty()
}

table Declared | xml: Str                  | is_trouble: Bool {
  nothing      | "tests='3' skipped='3'"   | false
  zeros        | "failures='0' errors='0'" | false
  failures     | "failures='2' errors='0'" | true
  errors       | "errors='1'"              | true
}

table Held | xml: Str                      | is_result: Bool {
  nothing  | ""                            | false
  output   | "<system-err>no</system-err>" | false
  skip     | "<skipped/>"                  | false
  case     | "<testcase/>"                 | true
  failure  | "<failure/>"                  | true
  error    | "<error/>"                    | true
}

data Leaf { declared: Declared, held: Held }
type Leaves = List<Leaf> where it.size <= 2

// A suite with others inside it.
data Branch { own: Leaf, leaves: Leaves }
type Branches = List<Branch> where it.size <= 2

fn Leaf.xml(self, inside: Str = "") -> Text {
  "<testsuite {@declared.xml}>{@held.xml}{inside}</testsuite>"
}

fn Branch.xml(self) -> Text { @own.xml(inside: @leaves.map(leaf => leaf.xml()).join("")) }

fn Branch.has_lost_suite(self) -> Bool {
  is_empty = not @own.held.is_result and not @leaves.any(leaf => leaf.held.is_result)
  (@own.declared.is_trouble and is_empty)
    or @leaves.any(leaf => leaf.declared.is_trouble and not leaf.held.is_result)
}

test "the warning names just the runs with a suite that has lost what it declares, at any depth" (
  older: Branches,
  newer: Branches,
  is_older_chosen: Bool,
) {
  [older_xml, newer_xml] = [older, newer].map(
    branches => beside_a_sound_suite(branches.map(branch => branch.xml()).join(""))
  ) else panic("two")
  screen = run_main(
    [("1@a.xml", older_xml), ("2@b/a.xml", newer_xml), ("2@b/b.xml", suite(passing))],
    if is_older_chosen { "[" } else { "" },
  )

  // The chosen run comes first, so that a narrow screen never cuts it off.
  var runs: List<(Str, Branches)> = [("2@b", newer), ("1@a", older)]
  if is_older_chosen { runs.reverse() }
  runs.retain(((_, branches)) => branches.any(branch => branch.has_lost_suite()))

  names = runs.map(((label, _)) => label).join(", ")
  warning = "A suite couldn't start in {runs.size.with_noun("run", "runs")}: {names}"
  expect warnings_on(screen) == if runs.is_empty() { [] } else { [warning] }
  expect screen.contains(" of 2\n")
}
