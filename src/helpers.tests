// Shorthands for the cases, the runs and the reports that the tests are run on.
import ./archive { Archive }
import ./junit
import ./results { Case, Outcome, Problem, Run, TestName }

pub fn failed(message: Str, details: Str = "") -> Outcome {
  :failed(Frozen.of(Problem { message, details }))
}

pub fn retried(message: Str) -> Outcome { :passed_on_retry(Frozen.of(Problem { message })) }

// P is a pass, F a failure, S a skip and R a pass on a retry. T, N and U are failures with messages
// of their own, L is T with a longer time, and t is a pass on a retry after T.
pub fn outcome_of(letter: u8) -> Outcome {
  match letter {
    'P' => :passed
    'F' => failed("no")
    'S' => :skipped
    'R' => retried("no")
    'T' => failed("timed out after 30s")
    'L' => failed("timed out after 45s")
    'N' => failed("null pointer in Cart")
    'U' => failed("disk is full")
    't' => retried("timed out after 30s")
    else => panic("unknown outcome")
  }
}

pub fn case(name: Str, outcome: Outcome) -> Case {
  Case { test: TestName { scope: "", name }, outcome }
}

// Each word is a run: a letter for its revision, and then a letter for each case's outcome. The
// cases all have one name, and the runs are named 1, 2 and so on.
pub fn runs_of(words: Str) -> List<Run> {
  var runs = List<Run>()
  for word in words.words() {
    cases = word[1..].bytes.map(letter => case("works", outcome_of(letter)))
    runs.push(Run { name: "{runs.size + 1}", revision: word[..1], cases: Frozen.of(cases) })
  }

  runs
}

pub fn in_order(take runs: List<Run>) -> Archive { Archive { runs, order: :by_name } }

// The words are as in `runs_of`.
pub fn reports_of(words: Str) -> Archive { in_order(runs_of(words)) }

pub fn only_run(take cases: List<Case>) -> Archive {
  in_order([Run { name: "1", revision: "a", cases: Frozen.of(cases) }])
}

// One test fails on a, and then on b.
pub fn failing_twice(was: Outcome, now: Outcome) -> Archive {
  in_order([
    Run { name: "1", revision: "a", cases: Frozen.of([case("t", was)]) },
    Run { name: "2", revision: "b", cases: Frozen.of([case("t", now)]) },
  ])
}

const example_files = embed "../example/"

// The reports in example/.
pub fn example() -> Archive {
  var runs = List<Run>()
  for (file, contents) in example_files {
    (name, some(revision)) = file.trim_suffix(".xml").cut('@') else panic("it has no revision")
    report = junit.read(contents.utf8_lossy())
    runs.push(Run { name, revision, notes: report.notes, cases: Frozen.of(report.cases) })
  }

  runs.sort_by(run => run.notes.time else panic("it has no time"))
  Archive { runs, order: :by_time }
}

pub const passing = "<testcase name='t'/>"
pub const failing = "<testcase name='t'><failure/></testcase>"

pub fn revision_property(value: Str) -> Text { "<property name='revision' value='{value}'/>" }

// Writes a suite in JUnit's XML, which is also a whole report.
pub fn suite(children: Str = "", time: Str? = none, revision: Str? = none) -> Text {
  timestamp: Text = if time is some(written) { " timestamp='{written}'" } else { "" }
  property: Text = if revision is some(value) { revision_property(value) } else { "" }
  "<testsuite{timestamp}>{property}{children}</testsuite>"
}

// The test passes on f00d123, and fails on abc1234, whose name comes first.
pub fn a_break(passed_at: Str, failed_at: Str) -> List<(Str, Text)> {
  [
    ("@f00d123.xml", suite(passing, time: passed_at)),
    ("@abc1234.xml", suite(failing, time: failed_at)),
  ]
}

// The runs are on a, a and b, and each test has a letter for its outcome in each.
pub fn one_of_each_kind() -> List<Run> {
  tests = [("u", "TPT"), ("t", "NNN"), ("s", "NNN"), ("r", "TPN"), ("q", "TTN"), ("p", "PPN")]
  List.filled_by(3, at => Run {
    name: "{at + 1}",
    revision: if at < 2 { "a" } else { "b" },
    cases: Frozen.of(tests.map(((name, letters)) => case(name, outcome_of(letters[at])))),
  })
}
