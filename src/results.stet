// What a run of a test suite found, whatever format it was reported in.

// `scope` is the suites and the class that the test is in.
pub data TestName { scope: Text, name: Text }

// `details` is the rest of what the runner said, such as a stack trace.
pub data Problem { message: Text, details: Text = "" }

pub type Outcome =
  | passed
  | skipped
  | failed(Frozen<Problem>)
  // It failed, and then passed when the runner tried it again. The run doesn't count it as failed.
  | passed_on_retry(Frozen<Problem>)

// A run can have several cases of one name, which may be retries or different tests.
pub data Case { test: TestName, outcome: Outcome }

pub data Run {
  name: Text,
  revision: Text,
  timestamp: Moment? = none,
  // A timestamp of one of its suites that couldn't be read, as it was written.
  unread_timestamp: Text? = none,
  // The name of a suite that declares failures or errors, but holds no case and no failure.
  unstarted_suite: Text? = none,
  // The cases are shared, so that a run is cheap to copy.
  cases: Frozen<List<Case>>,
}

pub const scope_separator = " › "

pub fn TestName.in_full(self) -> Text {
  if @scope.is_empty() { @name } else { "{@scope}{scope_separator}{@name}" }
}

pub fn Outcome.has_failure(self) -> Bool { self is :failed(_) | :passed_on_retry(_) }

pub fn Outcome.problem(self) -> Frozen<Problem>? {
  match self {
    :failed(problem) | :passed_on_retry(problem) => problem
    :passed | :skipped => none
  }
}

pub fn Run.failure_count(self) -> Size { @cases.count(case => case.outcome is :failed(_)) }
