// What a run of a test suite found, whatever format it was reported in.

// `scope` is the suites and the class that the test is in.
pub data TestName { scope: Text, name: Text }

// `details` is the rest of what the runner said, such as a stack trace.
pub data Problem { message: Text, details: Text = "" }

pub type Outcome =
  | passed
  | skipped
  | failed(Frozen<Problem>)
  // It failed, and then passed when the runner tried it again. The run doesn't count it as failed.
  | passed_on_retry(Frozen<Problem>)

// A run can have several cases of one name, which may be retries or different tests.
pub data Case { test: TestName, outcome: Outcome }

// What the suites of a run, or of one of its reports, say besides their cases.
pub data SuiteNotes {
  // The latest of their times, since some of them may have come from a build tool's cache.
  time: Moment? = none,
  // A timestamp that couldn't be read, as it was written.
  unread_timestamp: Text? = none,
  // The name of a suite that declares failures or errors, but holds no case and no failure.
  unstarted_suite: Text? = none,
}

pub data Run {
  // This is none for a run that has only a revision, as @abc1234.xml does.
  name: Text?,
  revision: Text,
  notes: SuiteNotes = SuiteNotes {},
  // The cases are shared, so that a run is cheap to copy.
  cases: Frozen<List<Case>>,
}

pub const scope_separator = " › "

pub fn TestName.in_full(self) -> Text {
  if @scope.is_empty() { @name } else { "{@scope}{scope_separator}{@name}" }
}

pub fn Outcome.has_failure(self) -> Bool { self is :failed(_) | :passed_on_retry(_) }

pub fn Outcome.problem(self) -> Frozen<Problem>? {
  match self {
    :failed(problem) | :passed_on_retry(problem) => problem
    :passed | :skipped => none
  }
}

// What the screen calls the run, beside its revision.
pub fn Run.title(self) -> Text { @name else @label() }

// Runs of different revisions can have one name, so this tells them apart.
pub fn Run.label(self) -> Text { "{@name else ""}@{@revision}" }

pub fn Run.failure_count(self) -> Size { @cases.count(case => case.outcome is :failed(_)) }

pub fn SuiteNotes.add_time(edit self, moment: Moment) { @time = max(moment, @time else moment) }

// Adds the notes of a later report of the same run. Of each kind of trouble, the first is kept.
pub fn SuiteNotes.join(edit self, later: SuiteNotes) {
  if later.time is some(moment) { @add_time(moment) }
  if @unread_timestamp is none { @unread_timestamp = later.unread_timestamp }
  if @unstarted_suite is none { @unstarted_suite = later.unstarted_suite }
}
