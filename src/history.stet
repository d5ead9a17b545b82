// Judges one test by its history, which is its attempts up to the end of the run being looked at,
// oldest first. A run that the test is missing from adds nothing to it.
import ./results { Outcome }

// `run` is the run's position among all the runs.
pub data Attempt { run: Size, revision: Text, outcome: Outcome }

// The kinds of failure, with the most urgent first.
pub type Kind = new | longstanding | erratic

// What became of a test that was failing, and isn't a failure in this run.
pub type Fate = fixed | not_run | erratic_pass

// These are for claims, so they don't use the code's `has_pass` and `has_failure`.
pub spec fn is_pass(outcome: Outcome) -> Bool { outcome is :passed | :passed_on_retry(_) }
pub spec fn is_failure(outcome: Outcome) -> Bool { outcome is :failed(_) | :passed_on_retry(_) }

spec fn went_both_ways_on(history: [Attempt], revision: Str) -> Bool {
  (any attempt in history { attempt.revision == revision and is_pass(attempt.outcome) })
    and any attempt in history { attempt.revision == revision and is_failure(attempt.outcome) }
}

pub spec fn went_both_ways(history: [Attempt]) -> Bool {
  any attempt in history { went_both_ways_on(history, attempt.revision) }
}

// It failed on another revision, and hasn't passed since.
pub spec fn was_already_broken(history: [Attempt], revision: Str) -> Bool {
  any at in 0..history.size {
    history[at].revision != revision
      and is_failure(history[at].outcome)
      and every later in at..history.size { not is_pass(history[later].outcome) }
  }
}

// Returns the revision on which the test most recently failed, of those on which it also passed.
pub fn erratic_revision(history: [Attempt]) -> Text? {
  claim (result is not none) == went_both_ways(history)
  claim if result is some(revision) { went_both_ways_on(history, revision) }

  var passed_on = Set<Text>()
  for at, attempt in history {
    invariant every done in 0..at {
      if is_pass(history[done].outcome) { passed_on.has(history[done].revision) }
    }

    if attempt.outcome.has_pass() { passed_on.add(attempt.revision) }
  }

  for attempt in reverse history {
    if attempt.outcome.has_failure() and passed_on.has(attempt.revision) { return attempt.revision }
  }

  none
}

// Returns the first of the failures since the test last passed.
pub fn failing_since(history: [Attempt]) -> Attempt? {
  since_pass(history).first_where(attempt => attempt.outcome.has_failure())
}

fn since_pass(history: [Attempt]) -> [Attempt] {
  last_pass = history.find_last_where(attempt => attempt.outcome.has_pass()) else return history
  history[last_pass + 1..]
}

// Classifies a test that has just failed on `revision`.
pub fn kind(history: [Attempt], revision: Str) -> Kind {
  claim (result == :erratic) == went_both_ways(history)
  claim (result == :longstanding)
    == (not went_both_ways(history) and was_already_broken(history, revision))

  // Running a broken revision again and again doesn't make its failures look old.
  claim if every attempt in history {
    if is_failure(attempt.outcome) { attempt.revision == revision }
  } {
    result != :longstanding
  }

  if erratic_revision(history) is not none { return :erratic }
  failed_elsewhere = since_pass(history)
    .any(attempt => attempt.outcome.has_failure() and attempt.revision != revision)
  if failed_elsewhere { :longstanding } else { :new }
}

// The test is in this run, and passed every time, without a retry.
pub spec fn passed_cleanly(history: [Attempt], run: Int) -> Bool {
  (any attempt in history { attempt.run == run }) and every attempt in history {
    if attempt.run == run { attempt.outcome is :passed }
  }
}

// Returns none for a test that fails in this run, and for one that there's nothing to say about.
pub fn fate(history: [Attempt], run: Size, revision: Str) -> Fate? {
  claim if result == :fixed { passed_cleanly(history, run) and not went_both_ways(history) }
  claim if result == :fixed {
    any attempt in history { is_failure(attempt.outcome) }
  }

  claim if result == :erratic_pass { went_both_ways(history) }

  // A failing test can't drop out of sight by being removed.
  claim if history.last() is some(last) and last.run != run and last.outcome is :failed(_) {
    result == :not_run or any attempt in history { attempt.run == run }
  }

  if history.any(attempt => attempt.run == run and attempt.outcome is :failed(_)) { return none }

  has_run = history.any(attempt => attempt.run == run)
    and not history.any(attempt => attempt.run == run and attempt.outcome is :skipped)
  if not has_run {
    return if last_failed(history, attempt => attempt.run != run) { :not_run } else { none }
  }

  if erratic_revision(history) is not none { return :erratic_pass }
  if last_failed(history, attempt => attempt.revision != revision) { :fixed } else { none }
}

// Returns whether the last attempt that counts, and wasn't skipped, was a failure.
fn last_failed(history: [Attempt], counts: fn(Attempt) -> Bool) -> Bool {
  last = history.last_where(attempt => counts(attempt) and attempt.outcome is not :skipped)
  last?.outcome is some(:failed(_))
}
