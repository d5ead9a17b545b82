// Judges one test by its history, which is its result in each run of the lineage of the one
// being looked at. A run that the test is missing from adds nothing to it.
import ./results { Outcome }

pub type Status = passed | skipped | failed

// What all the cases of one name in a run come to. `run` is the run's position in the lineage.
// `has_retry` says that the report marks one of them as having passed on a retry.
pub data RunResult { run: Size, revision: Text, status: Status, has_retry: Bool, case_count: Size }

// The kinds of failure, with the most urgent first.
pub type Kind = new | longstanding | erratic

// What became of a test that was failing, and isn't a failure in this run.
pub type Fate = fixed | not_run | erratic_pass

// How many revisions in a row a test has to pass for its flakes to be forgotten. Wherever this is
// none, nothing is forgotten.
pub type Streak = Int where it >= 2, "has to be a whole number, 2 or more"

// Adds a case to its run's result. The runs have to come in the lineage's order.
pub fn record(edit history: List<RunResult>, run: Size, revision: Str, outcome: Outcome) {
  if history.last()?.run != run {
    history.push(RunResult { run, revision, status: :passed, has_retry: false, case_count: 0 })
  }

  edit entry = history[history.size - 1]
  entry.case_count += 1
  match outcome {
    :passed => {}
    :passed_on_retry(_) => entry.has_retry = true
    :skipped => if entry.status != :failed { entry.status = :skipped }
    :failed(_) => entry.status = :failed
  }
}

// A marked retry is both a failure and a pass.
pub fn RunResult.has_pass(self) -> Bool { @status == :passed or @has_retry }
fn RunResult.has_failure(self) -> Bool { @status == :failed or @has_retry }

// These are for claims, so they don't use the code's `has_pass` and `has_failure`.
spec fn is_pass(entry: RunResult) -> Bool { entry.status == :passed or entry.has_retry }
spec fn is_failure(entry: RunResult) -> Bool { entry.status == :failed or entry.has_retry }

pub spec fn went_both_ways_on(history: [RunResult], revision: Str) -> Bool {
  (any entry in history { entry.revision == revision and is_pass(entry) })
    and any entry in history { entry.revision == revision and is_failure(entry) }
}

pub spec fn went_both_ways(history: [RunResult]) -> Bool {
  any entry in history { went_both_ways_on(history, entry.revision) }
}

// The entries or the runs `from..to`, with the revisions that a test passed there.
pub spec data Stretch { from: Int, to: Int, revisions: Set<Text> }

// It passed on each of the stretch's revisions, and never failed in it.
pub spec fn is_green(history: [RunResult], stretch: Stretch) -> Bool {
  0 <= stretch.from < stretch.to <= history.size
    and (every at in stretch.from..stretch.to { not is_failure(history[at]) })
    and every revision in stretch.revisions {
      any at in stretch.from..stretch.to {
        history[at].revision == revision and is_pass(history[at])
      }
    }
}

spec fn is_in_flake(history: [RunResult], entry: RunResult) -> Bool {
  went_both_ways_on(history, entry.revision) and (is_pass(entry) or is_failure(entry))
}

// From the entry `from` on, this revision only skips the test.
pub spec fn is_over_by(history: [RunResult], revision: Str, from: Int) -> Bool {
  every at, entry in history {
    if at >= from and entry.revision == revision { not is_pass(entry) and not is_failure(entry) }
  }
}

// After this revision, it passed at least `forget` others in a row.
pub spec fn is_forgotten(history: [RunResult], revision: Str, forget: Streak?) -> Bool {
  opaque
  forget is some(streak) and any stretch: Stretch {
    stretch.revisions.size >= streak
      and is_green(history, stretch)
      and is_over_by(history, revision, stretch.from)
  }
}

pub spec fn is_erratic_on(history: [RunResult], revision: Str, forget: Streak?) -> Bool {
  went_both_ways_on(history, revision) and not is_forgotten(history, revision, forget)
}

pub spec fn is_erratic(history: [RunResult], forget: Streak?) -> Bool {
  any entry in history { is_erratic_on(history, entry.revision, forget) }
}

// It failed on another revision, and hasn't passed since.
pub spec fn was_already_broken(history: [RunResult], revision: Str) -> Bool {
  any at in 0..history.size {
    history[at].revision != revision
      and is_failure(history[at])
      and every later in at..history.size { not is_pass(history[later]) }
  }
}

// Returns the last revision on which the test both passed and failed, unless that's forgotten.
pub fn erratic_revision(history: [RunResult], forget: Streak?) -> Text? {
  claim (result is not none) == is_erratic(history, forget)
  claim if result is some(revision) { is_erratic_on(history, revision, forget) }

  last = try end_of_last_flake(history)
  if forget is some(streak) and has_streak(history, last + 1, streak) { return none }
  history[last].revision
}

// Returns the position of the last pass or failure on a revision that has both.
fn end_of_last_flake(history: [RunResult]) -> Size? {
  claim if result is some(last) { last < history.size and is_in_flake(history, history[last]) }
  claim every at, entry in history {
    if is_in_flake(history, entry) { result is some(last) and at <= last }
  }

  var passed_on = Set<Text>(), failed_on = Set<Text>()
  for at, entry in history {
    invariant every done in 0..at {
      (if is_pass(history[done]) { passed_on.has(history[done].revision) })
        and (if is_failure(history[done]) { failed_on.has(history[done].revision) })
    }

    invariant every revision in passed_on {
      any each in history { each.revision == revision and is_pass(each) }
    }

    invariant every revision in failed_on {
      any each in history { each.revision == revision and is_failure(each) }
    }

    if entry.has_pass() { passed_on.add(entry.revision) }
    if entry.has_failure() { failed_on.add(entry.revision) }
  }

  history.find_last_where(
    entry => (entry.has_pass() and failed_on.has(entry.revision))
      or (entry.has_failure() and passed_on.has(entry.revision))
  )
}

// A revision counts once, so that running it again can't change the verdict on a newer one.
fn has_streak(history: [RunResult], start: Size, streak: Streak) -> Bool {
  proved require start <= history.size
  claim result == any stretch: Stretch {
    stretch.from >= start and stretch.revisions.size >= streak and is_green(history, stretch)
  }

  var passed_on = Set<Text>()
  spec var from: Int = start
  for at in start..history.size {
    invariant start <= from <= at and passed_on.size < streak
    invariant from == start or is_failure(history[from - 1])
    invariant every done in from..at {
      not is_failure(history[done])
        and if is_pass(history[done]) { passed_on.has(history[done].revision) }
    }

    invariant every revision in passed_on {
      any done in from..at {
        history[done].revision == revision and is_pass(history[done])
      }
    }

    invariant every stretch: Stretch {
      if start <= stretch.from and stretch.to <= at and is_green(history, stretch) {
        stretch.revisions.size < streak
      }
    }

    entry = history[at]
    if entry.has_failure() {
      passed_on.clear()
      spec from = at + 1
    } else if entry.has_pass() {
      passed_on.add(entry.revision)
      if passed_on.size >= streak {
        prove is_green(history, Stretch { from, to: at + 1, revisions: passed_on })
        return true
      }
    }

    // A stretch that ends here starts after the last failure, so `passed_on` has all its revisions.
    prove every stretch: Stretch {
      if start <= stretch.from and stretch.to == at + 1 and is_green(history, stretch) {
        stretch.revisions.size < streak
      }
    } by {
      pigeonhole(stretch.revisions.keys(), revision => revision, passed_on.keys())
    }
  }

  false
}

// Returns the first of the failures since the test last passed.
pub fn failing_since(history: [RunResult]) -> RunResult? {
  since_pass(history).first_where(entry => entry.has_failure())
}

fn since_pass(history: [RunResult]) -> [RunResult] {
  last_pass = history.find_last_where(entry => entry.has_pass()) else return history
  history[last_pass + 1..]
}

// Classifies a test that has just failed on `revision`.
pub fn kind(history: [RunResult], revision: Str, forget: Streak?) -> Kind {
  claim (result == :erratic) == is_erratic(history, forget)
  claim (result == :longstanding)
    == (not is_erratic(history, forget) and was_already_broken(history, revision))

  // Running a broken revision again and again doesn't make its failures look old.
  claim if every entry in history {
    if is_failure(entry) { entry.revision == revision }
  } {
    result != :longstanding
  }

  if erratic_revision(history, forget) is not none { return :erratic }
  failed_elsewhere =
    since_pass(history).any(entry => entry.has_failure() and entry.revision != revision)
  if failed_elsewhere { :longstanding } else { :new }
}

// The test is in this run, and passed without a retry.
pub spec fn passed_cleanly(history: [RunResult], run: Int) -> Bool {
  history.last() is some(last) and last.run == run and last.status == :passed and not last.has_retry
}

pub spec fn has_status(history: [RunResult], run: Int, status: Status) -> Bool {
  history.last() is some(last) and last.run == run and last.status == status
}

// Only the last entry can be of this run, and then it has the run's revision.
pub spec fn ends_by(history: [RunResult], run: Int, revision: Str) -> Bool {
  every at, entry in history {
    if entry.run == run { at == history.size - 1 and entry.revision == revision }
  }
}

// Skips aside, its last result is a failure.
pub spec fn is_failing(history: [RunResult]) -> Bool {
  any at, entry in history {
    entry.status == :failed and every later in at..history.size { history[later].status != :passed }
  }
}

// Skips aside, its last result on another revision is a failure.
pub spec fn was_failing_elsewhere(history: [RunResult], revision: Str) -> Bool {
  any at, entry in history {
    entry.revision != revision and entry.status == :failed and every later in at..history.size {
      if history[later].status == :passed { history[later].revision == revision }
    }
  }
}

// Its latest result has at least as many cases as its last failure.
pub spec fn kept_its_cases(history: [RunResult]) -> Bool {
  every at, entry in history {
    if entry.status == :failed
        and every later in at + 1..history.size { history[later].status != :failed } {
      history[history.size - 1].case_count >= entry.case_count
    }
  }
}

// Returns none for a test that fails in this run, and for one that there's nothing to say about.
pub fn fate(history: [RunResult], run: Size, revision: Str, forget: Streak?) -> Fate? {
  // For a history that ends by this run, and has it just once, the answer is exact.
  spec passes = has_status(history, run, :passed)
  spec passes_again =
    passes and not is_erratic(history, forget) and was_failing_elsewhere(history, revision)
  claim if ends_by(history, run, revision) {
    (result == :erratic_pass) == (passes and is_erratic(history, forget))
      and (result == :fixed) == (passes_again and kept_its_cases(history))
      and (result == :not_run)
        == ((is_failing(history) and not has_status(history, run, :failed))
          or (passes_again and not kept_its_cases(history)))
  }

  // That doesn't cover the rest, which hold for any history, and say what must never happen in
  // words of their own. Only a clean pass after a failure is a fix.
  claim if result == :fixed {
    passed_cleanly(history, run)
      and not is_erratic(history, forget)
      and any entry in history { is_failure(entry) }
  }

  // A test that never flaked isn't called erratic.
  claim if result == :erratic_pass { went_both_ways(history) }

  // A failing test can't drop out of sight by being removed.
  claim if history.last() is some(last) and last.run != run and last.status == :failed {
    result == :not_run or any entry in history { entry.run == run }
  }

  latest = try history.last()
  if latest.run != run or latest.status == :skipped {
    return if standing_failure(history, entry => entry.run != run) is none {
      none
    } else {
      :not_run
    }
  }

  if latest.status == :failed { return none }
  if erratic_revision(history, forget) is not none { return :erratic_pass }

  // With fewer cases, the one that failed may have been dropped.
  failure = try standing_failure(history, entry => entry.revision != revision)
  if latest.case_count < failure.case_count { :not_run } else { :fixed }
}

// Returns the last result that counts and wasn't skipped, if that's a failure.
fn standing_failure(history: [RunResult], counts: fn(RunResult) -> Bool) -> RunResult? {
  last = try history.last_where(entry => counts(entry) and entry.status != :skipped)
  if last.status == :failed { last } else { none }
}
