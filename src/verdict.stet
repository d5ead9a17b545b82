// What a test's page says of it. The runs are the lineage of the one that's being looked at.
import ./history { Fate, Kind, RunResult, Streak }
import ./results { Run, TestName }
import ./triage { failed_in, is_broken_since, passed_in, retried_in }

// A Size here is a run's position in the lineage.
pub type Verdict =
  | new(last_pass: Size?)
  | longstanding(first_failure: Size)
  | erratic(revision: Text)
  | fixed
  | dropped_out
  | lost_a_case(last_failure: Size)
  | erratic_pass(revision: Text)
  | unremarkable

// The kind of group that the test's failures are in.
pub table kind(verdict: Verdict) -> Kind? {
  :new(_)          => :new
  :longstanding(_) => :longstanding
  :erratic(_)      => :erratic
  :fixed or :dropped_out or :lost_a_case(_) or :erratic_pass(_) or :unremarkable => none
}

// The tab that lists the test.
pub table fate(verdict: Verdict) -> Fate? {
  :fixed                          => :fixed
  :dropped_out or :lost_a_case(_) => :not_run
  :erratic_pass(_)                => :erratic_pass
  :new(_) or :longstanding(_) or :erratic(_) or :unremarkable => none
}

// The verdict is the one that triage's claims give the test.
pub spec fn is_right(runs: [Run], test: TestName, verdict: Verdict, forget: Streak?) -> Bool {
  triage.is_fate(runs, test, fate(verdict), forget)
    and (kind(verdict) is not none) == failed_in(runs[runs.size - 1], test)
    and if kind(verdict) is some(found) { triage.is_justified(runs, test, found, forget) }
}

// What `reason` says of the verdict is true of the runs.
pub spec fn has_true_reason(
  runs: [Run],
  test: TestName,
  verdict: Verdict,
  forget: Streak?,
) -> Bool {
  now = runs[runs.size - 1]
  match verdict {
    :new(some(at)) => at < runs.size
      and passed_in(runs[at], test)
      and every later in at + 1..runs.size { not passed_in(runs[later], test) }
    :new(none) => every run in runs {
      if run.revision != now.revision { not passed_in(run, test) and not failed_in(run, test) }
    }
    :longstanding(at) => is_broken_since(runs, test, at)
      and every earlier in 0..at { not is_broken_since(runs, test, earlier) }
    :erratic(revision) | :erratic_pass(revision) =>
      triage.is_erratic_on(runs, test, revision, forget)
    :dropped_out => not passed_in(now, test) and not failed_in(now, test)
    :lost_a_case(at) => at < runs.size
      and failed_in(runs[at], test)
      and (every later in at + 1..runs.size { not failed_in(runs[later], test) })
      and triage.case_count(now.cases, test) < triage.case_count(runs[at].cases, test)
    :fixed => passed_in(now, test)
    :unremarkable => not failed_in(now, test)
  }
}

pub fn of(runs: [Run], test: TestName, forget: Streak?) -> Verdict {
  require runs.size > 0
  claim is_right(runs, test, result, forget)
  claim has_true_reason(runs, test, result, forget)

  past = triage.history_of(runs, test)
  if past.any(each => each.run == runs.size - 1 and each.status == :failed) {
    of_failure(runs, test, past, forget)
  } else {
    of_other(runs, test, past, forget)
  }
}

fn of_failure(runs: [Run], test: TestName, past: [RunResult], forget: Streak?) -> Verdict {
  proved require runs.size > 0 and triage.mirrors(runs, test, past)
  claim kind(result) is some(found) and triage.is_justified(runs, test, found, forget)
  claim has_true_reason(runs, test, result, forget)

  proof triage.last_pass_is_clean(runs, test, past, forget)
  match triage.kind_of(runs, test, past, forget) {
    :new => :new(past.last_where(each => each.has_pass())?.run)
    :longstanding => {
      first = history.failing_since(past) else panic("it has failed since it last passed")
      :longstanding(first.run)
    }
    :erratic => :erratic(erratic_revision(runs, test, past, forget))
  }
}

fn of_other(runs: [Run], test: TestName, past: [RunResult], forget: Streak?) -> Verdict {
  proved require runs.size > 0 and triage.mirrors(runs, test, past)
  proved require not failed_in(runs[runs.size - 1], test)
  claim kind(result) is none and triage.is_fate(runs, test, fate(result), forget)
  claim has_true_reason(runs, test, result, forget)

  match (triage.fate_of(runs, test, past, forget) else return :unremarkable) {
    :fixed => :fixed
    :not_run if past[past.size - 1].status == :passed => {
      failure = past.last_where(each => each.status == :failed) else panic("it was failing")
      :lost_a_case(failure.run)
    }
    :not_run => :dropped_out
    :erratic_pass => :erratic_pass(erratic_revision(runs, test, past, forget))
  }
}

fn erratic_revision(runs: [Run], test: TestName, past: [RunResult], forget: Streak?) -> Text {
  proved require triage.mirrors(runs, test, past)
  claim triage.is_erratic_on(runs, test, result, forget)

  proof triage.erratic_by_history(runs, test, past, forget)
  history.erratic_revision(past, forget) else panic("an erratic test has such a revision")
}

pub fn reason(verdict: Verdict, runs: [Run]) -> Text {
  match verdict {
    :new(some(at)) => "New: it last passed in {place(runs[at])}."
    :new(none) => "New: no older revision has a result for it."
    :longstanding(at) => "Longstanding: it hasn't passed since it failed in {place(runs[at])}."
    :erratic(revision) => "Erratic: {both_ways(revision)}."
    :fixed => "Fixed: it was failing, and passes on this revision."
    :dropped_out => "Not fixed: it was failing, and is skipped or missing in this run."
    :lost_a_case(at) => "Not fixed: it has fewer cases than when it failed in {place(runs[at])}."
    :erratic_pass(revision) => "Passed, but erratic: {both_ways(revision)}."
    :unremarkable => "It didn't fail."
  }
}

pub fn change_reason(known_in: Run) -> Text {
  "Changed: it failed another way in {place(known_in)}."
}

fn both_ways(revision: Str) -> Text { "it both passed and failed on revision {revision}" }

fn place(run: Run) -> Text { "{run.title()}, on revision {run.revision}" }
