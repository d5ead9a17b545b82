// One test's history as its page shows it, with the reason for its verdict.
import ./history { Attempt }
import ./results { Outcome, Run, TestName }
import ./triage

// The outcome is none if the test is missing from that run.
pub data Entry { run: Size, outcome: Outcome? }

// The newest run is first. Each has an entry for every attempt in it, in order, or one for none.
pub data Timeline { test: TestName, verdict: Text, entries: List<Entry> }

// The last of the runs is the one that's being looked at.
pub fn of(runs: [Run], test: TestName) -> Timeline {
  attempts = triage.history_of(runs, test)
  by_run = attempts.group_by(attempt => attempt.run)
  var entries = List<Entry>()
  for run in reverse 0..runs.size {
    if by_run.get(run) is some(found) {
      for attempt in found { entries.push(Entry { run, outcome: attempt.outcome }) }
    } else {
      entries.push(Entry { run, outcome: none })
    }
  }

  Timeline { test, verdict: verdict(runs, attempts), entries }
}

fn verdict(runs: [Run], attempts: [Attempt]) -> Text {
  now = runs.size - 1
  if not attempts.any(attempt => attempt.run == now and attempt.outcome is :failed(_)) {
    return match (history.fate(attempts, now, runs[now].revision) else return "It didn't fail.") {
      :fixed => "Fixed: it was failing, and passes on this revision."
      :not_run => "Not fixed: it was failing, and is skipped or missing in this run."
      :erratic_pass => "Passed, but erratic: {both_ways(attempts)}."
    }
  }

  match history.kind(attempts, runs[now].revision) {
    :erratic => "Erratic: {both_ways(attempts)}."
    :longstanding => "Longstanding: {failing_since(runs, attempts)}."
    :new => if attempts.last_where(attempt => attempt.outcome.has_pass()) is some(pass) {
      "New: it last passed in {place(runs, pass)}."
    } else {
      "New: no other revision has a result for it."
    }
  }
}

fn both_ways(attempts: [Attempt]) -> Text {
  revision = history.erratic_revision(attempts) else panic("an erratic test has such a revision")
  "it both passed and failed on revision {revision}"
}

fn failing_since(runs: [Run], attempts: [Attempt]) -> Text {
  first = history.failing_since(attempts) else panic("it has failed since it last passed")
  "it hasn't passed since it failed in {place(runs, first)}"
}

fn place(runs: [Run], attempt: Attempt) -> Text {
  "{runs[attempt.run].name}, on revision {attempt.revision}"
}
