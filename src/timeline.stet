// One test's history as its page shows it, with the reason for its verdict.
import ./history { RunResult }
import ./results { Outcome, Run, TestName }
import ./triage

// The outcome is none if the test is missing from that run.
pub data Entry { run: Size, outcome: Outcome? }

// The newest run is first. Each has an entry for every case in it, in order, or one for none.
pub data Timeline { test: TestName, verdict: Text, entries: List<Entry> }

// The last of the runs is the one that's being looked at.
pub fn of(runs: [Run], test: TestName) -> Timeline {
  var entries = List<Entry>()
  for run in reverse 0..runs.size {
    cases = runs[run].cases.filter(case => case.test == test)
    if cases.is_empty() { entries.push(Entry { run, outcome: none }) }
    for case in cases { entries.push(Entry { run, outcome: case.outcome }) }
  }

  Timeline { test, verdict: verdict(runs, triage.history_of(runs, test)), entries }
}

fn verdict(runs: [Run], past: [RunResult]) -> Text {
  now = runs.size - 1
  if not past.any(each => each.run == now and each.status == :failed) {
    return match (history.fate(past, now, runs[now].revision) else return "It didn't fail.") {
      :fixed => "Fixed: it was failing, and passes on this revision."
      :not_run if past[past.size - 1].status == :passed => "Not fixed: {fewer_cases(runs, past)}."
      :not_run => "Not fixed: it was failing, and is skipped or missing in this run."
      :erratic_pass => "Passed, but erratic: {both_ways(past)}."
    }
  }

  match history.kind(past, runs[now].revision) {
    :erratic => "Erratic: {both_ways(past)}."
    :longstanding => "Longstanding: {failing_since(runs, past)}."
    :new => if past.last_where(each => each.has_pass()) is some(pass) {
      "New: it last passed in {place(runs, pass)}."
    } else {
      "New: no other revision has a result for it."
    }
  }
}

fn both_ways(past: [RunResult]) -> Text {
  revision = history.erratic_revision(past) else panic("an erratic test has such a revision")
  "it both passed and failed on revision {revision}"
}

fn failing_since(runs: [Run], past: [RunResult]) -> Text {
  first = history.failing_since(past) else panic("it has failed since it last passed")
  "it hasn't passed since it failed in {place(runs, first)}"
}

fn fewer_cases(runs: [Run], past: [RunResult]) -> Text {
  failure = past.last_where(each => each.status == :failed) else panic("it was failing")
  "it has fewer cases than when it failed in {place(runs, failure)}"
}

fn place(runs: [Run], found: RunResult) -> Text {
  "{runs[found.run].name}, on revision {found.revision}"
}
