// One test's history as its page shows it, with its verdict.
import ./history { Streak }
import ./lineage { Lineage }
import ./results { Outcome, Run, TestName }
import ./verdict { Verdict }

// The outcome is none if the test is missing from that run.
pub data Entry { run: Size, outcome: Outcome? }

// The newest run is first. Each has an entry for every case in it, in order, or one for none.
pub data Timeline { test: TestName, verdict: Verdict, reason: Text, entries: List<Entry> }

// The last of the runs is the one that's being looked at. The entries are of all the runs, and the
// verdict goes by just those of its lineage.
pub fn of(runs: [Run], lineage: Lineage, test: TestName, forget: Streak?) -> Timeline {
  require lineage.runs.size > 0
  claim result.test == test and verdict.is_right(lineage.runs, test, result.verdict, forget)
  claim verdict.has_true_reason(lineage.runs, test, result.verdict, forget)
  claim result.reason == verdict.reason(result.verdict, lineage.runs)

  var entries = List<Entry>()
  for run in reverse 0..runs.size {
    cases = runs[run].cases.filter(case => case.test == test)
    if cases.is_empty() { entries.push(Entry { run, outcome: none }) }
    for case in cases { entries.push(Entry { run, outcome: case.outcome }) }
  }

  found = verdict.of(lineage.runs, test, forget)
  Timeline { test, verdict: found, reason: verdict.reason(found, lineage.runs), entries }
}
