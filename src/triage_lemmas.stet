// A test's history says the same of it as the runs do. None of this is built.
part of triage

// As `is_faithful`, in terms of whole runs.
spec fn mirrors(runs: [Run], test: TestName, past: [RunResult]) -> Bool {
  (every entry in past {
    entry.run < runs.size
      and entry.revision == runs[entry.run].revision
      and (entry.status == :failed) == failed_in(runs[entry.run], test)
      and (entry.status == :passed) == passed_in(runs[entry.run], test)
      and entry.has_retry == retried_in(runs[entry.run], test)
      and entry.case_count == case_count(runs[entry.run].cases, test)
  })
    and (every later in 0..past.size {
      every earlier in 0..later { past[earlier].run < past[later].run }
    })
    and every at, run in runs {
      if failed_in(run, test) or passed_in(run, test) or retried_in(run, test) {
        any entry in past { entry.run == at }
      }
    }
}

proof fn faithful_mirrors(runs: [Run], test: TestName, past: [RunResult]) {
  require is_faithful(runs, test, past)
  claim mirrors(runs, test, past)
}

proof fn erratic_by_history(runs: [Run], test: TestName, past: [RunResult]) {
  require mirrors(runs, test, past)
  claim history.went_both_ways(past) == is_erratic(runs, test)
}

proof fn already_broken_by_history(runs: [Run], test: TestName, past: [RunResult]) {
  require runs.size > 0 and mirrors(runs, test, past)
  claim if not is_erratic(runs, test) {
    history.was_already_broken(past, runs[runs.size - 1].revision) == was_already_broken(runs, test)
  }
}

proof fn passed_by_history(runs: [Run], test: TestName, past: [RunResult]) {
  require runs.size > 0 and mirrors(runs, test, past)

  spec last = runs.size - 1
  claim history.ends_by(past, last, runs[last].revision)
  claim history.has_status(past, last, :passed) == passed_in(runs[last], test)
  claim history.has_status(past, last, :failed) == failed_in(runs[last], test)
}

proof fn dropped_out_by_history(runs: [Run], test: TestName, past: [RunResult]) {
  require mirrors(runs, test, past)
  claim history.is_failing(past) == any at in 0..runs.size { is_broken_since(runs, test, at) }
}

proof fn failing_elsewhere_by_history(runs: [Run], test: TestName, past: [RunResult]) {
  require runs.size > 0 and mirrors(runs, test, past)
  claim history.was_failing_elsewhere(past, runs[runs.size - 1].revision)
    == was_failing_elsewhere(runs, test)
}

proof fn kept_cases_by_history(runs: [Run], test: TestName, past: [RunResult]) {
  require runs.size > 0 and mirrors(runs, test, past)
  claim if passed_in(runs[runs.size - 1], test) {
    history.kept_its_cases(past) == kept_its_cases(runs, test)
  }
}
