// The terms that triage's claims are stated in. None of this is built.
part of triage

// How many times the groups list this case.
spec fn listings(groups: [Group], case: Int) -> Int {
  groups.sum(group => group.cases.count(each => each == case))
}

// The run has the test, and none of its cases failed or was skipped.
spec fn passed_in(run: Run, test: TestName) -> Bool {
  (any case in run.cases { case.test == test }) and every case in run.cases {
    if case.test == test { case.outcome is :passed | :passed_on_retry(_) }
  }
}

spec fn failed_in(run: Run, test: TestName) -> Bool {
  any case in run.cases { case.test == test and case.outcome is :failed(_) }
}

spec fn retried_in(run: Run, test: TestName) -> Bool {
  any case in run.cases { case.test == test and case.outcome is :passed_on_retry(_) }
}

// Each revision has one run, and no report marks a retry.
spec fn nothing_ran_again(runs: [Run]) -> Bool {
  every at, run in runs {
    (every earlier in 0..at { runs[earlier].revision != run.revision })
      and every case in run.cases { case.outcome is not :passed_on_retry(_) }
  }
}

// The reports bear out this kind of failure.
spec fn is_justified(runs: [Run], test: TestName, kind: Kind) -> Bool {
  match kind {
    :new => true
    :longstanding => any run in runs {
      run.revision != runs[runs.size - 1].revision and failed_in(run, test)
    }
    :erratic => (any run in runs { retried_in(run, test) }) or any good in runs {
      any bad in runs {
        good.revision == bad.revision and passed_in(good, test) and failed_in(bad, test)
      }
    }
  }
}

// The reports bear out this fate.
spec fn is_earned(runs: [Run], test: TestName, fate: Fate) -> Bool {
  match fate {
    :fixed => passed_in(runs[runs.size - 1], test) and every case in runs[runs.size - 1].cases {
      if case.test == test { case.outcome is :passed }
    }
    :erratic_pass => is_justified(runs, test, :erratic)
    :not_run => true
  }
}

spec fn is_reported(runs: [Run], test: TestName, attempt: Attempt) -> Bool {
  attempt.run < runs.size
    and attempt.revision == runs[attempt.run].revision
    and any case in runs[attempt.run].cases {
      case.test == test and case.outcome == attempt.outcome
    }
}

spec fn has_attempt(attempts: [Attempt], run: Int, outcome: Outcome) -> Bool {
  any attempt in attempts { attempt.run == run and attempt.outcome == outcome }
}

// The attempts have nothing that the runs lack, and leave nothing of the last run out.
spec fn is_faithful(runs: [Run], test: TestName, attempts: [Attempt]) -> Bool {
  (every attempt in attempts { is_reported(runs, test, attempt) })
    and every case in runs[runs.size - 1].cases {
      if case.test == test { has_attempt(attempts, runs.size - 1, case.outcome) }
    }
}
