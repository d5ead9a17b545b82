// What triage's loops and helpers keep true along the way. These are the proof's scaffolding, and
// no rule is stated in them. None of this is built.
part of triage

spec fn ever_failed(runs: [Run], test: TestName) -> Bool {
  any run in runs { failed_in(run, test) or retried_in(run, test) }
}

// The entry is the one result of the test's cases among the first `end` of the run's.
spec fn sums_up(entry: RunResult, run: Run, end: Int, test: TestName) -> Bool {
  cases = run.cases.first_items(max(end, 0))
  has_failed = any case in cases { case.test == test and case.outcome is :failed(_) }
  has_skipped = any case in cases { case.test == test and case.outcome is :skipped }
  has_retry = any case in cases { case.test == test and case.outcome is :passed_on_retry(_) }

  entry.revision == run.revision
    and (any case in cases { case.test == test })
    and (entry.status == :failed) == has_failed
    and (entry.status == :passed) == (not has_failed and not has_skipped)
    and entry.has_retry == has_retry
    and entry.case_count == case_count(cases, test)
}

// How many of a run's cases come before the one at `position` in the run `at`.
spec fn cases_before(runs: [Run], at: Int, position: Int, run: Int) -> Int {
  if 0 <= run < min(at, runs.size) {
    runs[run].cases.size
  } else if run == at {
    position
  } else {
    0
  }
}

// As `is_faithful`, for the cases before the one at `position` in the run `at`.
spec fn is_faithful_up_to(
  runs: [Run],
  at: Int,
  position: Int,
  test: TestName,
  past: [RunResult],
) -> Bool {
  (every entry in past {
    entry.run < runs.size
      and sums_up(entry, runs[entry.run], cases_before(runs, at, position, entry.run), test)
  })
    and (every later in 0..past.size {
      every earlier in 0..later { past[earlier].run < past[later].run }
    })
    and every run in 0..runs.size {
      every each, case in runs[run].cases {
        if case.test == test and each < cases_before(runs, at, position, run) {
          any entry in past { entry.run == run }
        }
      }
    }
}

// The history has the result of each run that the test is in, oldest first, and nothing else.
spec fn is_faithful(runs: [Run], test: TestName, past: [RunResult]) -> Bool {
  is_faithful_up_to(runs, runs.size, 0, test, past)
}

// As `is_faithful`, in terms of whole runs.
pub spec fn mirrors(runs: [Run], test: TestName, past: [RunResult]) -> Bool {
  (every entry in past {
    entry.run < runs.size
      and entry.revision == runs[entry.run].revision
      and (entry.status == :failed) == failed_in(runs[entry.run], test)
      and (entry.status == :passed) == passed_in(runs[entry.run], test)
      and entry.has_retry == retried_in(runs[entry.run], test)
      and entry.case_count == case_count(runs[entry.run].cases, test)
  })
    and (every later in 0..past.size {
      every earlier in 0..later { past[earlier].run < past[later].run }
    })
    and every at, run in runs {
      if failed_in(run, test) or passed_in(run, test) or retried_in(run, test) {
        any entry in past { entry.run == at }
      }
    }
}

// These are the last run's failures, once each, with their kinds and their patterns.
spec fn are_classified(runs: [Run], failures: [Failure], forget: Streak?) -> Bool {
  now = runs[runs.size - 1]
  (every failure in failures {
    failure.case < now.cases.size
      and is_justified(runs, now.cases[failure.case].test, failure.kind, forget)
      and pattern_of(now.cases[failure.case]) == failure.pattern
  })
    and failures.size == now.cases.count(case => case.outcome is :failed(_))
    and every at, case in now.cases {
      failures.count(failure => failure.case == at)
        == if case.outcome is :failed(_) { 1 } else { 0 }
    }
}

// The failure at `case` has this pattern.
spec fn has_pattern(failures: [Failure], case: Int, alike: Pattern) -> Bool {
  any failure in failures { failure.case == case and failure.pattern == alike }
}

spec fn share_a_pattern(failures: [Failure], a: Int, b: Int) -> Bool {
  any one in failures { one.case == a and has_pattern(failures, b, one.pattern) }
}

spec fn differ_in_pattern(failures: [Failure], a: Int, b: Int) -> Bool {
  any one in failures {
    any other in failures {
      one.case == a and other.case == b and one.pattern != other.pattern
    }
  }
}

// As `is_known`, for a test whose known failures start in the run `from`.
spec fn is_known_from(runs: [Run], test: TestName, from: Int, at: Int, position: Int) -> Bool {
  from <= at
    and 0 <= at < runs.size
    and 0 <= position < runs[at].cases.size
    and runs[at].revision != runs[runs.size - 1].revision
    and runs[at].cases[position].test == test
    and runs[at].cases[position].outcome is :failed(_) | :passed_on_retry(_)
}

spec fn known_start_at(runs: [Run], test: TestName, from: Int, forget: Streak?) -> Bool {
  every at, run in runs {
    every position in 0..run.cases.size {
      is_known(runs, test, at, position, forget) == is_known_from(runs, test, from, at, position)
    }
  }
}

spec fn has_none_known(runs: [Run], test: TestName, forget: Streak?) -> Bool {
  every at, run in runs {
    every position in 0..run.cases.size { not is_known(runs, test, at, position, forget) }
  }
}

// The search has seen the runs after `at`, and that one's first `end` cases. It began as `start`.
spec fn has_searched(
  runs: [Run],
  test: TestName,
  start: Search,
  search: Search,
  at: Int,
  end: Int,
) -> Bool {
  search.from == start.from
    and (every alike in search.unmatched { start.unmatched.has(alike) })
    and (every alike in start.unmatched {
      search.unmatched.has(alike) or any each, run in runs {
        any position, case in run.cases {
          is_known_from(runs, test, start.from, each, position) and is_like(case, alike)
        }
      }
    })
    and (if search.last is some(known) {
      known.run >= at
        and is_known_from(runs, test, start.from, known.run, known.case)
        and (known.run > at or known.case < end)
    })
    and every each, run in runs {
      every position, case in run.cases {
        if (each > at or (each == at and position < end))
            and is_known_from(runs, test, start.from, each, position) {
          search.last is some(known)
            and (each < known.run or (each == known.run and position >= known.case))
            and every alike in search.unmatched { not is_like(case, alike) }
        }
      }
    }
}

spec fn have_searched(
  runs: [Run],
  starts: Searches,
  searches: Searches,
  at: Int,
  end: Int,
) -> Bool {
  (every test, _ in starts { searches.has(test) }) and every test, search in searches {
    starts.get(test) is some(start) and has_searched(runs, test, start, search, at, end)
  }
}

// The failure's pattern is being searched for, unless its test has no known failure.
spec fn is_covered(runs: [Run], searches: Searches, failure: Failure, forget: Streak?) -> Bool {
  cases = runs[runs.size - 1].cases
  failure.case < cases.size
    and (has_none_known(runs, cases[failure.case].test, forget)
      or (searches.get(cases[failure.case].test) is some(search)
        and search.unmatched.has(failure.pattern)))
}

// The searches say whether the failure is changed, and from what.
spec fn is_settled(runs: [Run], searches: Searches, failure: Failure, forget: Streak?) -> Bool {
  cases = runs[runs.size - 1].cases
  failure.case < cases.size
    and if searches.get(cases[failure.case].test) is some(search)
        and search.last is some(known)
        and search.unmatched.has(failure.pattern) {
          is_unlike_known(runs, cases[failure.case].test, failure.pattern, forget)
            and is_last_known(runs, cases[failure.case].test, known, forget)
        } else {
          not is_unlike_known(runs, cases[failure.case].test, failure.pattern, forget)
        }
}
