// The terms that the rules are stated in, which are those of README.md. None of this is built.
part of triage

// How many times the groups list this case.
pub spec fn listings(groups: [Group], case: Int) -> Int {
  groups.sum(group => group.cases.count(each => each == case))
}

// A group's messages share a pattern, and alike failures of one kind and mark share a group.
pub spec fn go_by_pattern(run: Run, groups: [Group]) -> Bool {
  (every group in groups {
    group.cases.size > 0 and every at in group.cases {
      at < run.cases.size and pattern_of(run.cases[at]) == pattern_of(run.cases[group.cases[0]])
    }
  })
    and every i, one in groups {
      every j, other in groups {
        if i != j and one.kind == other.kind and one.is_changed == other.is_changed {
          pattern_of(run.cases[one.cases[0]]) != pattern_of(run.cases[other.cases[0]])
        }
      }
    }
}

// A group is changed just if its failures are, and a new one never is.
pub spec fn go_by_mark(changes: Changes, groups: [Group]) -> Bool {
  every group in groups {
    not (group.kind == :new and group.is_changed)
      and every at in group.cases { changes.has(at) == group.is_changed }
  }
}

// One of the test's failures in this run is in a group of this kind.
spec fn is_called(sorted: Triage, run: Run, test: TestName, kind: Kind) -> Bool {
  any each in sorted.groups {
    each.kind == kind
      and any at in each.cases { at < run.cases.size and run.cases[at].test == test }
  }
}

// The run has the test, and none of its cases failed or was skipped.
pub spec fn passed_in(run: Run, test: TestName) -> Bool {
  (any case in run.cases { case.test == test }) and every case in run.cases {
    if case.test == test { case.outcome is :passed | :passed_on_retry(_) }
  }
}

pub spec fn failed_in(run: Run, test: TestName) -> Bool {
  any case in run.cases { case.test == test and case.outcome is :failed(_) }
}

pub spec fn retried_in(run: Run, test: TestName) -> Bool {
  any case in run.cases { case.test == test and case.outcome is :passed_on_retry(_) }
}

pub spec fn case_count(cases: [Case], test: TestName) -> Int {
  cases.count(case => case.test == test)
}

// Each revision has one run, and no report marks a retry.
spec fn nothing_ran_again(runs: [Run]) -> Bool {
  every at, run in runs {
    (every earlier in 0..at { runs[earlier].revision != run.revision })
      and every case in run.cases { case.outcome is not :passed_on_retry(_) }
  }
}

// A report marks a retry of the test, or it has a passing run and a failing run of one revision.
pub spec fn has_flaked(runs: [Run], test: TestName) -> Bool {
  (any run in runs { retried_in(run, test) }) or any good in runs {
    any bad in runs {
      good.revision == bad.revision and passed_in(good, test) and failed_in(bad, test)
    }
  }
}

// As `has_flaked`, by the runs of one revision.
pub spec fn flaked_on(runs: [Run], test: TestName, revision: Str) -> Bool {
  (any run in runs { run.revision == revision and retried_in(run, test) })
    or ((any good in runs { good.revision == revision and passed_in(good, test) })
      and any bad in runs { bad.revision == revision and failed_in(bad, test) })
}

// The test passed on each of the stretch's revisions, and never failed or needed a retry in it.
pub spec fn is_green(runs: [Run], test: TestName, stretch: Stretch) -> Bool {
  0 <= stretch.from < stretch.to <= runs.size
    and (every at in stretch.from..stretch.to {
      not failed_in(runs[at], test) and not retried_in(runs[at], test)
    })
    and every revision in stretch.revisions {
      any at in stretch.from..stretch.to {
        runs[at].revision == revision and passed_in(runs[at], test)
      }
    }
}

// From the run `from` on, this revision only skips the test, if it has it at all.
pub spec fn is_over_by(runs: [Run], test: TestName, revision: Str, from: Int) -> Bool {
  every at, run in runs {
    if at >= from and run.revision == revision {
      not passed_in(run, test) and not failed_in(run, test) and not retried_in(run, test)
    }
  }
}

// After this revision, the test passed at least `forget` others in a row.
pub spec fn is_forgotten(runs: [Run], test: TestName, revision: Str, forget: Streak?) -> Bool {
  opaque
  forget is some(streak) and any stretch: Stretch {
    stretch.revisions.size >= streak
      and is_green(runs, test, stretch)
      and is_over_by(runs, test, revision, stretch.from)
  }
}

pub spec fn is_erratic_on(runs: [Run], test: TestName, revision: Str, forget: Streak?) -> Bool {
  flaked_on(runs, test, revision) and not is_forgotten(runs, test, revision, forget)
}

// The test has a flake that isn't forgotten.
pub spec fn is_erratic(runs: [Run], test: TestName, forget: Streak?) -> Bool {
  any run in runs { is_erratic_on(runs, test, run.revision, forget) }
}

// The test failed in the run `at`, and hasn't passed since.
pub spec fn is_broken_since(runs: [Run], test: TestName, at: Int) -> Bool {
  0 <= at < runs.size
    and failed_in(runs[at], test)
    and every later in at..runs.size { not passed_in(runs[later], test) }
}

// It failed on a revision other than the last run's, and hasn't passed since.
spec fn was_already_broken(runs: [Run], test: TestName) -> Bool {
  any at, run in runs {
    run.revision != runs[runs.size - 1].revision and is_broken_since(runs, test, at)
  }
}

// A failure of the test in the last run is of this kind. Exactly one kind is justified.
pub spec fn is_justified(runs: [Run], test: TestName, kind: Kind, forget: Streak?) -> Bool {
  match kind {
    :new => not is_erratic(runs, test, forget) and not was_already_broken(runs, test)
    :longstanding => not is_erratic(runs, test, forget) and was_already_broken(runs, test)
    :erratic => is_erratic(runs, test, forget)
  }
}

// The test passed in some run, and only the last run's revision has failed it since.
spec fn was_just_broken(runs: [Run], test: TestName) -> Bool {
  any at, run in runs {
    passed_in(run, test) and every later in at..runs.size {
      if failed_in(runs[later], test) { runs[later].revision == runs[runs.size - 1].revision }
    }
  }
}

// The case at `position` in the run `at` is a known failure of a test that fails in the last run.
pub spec fn is_known(runs: [Run], test: TestName, at: Int, position: Int, forget: Streak?) -> Bool {
  0 <= at < runs.size
    and 0 <= position < runs[at].cases.size
    and runs[at].revision != runs[runs.size - 1].revision
    and runs[at].cases[position].test == test
    and if is_erratic(runs, test, forget) {
      runs[at].cases[position].outcome is :failed(_) | :passed_on_retry(_)
    } else {
      runs[at].cases[position].outcome is :failed(_) and is_broken_since(runs, test, at)
    }
}

// The case reported a message of this pattern.
pub spec fn is_like(case: Case, alike: Pattern) -> Bool {
  match case.outcome {
    :failed(problem) | :passed_on_retry(problem) => pattern.of(problem.message) == alike
    :passed | :skipped => false
  }
}

// The test has a known failure, and none of this pattern.
pub spec fn is_unlike_known(runs: [Run], test: TestName, alike: Pattern, forget: Streak?) -> Bool {
  (any at, run in runs {
    any position in 0..run.cases.size { is_known(runs, test, at, position, forget) }
  })
    and every at, run in runs {
      every position, case in run.cases {
        if is_known(runs, test, at, position, forget) { not is_like(case, alike) }
      }
    }
}

// No later run has a known failure of the test, and this run has none before this one.
pub spec fn is_last_known(
  runs: [Run],
  test: TestName,
  known: KnownFailure,
  forget: Streak?,
) -> Bool {
  is_known(runs, test, known.run, known.case, forget) and every at, run in runs {
    every position in 0..run.cases.size {
      if is_known(runs, test, at, position, forget) {
        at < known.run or (at == known.run and position >= known.case)
      }
    }
  }
}

// Just the last run's failures that are unlike their test's known ones are marked, each with the
// last of those.
pub spec fn are_the_changes(runs: [Run], changes: Changes, forget: Streak?) -> Bool {
  now = runs[runs.size - 1]
  (every at, known in changes {
    at < now.cases.size
      and now.cases[at].outcome is :failed(_)
      and is_last_known(runs, now.cases[at].test, known, forget)
  })
    and every at, case in now.cases {
      if case.outcome is :failed(problem) {
        changes.has(at) == is_unlike_known(runs, case.test, pattern.of(problem.message), forget)
      }
    }
}

// The last run has at least as many cases of the test as the run where it last failed.
pub spec fn kept_its_cases(runs: [Run], test: TestName) -> Bool {
  every at, run in runs {
    if failed_in(run, test)
        and every later in at + 1..runs.size { not failed_in(runs[later], test) } {
      case_count(runs[runs.size - 1].cases, test) >= case_count(run.cases, test)
    }
  }
}

// The test's last result on a revision other than the last run's was a failure. Skips don't count.
pub spec fn was_failing_elsewhere(runs: [Run], test: TestName) -> Bool {
  revision = runs[runs.size - 1].revision
  any at, run in runs {
    run.revision != revision and failed_in(run, test) and every later in at..runs.size {
      if passed_in(runs[later], test) { runs[later].revision == revision }
    }
  }
}

// The test would be fixed, if it had kept its cases.
spec fn passes_again(runs: [Run], test: TestName, forget: Streak?) -> Bool {
  passed_in(runs[runs.size - 1], test)
    and not is_erratic(runs, test, forget)
    and was_failing_elsewhere(runs, test)
}

// The test's last result was a failure, and it's skipped or missing in the last run.
pub spec fn dropped_out(runs: [Run], test: TestName) -> Bool {
  not failed_in(runs[runs.size - 1], test)
    and any at in 0..runs.size { is_broken_since(runs, test, at) }
}

// The reports bear out this fate. At most one is earned.
pub spec fn is_earned(runs: [Run], test: TestName, fate: Fate, forget: Streak?) -> Bool {
  match fate {
    :fixed => passes_again(runs, test, forget) and kept_its_cases(runs, test)
    :not_run => dropped_out(runs, test)
      or (passes_again(runs, test, forget) and not kept_its_cases(runs, test))
    :erratic_pass => passed_in(runs[runs.size - 1], test) and is_erratic(runs, test, forget)
  }
}

// This is the test's fate, or it's none and the test has earned none.
pub spec fn is_fate(runs: [Run], test: TestName, fate: Fate?, forget: Streak?) -> Bool {
  (fate == :fixed) == is_earned(runs, test, :fixed, forget)
    and (fate == :not_run) == is_earned(runs, test, :not_run, forget)
    and (fate == :erratic_pass) == is_earned(runs, test, :erratic_pass, forget)
}

// The runs are the same, but for the order of the cases within each.
spec fn is_shuffle(shuffled: [Run], runs: [Run]) -> Bool {
  shuffled.size == runs.size and every at, run in runs {
    shuffled[at].revision == run.revision and is_permutation(shuffled[at].cases, run.cases)
  }
}
