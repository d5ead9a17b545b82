// The lemmas behind triage's claims. Most show that a test's history says the same of it as the
// runs do. None of this is built.
part of triage

proof fn faithful_mirrors(runs: [Run], test: TestName, past: [RunResult]) {
  require is_faithful(runs, test, past)
  claim mirrors(runs, test, past)
}

// Where the first entry of the run `at` or a later one is.
spec fn entry_from(past: [RunResult], at: Int) -> Int {
  past.find_where(entry => entry.run >= at) else past.size
}

proof fn forgotten_by_history(
  runs: [Run],
  test: TestName,
  past: [RunResult],
  revision: Str,
  forget: Streak?,
) {
  require mirrors(runs, test, past)
  claim history.is_forgotten(past, revision, forget) == is_forgotten(runs, test, revision, forget)

  // A stretch of entries is a stretch of runs, and the other way round.
  prove every stretch: Stretch {
    if history.is_green(past, stretch) and history.is_over_by(past, revision, stretch.from) {
      is_green(runs, test, Stretch {
        ..stretch,
        from: past[stretch.from].run,
        to: past[stretch.to - 1].run + 1,
      }) and is_over_by(runs, test, revision, past[stretch.from].run)
    }
  }

  prove every stretch: Stretch {
    if stretch.revisions.size > 0
        and is_green(runs, test, stretch)
        and is_over_by(runs, test, revision, stretch.from) {
      history.is_green(past, Stretch {
        ..stretch,
        from: entry_from(past, stretch.from),
        to: entry_from(past, stretch.to),
      }) and history.is_over_by(past, revision, entry_from(past, stretch.from))
    }
  }
}

pub proof fn erratic_by_history(runs: [Run], test: TestName, past: [RunResult], forget: Streak?) {
  require mirrors(runs, test, past)
  claim history.is_erratic(past, forget) == is_erratic(runs, test, forget)
  claim every revision: Text {
    history.is_erratic_on(past, revision, forget) == is_erratic_on(runs, test, revision, forget)
  }

  prove every revision: Text {
    history.is_forgotten(past, revision, forget) == is_forgotten(runs, test, revision, forget)
  } by {
    forgotten_by_history(runs, test, past, revision, forget)
  }
}

// A test that isn't erratic has passed cleanly since any retry, so no other verdict rests on one.
proof fn retries_are_past(runs: [Run], test: TestName, forget: Streak?) {
  claim if not is_erratic(runs, test, forget) {
    every at, run in runs {
      if retried_in(run, test) {
        any later in at + 1..runs.size {
          passed_in(runs[later], test) and not retried_in(runs[later], test)
        }
      }
    }
  }
}

// So its last pass is a clean one, and there's no retry after it.
pub proof fn last_pass_is_clean(runs: [Run], test: TestName, past: [RunResult], forget: Streak?) {
  require mirrors(runs, test, past)
  claim if not is_erratic(runs, test, forget) {
    every at, entry in past {
      if entry.has_retry {
        any later in at + 1..past.size {
          past[later].status == :passed and not past[later].has_retry
        }
      }
    }
  }

  retries_are_past(runs, test, forget)
}

proof fn dropped_out_by_history(runs: [Run], test: TestName, past: [RunResult]) {
  require mirrors(runs, test, past)
  claim history.is_failing(past) == any at in 0..runs.size { is_broken_since(runs, test, at) }
}

proof fn kept_cases_by_history(runs: [Run], test: TestName, past: [RunResult]) {
  require runs.size > 0 and mirrors(runs, test, past)
  claim if passed_in(runs[runs.size - 1], test) {
    history.kept_its_cases(past) == kept_its_cases(runs, test)
  }
}

proof fn known_by_history(
  runs: [Run],
  test: TestName,
  past: [RunResult],
  kind: Kind,
  forget: Streak?,
) {
  require runs.size > 0 and mirrors(runs, test, past) and is_justified(runs, test, kind, forget)
  claim if known_from(past, kind) returns start {
    if start is some(from) {
      known_start_at(runs, test, from, forget)
    } else {
      has_none_known(runs, test, forget)
    }
  }

  last_pass_is_clean(runs, test, past, forget)
}

proof fn search_settles(
  runs: [Run],
  starts: Searches,
  searches: Searches,
  failure: Failure,
  forget: Streak?,
) {
  require runs.size > 0 and is_covered(runs, starts, failure, forget)
  require every test, start in starts { known_start_at(runs, test, start.from, forget) }
  require have_searched(runs, starts, searches, -1, 0)
  claim is_settled(runs, searches, failure, forget)
}

proof fn shuffle_has_the_same_result(run: Run, shuffled: Run, test: TestName) {
  require is_permutation(shuffled.cases, run.cases)
  claim passed_in(shuffled, test) == passed_in(run, test)
  claim failed_in(shuffled, test) == failed_in(run, test)
  claim retried_in(shuffled, test) == retried_in(run, test)
  claim case_count(shuffled.cases, test) == case_count(run.cases, test)
}

proof fn shuffle_is_as_erratic(runs: [Run], shuffled: [Run], test: TestName, forget: Streak?) {
  require is_shuffle(shuffled, runs)
  claim is_erratic(shuffled, test, forget) == is_erratic(runs, test, forget)

  prove every revision: Text {
    is_forgotten(shuffled, test, revision, forget) == is_forgotten(runs, test, revision, forget)
  }
}

proof fn shuffle_earns_the_same(runs: [Run], shuffled: [Run], test: TestName, forget: Streak?) {
  require runs.size > 0 and is_shuffle(shuffled, runs)
  claim every kind: Kind {
    is_justified(shuffled, test, kind, forget) == is_justified(runs, test, kind, forget)
  }

  claim every fate: Fate {
    is_earned(shuffled, test, fate, forget) == is_earned(runs, test, fate, forget)
  }

  shuffle_is_as_erratic(runs, shuffled, test, forget)
  prove every at, run in runs {
    passed_in(shuffled[at], test) == passed_in(run, test)
      and failed_in(shuffled[at], test) == failed_in(run, test)
      and retried_in(shuffled[at], test) == retried_in(run, test)
      and case_count(shuffled[at].cases, test) == case_count(run.cases, test)
  } by {
    shuffle_has_the_same_result(run, shuffled[at], test)
  }
}
