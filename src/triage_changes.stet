// Finds the longstanding and erratic failures that are unlike each known failure of their test.
part of triage

// `run` is a position in the lineage, and `case` one among that run's cases.
pub data KnownFailure { run: Size, case: Size }

// Each changed failure's position, with the first known failure in the last run that has one.
pub type Changes = Map<Size, KnownFailure>

// A test's known failures start in the run `from`. `unmatched` has the patterns that it fails with
// now, less those of the known failures that have been seen.
data Search { from: Size, unmatched: Set<Pattern> = Set(), last: KnownFailure? = none }

type Searches = Map<TestName, Search>

fn changes_of(runs: [Run], histories: Histories, failures: [Failure], forget: Streak?) -> Changes {
  proved require runs.size > 0 and are_classified(runs, failures, forget)
  proved require every test, past in histories { mirrors(runs, test, past) }
  claim are_the_changes(runs, result, forget)

  now = runs[runs.size - 1]
  var searches = searches_for(runs, histories, failures, forget)
  spec starts = searches
  search_older_revisions(runs, edit searches)
  prove every failure in failures { is_settled(runs, searches, failure, forget) } by {
    search_settles(runs, starts, searches, failure, forget)
  }

  var changes = Changes()
  for at, failure in failures {
    invariant every case, known in changes {
      any each in failures {
        each.case == case
          and is_last_known(runs, now.cases[case].test, known, forget)
          and is_unlike_known(runs, now.cases[case].test, each.pattern, forget)
      }
    }

    invariant every done in 0..at {
      if is_unlike_known(
        runs,
        now.cases[failures[done].case].test,
        failures[done].pattern,
        forget,
      ) {
        changes.has(failures[done].case)
      }
    }

    search = searches.get(now.cases[failure.case].test) else continue
    if search.last is some(known) and search.unmatched.has(failure.pattern) {
      changes[failure.case] = known
    }
  }

  changes
}

// The cases of one name share a search, so that no known failure is read twice.
fn searches_for(
  runs: [Run],
  histories: Histories,
  failures: [Failure],
  forget: Streak?,
) -> Searches {
  proved require runs.size > 0 and are_classified(runs, failures, forget)
  proved require every test, past in histories { mirrors(runs, test, past) }
  claim every test, search in result {
    search.last is none and known_start_at(runs, test, search.from, forget)
  }

  claim every failure in failures { is_covered(runs, result, failure, forget) }

  now = runs[runs.size - 1]
  var searches = Searches()
  for at, failure in failures {
    invariant every test, search in searches {
      search.last is none and known_start_at(runs, test, search.from, forget)
    }

    invariant every done in 0..at { is_covered(runs, searches, failures[done], forget) }

    test = now.cases[failure.case].test
    past = histories.get(test) else panic("each test that failed has a history")
    proof known_by_history(runs, test, past, failure.kind, forget)
    from = known_from(past, failure.kind) else continue
    searches.get_or_insert(test, Search { from }).unmatched.add(failure.pattern)
  }

  searches
}

// Returns the first run whose failures count. A new failure has none to go by.
fn known_from(past: [RunResult], kind: Kind) -> Size? {
  match kind {
    :new => none
    :longstanding => history.failing_since(past)?.run
    :erratic => 0
  }
}

// It's slow to find a pattern, and most failures match the one before, so this goes newest first.
fn search_older_revisions(runs: [Run], edit searches: Searches) {
  proved require every _, search in searches { search.last is none }
  claim have_searched(runs, old searches, searches, -1, 0)

  for at, run in reverse runs {
    invariant have_searched(runs, old searches, searches, at - 1, 0)

    if run.revision == runs[runs.size - 1].revision { continue }
    for position, case in run.cases {
      invariant have_searched(runs, old searches, searches, at, position)

      // A pass on a retry has a problem too, and only an erratic test's search goes back to one.
      problem = case.outcome.problem() else continue
      if edit searches.get(case.test) is some(search) and at >= search.from {
        search.note(KnownFailure { run: at, case: position }, problem.message)
      }
    }
  }
}

fn Search.note(edit self, known: KnownFailure, message: Str) {
  if @last is none { @last = known }
  if not @unmatched.is_empty() { @unmatched.swap_remove(pattern.of(message)) }
}
