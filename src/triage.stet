// Sorts and groups the failures of a run. Each function takes the runs up to and including that
// one.
import ./history { Attempt, Fate, Kind }
import ./pattern { Pattern }
import ./results { Case, Run, TestName }

// `cases` has the position of each of the group's failures among the run's cases.
pub data Group { kind: Kind, cases: List<Size> }

// The groups are in order of kind, and then largest first.
pub data Triage { groups: List<Group>, fates: Map<TestName, Fate> }

type Histories = Map<TestName, List<Attempt>>

data Failure { case: Size, kind: Kind, pattern: Pattern }

spec fn listings(groups: [Group], case: Int) -> Int {
  groups.sum(group => group.cases.count(each => each == case))
}

pub fn of(runs: [Run]) -> Triage {
  require runs.size > 0
  spec now = runs[runs.size - 1]

  // Every failure is in exactly one group, nothing else is in any, and the groups add up.
  claim every at, case in now.cases {
    listings(result.groups, at) == if case.outcome is :failed(_) { 1 } else { 0 }
  }

  claim result.groups.sum(group => group.cases.size)
    == now.cases.count(case => case.outcome is :failed(_))

  histories = histories_of(runs, tests_that_failed(runs))
  run = runs[runs.size - 1]
  Triage {
    groups: group(classify(run, histories)),
    fates: fates_of(histories, runs.size - 1, run.revision),
  }
}

pub fn history_of(runs: [Run], test: TestName) -> List<Attempt> {
  histories_of(runs, Set.of([test])).get(test) else panic("each test asked for has a history")
}

fn tests_that_failed(runs: [Run]) -> Set<TestName> {
  var tests = Set<TestName>()
  for run in runs {
    for case in run.cases {
      if case.outcome.has_failure() { tests.add(case.test) }
    }
  }

  tests
}

fn histories_of(runs: [Run], tests: Set<TestName>) -> Histories {
  var histories = Histories()
  for test in tests { histories[test] = [] }

  for at, run in runs {
    for case in run.cases {
      if edit histories.get(case.test) is some(attempts) {
        attempts.push(Attempt { run: at, revision: run.revision, outcome: case.outcome })
      }
    }
  }

  histories
}

fn classify(run: Run, histories: Histories) -> List<Failure> {
  claim result.size == run.cases.count(case => case.outcome is :failed(_))
  claim every at, case in run.cases {
    result.count(failure => failure.case == at) == if case.outcome is :failed(_) { 1 } else { 0 }
  }

  var failures = List<Failure>()
  for at, case in run.cases {
    invariant failures.size == run.cases[..at].count(each => each.outcome is :failed(_))
    invariant every other in 0..run.cases.size {
      failures.count(failure => failure.case == other)
        == if other < at and run.cases[other].outcome is :failed(_) { 1 } else { 0 }
    }

    :failed(problem) = case.outcome else continue
    attempts = histories.get(case.test) else panic("each test that failed has a history")
    kind = history.kind(attempts, run.revision)
    failures.push(Failure { case: at, kind, pattern: pattern.of(problem.message) })
  }

  failures
}

fn group(failures: [Failure]) -> List<Group> {
  claim result.sum(each => each.cases.size) == failures.size
  claim every case: Int {
    listings(result, case) == failures.count(failure => failure.case == case)
  }

  var groups = List<Group>(), positions = Map<(Kind, Pattern), Size>()
  for at, failure in failures {
    invariant groups.sum(each => each.cases.size) == at
    invariant every case: Int {
      listings(groups, case) == failures[..at].count(each => each.case == case)
    }

    key = (failure.kind, failure.pattern)
    if positions.get(key) is some(position) {
      groups[position].cases.push(failure.case)
    } else {
      positions[key] = groups.size
      groups.push(Group { kind: failure.kind, cases: [failure.case] })
    }
  }

  groups.sort_by(each => (Int(each.kind), -each.cases.size))
  groups
}

fn fates_of(histories: Histories, run: Size, revision: Str) -> Map<TestName, Fate> {
  var fates = Map<TestName, Fate>()
  for test, attempts in histories {
    if history.fate(attempts, run, revision) is some(fate) { fates[test] = fate }
  }

  fates
}
