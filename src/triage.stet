// Sorts and groups the failures of a run. Each function takes the runs of its lineage, which end
// with that one.
//
// The rules are the claims on `of` and in triage_rules.stet, and triage_terms.stet has their terms.
// The other claims here, triage_invariants.stet and triage_lemmas.stet only serve to prove them.
part triage_changes, triage_rules, triage_terms, triage_invariants, triage_lemmas

import ./history { Fate, Kind, RunResult, Streak, Stretch }
import ./pattern { Pattern }
import ./results { Case, Run, TestName }

// `cases` has the position of each of the group's failures among the run's cases.
pub data Group { kind: Kind, is_changed: Bool = false, cases: List<Size> }

// New and changed groups come first. After that they go by kind, and then largest first.
pub data Triage { groups: List<Group>, changes: Changes, fates: Map<TestName, Fate> }

type Histories = Map<TestName, List<RunResult>>

data Failure { case: Size, kind: Kind, pattern: Pattern }

pub fn of(runs: [Run], forget: Streak?) -> Triage {
  require runs.size > 0
  spec now = runs[runs.size - 1]

  // Every failure is in exactly one group, nothing else is in any, and the groups add up.
  claim every at, case in now.cases {
    listings(result.groups, at) == if case.outcome is :failed(_) { 1 } else { 0 }
  }

  claim result.groups.sum(group => group.cases.size)
    == now.cases.count(case => case.outcome is :failed(_))

  claim go_by_pattern(now, result.groups)

  // A failure is changed just when it's unlike every known one of its test, and there's at least
  // one.
  claim are_the_changes(runs, result.changes, forget)
  claim go_by_mark(result.changes, result.groups)

  // Each failure is of the one kind that the reports bear out.
  claim every group in result.groups {
    every at in group.cases {
      at < now.cases.size and is_justified(runs, now.cases[at].test, group.kind, forget)
    }
  }

  // A test is listed under a fate just when it has earned it.
  claim every test: TestName { is_fate(runs, test, result.fates.get(test), forget) }

  // The rest follow from those above, but say what must never happen in words of their own. They
  // stay, since a slip in a rule's terms would leave the rule proved, and would break one of these.

  // A mark always points at the same test failing on another revision, with another message.
  claim every at, known in result.changes {
    at < now.cases.size
      and known.run < runs.size
      and known.case < runs[known.run].cases.size
      and runs[known.run].revision != now.revision
      and runs[known.run].cases[known.case].test == now.cases[at].test
      and runs[known.run].cases[known.case].outcome.problem() is some(was)
      and now.cases[at].outcome is :failed(problem)
      and was.message != problem.message
  }

  // However often a test failed before its last pass, a fresh break isn't passed off as old.
  claim every group in result.groups {
    every at in group.cases {
      if was_just_broken(runs, now.cases[at].test) { group.kind != :longstanding }
    }
  }

  // A test that's skipped or missing never counts as fixed, and nor does one that needed a retry.
  claim every test, fate in result.fates {
    if fate == :fixed {
      (any case in now.cases { case.test == test }) and every case in now.cases {
        if case.test == test { case.outcome is :passed }
      }
    }
  }

  // Until it passes, a test that failed stays in sight, as a failure or under Not run.
  claim every test: TestName {
    every at in 0..runs.size {
      if is_broken_since(runs, test, at) {
        failed_in(now, test) or result.fates.get(test) == :not_run
      }
    }
  }

  // Whatever tests share a name, a break isn't passed off as erratic when nothing was run again.
  claim if nothing_ran_again(runs) {
    every group in result.groups { group.kind != :erratic }
  }

  // A flake in this very run can't have been forgotten.
  prove every test: TestName {
    if retried_in(now, test) { is_erratic(runs, test, forget) }
  }

  histories = histories_of(runs, tests_that_failed(runs))
  failures = classify(runs, histories, forget)
  changes = changes_of(runs, histories, failures, forget)
  Triage { groups: group(failures, changes), changes, fates: fates_of(runs, histories, forget) }
}

pub fn history_of(runs: [Run], test: TestName) -> List<RunResult> {
  claim mirrors(runs, test, result)

  histories_of(runs, Set.of([test])).get(test) else panic("each test asked for has a history")
}

fn tests_that_failed(runs: [Run]) -> Set<TestName> {
  claim every run in runs {
    every case in run.cases {
      if case.outcome is :failed(_) | :passed_on_retry(_) { result.has(case.test) }
    }
  }

  var tests = Set<TestName>()
  for run in runs {
    for case in run.cases {
      if case.outcome.has_failure() { tests.add(case.test) }
    }
  }

  tests
}

fn histories_of(runs: [Run], tests: Set<TestName>) -> Histories {
  require runs.size > 0
  claim every test, past in result { mirrors(runs, test, past) }
  claim every test in tests { result.has(test) }

  var histories = Histories()
  for test in tests { histories[test] = [] }

  for at, run in runs {
    for position, case in run.cases {
      invariant every test, past in histories { is_faithful_up_to(runs, at, position, test, past) }

      // This case is no part of another test's history.
      prove every test, past in histories {
        if test != case.test { is_faithful_up_to(runs, at, position + 1, test, past) }
      }

      if edit histories.get(case.test) is some(past) {
        history.record(edit past, at, run.revision, case.outcome)
        prove sums_up(past[past.size - 1], run, position + 1, case.test)
        prove is_faithful_up_to(runs, at, position + 1, case.test, past)
      }
    }
  }

  prove every test, past in histories { mirrors(runs, test, past) } by {
    faithful_mirrors(runs, test, past)
  }

  histories
}

fn classify(runs: [Run], histories: Histories, forget: Streak?) -> List<Failure> {
  proved require runs.size > 0
  proved require every test, past in histories { mirrors(runs, test, past) }
  claim are_classified(runs, result, forget)

  run = runs[runs.size - 1]
  var failures = List<Failure>()
  for at, case in run.cases {
    invariant failures.size == run.cases[..at].count(each => each.outcome is :failed(_))

    // The prover doesn't always find this one by itself.
    invariant every position, each in run.cases {
      failures.count(failure => failure.case == position)
        == if position < at and each.outcome is :failed(_) { 1 } else { 0 }
    }

    alike = pattern_of(case) else continue
    past = histories.get(case.test) else panic("each test that failed has a history")
    kind = kind_of(runs, case.test, past, forget)
    failures.push(Failure { case: at, kind, pattern: alike })
  }

  failures
}

// Returns none for a case that didn't fail.
fn pattern_of(case: Case) -> Pattern? {
  claim if case.outcome is :failed(problem) { result == pattern.of(problem.message) }

  :failed(problem) = case.outcome else return none
  pattern.of(problem.message)
}

pub fn kind_of(runs: [Run], test: TestName, past: [RunResult], forget: Streak?) -> Kind {
  proved require runs.size > 0 and mirrors(runs, test, past)
  claim is_justified(runs, test, result, forget)

  proof erratic_by_history(runs, test, past, forget)
  proof last_pass_is_clean(runs, test, past, forget)
  history.kind(past, runs[runs.size - 1].revision, forget)
}

fn group(failures: [Failure], changes: Changes) -> List<Group> {
  claim every each in result {
    every case in each.cases {
      any failure in failures { failure.case == case and failure.kind == each.kind }
    }
  }

  claim every each in result {
    each.cases.size > 0
      and every case in each.cases { share_a_pattern(failures, case, each.cases[0]) }
  }

  claim every i, one in result {
    every j, other in result {
      if i != j and one.kind == other.kind and one.is_changed == other.is_changed {
        differ_in_pattern(failures, one.cases[0], other.cases[0])
      }
    }
  }

  claim every each in result {
    every case in each.cases { changes.has(case) == each.is_changed }
  }

  claim result.sum(each => each.cases.size) == failures.size
  claim every case: Int {
    listings(result, case) == failures.count(failure => failure.case == case)
  }

  var groups = List<Group>(), positions = Map<(Kind, Bool, Pattern), Size>()
  spec var keys: [(Kind, Bool, Pattern)] = []
  for at, failure in failures {
    invariant keys.size == groups.size
    invariant every position, each in groups {
      positions.get(keys[position]) == position
        and each.kind == keys[position].0
        and each.is_changed == keys[position].1
        and each.cases.size > 0
        and every case in each.cases { has_pattern(failures, case, keys[position].2) }
    }

    invariant every key, position in positions { keys[position] == key }

    invariant groups.sum(each => each.cases.size) == at
    invariant every case: Int {
      listings(groups, case) == failures[..at].count(each => each.case == case)
    }

    is_changed = changes.has(failure.case)
    key = (failure.kind, is_changed, failure.pattern)
    if positions.get(key) is some(position) {
      groups[position].cases.push(failure.case)
    } else {
      positions[key] = groups.size
      spec keys = keys + [key]
      groups.push(Group { kind: failure.kind, is_changed, cases: [failure.case] })
    }
  }

  groups.sort_by(each => (not each.is_news(), Int(each.kind), -each.cases.size))
  groups
}

fn Group.is_news(self) -> Bool { @kind == :new or @is_changed }

fn fates_of(runs: [Run], histories: Histories, forget: Streak?) -> Map<TestName, Fate> {
  proved require runs.size > 0
  proved require every test, past in histories { mirrors(runs, test, past) }
  proved require every test: TestName {
    if ever_failed(runs, test) { histories.has(test) }
  }

  claim every test: TestName { is_fate(runs, test, result.get(test), forget) }

  var fates = Map<TestName, Fate>()
  for test, past in histories {
    invariant every each, _ in fates { histories.has(each) and not _rest.has(each) }
    invariant every each, _ in histories {
      if not _rest.has(each) { is_fate(runs, each, fates.get(each), forget) }
    }

    if fate_of(runs, test, past, forget) is some(fate) { fates[test] = fate }
  }

  prove every test: TestName {
    if not ever_failed(runs, test) { is_fate(runs, test, none, forget) }
  }

  fates
}

pub fn fate_of(runs: [Run], test: TestName, past: [RunResult], forget: Streak?) -> Fate? {
  proved require runs.size > 0 and mirrors(runs, test, past)
  claim is_fate(runs, test, result, forget)

  // `history.fate` is exact in terms of a history, and these say the same in terms of the runs.
  proof erratic_by_history(runs, test, past, forget)
  proof dropped_out_by_history(runs, test, past)
  proof kept_cases_by_history(runs, test, past)
  last = runs.size - 1
  history.fate(past, last, runs[last].revision, forget)
}
