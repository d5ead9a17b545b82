import random
import ./helpers { case, failed }
import ./model { EarlySketch, Three, model_change, model_fate, model_kind, runs_from }
import ./verdict { Verdict }

test "groups are in order of kind, and then largest first" {
  before = Run { name: "1", revision: "a", cases: Frozen.of([case("old", failed("slow: 1s"))]) }
  now = Run {
    name: "2",
    revision: "b",
    cases: Frozen.of([
      case("old", failed("slow: 2s")),
      case("alone", failed("crashed")),
      case("fine", :passed),
      case("x", failed("slow: 3s")),
      case("y", failed("slow: 40ms")),
    ]),
  }

  expect of([before, now], none).groups == [
    Group { kind: :new, cases: [3, 4] },
    Group { kind: :new, cases: [1] },
    Group { kind: :longstanding, cases: [0] },
  ]
}

test "a run with no tests fixes nothing" {
  before = Run { name: "1", revision: "a", cases: Frozen.of([case("t", failed("no"))]) }
  triage = of([before, Run { name: "2", revision: "b", cases: Frozen.of([]) }], none)
  expect triage.groups.is_empty() and triage.fates.values() == [:not_run]
}

test "groups agree with a plain model" (earlier: List<EarlySketch>, now: EarlySketch) {
  sketches = earlier + [now]
  groups = of(runs_from(sketches), none).groups

  var expected = Map<(Kind, Bool, Three), List<Size>>()
  for at, (test, ending) in now.cases {
    if ending is :fail_with(word, _) {
      is_changed = model_change(sketches, at) is not none
      expected.get_or_insert((model_kind(sketches, test), is_changed, word), []).push(at)
    }
  }

  expect groups.size == expected.size
  for (kind, is_changed, _), cases in expected {
    expect groups.has(Group { kind, is_changed, cases })
  }

  order: List<(Kind, Bool)> = [
    (:new, false),
    (:longstanding, true),
    (:erratic, true),
    (:longstanding, false),
    (:erratic, false),
  ]
  expect groups
    .map(
      group => (
        order.find((group.kind, group.is_changed)) else panic("no new failure is changed"),
        -group.cases.size,
      )
    )
    .is_sorted()
}

test "fates agree with a plain model" (earlier: List<EarlySketch>, now: EarlySketch) {
  fates = of(runs_from(earlier + [now]), none).fates
  for test in Three.all {
    expect fates.get(TestName { scope: "", name: test.name }) == model_fate(earlier, now, test)
  }
}

// All that's said of the test in the last run: its failures' kinds and marks, its fate and the
// reason.
fn verdicts(runs: [Run], test: TestName) -> (List<(Kind, Bool)>, Fate?, Verdict) {
  triage = of(runs, none)
  cases = runs[runs.size - 1].cases
  groups = triage.groups.filter(group => group.cases.any(at => cases[at].test == test))
  (
    groups.map(group => (group.kind, group.is_changed)),
    triage.fates.get(test),
    verdict.of(runs, test, none),
  )
}

test "the order of a run's cases changes no verdict" (
  earlier: List<EarlySketch>,
  now: EarlySketch,
  seed: u64,
) {
  runs = runs_from(earlier + [now])
  var shuffled = copy runs, rng = random.new(seed)
  for edit run in shuffled { run.cases.edit_value(cases => rng.shuffle(edit cases)) }

  for each in Three.all {
    test = TestName { scope: "", name: each.name }
    expect verdicts(shuffled, test) == verdicts(runs, test)
  }
}
