import random
import ./helpers { case, failed, outcome_of }
import ./verdict { Verdict }

test "groups are in order of kind, and then largest first" {
  before = Run { name: "1", revision: "a", cases: [case("old", failed("slow: 1s"))] }
  now = Run {
    name: "2",
    revision: "b",
    cases: [
      case("old", failed("slow: 2s")),
      case("alone", failed("crashed")),
      case("fine", :passed),
      case("x", failed("slow: 3s")),
      case("y", failed("slow: 40ms")),
    ],
  }

  expect of([before, now]).groups == [
    Group { kind: :new, cases: [3, 4] },
    Group { kind: :new, cases: [1] },
    Group { kind: :longstanding, cases: [0] },
  ]
}

test "a run with no tests fixes nothing" {
  before = Run { name: "1", revision: "a", cases: [case("t", failed("no"))] }
  triage = of([before, Run { name: "2", revision: "b", cases: [] }])
  expect triage.groups.is_empty() and triage.fates.values() == [:not_run]
}

// There are few of each, so that generated runs overlap.
type Three = one | two | three
type Ending = pass | skip | retry | fail_with(Three, u8)
data Sketch { revision: Three, cases: List<(Three, Ending)> }

fn Sketch.run(self) -> Run {
  cases = @cases.map(((test, ending)) => case(test.name, match ending {
    :pass => :passed
    :skip => :skipped
    :retry => outcome_of('R')
    :fail_with(word, number) => failed("{word.name} {number}")
  }))

  Run { name: "", revision: @revision.name, cases }
}

fn Sketch.endings(self, test: Three) -> List<Ending> {
  @cases.filter(((each, _)) => each == test).map(((_, ending)) => ending)
}

fn Sketch.passes(self, test: Three) -> Bool {
  endings = @endings(test)
  not endings.is_empty() and endings.all(ending => ending is :pass | :retry)
}

fn Sketch.fails_test(self, test: Three) -> Bool {
  @endings(test).any(ending => ending is :fail_with(_, _))
}

fn model_kind(runs: [Sketch], test: Three) -> Kind {
  if runs.any(run => run.cases.has((test, :retry))) { return :erratic }
  for a in runs {
    for b in runs {
      if a.revision == b.revision and a.passes(test) and b.fails_test(test) { return :erratic }
    }
  }

  for run in reverse runs {
    if run.passes(test) { break }
    if run.fails_test(test) and run.revision != runs[runs.size - 1].revision {
      return :longstanding
    }
  }

  :new
}

test "groups agree with a plain model" (earlier: List<Sketch>, now: Sketch) {
  sketches = earlier + [now]
  groups = of(sketches.map(sketch => sketch.run())).groups

  var expected = Map<(Kind, Three), List<Size>>()
  for at, (test, ending) in now.cases {
    if ending is :fail_with(word, _) {
      expected.get_or_insert((model_kind(sketches, test), word), []).push(at)
    }
  }

  expect groups.size == expected.size
  for (kind, _), cases in expected { expect groups.has(Group { kind, cases }) }
}

fn model_fate(earlier: [Sketch], now: Sketch, test: Three) -> Fate? {
  if now.fails_test(test) { return none }

  decided = earlier.filter(run => run.passes(test) or run.fails_test(test))
  if not now.passes(test) {
    return if (try decided.last()).fails_test(test) { :not_run } else { none }
  }

  if model_kind(earlier + [now], test) == :erratic { return :erratic_pass }
  last_elsewhere = try decided.last_where(run => run.revision != now.revision)
  if not last_elsewhere.fails_test(test) { return none }

  last_failure = earlier.last_where(run => run.fails_test(test)) else panic("it has failed")
  if now.endings(test).size < last_failure.endings(test).size { :not_run } else { :fixed }
}

test "fates agree with a plain model" (earlier: List<Sketch>, now: Sketch) {
  fates = of((earlier + [now]).map(sketch => sketch.run())).fates
  for test in Three.all {
    expect fates.get(TestName { scope: "", name: test.name }) == model_fate(earlier, now, test)
  }
}

// All that's said of the test in the last run: its failures' kinds, its fate and the reason.
fn verdicts(runs: [Run], test: TestName) -> (List<Kind>, Fate?, Verdict) {
  triage = of(runs)
  cases = runs[runs.size - 1].cases
  groups = triage.groups.filter(group => group.cases.any(at => cases[at].test == test))
  (groups.map(group => group.kind), triage.fates.get(test), verdict.of(runs, test))
}

test "the order of a run's cases changes no verdict" (
  earlier: List<Sketch>,
  now: Sketch,
  seed: u64,
) {
  runs = (earlier + [now]).map(sketch => sketch.run())
  var shuffled = copy runs, rng = random.new(seed)
  for edit run in shuffled { rng.shuffle(edit run.cases) }

  for each in Three.all {
    test = TestName { scope: "", name: each.name }
    expect verdicts(shuffled, test) == verdicts(runs, test)
  }
}
