import ./helpers { case, failed, outcome_of }

test "groups are in order of kind, and then largest first" {
  before = Run { name: "1", revision: "a", cases: [case("old", failed("slow: 1s"))] }
  now = Run {
    name: "2",
    revision: "b",
    cases: [
      case("old", failed("slow: 2s")),
      case("alone", failed("crashed")),
      case("fine", :passed),
      case("x", failed("slow: 3s")),
      case("y", failed("slow: 40ms")),
    ],
  }

  expect of([before, now]).groups == [
    Group { kind: :new, cases: [3, 4] },
    Group { kind: :new, cases: [1] },
    Group { kind: :longstanding, cases: [0] },
  ]
}

test "a run with no tests fixes nothing" {
  before = Run { name: "1", revision: "a", cases: [case("t", failed("no"))] }
  triage = of([before, Run { name: "2", revision: "b", cases: [] }])
  expect triage.groups.is_empty() and triage.fates.values() == [:not_run]
}

// There are few of each, so that generated runs overlap.
type Three = one | two | three
type Ending = pass | skip | retry | fail_with(Three, u8)
data Sketch { revision: Three, cases: List<(Three, Ending)> }

fn Sketch.run(self) -> Run {
  cases = @cases.map(((test, ending)) => case(test.name, match ending {
    :pass => :passed
    :skip => :skipped
    :retry => outcome_of('R')
    :fail_with(word, number) => failed("{word.name} {number}")
  }))

  Run { name: "", revision: @revision.name, cases }
}

fn Sketch.passes(self, test: Three) -> Bool {
  @cases.has((test, :pass)) or @cases.has((test, :retry))
}

fn Sketch.fails_test(self, test: Three) -> Bool {
  @cases.any(((each, ending)) => each == test and ending is :fail_with(_, _) | :retry)
}

fn model_kind(runs: [Sketch], test: Three) -> Kind {
  for a in runs {
    for b in runs {
      if a.revision == b.revision and a.passes(test) and b.fails_test(test) { return :erratic }
    }
  }

  for run in reverse runs {
    if run.passes(test) { break }
    if run.fails_test(test) and run.revision != runs[runs.size - 1].revision {
      return :longstanding
    }
  }

  :new
}

test "groups agree with a plain model" (earlier: List<Sketch>, now: Sketch) {
  sketches = earlier + [now]
  groups = of(sketches.map(sketch => sketch.run())).groups

  var expected = Map<(Kind, Three), List<Size>>()
  for at, (test, ending) in now.cases {
    if ending is :fail_with(word, _) {
      expected.get_or_insert((model_kind(sketches, test), word), []).push(at)
    }
  }

  expect groups.size == expected.size
  for (kind, _), cases in expected { expect groups.has(Group { kind, cases }) }
}

test "fixes agree with a plain model" (earlier: List<Sketch>, now: Sketch) {
  sketches = earlier + [now]
  fates = of(sketches.map(sketch => sketch.run())).fates
  for test in Three.all {
    last_elsewhere = earlier.last_where(
      run => run.revision != now.revision and (run.passes(test) or run.fails_test(test))
    )
    is_fixed = now.passes(test)
      and not now.cases.has((test, :skip))
      and model_kind(sketches, test) != :erratic
      and last_elsewhere is some(run)
      and run.fails_test(test)
    expect (fates.get(TestName { scope: "", name: test.name }) == :fixed) == is_fixed
  }
}
