// What's said of a test, whatever order the revisions were run in.
import ./model { Ending, Sketch, Three, model_fate, model_kind, model_lineage, runs_from }

// Few of these fail, or a generated test would nearly always be erratic.
table Quiet    | endings: List<Ending> {
  missing      | []
  passes       | [:pass]
  passes_twice | [:pass, :pass]
  skipped      | [:skip]
  fails_alone  | [:fail_with(:one, 0)]
  fails_beside | [:fail_with(:one, 0), :pass]
}

type QuietRuns = List<(Three, Quiet)> where 1 <= it.size <= 7

fn sketches_of(runs: [(Three, Quiet)]) -> List<Sketch> {
  runs.map(((revision, quiet)) => Sketch {
    revision,
    cases: quiet.endings.map(ending => (Three.one, ending)),
  })
}

// Returns the kind and the tab of the runs' one test, when the run at `position` is chosen.
fn listing(sketches: [Sketch], position: Int) -> (Kind?, Fate?) {
  var app = App.new(Archive { runs: runs_from(sketches), order: :by_name })
  app.show_run(position)
  (app.groups().first()?.kind, Fate.all.first_where(fate => not app.tests_with(fate).is_empty()))
}

test "each run's kinds and tabs agree with a plain model" (runs: QuietRuns) {
  sketches = sketches_of(runs)
  for position, now in sketches {
    judged = model_lineage(sketches[..position + 1]).map(at => sketches[at])
    kind: Kind? = if now.fails_test(:one) { model_kind(judged, :one) } else { none }
    expect listing(sketches, position) == (kind, model_fate(judged[..judged.size - 1], now, :one))
  }
}

fn first_run(sketches: [Sketch], revision: Three) -> Int {
  sketches.find_where(run => run.revision == revision) else panic("it has been run")
}

test "running an older revision again, with the same results, changes nothing on a newer one" (
  runs: QuietRuns,
) {
  sketches = sketches_of(runs)
  for now in 1..sketches.size {
    for gap in 1..=now {
      for revision in Three.all {
        last_run = sketches[..gap].last_where(run => run.revision == revision) else continue
        if first_run(sketches, revision) >= first_run(sketches, sketches[now].revision) { continue }

        var with_rerun = copy sketches
        with_rerun.insert(gap, last_run)
        expect listing(with_rerun, now + 1) == listing(sketches, now)
      }
    }
  }
}

test "a break isn't longstanding when its revision is run again, whatever ran in between" (
  between: QuietRuns,
) {
  good = sketches_of([(:one, :passes)])
  bad = sketches_of([(:two, :fails_alone)])
  sketches = good + bad + sketches_of(between) + bad
  expect listing(sketches, sketches.size - 1).0 is some(:new | :erratic)
}
