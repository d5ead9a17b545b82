// What's said of a test, whatever order the revisions were run in.
import ./helpers { in_order }
import ./model {
  Ending, Sketch, Three, early_revisions, model_change_reason, model_fate, model_kind,
  model_lineage, model_reason, runs_from, sketch_of,
}

// Few of these fail, or a generated test would nearly always be erratic.
pub table Quiet | endings: List<Ending> {
  missing       | []
  passes        | [:pass]
  passes_twice  | [:pass, :pass]
  skipped       | [:skip]
  fails_alone   | [:fail_with(:one, 0)]
  fails_beside  | [:fail_with(:one, 0), :pass]
}

pub type QuietRuns = List<(Three, Quiet)> where 1 <= it.size <= 7

pub fn sketches_of(runs: [(Three, Quiet)]) -> List<Sketch> {
  runs.map(((revision, quiet)) => sketch_of(early_revisions[Int(revision)], quiet.endings))
}

// Returns the kind and the tab of the runs' one test, when the run at `position` is chosen.
pub fn listing(sketches: [Sketch], position: Int, forget: Streak? = none) -> (Kind?, Fate?) {
  var app = App.new(in_order(runs_from(sketches)), forget)
  app.show_run(position)
  (app.groups().first()?.kind, Fate.all.first_where(fate => not app.tests_with(fate).is_empty()))
}

test "each run's kinds and tabs agree with a plain model" (runs: QuietRuns) {
  sketches = sketches_of(runs)
  for position, now in sketches {
    judged = model_lineage(sketches[..position + 1]).map(at => sketches[at])
    kind: Kind? = if now.fails_test(:one) { model_kind(judged, :one) } else { none }
    expect listing(sketches, position) == (kind, model_fate(judged[..judged.size - 1], now, :one))
  }
}

// Checks the kind, the tab, the reason and the Changed line of the last run's one test.
pub fn expect_the_models_verdict(sketches: [Sketch], forget: Streak?) {
  now = sketches[sketches.size - 1]
  judged = model_lineage(sketches).map(at => sketches[at])
  kind: Kind? = if now.fails_test(:one) { model_kind(judged, :one, forget) } else { none }
  fate = model_fate(judged[..judged.size - 1], now, :one, forget)
  expect listing(sketches, sketches.size - 1, forget) == (kind, fate)

  app = App.new(in_order(runs_from(sketches)), forget)
  expect app.timeline_of(TestName { scope: "", name: "one" }).reason
    == model_reason(sketches, :one, forget)
  if kind is not none {
    expect app.change_of(0)?.reason == model_change_reason(sketches, 0, forget)
  }
}
