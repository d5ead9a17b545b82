// What's said of a test, whatever order the revisions were run in.
import ./helpers { in_order }
import ./lineage { expect_reruns_to_change_nothing }
import ./model {
  Ending, Revision, Sketch, Three, early_revisions, model_change_reason, model_fate, model_kind,
  model_lineage, model_reason, runs_from, sketch_of,
}

// Few of these fail, or a generated test would nearly always be erratic.
pub table Quiet | endings: List<Ending> {
  missing       | []
  passes        | [:pass]
  passes_twice  | [:pass, :pass]
  skipped       | [:skip]
  fails_alone   | [:fail_with(:one, 0)]
  fails_beside  | [:fail_with(:one, 0), :pass]
}

pub type QuietRuns = List<(Three, Quiet)> where 1 <= it.size <= 7

pub fn sketches_of(runs: [(Three, Quiet)]) -> List<Sketch> {
  runs.map(((revision, quiet)) => sketch_of(early_revisions[Int(revision)], quiet.endings))
}

// Returns the kind and the tab of the runs' one test, when the run at `position` is chosen.
pub fn listing(sketches: [Sketch], position: Int, forget: Streak? = none) -> (Kind?, Fate?) {
  var app = App.new(in_order(runs_from(sketches)), forget)
  app.show_run(position)
  (app.groups().first()?.kind, Fate.all.first_where(fate => not app.tests_with(fate).is_empty()))
}

test "each run's kinds and tabs agree with a plain model" (runs: QuietRuns) {
  sketches = sketches_of(runs)
  for position, now in sketches {
    judged = model_lineage(sketches[..position + 1]).map(at => sketches[at])
    kind: Kind? = if now.fails_test(:one) { model_kind(judged, :one) } else { none }
    expect listing(sketches, position) == (kind, model_fate(judged[..judged.size - 1], now, :one))
  }
}

// Checks the kind, the tab, the reason and the Changed line of the last run's one test.
fn expect_the_models_verdict(sketches: [Sketch], forget: Streak?) {
  now = sketches[sketches.size - 1]
  judged = model_lineage(sketches).map(at => sketches[at])
  kind: Kind? = if now.fails_test(:one) { model_kind(judged, :one, forget) } else { none }
  fate = model_fate(judged[..judged.size - 1], now, :one, forget)
  expect listing(sketches, sketches.size - 1, forget) == (kind, fate)

  app = App.new(in_order(runs_from(sketches)), forget)
  expect app.timeline_of(TestName { scope: "", name: "one" }).reason
    == model_reason(sketches, :one, forget)
  if kind is not none {
    expect app.change_of(0)?.reason == model_change_reason(sketches, 0, forget)
  }
}

test "whatever five revisions follow a flake, forgetting agrees with the model" {
  (one, two) = (Ending.fail_with(:one, 0), Ending.fail_with(:two, 0))

  // Each has the test's ending in each run of one revision.
  choices: List<List<Ending>> = [[:pass], [:pass, :pass], [:skip], [one], [two], [two, :pass]]
  var histories: List<List<Sketch>> = [[sketch_of(:one, [:retry])]]
  for revision in Revision.all[1..=5] {
    histories = histories.flat_map(
      past => choices.map(endings => past + endings.map(ending => sketch_of(revision, [ending])))
    )
    for sketches in histories {
      for forget in 2..=3 { expect_the_models_verdict(sketches, forget) }
    }
  }
}

// A run is of the next revision, unless it names another. Half of them just pass.
data Step { again: Revision?, ending: Ending?, is_green: Bool }

type Steps = List<Step> where it.size <= 10

fn after_a_flake(steps: [Step]) -> List<Sketch> {
  var sketches: List<Sketch> = [sketch_of(:one, [:retry])], next = 1
  for step in steps {
    revision = step.again else Revision.all[next % Revision.all.size]
    if step.again is none { next += 1 }
    endings: List<Ending> = if step.is_green {
      [:pass]
    } else if step.ending is some(ending) {
      [ending]
    } else {
      []
    }

    sketches.push(sketch_of(revision, endings))
  }

  sketches
}

test "forgetting agrees with the model, whatever order the revisions are run in" (steps: Steps) {
  sketches = after_a_flake(steps)
  for end in 1..=sketches.size {
    for forget in 2..=4 { expect_the_models_verdict(sketches[..end], forget) }
  }
}

test "running an older revision again doesn't help to forget a flake" (steps: Steps) {
  for forget in 2..=3 {
    expect_reruns_to_change_nothing(after_a_flake(steps), forget)
  }
}
