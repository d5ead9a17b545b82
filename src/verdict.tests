import ./lineage
import ./model { EarlySketch, Ending, Sketch, Three, every_sketch, model_reason, runs_from }

fn expect_the_models_reason(sketches: [Sketch], test: Three) {
  runs = lineage.of(runs_from(sketches)).runs
  verdict = of(runs, TestName { scope: "", name: test.name }, none)
  expect reason(verdict, runs) == model_reason(sketches, test)
}

test "reasons agree with a plain model" (earlier: List<EarlySketch>, now: EarlySketch) {
  for test in Three.all { expect_the_models_reason(earlier + [now], test) }
}

// Generated runs are busy, so their tests are mostly erratic. These have the quiet histories too.
test "every history of four runs on two revisions gets the model's reason" {
  fail_case = Ending.fail_with(:one, 0)
  results: List<List<Ending>> = [[], [:pass], [:skip], [:retry], [fail_case], [fail_case, :pass]]
  choices = every_sketch([:one, :two], results)
  for a in choices {
    for b in choices {
      for c in choices {
        for d in choices { expect_the_models_reason([a, b, c, d], :one) }
      }
    }
  }
}
