// Shorthands for the tests.
import ./results { Case, Outcome, Problem, Run, TestName }

pub fn failed(message: Str, details: Str = "") -> Outcome {
  :failed(Frozen.of(Problem { message, details }))
}

// P is a pass, F a failure, S a skip and R a pass on a retry.
pub fn outcome_of(letter: u8) -> Outcome {
  match letter {
    'P' => :passed
    'F' => failed("no")
    'S' => :skipped
    'R' => :passed_on_retry(Frozen.of(Problem { message: "no" }))
    else => panic("unknown outcome")
  }
}

pub fn case(name: Str, outcome: Outcome) -> Case {
  Case { test: TestName { scope: "", name }, outcome }
}
