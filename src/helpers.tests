// Shorthands for the tests.
import ./results { Outcome, Problem }

pub fn failed(message: Str, details: Str = "") -> Outcome {
  :failed(Frozen.of(Problem { message, details }))
}

// P is a pass, F a failure, S a skip and R a pass on a retry.
pub fn outcome_of(letter: u8) -> Outcome {
  match letter {
    'P' => :passed
    'F' => failed("no")
    'S' => :skipped
    'R' => :passed_on_retry(Frozen.of(Problem { message: "no" }))
    else => panic("unknown outcome")
  }
}
