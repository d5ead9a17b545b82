// Browses 100 runs of 20,000 tests in the built program, with `--forget 90`. Of every 10 tests, one
// flakes early and one late, and the last revision breaks both.
import ./driver
import ./reports

const run_count = 100
const test_count = 20_000

fn failure(run: Int, test: Int) -> Text {
  if test % 10 > 1 { return "" }
  if run == run_count - 1 { return "<failure message='timed out after 30s'/>" }

  // After run 8, the one before the last is the 90th pass.
  if run == 8 + test % 10 { "<flakyFailure message='timed out after 45s'/>" } else { "" }
}

fn main() {
  reports.write(run_count, test_count, failure)
  steps = [
    ("4000 failed of 20000:  2000 new  0 longstanding  2000 erratic", "\r\r"),
    ("New: it last passed in 98, on revision r98.", "hh["),
    ("Erratic passes (2000)", "["),
    ("Erratic passes (4000)", "q"),
  ]
  driver.play(steps, forget: 90)
}
