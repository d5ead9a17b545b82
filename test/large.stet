// Browses 50 runs of 10,000 tests in the built program, and a failure with 50,000 lines of output.
import ./driver
import ./reports

const run_count = 50
const test_count = 10_000

// Each revision is run twice. Of every 10 tests, one always fails, one fails on every second run,
// and one is broken by the last revision.
fn failure(run: Int, test: Int) -> Text {
  message = match test % 10 {
    0 => "can't lock /tmp/run{run}/{test}.db"
    1 if run % 2 == 1 => "timed out after {test}ms"
    2 if run >= run_count - 2 => "expected {test}, got {run}"
    else => return ""
  }

  "<failure message=\"{message}\"/>"
}

fn long_failure() -> Text {
  lines = List.filled_by(50_000, line => "line {line}\n").join("")
  body = "Expected:\n{lines}this\nActual:\n{lines}that"
  "<testcase name='long'><failure message='it differs'>{body}</failure></testcase>"
}

fn main() {
  reports.write(run_count, test_count, failure, runs_per_revision: 2, last_case: long_failure())
  driver.play([
    ("3001 failed of 10001:  1001 new  1000 longstanding  1000 erratic", "j\r\r"),
    ("+ that", "hh["),
    ("2000 failed of 10000:  1000 new  1000 longstanding  0 erratic", "q"),
  ])
}
