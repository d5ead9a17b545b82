// Browses 100 runs of 20,000 tests in the built program. The same 2,000 fail in every run, and 200
// of those fail in a new way in the last.
import ./driver
import ./reports

const run_count = 100
const test_count = 20_000

fn failure(run: Int, test: Int) -> Text {
  if test % 10 != 0 { return "" }
  if run == run_count - 1 and test % 100 == 0 { return "<failure message='null pointer in Cart'/>" }
  "<failure message='expected {test} but got {run}'/>"
}

fn main() {
  reports.write(run_count, test_count, failure)
  driver.play([
    ("2000 failed of 20000:  0 new  2000 longstanding  0 erratic  (200 changed)", "\r"),
    ("200 changed longstanding: null pointer in Cart", "\r"),
    ("Changed: it failed another way in 98, on revision r98.", "w"),
    ("- expected 0 but got 98", "q"),
  ])
}
