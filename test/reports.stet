// Writes the large reports that the scripts browse.
import io

// Saves a report in reports/ for each run. The runs are named 0, 1 and so on, and their revisions
// r0, r1 and so on. `failure` returns what a test's case holds in a run, and only the last run has
// `last_case`.
pub fn write(
  run_count: Int,
  test_count: Int,
  failure: fn(Int, Int) -> Text,
  runs_per_revision: Int = 1,
  last_case: Str = "",
) {
  io.make_folders("reports")
  for run in 0..run_count {
    var report = "<testsuite name='all'>"
    for test in 0..test_count {
      report.add("<testcase name='test{test}'>{failure(run, test)}</testcase>\n")
    }

    if run == run_count - 1 { report.add(last_case) }
    io.save("reports/{run}@r{run / runs_per_revision}.xml", "{report}</testsuite>", durable: false)
  }
}
