// Running a revision again. The letters are those of `runs_of`, in helpers.tests.
import ./app { QuietRuns, listing, sketches_of }
import ./helpers { reports_of }
import ./model { Revision, Sketch }
import ./screens { screen_of }

test "running the revision before a break again neither fixes it nor blames the next one" {
  expect screen_of(reports_of("aP bF aP")).contains("Fixed (0) 3 Not run (0) 4 Erratic passes (0)")
  expect screen_of(reports_of("aP bF aP cP"))
    .contains("Fixed (1) 3 Not run (0) 4 Erratic passes (0)")
  expect screen_of(reports_of("aP bF aP cS"))
    .contains("Fixed (0) 3 Not run (1) 4 Erratic passes (0)")

  screen = screen_of(reports_of("aP bF aP cF"), "\r\r")
  expect screen.contains("0 new 1 longstanding 0 erratic")
  expect screen.contains("Longstanding: it hasn't passed since it failed in 2, on revision b.")
}

test "a break is still new when its revision is run again after a later one" {
  screen = screen_of(reports_of(each("aP bF cF bF", "aP bF cF cP bF")), "\r\r")
  expect screen.contains("1 new 0 longstanding 0 erratic")
  expect screen.contains("New: it last passed in 1, on revision a.")
  expect screen_of(reports_of("aP bF cF bP"))
    .contains("Fixed (0) 3 Not run (0) 4 Erratic passes (1)")
}

test "running a broken revision again doesn't undo its fix" {
  screen = screen_of(reports_of("aF bP aF cF"), "\r\r")
  expect screen.contains("1 new 0 longstanding 0 erratic")
  expect screen.contains("New: it last passed in 2, on revision b.")
  expect screen_of(reports_of("aF bP aF cP"))
    .contains("Fixed (0) 3 Not run (0) 4 Erratic passes (0)")
}

test "a newer revision's result doesn't make the reason for a first failure untrue" {
  expect screen_of(reports_of("aF bP aF"), "\r\r")
    .contains("New: no older revision has a result for it.")
}

test "a revision that's run again keeps its place among the runs and in a test's history" {
  runs = "aP bF cS bF"
  expect screen_of(reports_of(runs)).starts_with("4 revision b run 4 of 4")
  expect screen_of(reports_of(runs), "[").starts_with("3 revision c run 3 of 4")
  expect screen_of(reports_of(runs), "5").contains("4 b 1 1\n3 c 0 1\n2 b 1 1\n1 a 0 1")
  expect screen_of(reports_of(runs), "\r\r").contains("History ✓✗s✗")
}

fn first_run(sketches: [Sketch], revision: Revision) -> Int {
  sketches.find_where(run => run.revision == revision) else panic("it has been run")
}

pub fn expect_reruns_to_change_nothing(sketches: [Sketch], forget: Streak?) {
  for now in 1..sketches.size {
    for gap in 1..=now {
      for revision in Revision.all {
        last_run = sketches[..gap].last_where(run => run.revision == revision) else continue
        if first_run(sketches, revision) >= first_run(sketches, sketches[now].revision) { continue }

        var with_rerun = copy sketches
        with_rerun.insert(gap, last_run)
        expect listing(with_rerun, now + 1, forget) == listing(sketches, now, forget)
      }
    }
  }
}

test "running an older revision again, with the same results, changes nothing on a newer one" (
  runs: QuietRuns,
) {
  expect_reruns_to_change_nothing(sketches_of(runs), none)
}

test "a break isn't longstanding when its revision is run again, whatever ran in between" (
  between: QuietRuns,
) {
  good = sketches_of([(:one, :passes)])
  bad = sketches_of([(:two, :fails_alone)])
  sketches = good + bad + sketches_of(between) + bad
  expect listing(sketches, sketches.size - 1).0 is some(:new | :erratic)
}
