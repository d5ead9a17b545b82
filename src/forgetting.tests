// Forgetting flakes. The letters are those of `runs_of`, in helpers.tests. main.tests has how
// `--forget` is read.
import ./app { expect_the_models_verdict }
import ./helpers { reports_of }
import ./history { verdict_on }
import ./lineage { expect_reruns_to_change_nothing }
import ./model { Ending, Revision, Sketch, sketch_of }
import ./screens { screen_of }

fn forgetting_after_three(runs: Str) -> Text { verdict_on(runs, 3) }

test forgetting_after_three {
  "aF aP bP cP"             => "erratic_pass"
  "aF aP bP cP dP"          => "nothing"
  "aF aP bP cP dF"          => "erratic"

  // From then on it's judged as any test is.
  "aF aP bP cP dP eF"       => "new"
  "aF aP bP cP dP eF fF"    => "longstanding"
  "aF aP bP cP dP eF fP"    => "fixed"
  "aF aP bP cP dP eF fS"    => "not_run"
  "aR bP cP dP eF"          => "new"

  // A failure or another flake starts the count again, and a skip or a gap is passed over.
  "aR bP cP dF eP fP"       => "erratic_pass"
  "aR bP cP dF eP fP gP"    => "nothing"
  "aR bP cP dFP eP"         => "erratic_pass"
  "aR bP cP dR eP fP"       => "erratic_pass"
  "aR bP cP dRS eP fP"      => "erratic_pass"
  "aR bP cS d eP"           => "erratic_pass"
  "aR bP cPS dP"            => "erratic_pass"
  "aR bP cS d eP fP"        => "nothing"

  // A fresh flake can be on the revision of the third pass, or any later one.
  "aR bP cP dP dF"          => "erratic"
  "aR bP cP dP eF eP"       => "erratic_pass"
  "aR bP cP dP eR fP gP hP" => "nothing"

  // The flake's own revision doesn't count, and any other counts once.
  "aF aP aP aP aP bP cP"    => "erratic_pass"
  "aR bP bP bP"             => "erratic_pass"
  "aR bP bS bPP cP dF"      => "erratic"
  "aR bP bP cP cP dP"       => "nothing"
}

test "how long a flake is remembered is up to the caller" {
  expect verdict_on("aF aP bP cP dF", 2) == "new"
  expect verdict_on("aF aP bP cP dP eF", each(none, 4, 1000, Int.max_value())) == "erratic"
}

const in_no_tab = "Failures (0) 2 Fixed (0) 3 Not run (0) 4 Erratic passes (0)"
const in_erratic_passes = "Failures (0) 2 Fixed (0) 3 Not run (0) 4 Erratic passes (1)"

test "a test leaves Erratic passes at the third pass after its flake" {
  expect screen_of(reports_of("aT aP bP cP"), forget: 3).contains(in_erratic_passes)

  runs = "aT aP bP cP dP"
  expect screen_of(reports_of(runs), each("", "[]"), forget: 3).contains(in_no_tab)
  expect screen_of(reports_of(runs), "[", forget: 3).contains(in_erratic_passes)
  expect screen_of(reports_of(runs)).contains(in_erratic_passes)
}

test "once its flake is forgotten, a test is new, longstanding, fixed or not run as any other is" {
  green = "aT aP bP cP dP"
  page = screen_of(reports_of("{green} eT"), "\r\r", forget: 3)
  expect page.contains("New: it last passed in 5, on revision d.")
  expect page.contains("History ✗✓✓✓✓✗")
  expect screen_of(reports_of("{green} eT fT"), "\r\r", forget: 3)
    .contains("Longstanding: it hasn't passed since it failed in 6, on revision e.")
  expect screen_of(reports_of("{green} eT fT gP"), "2\r", forget: 3)
    .contains("Fixed: it was failing")
  expect screen_of(reports_of("{green} eT fS"), "3\r", forget: 3)
    .contains("Not fixed: it was failing")

  expect screen_of(reports_of("{green} {each("eT", "eT fT")}"))
    .contains("0 new 0 longstanding 1 erratic")
  expect screen_of(reports_of("{green} eT fT gP")).contains(in_erratic_passes)
}

// Returns the first group's kind under `--forget 3`, and the reason on its test's page.
fn after_forgetting(runs: Str) -> Text {
  lines = screen_of(reports_of(runs), "\r\r", forget: 3).lines()
  kind = screen_of(reports_of(runs), "\r", forget: 3).lines()[4].cut(':').0.trim_prefix("1 ")
  "{kind} / {lines[5]}"
}

test after_forgetting {
  "aT aP bP cP dT"             => "erratic / Erratic: it both passed and failed on revision a."
  "aT aP bP cP dT eP fP gT"    => "erratic / Erratic: it both passed and failed on revision a."
  "aT aP bP cP dT eP fP gP hT" => "new / New: it last passed in 8, on revision g."
  "aT aP bP cS d eP fT"        => "erratic / Erratic: it both passed and failed on revision a."
  "aT aP bP cS d eP fP gT"     => "new / New: it last passed in 7, on revision f."
  "at bP cP dP eT"             => "new / New: it last passed in 4, on revision d."
  "at bP cP dt eT"             => "erratic / Erratic: it both passed and failed on revision d."

  // After a fresh flake, the failures from before the forgotten one are known again.
  "aU aP bP cP dP eT eP fU"    => "erratic / Erratic: it both passed and failed on revision e."

  // Running a revision again adds no pass, whenever that's done.
  "aT aP bP bP cP dT"          => "erratic / Erratic: it both passed and failed on revision a."
  "aT aP bP cP bP dT"          => "erratic / Erratic: it both passed and failed on revision a."

  // The count goes by revision, and not by when each run was.
  "aT aP bP cP dP aT eT"       => "new / New: it last passed in 5, on revision d."
  "aT bP cP dP aP eT"          => "new / New: it last passed in 4, on revision d."
  "aT aP bP cP dP bT eT"       => "erratic / Erratic: it both passed and failed on revision b."
  "aT aP bP cS dP eP cT fT"    => "erratic / Erratic: it both passed and failed on revision a."
}

test "a forgotten flake's failure isn't a known one of a longstanding test" {
  runs = each("aU aP bP cP dP eT fU", "aU at bP cP dP eT fU")
  expect after_forgetting(runs).starts_with("changed longstanding / ")
  expect screen_of(reports_of(runs), "\r\r", forget: 3)
    .contains("Changed: it failed another way in 6, on revision e.")
}

test "a run of a revision from before the third pass still sees the flake" {
  expect screen_of(reports_of("aT aP bP cP dP cP"), forget: 3).contains(in_erratic_passes)
}

test "the number of passes decides whether a failure is new" {
  runs = "aT aP bP cP dT"
  expect screen_of(reports_of(runs), forget: 2).contains("1 new 0 longstanding 0 erratic")
  expect screen_of(reports_of(runs), forget: 1000).contains("0 new 0 longstanding 1 erratic")
}

test "whatever five revisions follow a flake, forgetting agrees with the model" {
  (one, two) = (Ending.fail_with(:one, 0), Ending.fail_with(:two, 0))

  // Each has the test's ending in each run of one revision.
  choices: List<List<Ending>> = [[:pass], [:pass, :pass], [:skip], [one], [two], [two, :pass]]
  var histories: List<List<Sketch>> = [[sketch_of(:one, [:retry])]]
  for revision in Revision.all[1..=5] {
    histories = histories.flat_map(
      past => choices.map(endings => past + endings.map(ending => sketch_of(revision, [ending])))
    )
    for sketches in histories {
      for forget in 2..=3 { expect_the_models_verdict(sketches, forget) }
    }
  }
}

// A run is of the next revision, unless it names another. Half of them just pass.
data Step { again: Revision?, ending: Ending?, is_green: Bool }

type Steps = List<Step> where it.size <= 10

fn after_a_flake(steps: [Step]) -> List<Sketch> {
  var sketches: List<Sketch> = [sketch_of(:one, [:retry])], next = 1
  for step in steps {
    revision = step.again else Revision.all[next % Revision.all.size]
    if step.again is none { next += 1 }
    endings: List<Ending> = if step.is_green {
      [:pass]
    } else if step.ending is some(ending) {
      [ending]
    } else {
      []
    }

    sketches.push(sketch_of(revision, endings))
  }

  sketches
}

test "forgetting agrees with the model, whatever order the revisions are run in" (steps: Steps) {
  sketches = after_a_flake(steps)
  for end in 1..=sketches.size {
    for forget in 2..=4 { expect_the_models_verdict(sketches[..end], forget) }
  }
}

test "running an older revision again doesn't help to forget a flake" (steps: Steps) {
  for forget in 2..=3 {
    expect_reruns_to_change_nothing(after_a_flake(steps), forget)
  }
}
