// Changed failures: which are marked, what their pages say, and what `w` shows. The letters are
// those of `runs_of`, in helpers.tests.
import ./archive { Archive }
import ./helpers { failed, failing_twice, in_order, one_of_each_kind, reports_of, runs_of }
import ./model {
  EarlySketch, Ending, Sketch, early_revisions, every_sketch, model_change, runs_from, sketch_of,
}
import ./results
import ./screens { down, end, frame_of, history_top, screen_of, without_sides }
import ./triage

// Returns the words for the first group's kind, which its row and its heading have to agree on.
fn first_kind(runs: Str) -> Text {
  row = screen_of(reports_of(runs)).cut_text("Kind Tests Message\n").1
    else panic("it has no groups")
  kind = row.cut_text(" 1 ").0
  expect screen_of(reports_of(runs), "\r").contains("\n1 {kind}: ")
  kind
}

test first_kind {
  "aT bN"       => "changed longstanding"
  "aT bL"       => "longstanding"
  "aT bN cN"    => "longstanding"
  "aT bN cT"    => "longstanding"
  "aT bN cU"    => "changed longstanding"

  // A longstanding test goes by its failures since it last passed, and an erratic one by them all.
  "aN bP cT dN" => "changed longstanding"
  "aN aP cT dN" => "erratic"
  "aT bP cN"    => "new"
  "aT bS cN"    => "changed longstanding"
  "aT aP bN"    => "changed erratic"
  "at bT"       => "erratic"
  "at bN"       => "changed erratic"

  // Its own revision doesn't count, and nor does a newer one.
  "aP bT bP bN" => "erratic"
  "aT bN bN"    => "changed longstanding"
  "aT bN cN bN" => "changed longstanding"
  "aT bN aN bN" => "longstanding"
  "aT bU aT cN" => "changed longstanding"
  "aT bN aN"    => "new"
}

fn expect_the_models_changes(sketches: [Sketch]) {
  changes = triage.of(runs_from(sketches), none).changes
  for at in 0..sketches[sketches.size - 1].cases.size {
    expect changes.get(at).map(known => (Int(known.run), Int(known.case)))
      == model_change(sketches, at)
  }
}

test "changes agree with a plain model" (earlier: List<EarlySketch>, now: EarlySketch) {
  expect_the_models_changes(earlier + [now])
}

// Generated runs are busy, so their tests are mostly erratic. These have the quiet histories too.
test "a failure after any three runs on three revisions gets the model's change" {
  (one, two) = (Ending.fail_with(:one, 1), Ending.fail_with(:two, 1))
  results: List<List<Ending>> = [[:pass], [:skip], [:retry], [one], [two], [:pass, two, two]]
  choices = every_sketch(early_revisions, results)
  now = sketch_of(:three, [:fail_with(:one, 2), two])
  for a in choices {
    for b in choices {
      for c in choices { expect_the_models_changes([a, b, c, now]) }
    }
  }
}

fn totals_of(take runs: List<results.Run>, keys: Str = "") -> Text {
  frame_of(in_order(runs), keys).text().lines()[1].trim_end()
}

test "the totals end with the number of changed failures, if the chosen run has any" {
  totals = "1 failed of 1:  0 new  1 longstanding  0 erratic"
  expect totals_of(runs_of("aT bN")) == "{totals}  (1 changed)"
  expect totals_of(runs_of(each("aT bL", "aT bN cN"))) == totals
  expect totals_of(runs_of(each("aT bN cN", "aT bN cU")), "[") == "{totals}  (1 changed)"
}

test "each case of a name is marked by its own message" {
  runs = each("aTP bTN", "aTP bNT", "aPT bTN", "aPT bNT")
  expect totals_of(runs_of(runs)) == "2 failed of 2:  0 new  2 longstanding  0 erratic  (1 changed)"
  expect screen_of(reports_of(runs))
    .contains("\nchanged longstanding 1 null pointer in Cart\nlongstanding 1 timed out after 30s\n")
}

test "changed failures have groups of their own, between the new and the unchanged" {
  expect totals_of(one_of_each_kind())
    == "6 failed of 6:  1 new  3 longstanding  2 erratic  (2 changed)"

  reports = in_order(one_of_each_kind())
  expect screen_of(reports).contains("""
    new 1 null pointer in Cart
    changed longstanding 1 null pointer in Cart
    changed erratic 1 null pointer in Cart
    longstanding 2 null pointer in Cart
    erratic 1 timed out after 30s
    """)
  for row, tests in ["p", "q", "r", "t\ns", "u"] {
    expect screen_of(reports, "{"j".repeat(row)}\r").contains("\n{tests}\n\n")
  }
}

test "a pass on a retry is never changed" {
  expect screen_of(reports_of("aN bt"), "4\r").contains("Passed, but erratic")
  expect not screen_of(reports_of("aN bt"), "4\r").lower_ascii().contains("changed")
}

// Returns the line that the first failure's page adds below its reason.
fn change_line(runs: Str) -> Text {
  line = screen_of(reports_of(runs), "\r\r").lines()[6]
  if line.starts_with(history_top) { "" } else { line }
}

test change_line {
  "aT bN"       => "Changed: it failed another way in 1, on revision a."
  "aT bN cU"    => "Changed: it failed another way in 2, on revision b."
  "aN bP cT dN" => "Changed: it failed another way in 3, on revision c."
  "aT bS cN"    => "Changed: it failed another way in 1, on revision a."
  "aT aP bN"    => "Changed: it failed another way in 1, on revision a."
  "at bN"       => "Changed: it failed another way in 1, on revision a."
  "aT bN cN bN" => "Changed: it failed another way in 1, on revision a."
  "aT bU aT cN" => "Changed: it failed another way in 2, on revision b."
  "aT bL"       => ""
  "aT bP cN"    => ""
}

test "a changed failure's page keeps its reason, and its added line wherever I move" {
  expect screen_of(reports_of("aT bN"), each("\r\r", "\r\r{down}")).contains("""
    Longstanding: it hasn't passed since it failed in 1, on revision a.
    Changed: it failed another way in 1, on revision a.
    """)
}

test "only the changed case of a name has the added line" {
  runs = each("aTP bTN", "aTP bNT")
  expect screen_of(reports_of(runs), each("\r\r", "\r\rj", "\r\rk")).contains("Changed:")
  expect not screen_of(reports_of(runs), each("j\r\r", "j\r\rj", "j\r\rk")).contains("Changed:")
}

fn renamed_column() -> Archive {
  failing_twice(failed("no column price in orders"), failed("no column tenant in orders"))
}

test "w compares the two messages, and underlines what differs" {
  keys = "\r\r{each("w", "\tw", "{down}w", "www")}"
  expect without_sides(screen_of(renamed_column(), keys)).contains("""
    Message: was (-) and now (+)
    - no column price in orders
    + no column tenant in orders
    """)

  frame = frame_of(renamed_column(), keys)
  top = frame.text().lines().find_where(line => line.contains("What changed"))
    else panic("no panel")
  in_panel = frame.runs()[top..].flat_map(row => row)
  expect in_panel.filter(run => run.style.underline).map(run => run.text) == ["price", "tenant"]
}

test "another w, or another row of the history, brings the output back" {
  (with_w, without, title) = each(
    ("ww", "", "Output in 2"),
    ("\tww", "\t", "Output in 2"),
    ("w{down}", down, "Output in 1"),
    ("wjk", "", "Output in 2"),
    ("jww", "j", "Output in 1"),
    ("wh\r", "", "Output in 2"),
  )

  screen = screen_of(renamed_column(), "\r\r{with_w}")
  expect screen == screen_of(renamed_column(), "\r\r{without}")
  expect screen.contains(title) and screen.contains("Changed:")
}

// Returns the two messages that w compares on the first failure's page.
fn compared_by_w(runs: Str) -> Text {
  lines = without_sides(screen_of(reports_of(runs), "\r\rw")).lines()
  lines.filter(line => line.starts_with("- ") or line.starts_with("+ ")).join(" ")
}

test compared_by_w {
  "aT bU aT cN" => "- disk is full + null pointer in Cart"
  "aPUT bN"     => "- disk is full + null pointer in Cart"
  "aTP bTN"     => "- timed out after 30s + null pointer in Cart"
  "aU btU cN"   => "- timed out after 30s + null pointer in Cart"
  "aT bU bN"    => "- timed out after 30s + null pointer in Cart"
}

test "the comparison scrolls as the output does, and each starts at its top" {
  lines = List.filled_by(40, at => "line {at}").join("\n")
  reports = failing_twice(failed("short"), failed(lines))
  expect not screen_of(reports, "\r\rw").contains("+ line 39")
  expect screen_of(reports, "\r\rw\t{each(end, "j".repeat(40))}").contains("+ line 39")
  expect screen_of(reports, "\r\r\t{end}w") == screen_of(reports, "\r\r\tw")
  expect screen_of(reports, "\r\rw\t{end}w") == screen_of(reports, "\r\r\t")
}

test "only a changed failure's page offers w, and elsewhere it does nothing" {
  keys_line = frame_of(renamed_column(), "\r\r{each("", "\t")}").text().lines()[23]
  expect keys_line.contains("w what changed  escape back  q quit")

  (runs, keys) = each(
    ("aTP bTN", ""),
    ("aTP bTN", "\r"),
    ("aTP bTN", "j\r\r"),
    ("aTP bTN", "j\r\rj"),
    ("aTP bTN", "5"),
    ("aT bP cN", "\r\r"),
    ("aN bt", "4\r"),
    ("aT bN cS", "3\r"),
  )

  expect not screen_of(reports_of(runs), keys).contains("what changed")
  expect screen_of(reports_of(runs), "{keys}w") == screen_of(reports_of(runs), keys)
}
