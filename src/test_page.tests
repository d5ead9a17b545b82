// A test's page. changes.tests has what it adds for a changed failure.
import ./helpers { case, example, failed, in_order, only_run }
import ./screens { chosen_row, frame_of, screen_of, without_sides }

test "opening a test shows its history" {
  screen = screen_of(example(), "jj\r\r")
  expect screen.contains("shop.ReceiptTest › printsInFrench") and screen.contains("History ✗✗s✗")
  expect screen.contains("build-101 e77a3b5 ✗ failed no tax rate for 'FR'")
  expect screen.contains("build-99 9d02f6a ✗ failed no translation for 'Total'")
  expect screen.contains("build-100 9d02f6a s skipped")
}

test "the history's title has a mark for each of the last 40 results" {
  (count, marks) = each((40, "✗{"✓".repeat(38)}✗"), (41, "…{"✓".repeat(39)}✗"))
  runs = List.filled_by(count, at => Run {
    name: "{at}",
    revision: "r{at}",
    cases: Frozen.of([case("t", if at == 0 or at == count - 1 { failed("no") } else { :passed })]),
  })

  expect screen_of(in_order(runs), "\r\r").contains(" History {marks} ")
}

test "a test's page gives the reason for its verdict" {
  expect screen_of(example(), "\r\r")
    .contains("New: it last passed in build-100, on revision 9d02f6a.")
  expect screen_of(example(), "[[[\r\r").contains("New: no older revision has a result for it.")
  expect screen_of(example(), "jjj\r\r")
    .contains("Longstanding: it hasn't passed since it failed in build-99, on revision 9d02f6a.")
  expect screen_of(example(), "jjjj\r\r")
    .contains("Erratic: it both passed and failed on revision 9d02f6a.")
}

test "a test that failed twice in a run opens at the failure that was chosen" {
  reports = only_run([case("t", failed("first")), case("t", failed("second"))])
  expect chosen_row(frame_of(reports, "j\r\r")) == "1 a ✗ failed second"
}

test "a test that didn't fail opens at its latest failure" {
  expect screen_of(example(), "2\r").contains("Fixed: it was failing")
  expect screen_of(example(), "4\r")
    .contains("Passed, but erratic: it both passed and failed on revision 9d02")
  screen = screen_of(example(), "3\r")
  expect screen.contains("Not fixed") and screen.contains("build-101 e77a3b5 · missing")
  expect screen.contains("Output in build-100") and screen.contains("unknown column 'vat'")
}

test "a test's page compares its expected and actual output" {
  expect without_sides(screen_of(example(), "j\r\r"))
    .contains("- Tax 2.10\n- Total 12.60\n+ Tax 0.00\n+ Total 10.50")
}

test "a CR that only one side has can be seen" {
  reports = only_run([case("t", failed("expected:<a\r\nb> but was:<a\nb>"))])
  screen = screen_of(reports, "\r\r")
  expect screen.contains("- a␍") and not screen.contains("+ a␍")
}

test "choosing an earlier run shows what that one reported" {
  screen = screen_of(example(), "jjj\r\rj")
  expect screen.contains("Output in build-100") and screen.contains("There's no expected")
  expect screen_of(example(), "jjj\r\rjjj").contains("No failure: passed.")
}

test "the output scrolls, and starts at the top for another run" {
  expect not screen_of(example(), "j\r\r").contains("ReceiptTest.java")
  expect screen_of(example(), "j\r\r\t{"j".repeat(40)}").contains("ReceiptTest.java")
  expect screen_of(example(), "j\r\r\tjjj\tjk") == screen_of(example(), "j\r\r")
}

test "a long name leaves room for the output" {
  reports = only_run([case("adds[{"a long parameter ".repeat(60)}]", failed("expected 4, got 3"))])
  expect screen_of(reports, "\r\r").contains("+ 3")
}

test "a test's page shows its verdict, its history and its output, however long any name is" {
  (name, label) = ("name ".repeat(each(1, 60, 1000)), "label".repeat(each(1, 50)))
  runs = List.filled_by(each(1, 9), at => Run {
    name: label,
    revision: "{label}{at}",
    cases: Frozen.of([case(name, failed("expected 4, got 3"))]),
  })

  screen = screen_of(in_order(runs), "\r\r")
  expect screen.contains(if runs.size == 1 { "New:" } else { "Longstanding:" })
  for text in ["name", "✗ failed", "- 4", "+ 3"] { expect screen.contains(text) }
}
