// A Session runs the view with no terminal, on the reports in example/.
import random
import ./archive { Archive, LeftOut }
import ./helpers {
  case, example, failed, failing_twice, in_order, one_of_each_kind, only_run, outcome_of,
}
import ./model { EarlySketch, Three, model_change_reason, model_reason, runs_from }
import ./screens {
  chosen_row, down, end, escape, frame_of, history_top, render, screen_of, without_sides,
}

test "it opens on the newest run's groups, with new failures first" {
  screen = screen_of(example())
  expect screen.starts_with("""
    build-101 revision e77a3b5 run 4 of 4
    9 failed of 13: 5 new 3 longstanding 1 erratic (1 changed)
    """)
  expect screen.contains("""
    new 4 expected: <‹n›> but was: <‹n›>
    new 1 the receipt differs
    changed longstanding 1 no tax rate for 'FR'
    longstanding 2 can't lock ‹tmp› after ‹time›
    erratic 1 no reply by 2027-01-06T06:55:13Z, after 30s
    """)
}

test "arrows, j and k move the selection, and stop at the ends" {
  for keys in [down, "j", "jjk", "kj"] {
    expect chosen_row(frame_of(example(), keys)) == "new 1 the receipt differs"
  }

  expect chosen_row(frame_of(example(), "jjjjjjj")).starts_with("erratic")
}

test "an older run is judged only by the runs up to it" {
  expect screen_of(example(), "[[").starts_with("""
    build-99 revision 9d02f6a run 2 of 4
    7 failed of 14: 4 new 3 longstanding 0 erratic
    """)
  expect screen_of(example(), "[[[[[").contains("run 1 of 4")
  expect screen_of(example(), "[]]") == screen_of(example())
}

test "opening a group lists its tests, with the selected one's own message" {
  screen = screen_of(example(), "\rj")
  expect screen.contains("""
    4 new: expected: <‹n›> but was: <‹n›>
    totalsOneItem shop.CartTest
    totalsTwoItems shop.CartTest
    totalsWithCoupon shop.CartTest
    totalsInBulk shop.CartTest
    """)
  expect screen.contains("expected: <1260> but was: <1050>")
}

test "opening a test shows its history" {
  screen = screen_of(example(), "jj\r\r")
  expect screen.contains("shop.ReceiptTest › printsInFrench") and screen.contains("History ✗✗s✗")
  expect screen.contains("build-101 e77a3b5 ✗ failed no tax rate for 'FR'")
  expect screen.contains("build-99 9d02f6a ✗ failed no translation for 'Total'")
  expect screen.contains("build-100 9d02f6a s skipped")
}

test "a test's page gives the reason for its verdict" {
  expect screen_of(example(), "\r\r")
    .contains("New: it last passed in build-100, on revision 9d02f6a.")
  expect screen_of(example(), "[[[\r\r").contains("New: no older revision has a result for it.")
  expect screen_of(example(), "jjj\r\r")
    .contains("Longstanding: it hasn't passed since it failed in build-99, on revision 9d02f6a.")
  expect screen_of(example(), "jjjj\r\r")
    .contains("Erratic: it both passed and failed on revision 9d02f6a.")
}

test "going back returns to the same rows" {
  expect chosen_row(frame_of(example(), "jjj\rj\r{escape}")) == "reloadsAnOrder shop.OrderStoreTest"
  expect chosen_row(frame_of(example(), "jjjljlhh")).starts_with("longstanding 2")
}

test "a test that failed twice in a run opens at the failure that was chosen" {
  reports = only_run([case("t", failed("first")), case("t", failed("second"))])
  expect chosen_row(frame_of(reports, "j\r\r")) == "1 a ✗ failed second"
}

test "a test's page compares its expected and actual output" {
  expect without_sides(screen_of(example(), "j\r\r"))
    .contains("- Tax 2.10\n- Total 12.60\n+ Tax 0.00\n+ Total 10.50")
}

test "choosing an earlier run shows what that one reported" {
  screen = screen_of(example(), "jjj\r\rj")
  expect screen.contains("Output in build-100") and screen.contains("There's no expected")
  expect screen_of(example(), "jjj\r\rjjj").contains("No failure: passed.")
}

test "the output scrolls, and starts at the top for another run" {
  expect not screen_of(example(), "j\r\r").contains("ReceiptTest.java")
  expect screen_of(example(), "j\r\r\t{"j".repeat(40)}").contains("ReceiptTest.java")
  expect screen_of(example(), "j\r\r\tjjj\tjk") == screen_of(example(), "j\r\r")
}

test "a report can't send the terminal a control code" {
  nasty = "a\x1b]0;title\x07b"
  reports = only_run([case(nasty, failed("expected {nasty}, got 1", nasty))])
  expect not screen_of(reports, each("", "\r", "\r\r")).contains("\x1b")
}

test "fixed tests are kept apart from those that were skipped, dropped or lucky" {
  expect screen_of(example()).contains("2 Fixed (1) 3 Not run (2) 4 Erratic passes (1)")
  expect screen_of(example(), "2").contains("revision:\nremovesAnItem shop.CartTest\n\n")
  expect screen_of(example(), "3")
    .contains("importsOldOrders shop.OrderStoreTest\nemailsTheReceipt")
  expect screen_of(example(), "3").contains("are skipped or missing in this run, or lost a case:\n")
  expect screen_of(example(), "4").contains("refunds shop.PaymentTest")
  expect screen_of(example(), "2[").contains("pass on this revision:\nNone.")
}

test "a test that didn't fail opens at its latest failure" {
  expect screen_of(example(), "2\r").contains("Fixed: it was failing")
  expect screen_of(example(), "4\r")
    .contains("Passed, but erratic: it both passed and failed on revision 9d02")
  screen = screen_of(example(), "3\r")
  expect screen.contains("Not fixed") and screen.contains("build-101 e77a3b5 · missing")
  expect screen.contains("Output in build-100") and screen.contains("unknown column 'vat'")
}

type FewRuns = List<EarlySketch> where 1 <= it.size <= 5 and it.all(run => run.cases.size <= 5)

test "each row of any run opens its own test, with a reason that fits where it's listed" (
  sketches: FewRuns,
  steps_back: u8,
) {
  reports = in_order(runs_from(sketches))
  back = steps_back % sketches.size
  seen = sketches[..sketches.size - back]
  var app = App.new(reports)
  app.show_run(seen.size - 1)

  // Each has the keys that open a row, its test, how its reason has to start, and what's below
  // that.
  var rows = List<(Text, Text, Str, Text)>()
  for row, group in app.groups() {
    start = ["New:", "Longstanding:", "Erratic:"][Int(group.kind)]
    for group_row, at in group.cases {
      keys = "{"j".repeat(row)}\r{"j".repeat(group_row)}\r"
      below = model_change_reason(seen, at) else history_top
      rows.push((keys, app.run().cases[at].test.name, start, below))
    }
  }

  for (key, fate, start) in [
    ("2", Fate.fixed, "Fixed:"),
    ("3", :not_run, "Not fixed:"),
    ("4", :erratic_pass, "Passed, but erratic:"),
  ] {
    for row, test in app.tests_with(fate) {
      rows.push(("{key}{"j".repeat(row)}\r", test.name, start, history_top))
    }
  }

  for (keys, name, start, below) in rows {
    reason = model_reason(seen, Three.from_name(name) else panic("it's one of the three"))
    expect reason.starts_with(start)
    expect screen_of(reports, "[".repeat(back) + keys).contains("\n{name}\n{reason}\n{below}")
  }
}

test "a run can be chosen from the list, which also says why a report was left out" {
  expect chosen_row(frame_of(example(), "[5")) == "build-100 9d02f6a 2027-01-05 11:05 6 14"
  expect screen_of(example(), "5jj\r") == screen_of(example(), "[[")

  left_out = [LeftOut { name: "a", reason: "one" }, LeftOut { name: "b", reason: "it's torn" }]
  expect screen_of(Archive { ..example(), left_out }, "5jjjjj\r").contains("it's torn")
}

test "any keys, on a screen of any size, leave the totals adding up" (
  choices: List<u8>,
  columns: u8,
  rows: u8,
) {
  var app = App.new(example()), session = ui.Session.new((columns % 100, rows % 30))
  _ = render(edit session, edit app)
  for choice in choices.first_items(40) {
    events = session.active_events().filter(event => event is not :key(:char('q'), _))
    session.send_event(events[choice % events.size])
    _ = render(edit session, edit app)
    expect Kind.all.sum(kind => app.failure_count(kind)) == app.run().failure_count()
  }
}

test "a long name leaves room for the output" {
  reports = only_run([case("adds[{"a long parameter ".repeat(60)}]", failed("expected 4, got 3"))])
  expect screen_of(reports, "\r\r").contains("+ 3")
}

test "a test's page shows its verdict, its history and its output, however long any name is" {
  (name, label) = ("name ".repeat(each(1, 60, 1000)), "label".repeat(each(1, 50)))
  runs = List.filled_by(each(1, 9), at => results.Run {
    name: label,
    revision: "{label}{at}",
    cases: Frozen.of([case(name, failed("expected 4, got 3"))]),
  })

  screen = screen_of(in_order(runs), "\r\r")
  expect screen.contains(if runs.size == 1 { "New:" } else { "Longstanding:" })
  for text in ["name", "✗ failed", "- 4", "+ 3"] { expect screen.contains(text) }
}

test "a CR that only one side has can be seen" {
  reports = only_run([case("t", failed("expected:<a\r\nb> but was:<a\nb>"))])
  screen = screen_of(reports, "\r\r")
  expect screen.contains("- a␍") and not screen.contains("+ a␍")
}

test "on ten rows, a list and the keys are in sight beside a warning" {
  words = "ant bee cat dog eel fox gnu hen jay owl pig yak".words().list()
  reports = Archive {
    ..only_run(words.map(word => case("feeds_{word}", failed("no {word}")))),
    left_out: [LeftOut { name: "2.xml", reason: "it's empty" }],
  }

  (keys, chosen) = each(("", "new 1 no ant"), (end, "new 1 no yak"), ("{end}\r", "feeds_yak"))
  frame = frame_of(reports, keys, (80, 10))
  expect chosen_row(frame) == chosen
  expect frame.text().contains("1 report left out") and frame.text().contains("q quit")
}

// Each of its lists has a dozen rows or more. Its tests' names and their reasons take several rows.
fn crowded() -> List<results.Run> {
  List.filled_by(12, run => {
    var cases = List<results.Case>()
    for letter in "ghijklmnopqr".chars {
      name = "{letter}{" and so on".repeat(20)}"
      cases.extend([
        case("alike {name}", failed("alike")),
        case("alone {name}", failed("{letter}")),
        case("fixed {name}", if run < 11 { failed("no") } else { :passed }),
        case("gone {name}", if run < 11 { failed("no") } else { :skipped }),
        case("lucky {name}", outcome_of('R')),
      ])
    }

    results.Run { name: "nightly-build-{run}", revision: "rev-{run}", cases: Frozen.of(cases) }
  })
}

test "from ten rows up, every list shows its chosen row and the line of keys" {
  warning_count = each(0..=3)
  var left_out = List<LeftOut>(), runs = crowded()
  if warning_count >= 1 {
    left_out.push(LeftOut { name: "torn.xml", reason: "why ".repeat(100) })
  }

  if warning_count >= 2 { runs[3].unread_timestamp = "soon\n".repeat(100) }
  if warning_count >= 3 { runs[5].unstarted_suite = "suite\n".repeat(100) }
  reports = Archive { runs, order: :by_name, left_out }

  // Each has the keys that open a list, and how its first and its last row start.
  (keys, first, last) = each(
    ("", "longstanding 12 alike", "longstanding 1 r"),
    ("\r", "alike g", "alike r"),
    ("2", "fixed g", "fixed r"),
    ("3", "gone g", "gone r"),
    ("4", "lucky g", "lucky r"),
    ("5", "nightly-build-11", if left_out.is_empty() { "nightly-build-0" } else { "torn.xml" }),
    ("\r\r", "nightly-build-11", "nightly-build-0"),
  )

  for rows in 10..=24 {
    for (move, chosen) in [("", first), (end, last)] {
      frame = frame_of(reports, "{keys}{move}", (80, rows))
      expect chosen_row(frame).starts_with(chosen)
      expect frame.text().lines()[rows - 1].contains("q quit")
      for at, text in ["1 report left out", "order of name", "A suite couldn't start"] {
        expect frame.text().contains(text) == (at < warning_count)
      }
    }
  }
}

test "a list and its keys still work after the screen shrinks, even so far that the keys wrap" {
  var reports = Archive {
    ..example(),
    left_out: [LeftOut { name: "102.xml", reason: "it's empty" }],
  }

  if each(false, true) {
    (reports.runs[0].unread_timestamp, reports.runs[0].unstarted_suite) = ("soon", "db")
  }

  (keys, chosen) = each(("", "the receipt"), ("\r", "totalsTwo"), ("\r\r", "passed"), ("5", "14"))
  var app = App.new(reports), session = ui.Session.new((80, 24))
  session.send_keys(keys)
  _ = render(edit session, edit app)
  session.resize((each(80, 40), 10))
  _ = render(edit session, edit app)
  session.send_keys("j")

  frame = render(edit session, edit app)
  expect ui.highlighted_text(frame).contains(chosen) and frame.text().contains("quit")
}

test "from ten rows up, a changed failure's page shows its chosen row and the line of keys" {
  left_out: List<LeftOut> = each([], [LeftOut { name: "4.xml", reason: "it's empty" }])

  // With padding, the name and both reasons take several rows.
  padding = " and so on".repeat(each(0, 20))
  var runs = one_of_each_kind()
  for edit run in runs {
    run.revision.add(padding)
    run.cases.edit_value(cases => for edit case in cases { case.test.name.add(padding) })
  }

  for rows in 10..=24 {
    for (move, chosen) in [("", "3 b"), ("w", "3 b"), (end, "1 a")] {
      frame = frame_of(Archive { runs, order: :by_name, left_out }, "j\r\r{move}", (80, rows))
      screen = frame.text()
      expect chosen_row(frame).starts_with(chosen)
      expect screen.lines()[rows - 1].contains("w what changed  escape back  q quit")
      expect screen.contains("\nq") and screen.contains("\nLongstanding:")
      expect screen.contains("\nChanged:") == (rows > 10 or left_out.is_empty())
    }
  }
}

// Two new failures share a group just when a test that fails with each in turn is unmarked.
fn are_matched(one: Str, other: Str) -> Bool {
  groups = App.new(only_run([case("t", failed(one)), case("u", failed(other))])).groups().size
  screen = screen_of(failing_twice(failed(one), failed(other)))
  expect screen.contains("1 longstanding") and screen.contains("(1 changed)") == (groups == 2)
  groups == 1
}

test "200 failures that differ in a UUID are one group" {
  var rng = random.new(1), cases = List<results.Case>()
  for at in 0..200 {
    uuid = [8, 4, 4, 4, 12].map(size => rng.below(16.pow(size)).hex(size)).join("-")
    cases.push(case("t{at}", failed("GET /api/v1/{uuid} gave 404")))
  }

  expect screen_of(only_run(cases)).contains("\nnew 200 GET /api/v1/‹n› gave 404\n\n")
}

test "a hash after a digit and a colon or a dash isn't a change" {
  expect are_matched("no image sha256:3fa85f64", "no image sha256:9bd1c07e")
  expect are_matched("worker-1-3fa85f6 died", "worker-1-9bd1c07 died")
  expect not are_matched("GET /api/v1/users gave 404", "GET /api/v1/orders gave 404")
}

test "a number that gains a digit isn't a change, though it moves a pointer or takes some padding" {
  [node_99, node_100] = [(99, 15), (100, 16)].map(((order, spaces)) => {
    heading = "Expected values to be strictly equal:+ actual - expected"
    "{heading}+ 'order {order} is open'- 'order {order} is paid'{" ".repeat(spaces)}^"
  }) else panic("two")

  expect are_matched(node_99, node_100)
  expect are_matched(
    "- took 99 ms: open\n?             - ^^",
    "- took 100 ms: open\n?              - ^^",
  )
  expect are_matched("count    9", "count   10")
  expect not are_matched(`name is "a b"`, `name is "a  b"`)
}

// Returns the rows that a failure's page compares.
fn compared(message: Str) -> List<Text> {
  screen = without_sides(screen_of(only_run([case("t", failed(message))]), "\r\r"))
  (above, some(below)) = screen.cut_text("\nMessage\n") else panic("it has no message")
  expect below.starts_with(message)
  above.lines()
    .filter(line => line.starts_with("- ") or line.starts_with("+ "))
    .map(line => "{line}")
}

test "words inside a value aren't taken for the assertion" {
  (name, semicolon) = ("expected name, got EOF", "expected name, got ';'")
  expect compared("got \"{name}\", want \"{semicolon}\"") == ["- \"{semicolon}\"", "+ \"{name}\""]
  expect compared(`got "assert x == 1", want "assert x == 2"`)
    == [`- "assert x == 2"`, `+ "assert x == 1"`]
  expect compared("'expected int, got str' != 'expected int, got float'").is_empty()
  expect compared("expected: <{name}> but was: <{semicolon}>") == ["- {name}", "+ {semicolon}"]
}

test "an address through tmp isn't a temporary path" {
  expect not are_matched("GET /api/tmp/users failed", "GET /api/tmp/orders failed")
  expect not are_matched(
    "no reply from https://x.org/tmp/users",
    "no reply from https://y.org/tmp/orders",
  )
  expect are_matched("can't open /home/ci/tmp/ab/x", "can't open /home/ci/tmp/cd/y")
}

test "summer time isn't a change" {
  expect are_matched("late at 10:00:00 CET", "late at 10:00:00 CEST")
  expect not are_matched("10:00:00 GET failed", "10:00:00 PUT failed")
}
