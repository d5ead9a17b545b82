// What stays in sight on a screen with few rows.
import extra/term_ui as ui
import ./app { App }
import ./archive { Archive, LeftOut }
import ./helpers { a_break, case, example, failed, one_of_each_kind, only_run, outcome_of }
import ./main { run_main }
import ./results
import ./screens { chosen_row, end, frame_of, render }
import ./warnings { warnings_on }

test "on ten rows, a list and the keys are in sight beside a warning" {
  words = "ant bee cat dog eel fox gnu hen jay owl pig yak".words().list()
  reports = Archive {
    ..only_run(words.map(word => case("feeds_{word}", failed("no {word}")))),
    left_out: [LeftOut { name: "2.xml", reason: "it's empty" }],
  }

  (keys, chosen) = each(("", "new 1 no ant"), (end, "new 1 no yak"), ("{end}\r", "feeds_yak"))
  frame = frame_of(reports, keys, (80, 10))
  expect chosen_row(frame) == chosen
  expect frame.text().contains("1 report left out") and frame.text().contains("q quit")
}

test "on ten rows, a list and the keys are in sight beside both kinds of warning" {
  files = a_break("Tue, 05 Jan 2027 10:00:00 GMT", "yesterday") + [("@torn.xml", "")]
  (keys, chosen) = each(
    ("[", "\nnew 1 (no message)\n"),
    ("[\r", "\nt\n"),
    ("[\r\r", "\n@abc1234 abc1234 ✗ failed"),
    ("2", "\nt\n"),
    ("5", "\n@f00d123 f00d123 2027-01-05 10:00"),
  )

  screen = run_main(files, keys, rows: 10)
  expect warnings_on(screen) == [
    "1 report left out. @torn.xml: it's empty",
    "Runs are in order of name. @abc1234: can't read its timestamp, 'yesterday'",
  ]
  expect screen.contains(chosen) and screen.lines()[9].contains("q quit")
}

// Each of its lists has a dozen rows or more. Its tests' names and their reasons take several rows.
fn crowded() -> List<results.Run> {
  List.filled_by(12, run => {
    var cases = List<results.Case>()
    for letter in "ghijklmnopqr".chars {
      name = "{letter}{" and so on".repeat(20)}"
      cases.extend([
        case("alike {name}", failed("alike")),
        case("alone {name}", failed("{letter}")),
        case("fixed {name}", if run < 11 { failed("no") } else { :passed }),
        case("gone {name}", if run < 11 { failed("no") } else { :skipped }),
        case("lucky {name}", outcome_of('R')),
      ])
    }

    results.Run { name: "nightly-build-{run}", revision: "rev-{run}", cases: Frozen.of(cases) }
  })
}

test "from ten rows up, every list shows its chosen row and the line of keys" {
  warning_count = each(0..=3)
  var left_out = List<LeftOut>(), runs = crowded()
  if warning_count >= 1 {
    left_out.push(LeftOut { name: "torn.xml", reason: "why ".repeat(100) })
  }

  if warning_count >= 2 { runs[3].notes.unread_timestamp = "soon\n".repeat(100) }
  if warning_count >= 3 { runs[5].notes.unstarted_suite = "suite\n".repeat(100) }
  reports = Archive { runs, order: :by_name, left_out }

  // Each has the keys that open a list, and how its first and its last row start.
  (keys, first, last) = each(
    ("", "longstanding 12 alike", "longstanding 1 r"),
    ("\r", "alike g", "alike r"),
    ("2", "fixed g", "fixed r"),
    ("3", "gone g", "gone r"),
    ("4", "lucky g", "lucky r"),
    ("5", "nightly-build-11", if left_out.is_empty() { "nightly-build-0" } else { "torn.xml" }),
    ("\r\r", "nightly-build-11", "nightly-build-0"),
  )

  for rows in 10..=24 {
    for (move, chosen) in [("", first), (end, last)] {
      frame = frame_of(reports, "{keys}{move}", (80, rows))
      expect chosen_row(frame).starts_with(chosen)
      expect frame.text().lines()[rows - 1].contains("q quit")
      for at, text in ["1 report left out", "order of name", "A suite couldn't start"] {
        expect frame.text().contains(text) == (at < warning_count)
      }
    }
  }
}

test "from ten rows up, a changed failure's page shows its chosen row and the line of keys" {
  left_out: List<LeftOut> = each([], [LeftOut { name: "4.xml", reason: "it's empty" }])

  // With padding, the name and both reasons take several rows.
  padding = " and so on".repeat(each(0, 20))
  var runs = one_of_each_kind()
  for edit run in runs {
    run.revision.add(padding)
    run.cases.edit_value(cases => for edit case in cases { case.test.name.add(padding) })
  }

  for rows in 10..=24 {
    for (move, chosen) in [("", "3 b"), ("w", "3 b"), (end, "1 a")] {
      frame = frame_of(Archive { runs, order: :by_name, left_out }, "j\r\r{move}", (80, rows))
      screen = frame.text()
      expect chosen_row(frame).starts_with(chosen)
      expect screen.lines()[rows - 1].contains("w what changed  escape back  q quit")
      expect screen.contains("\nq") and screen.contains("\nLongstanding:")
      expect screen.contains("\nChanged:") == (rows > 10 or left_out.is_empty())
    }
  }
}

test "a list and its keys still work after the screen shrinks, even so far that the keys wrap" {
  var reports = Archive {
    ..example(),
    left_out: [LeftOut { name: "102.xml", reason: "it's empty" }],
  }

  if each(false, true) {
    (reports.runs[0].notes.unread_timestamp, reports.runs[0].notes.unstarted_suite) = ("soon", "db")
  }

  (keys, chosen) = each(("", "the receipt"), ("\r", "totalsTwo"), ("\r\r", "passed"), ("5", "14"))
  var app = App.new(reports), session = ui.Session.new((80, 24))
  session.send_keys(keys)
  _ = render(edit session, edit app)
  session.resize((each(80, 40), 10))
  _ = render(edit session, edit app)
  session.send_keys("j")

  frame = render(edit session, edit app)
  expect ui.highlighted_text(frame).contains(chosen) and frame.text().contains("quit")
}
