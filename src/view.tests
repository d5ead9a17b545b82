// The lists and the tabs, and the keys that move among them.
import ./archive { Archive, LeftOut }
import ./helpers { case, example, failed, in_order, only_run }
import ./model { EarlySketch, Three, model_change_reason, model_reason, runs_from }
import ./screens {
  chosen_row, down, end, escape, frame_of, history_top, home, left, page_down, page_up, render,
  right, screen_of, up,
}

test "it opens on the newest run's groups, with new failures first" {
  screen = screen_of(example())
  expect screen.starts_with("""
    build-101 revision e77a3b5 run 4 of 4
    9 failed of 13: 5 new 3 longstanding 1 erratic (1 changed)
    """)
  expect screen.contains("""
    new 4 expected: <‹n›> but was: <‹n›>
    new 1 the receipt differs
    changed longstanding 1 no tax rate for 'FR'
    longstanding 2 can't lock ‹tmp› after ‹time›
    erratic 1 no reply by 2027-01-06T06:55:13Z, after 30s
    """)
}

test "arrows, j and k move the selection, and stop at the ends" {
  for keys in [down, "j", "jjk", "kj"] {
    expect chosen_row(frame_of(example(), keys)) == "new 1 the receipt differs"
  }

  expect chosen_row(frame_of(example(), "jjjjjjj")).starts_with("erratic")
}

// The first message is "no x", the second "no xx", and so on.
fn thirty_groups() -> Archive {
  only_run(List.filled_by(30, at => case("test{at + 1}", failed("no {"x".repeat(at + 1)}"))))
}

fn group_chosen_by(keys: Str) -> Int {
  (_, some(xs)) = chosen_row(frame_of(thirty_groups(), keys)).cut_text("new 1 no ")
    else panic("no group is chosen")
  xs.size
}

test "Page Up, Page Down, Home and End move through a list that's longer than the screen" {
  expect group_chosen_by(page_down) == 13
  expect group_chosen_by(page_down + page_up) == 1
  expect group_chosen_by(end + up) == 29
  expect group_chosen_by(end + up + home) == 1
}

test "the right arrow opens a group and then its test, and the left arrow goes back" {
  message = "no {"x".repeat(30)}"
  expect screen_of(thirty_groups(), end + right).contains("\n1 new: {message}\ntest30\n")
  expect screen_of(thirty_groups(), end + right + right).contains("\ntest30\nNew: ")
  expect group_chosen_by(end + right + right + left + left) == 30
}

test "an older run is judged only by the runs up to it" {
  expect screen_of(example(), "[[").starts_with("""
    build-99 revision 9d02f6a run 2 of 4
    7 failed of 14: 4 new 3 longstanding 0 erratic
    """)
  expect screen_of(example(), "[[[[[").contains("run 1 of 4")
  expect screen_of(example(), "[]]") == screen_of(example())
}

test "opening a group lists its tests, with the selected one's own message" {
  screen = screen_of(example(), "\rj")
  expect screen.contains("""
    4 new: expected: <‹n›> but was: <‹n›>
    totalsOneItem shop.CartTest
    totalsTwoItems shop.CartTest
    totalsWithCoupon shop.CartTest
    totalsInBulk shop.CartTest
    """)
  expect screen.contains("expected: <1260> but was: <1050>")
}

test "going back returns to the same rows" {
  expect chosen_row(frame_of(example(), "jjj\rj\r{escape}")) == "reloadsAnOrder shop.OrderStoreTest"
  expect chosen_row(frame_of(example(), "jjjljlhh")).starts_with("longstanding 2")
}

test "a report can't send the terminal a control code" {
  nasty = "a\x1b]0;title\x07b"
  reports = only_run([case(nasty, failed("expected {nasty}, got 1", nasty))])
  expect not screen_of(reports, each("", "\r", "\r\r")).contains("\x1b")
}

test "fixed tests are kept apart from those that were skipped, dropped or lucky" {
  expect screen_of(example()).contains("2 Fixed (1) 3 Not run (2) 4 Erratic passes (1)")
  expect screen_of(example(), "2").contains("revision:\nremovesAnItem shop.CartTest\n\n")
  expect screen_of(example(), "3")
    .contains("importsOldOrders shop.OrderStoreTest\nemailsTheReceipt")
  expect screen_of(example(), "3").contains("are skipped or missing in this run, or lost a case:\n")
  expect screen_of(example(), "4").contains("refunds shop.PaymentTest")
  expect screen_of(example(), "2[").contains("pass on this revision:\nNone.")
}

type FewRuns = List<EarlySketch> where 1 <= it.size <= 5 and it.all(run => run.cases.size <= 5)

test "each row of any run opens its own test, with a reason that fits where it's listed" (
  sketches: FewRuns,
  steps_back: u8,
) {
  reports = in_order(runs_from(sketches))
  back = steps_back % sketches.size
  seen = sketches[..sketches.size - back]
  var app = App.new(reports)
  app.show_run(seen.size - 1)

  // Each has the keys that open a row, its test, how its reason has to start, and what's below
  // that.
  var rows = List<(Text, Text, Str, Text)>()
  for row, group in app.groups() {
    start = ["New:", "Longstanding:", "Erratic:"][Int(group.kind)]
    for group_row, at in group.cases {
      keys = "{"j".repeat(row)}\r{"j".repeat(group_row)}\r"
      below = model_change_reason(seen, at) else history_top
      rows.push((keys, app.run().cases[at].test.name, start, below))
    }
  }

  for (key, fate, start) in [
    ("2", Fate.fixed, "Fixed:"),
    ("3", :not_run, "Not fixed:"),
    ("4", :erratic_pass, "Passed, but erratic:"),
  ] {
    for row, test in app.tests_with(fate) {
      rows.push(("{key}{"j".repeat(row)}\r", test.name, start, history_top))
    }
  }

  for (keys, name, start, below) in rows {
    reason = model_reason(seen, Three.from_name(name) else panic("it's one of the three"))
    expect reason.starts_with(start)
    expect screen_of(reports, "[".repeat(back) + keys).contains("\n{name}\n{reason}\n{below}")
  }
}

test "a run can be chosen from the list, which also says why a report was left out" {
  expect chosen_row(frame_of(example(), "[5")) == "build-100 9d02f6a 2027-01-05 11:05 6 14"
  expect screen_of(example(), "5jj\r") == screen_of(example(), "[[")

  left_out = [LeftOut { name: "a", reason: "one" }, LeftOut { name: "b", reason: "it's torn" }]
  expect screen_of(Archive { ..example(), left_out }, "5jjjjj\r").contains("it's torn")
}

test "any keys, on a screen of any size, leave the totals adding up" (
  choices: List<u8>,
  columns: u8,
  rows: u8,
) {
  var app = App.new(example()), session = ui.Session.new((columns % 100, rows % 30))
  _ = render(edit session, edit app)
  for choice in choices.first_items(40) {
    events = session.active_events().filter(event => event is not :key(:char('q'), _))
    session.send_event(events[choice % events.size])
    _ = render(edit session, edit app)
    expect Kind.all.sum(kind => app.failure_count(kind)) == app.run().failure_count()
  }
}
