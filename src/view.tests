// A Session runs the view with no terminal, on the reports in example/.
import ./archive { Archive, LeftOut }
import ./junit
import ./results

const example_files = embed "../example/"
const down = "\x1b[B"

fn example() -> Archive {
  var runs = List<results.Run>()
  for (file, contents) in example_files {
    (name, some(revision)) = file.trim_suffix(".xml").cut('@') else panic("it has no revision")
    report = junit.read(contents.utf8_lossy())
    runs.push(results.Run { name, revision, started: report.started, cases: report.cases })
  }

  runs.sort_by(run => run.started else panic("it has no time"))
  Archive { runs, order: :by_time }
}

fn render(edit session: ui.Session, edit app: App) -> tui.Frame {
  session.render((edit provider) => with ui.View = edit provider { show(edit app) })
}

fn frame_after(keys: Str, take reports: Archive = example()) -> tui.Frame {
  var app = App.new(reports), session = ui.Session.new((80, 24))
  session.send_keys(keys, uses_alt: false)
  render(edit session, edit app)
}

// Returns the screen's text, with each run of spaces as one.
fn screen_after(keys: Str, take reports: Archive = example()) -> Text {
  frame_after(keys, reports).text().lines().map(line => one_line(line)).join("\n")
}

fn selection_after(keys: Str) -> Text { one_line(ui.highlighted_text(frame_after(keys))) }

test "it opens on the newest run's groups, with new failures first" {
  screen = screen_after("")
  expect screen.starts_with("""
    build-101 revision e77a3b5 run 4 of 4
    9 failed of 13: 5 new 3 longstanding 1 erratic
    """)
  expect screen.contains("""
    new 4 expected: <‹n›> but was: <‹n›>
    new 1 the receipt differs
    longstanding 2 can't lock ‹tmp› after ‹time›
    longstanding 1 no translation for 'Total'
    erratic 1 no reply by 2027-01-06T06:55:13Z, after 30s
    """)
}

test "arrows, j and k move the selection, and stop at the ends" {
  for keys in [down, "j", "jjk", "kj"] {
    expect selection_after(keys) == "new 1 the receipt differs"
  }

  expect selection_after("jjjjjjj").starts_with("erratic")
}

test "an older run is judged only by the runs up to it" {
  expect screen_after("[[").starts_with("""
    build-99 revision 9d02f6a run 2 of 4
    7 failed of 14: 4 new 3 longstanding 0 erratic
    """)
  expect screen_after("[[[[[").contains("run 1 of 4")
  expect screen_after("[]]") == screen_after("")
}

test "a report that was left out is always in sight" {
  reports = Archive { ..example(), left_out: [LeftOut { name: "102.xml", reason: "it's empty" }] }
  expect screen_after(each("", "["), reports).contains("1 report left out. 102.xml: it's empty")
}
