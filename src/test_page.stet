// The page for one test.
import extra/term_ui as ui
import extra/tui { Style }
import ./app { OpenTest }
import ./output { Line, Role }
import ./results { Outcome, Run }
import ./timeline { Timeline }
import ./widgets { Styled, border_rows, min_table_rows, muted, one_line, strong, with_letter_keys }

table Look | mark: Str | word: Str         | style: Style {
  passed   | "✓"       | "passed"          | Style { color: :green }
  failed   | "✗"       | "failed"          | Style { color: :red }
  retried  | "~"       | "passed on retry" | Style { color: :magenta }
  skipped  | "s"       | "skipped"         | Style { color: :yellow }
  missing  | "·"       | "missing"         | muted
}

fn look_of(outcome: Outcome?) -> Look {
  match (outcome else return :missing) {
    :passed => :passed
    :failed(_) => :failed
    :passed_on_retry(_) => :retried
    :skipped => :skipped
  }
}

// The texts above the history.
type Caption = name | reason | change

// The rows that the history can spare go to the captions in this order. On a screen of 24 rows, all
// of them still leave room for the history and the start of the output.
const caption_rows = [Caption.name, :reason, :change, :reason, :change, :name, :name]

// The name has its first row however short the screen is.
fn granted_rows(page: OpenTest, spare: Int) -> List<Caption> {
  var granted = caption_rows.filter(caption => caption != :change or page.change is not none)
  granted.truncate(max(spare, 1))
  granted
}

fn show_caption(caption: Caption, granted: [Caption], text: Str, style: Style = Style {}) {
  rows = granted.count(each => each == caption)
  ui.column(height: :at_most(rows), () => ui.text(text, style: style))
}

pub fn show(edit page: OpenTest, runs: [Run], rows: Size) {
  granted = granted_rows(page, spare: rows - min_table_rows)
  show_caption(:name, granted, one_line(page.timeline.test.in_full()), strong)
  show_caption(:reason, granted, page.timeline.reason)
  if page.change is some(change) { show_caption(:change, granted, change.reason) }

  ui.with_size((_, room) => {
    history_panel(edit page, runs, room)
    output_panel(page, runs)
  })

  other = if ui.has_focus("history") { "output" } else { "history" }
  if ui.is_pressed(:tab, help: "to the {other}") { ui.focus(other) }
  if page.change is not none and ui.is_pressed(:char('w'), help: "what changed") {
    page.toggle_change()
  }
}

const history_columns = [
  ui.TableColumn { title: "Run", width: :at_most(24) },
  ui.TableColumn { title: "Revision", width: :at_most(12) },
  ui.TableColumn { title: "Result", width: :fit },
  ui.TableColumn { title: "Message" },
]

const history_rows = 5
const strip_marks = 40

// With too few rows, the panel shrinks, and then loses its border.
fn history_panel(edit page: OpenTest, runs: [Run], room: Size) {
  wanted = min(page.timeline.entries.size, history_rows) + 1
  if room >= min_table_rows + border_rows {
    ui.panel(
      "History {strip(page.timeline)}",
      () => history_table(edit page, runs, min(wanted, room - border_rows)),
    )
  } else {
    ui.component("bare", () => history_table(edit page, runs, min(wanted, room)))
  }
}

fn history_table(edit page: OpenTest, runs: [Run], rows: Size) {
  shared_timeline = copy page.timeline
  entries = shared_timeline.entries
  row = ui.table_list(
    "history",
    history_columns,
    entries.size,
    page.row,
    height: :fixed(rows),
    (at, column) => {
      entry = entries[at]
      look = look_of(entry.outcome)
      match column {
        0 => ui.label(runs[entry.run].title())
        1 => ui.label(runs[entry.run].revision)
        2 => ui.label("{look.mark} {look.word}", style: look.style)
        else => if entry.outcome?.problem() is some(problem) { ui.label(one_line(problem.message)) }
      }
    },
  )

  page.select(with_letter_keys(row, entries.size))
}

// The recent results at a glance, with the newest on the right.
fn strip(timeline: Timeline) -> Text {
  recent = timeline.entries.first_items(strip_marks).reversed()
  more = if recent.size < timeline.entries.size { "…" } else { "" }
  more + recent.map(entry => look_of(entry.outcome).mark).join("")
}

fn output_panel(page: OpenTest, runs: [Run]) {
  entry = page.timeline.entries[page.row]
  lines = page.output.value
  title = if page.shows_change { "What changed" } else { "Output in {runs[entry.run].title()}" }
  ui.panel(title, height: :fill, () => {
    if ui.has_changed("entry", "{page.row} {page.shows_change}") { ui.scroll_to("output", 0) }
    if lines.is_empty() {
      ui.label("No failure: {look_of(entry.outcome).word}.", style: muted)
    }

    ui.scroll_list("output", lines.size, at => output_line(lines[at]))
    if ui.is_pressed(:char('j')) { ui.scroll_by("output", 1) }
    if ui.is_pressed(:char('k')) { ui.scroll_by("output", -1) }
  })
}

table role_look(role: Role) -> (Str, Style) {
  :heading  => ("", strong)
  :plain    => ("", Style {})
  :note     => ("", muted)
  :same     => ("  ", Style {})
  :expected => ("- ", Style { color: :green })
  :actual   => ("+ ", Style { color: :red })
}

// An underline shows even a difference in spaces, and without colors. A CR would take no room.
fn output_line(line: Line) {
  (mark, style) = role_look(line.role)
  marked = Style { ..style, bold: true, underline: true }
  var pieces: List<Styled> = [Styled { text: mark, style }]
  for span in line.spans {
    pieces.push(Styled {
      text: span.text.replace("\r", "␍"),
      style: if span.differs { marked } else { style },
    })
  }

  ui.styled_text(pieces)
}
