// What the screen shows, and what each key does.
import time
import extra/term_ui as ui
import extra/tui { Style }
import ./app { App, Tab, message_of }
import ./history { Fate, Kind }
import ./results { Run, TestName }
import ./test_page
import ./triage { Group }
import ./warnings
import ./widgets {
  Styled, border_rows, is_opened, kind_color, min_table_rows, muted, one_line, strong,
  with_letter_keys,
}

const warning = Style { color: :yellow, bold: true }

// A test's page needs these for its name, its verdict and its history's chosen row.
const min_page_rows = 2 + min_table_rows

// This runs again after every key, so change the state only inside a handler.
pub fn show(edit app: App) {
  heading(app)
  tab_bar(edit app)

  // A page gets just the rows that are left, so it can't push the line of keys off the screen.
  ui.with_size((_, room) => {
    if room > min_page_rows { ui.separator() }
    ui.with_size((_, rows) => current_page(edit app, rows))
  })

  if app.is_at_top() {
    if ui.is_pressed(:char('['), help: "older run") { app.show_run(app.run_position - 1) }
    if ui.is_pressed(:char(']'), help: "newer run") { app.show_run(app.run_position + 1) }
  } else if ui.is_pressed(:escape, help: "back")
      or ui.is_pressed(:left)
      or ui.is_pressed(:char('h')) {
    app.go_back()
  }

  if ui.is_pressed(:char('q'), help: "quit") { ui.quit() }
  ui.key_help()
}

fn current_page(edit app: App, rows: Size) {
  if edit app.test is some(page) {
    test_page.show(edit page, app.archive.runs, rows)
  } else if app.group_row is some(row) {
    group_page(edit app, row, rows)
  } else {
    match app.tab {
      :failures => failures(edit app, rows)
      :tests(fate) => tests_page(edit app, fate)
      :runs => runs_page(edit app, rows)
    }
  }
}

fn heading(app: App) {
  run = app.run()
  ui.row(gap: 2, () => {
    ui.label("{run.title()}  revision {run.revision}", style: strong, width: :fill)
    ui.label("run {app.run_position + 1} of {app.archive.runs.size}", style: muted)
  })

  var totals: List<Styled> = [Styled { text: "{run.failure_count()} failed of {run.cases.size}:" }]
  for kind in Kind.all {
    text = "  {app.failure_count(kind)} {kind.name}"
    totals.push(Styled { text, style: Style { color: kind_color(kind) } })
  }

  changed = app.changed_count()
  if changed > 0 {
    totals.push(Styled { text: "  ({changed} changed)", style: strong })
  }

  ui.styled_text(totals, wraps: false)
  for text in warnings.of(app.archive, app.run_position) { ui.label(text, style: warning) }
}

table fate_words(fate: Fate) -> (Str, Str) {
  :fixed        => ("Fixed", "were failing, and pass on this revision")
  :not_run      => ("Not run", "were failing, and are skipped or missing in this run, or lost a case")
  :erratic_pass => ("Erratic passes", "passed, but have both passed and failed on one revision")
}

const tabs: List<(Char, Tab)> = [
  ('1', :failures),
  ('2', :tests(:fixed)),
  ('3', :tests(:not_run)),
  ('4', :tests(:erratic_pass)),
  ('5', :runs),
]

fn tab_bar(edit app: App) {
  ui.row(
    gap: 2,
    () => for (key, tab) in tabs {
      title = match tab {
        :failures => "Failures ({app.run().failure_count()})"
        :tests(fate) => "{fate_words(fate).0} ({app.tests_with(fate).size})"
        :runs => "Runs"
      }

      style = if tab == app.tab {
        Style { color: :cyan, bold: true, underline: true }
      } else {
        muted
      }

      ui.label("{key} {title}", style: style)
      if ui.is_pressed(:char(key)) { app.show_tab(tab) }
    },
  )
}

fn kind_words(group: Group) -> Text {
  if group.is_changed { "changed {group.kind.name}" } else { group.kind.name }
}

// The messages only give up room for the longer kinds in a run that has a changed failure.
fn group_columns(has_changes: Bool) -> List<ui.TableColumn> {
  widest = if has_changes { "changed longstanding" } else { "longstanding" }
  [
    ui.TableColumn { title: "Kind", width: :fixed(widest.size) },
    ui.TableColumn { title: "Tests", width: :fit, align: :right },
    ui.TableColumn { title: "Message" },
  ]
}

fn failures(edit app: App, rows: Size) {
  groups = app.groups()
  if groups.is_empty() { return empty_page("Nothing failed in this run.") }

  columns = group_columns(app.changed_count() > 0)
  row = ui.table_list("groups", columns, groups.size, app.row, (at, column) => {
    group = groups[at]
    match column {
      0 => ui.label(kind_words(group), style: Style { color: kind_color(group.kind) })
      1 => ui.label("{group.cases.size}", align: :right)
      else => ui.label(one_line(app.summary(at)))
    }
  })

  text_panel("Message", one_line(app.summary(row)), room: rows - min_table_rows)
  app.row = with_letter_keys(row, groups.size)
  if is_opened() { app.group_row = 0 }
}

fn group_page(edit app: App, selected: Size, rows: Size) {
  group = app.groups()[app.row]
  run = app.run()
  ui.row(gap: 1, () => {
    style = Style { color: kind_color(group.kind), bold: true }
    ui.label("{group.cases.size} {kind_words(group)}:", style: style)
    ui.label(one_line(app.summary(app.row)), style: strong, width: :fill)
  })

  row = ui.list(
    "tests",
    group.cases.size,
    selected,
    at => test_label(run.cases[group.cases[at]].test),
  )

  // The group's heading and the chosen test take a row each.
  text_panel("Message", one_line(message_of(run, group.cases[row])), room: rows - 2)
  app.group_row = with_letter_keys(row, group.cases.size)
  if is_opened() { app.open_failure() }
}

// The name is first, since a narrow screen cuts off the end.
fn test_label(test: TestName) {
  pieces: List<Styled> = [
    Styled { text: one_line(test.name) },
    Styled { text: "  {test.scope}", style: muted },
  ]
  ui.styled_text(pieces, wraps: false)
}

const text_panel_rows = 5

// The panel shrinks to the rows that its list can spare, and goes if none of its text would show.
fn text_panel(title: Str, text: Str, room: Int) {
  if room <= border_rows { return }
  ui.panel(title, height: :fixed(min(room, text_panel_rows)), () => ui.text(text))
}

fn empty_page(text: Str) {
  ui.text(text)
  ui.spacer()
}

fn tests_page(edit app: App, fate: Fate) {
  count = app.tests_with(fate).size
  ui.label("Tests that {fate_words(fate).1}:", style: muted)
  if count == 0 { return empty_page("None.") }

  row = ui.list(fate.name, count, app.row, at => test_label(app.tests_with(fate)[at]))
  app.row = with_letter_keys(row, count)
  if is_opened() { app.open_test(app.tests_with(fate)[row]) }
}

const run_columns = [
  ui.TableColumn { title: "Run" },
  ui.TableColumn { title: "Revision", width: :at_most(16) },
  ui.TableColumn { title: "Time (UTC)", width: :fit },
  ui.TableColumn { title: "Failed", width: :fixed(7), align: :right },
  ui.TableColumn { title: "Tests", width: :fixed(7), align: :right },
]

// The line that says which order is used takes a row above the table.
const min_run_list_rows = 1 + min_table_rows

// The reports that were left out follow the runs.
fn runs_page(edit app: App, rows: Size) {
  reports = copy app.archive
  newest = reports.runs.size - 1
  count = reports.runs.size + reports.left_out.size
  order = match reports.order {
    :by_time => "Newest first, by their timestamps."
    :by_name => "Newest first, going by their names, since not all have a timestamp."
  }

  if rows >= min_run_list_rows { ui.label(order, style: muted) }
  row = ui.table_list("runs", run_columns, count, app.row, (at, column) => {
    if at <= newest { return run_cell(reports.runs[newest - at], column) }
    if column == 0 {
      ui.label(reports.left_out[at - newest - 1].name, style: warning)
    }

    if column == 1 { ui.label("left out", style: warning) }
  })

  app.row = with_letter_keys(row, count)
  if row > newest {
    reason = reports.left_out[row - newest - 1].reason
    text_panel("Why it's left out", reason, room: rows - min_run_list_rows)
  } else if is_opened() {
    app.show_run(newest - row)
    app.show_tab(:failures)
  }
}

fn run_cell(run: Run, column: Size) {
  match column {
    0 => ui.label(run.title())
    1 => ui.label(run.revision)
    2 => if run.notes.time is some(moment) { ui.label(to_the_minute(moment)) }
    3 => ui.label("{run.failure_count()}", align: :right)
    else => ui.label("{run.cases.size}", align: :right)
  }
}

fn to_the_minute(moment: Moment) -> Text {
  clock = time.time_of_day(moment)
  "{time.date(moment)} {clock.hour.zero_pad(2)}:{clock.minute.zero_pad(2)}"
}
