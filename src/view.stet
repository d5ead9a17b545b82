// What the screen shows, and what each key does.
import extra/term_ui as ui
import extra/tui { Run, Style }
import ./app { App, message_of }
import ./history { Kind }
import ./results { TestName }
import ./test_page
import ./widgets { is_opened, kind_color, muted, one_line, strong, with_letter_keys }

// This runs again after every key, so change the state only inside a handler.
pub fn show(edit app: App) {
  heading(app)
  if edit app.test is some(page) {
    test_page.show(edit page, app.archive.runs)
  } else if app.group_row is some(row) {
    group_page(edit app, row)
  } else {
    failures(edit app)
  }

  if app.is_at_top() {
    if ui.is_pressed(:char('['), help: "older run") { app.show_run(app.run_position - 1) }
    if ui.is_pressed(:char(']'), help: "newer run") { app.show_run(app.run_position + 1) }
  } else if ui.is_pressed(:escape, help: "back")
      or ui.is_pressed(:left)
      or ui.is_pressed(:char('h')) {
    app.go_back()
  }

  if ui.is_pressed(:char('q'), help: "quit") { ui.quit() }
  ui.key_help()
}

fn heading(app: App) {
  run = app.run()
  ui.row(gap: 2, () => {
    ui.label("{run.name}  revision {run.revision}", style: strong, width: :fill)
    ui.label("run {app.run_position + 1} of {app.archive.runs.size}", style: muted)
  })

  var totals: List<Run> = [Run { text: "{run.failure_count()} failed of {run.cases.size}:" }]
  for kind in Kind.all {
    text = "  {app.failure_count(kind)} {kind.name}"
    totals.push(Run { text, style: Style { color: kind_color(kind) } })
  }

  ui.styled_text(totals, wraps: false)
  if app.archive.left_out.first() is some(first) {
    count = app.archive.left_out.size.with_noun("report", "reports")
    warning = "{count} left out. {first.name}: {first.reason}"
    ui.label(warning, style: Style { color: :yellow, bold: true })
  }
}

const group_columns = [
  ui.TableColumn { title: "Kind", width: :fixed(12) },
  ui.TableColumn { title: "Tests", width: :fit, align: :right },
  ui.TableColumn { title: "Message" },
]

fn failures(edit app: App) {
  groups = app.groups()
  if groups.is_empty() { return empty_page("Nothing failed in this run.") }

  ui.separator()
  row = ui.table_list("groups", group_columns, groups.size, app.row, (at, column) => {
    group = groups[at]
    match column {
      0 => ui.label(group.kind.name, style: Style { color: kind_color(group.kind) })
      1 => ui.label("{group.cases.size}", align: :right)
      else => ui.label(one_line(app.summary(at)))
    }
  })

  ui.panel("Message", height: :fixed(5), () => ui.text(one_line(app.summary(row))))
  app.row = with_letter_keys(row, groups.size)
  if is_opened() { app.group_row = 0 }
}

fn group_page(edit app: App, selected: Size) {
  group = app.groups()[app.row]
  run = app.run()
  ui.separator()
  ui.row(gap: 1, () => {
    style = Style { color: kind_color(group.kind), bold: true }
    ui.label("{group.cases.size} {group.kind.name}:", style: style)
    ui.label(one_line(app.summary(app.row)), style: strong, width: :fill)
  })

  row = ui.list(
    "tests",
    group.cases.size,
    selected,
    at => test_label(run.cases[group.cases[at]].test),
  )
  ui.panel("Message", height: :fixed(5), () => ui.text(one_line(message_of(run, group.cases[row]))))
  app.group_row = with_letter_keys(row, group.cases.size)
  if is_opened() { app.open_failure() }
}

// The name is first, since a narrow screen cuts off the end.
fn test_label(test: TestName) {
  runs: List<Run> = [
    Run { text: one_line(test.name) },
    Run { text: "  {test.scope}", style: muted },
  ]
  ui.styled_text(runs, wraps: false)
}

fn empty_page(text: Str) {
  ui.separator()
  ui.text(text)
  ui.spacer()
}
