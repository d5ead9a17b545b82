// Shows the screen after some keys, with no terminal. To run the real main on files instead, see
// `run_main` in main.tests.
import extra/term_ui as ui
import extra/tui
import ./app { App }
import ./archive { Archive }
import ./history { Streak }
import ./view
import ./widgets { one_line }

pub const up = "\x1b[A"
pub const down = "\x1b[B"
pub const right = "\x1b[C"
pub const left = "\x1b[D"
pub const page_up = "\x1b[5~"
pub const page_down = "\x1b[6~"
pub const home = "\x1b[H"
pub const end = "\x1b[F"
pub const escape = "\x1b"

// The corner of the history's panel, which is below the reasons on a test's page.
pub const history_top = "╭"

pub fn render(edit session: ui.Session, edit app: App) -> tui.Frame {
  session.render((edit provider) => with ui.View = edit provider { view.show(edit app) })
}

pub fn frame_of(
  take reports: Archive,
  keys: Str = "",
  size: (Size, Size) = (80, 24),
  forget: Streak? = none,
) -> tui.Frame {
  var app = App.new(reports, forget), session = ui.Session.new(size)
  session.send_keys(keys, uses_alt: false)
  render(edit session, edit app)
}

// Returns the frame's text, with each run of spaces as one.
pub fn text_of(frame: tui.Frame) -> Text {
  frame.text().lines().map(line => one_line(line)).join("\n")
}

pub fn chosen_row(frame: tui.Frame) -> Text { one_line(ui.highlighted_text(frame)) }

pub fn screen_of(take reports: Archive, keys: Str = "", forget: Streak? = none) -> Text {
  text_of(frame_of(reports, keys, forget: forget))
}

pub fn without_sides(screen: Str) -> Text {
  screen.lines().map(line => one_line(line.split_text("│").join(""))).join("\n")
}
