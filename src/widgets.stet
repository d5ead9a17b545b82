// The pieces that the pages share.
import extra/term_ui as ui
import extra/tui { Color, Style }
import ./history { Kind }

// A piece of text in one style. The library's name for it would be taken for a test run.
pub type Styled = tui.Run

pub const muted = Style { dim: true }
pub const strong = Style { bold: true }

// A table needs its header and its chosen row, and a panel's border takes a row above and below.
pub const min_table_rows = 2
pub const border_rows = 2

pub table kind_color(kind: Kind) -> Color {
  :new          => :red
  :longstanding => :yellow
  :erratic      => :magenta
}

// This is more than a row of any screen can show, and spares it from laying out a huge message.
const row_bytes = 2000

pub fn one_line(text: Str) -> Text { text.first_bytes(row_bytes).words().list().join(" ") }

// Adds j and k to a list's own keys.
pub fn with_letter_keys(row: Size, count: Size) -> Size {
  if ui.is_pressed(:char('j')) and row + 1 < count { return row + 1 }
  if ui.is_pressed(:char('k')) and row > 0 { return row - 1 }
  row
}

pub fn is_opened() -> Bool {
  ui.is_pressed(:enter, help: "open") or ui.is_pressed(:right) or ui.is_pressed(:char('l'))
}
