// Finds the marks that a runner puts below the place where two values differ.

// A pointer goes altogether, since a number's width can also decide whether a runner prints one.
pub fn removed_from(message: Str) -> Text {
  var kept = List<Str>(), above: Str? = none
  for line in message.split('\n') {
    is_pointer = above is some(row) and (is_caret_line(line) or is_hint_line(line, row))
    if not is_pointer { kept.push(line) }
    above = line
  }

  // Node's messages have lost their line breaks, so their pointer is at the end of the last row.
  text = kept.join("\n")
  if text.ends_with("  ^") { text.trim_suffix("^").trim_end_chars(" ") } else { text }
}

// NUnit leads up to its caret with dashes, and compilers underline the rest with tildes.
const caret_line_chars = ascii_set(" \t\r^-~")

fn is_caret_line(line: Str) -> Bool {
  line.bytes.skip(0, caret_line_chars) == line.size and line.has('^')
}

const hint_chars = ascii_set(" \t^+-")

// Python's diffs have a line such as "?   - ^^" below a row that changed.
fn is_hint_line(line: Str, above: Str) -> Bool {
  hints = without_margin(line).strip_prefix("? ") else return false
  hints.bytes.skip(0, hint_chars) == hints.size
    and without_margin(above).first_bytes(2) is "- " | "+ "
}

// pytest marks each line of an error with an E.
fn without_margin(line: Str) -> Str { line.trim_prefix("E ").trim() }
