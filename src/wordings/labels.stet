// Reads values that follow labels, as in the lines "Expected: 1" and "Received: 2".
import /src/comparison { Ambiguous, Comparison }
import /src/quotes

// Where a failure has several of these, the earlier is the label, and the later is in a value.
const expected_labels = ["expected", "expected output", "expected value", "want"]
const actual_labels = ["actual", "actual output", "but was", "received", "but", "got"]

pub fn read(text: Str) -> Comparison? {
  lines = quotes.lines(text)
  is_rust = text.contains("left == right")
  if is_rust and after_labels(lines, ["right"], ["left"]) is some(found) { return found }
  after_labels(lines, expected_labels, actual_labels)
}

// The labels can be in either order. The first value runs up to the second label.
fn after_labels(lines: [Str], for_expected: [Str], for_actual: [Str]) -> Comparison? {
  expected_at = try find_label(lines, for_expected)
  actual_at = try find_label(lines, for_actual)
  first_at = min(expected_at, actual_at)
  second_at = max(expected_at, actual_at)
  if has_rival_label(lines, first_at, second_at) { fail Ambiguous {} }

  first = labeled_value(lines[first_at..second_at])
  second = labeled_value(last_value_lines(lines[second_at..]))
  if expected_at < actual_at { return Comparison { expected: first, actual: second } }
  Comparison { expected: second, actual: first }
}

// If the second label comes again, either may be part of a value. That isn't so if it's indented
// more, or follows the first label again, as another assertion's does.
fn has_rival_label(lines: [Str], first_at: Size, second_at: Size) -> Bool {
  first = lines[first_at].cut(':').0.trim()
  second = lines[second_at].cut(':').0.trim()
  for line in lines[second_at + 1..] {
    if has_label(line, first) { return false }
    if has_label(line, second) and indent(line) <= indent(lines[second_at]) { return true }
  }

  false
}

fn find_label(lines: [Str], labels: [Str]) -> Size? {
  for label in labels {
    if lines.find_where(line => has_label(line, label)) is some(at) { return at }
  }

  none
}

fn has_label(line: Str, label: Str) -> Bool {
  line.cut(':') is (start, some(_)) and start.trim().equals_no_case_ascii(label)
}

// A block below its label runs to the end. A value beside its label is followed by the runner's own
// remarks, which come after a blank line or are indented less.
fn last_value_lines(lines: [Str]) -> [Str] {
  if after_label(lines[0]).is_empty() { return lines }
  end = lines.find_where(line => line.is_blank() or indent(line) < indent(lines[0]))
  lines[..end else lines.size]
}

fn indent(line: Str) -> Int { line.size - line.trim_start().size }

fn after_label(line: Str) -> Str {
  (line.cut(':').1 else panic("a label ends in a colon")).trim_start()
}

fn labeled_value(lines: [Str]) -> Text {
  on_label_line = after_label(lines[0])
  below = lines[1..].join("\n")
  if on_label_line.is_empty() { return below.trim_end_chars("\n") }
  "{on_label_line}\n{below}".trim_end_chars("\n")
}
