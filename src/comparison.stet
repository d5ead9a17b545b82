// Finds a test's expected and actual output. JUnit reports have no place for them, so they're
// picked out of the wording that common assertion libraries use.
import ./quotes
import ./results { Problem }
import ./stack
import ./wordings/python

pub data Comparison { expected: Text, actual: Text }

// The wording can be read in two ways.
pub data Ambiguous {}

pub fn find(problem: Problem) -> Comparison? {
  first_reading(problem) catch Ambiguous(_) { none }
}

// The more exact forms are tried first, since a value can hold the wording of a looser one. For a
// form with several lines, so are the details, since the message may have lost its line breaks.
fn first_reading(problem: Problem) -> Comparison? {
  (message, details) = (words_of(problem.message), words_of(problem.details))
  from_diff(details)
    else from_diff(message)
    else from_brackets(python.without_diff(problem.message))  // Its lines would have lost each CR.
    else from_brackets(details)
    else from_labels(details)
    else from_labels(message)
    else from_sentence(message)
    else from_sentence(details)
}

fn words_of(text: Str) -> Text {
  python.without_diff(python.without_source(stack.lines_before(text)).join("\n"))
}

// Jest and Node print a diff, in which - marks what was expected.
fn from_diff(text: Str) -> Comparison? {
  var expected = List<Str>(), actual = List<Str>()
  for row in try (node_rows(text) else jest_rows(text)) {
    mark = row.first_bytes(2)
    line = row[mark.size..]
    match mark.trim_end() {
      "-" => expected.push(line)
      "+" => actual.push(line)
      "" => {
        expected.push(line)
        actual.push(line)
      }
      else => {}  // This marks lines that the runner left out.
    }
  }

  if expected == actual { return none }
  Comparison { expected: expected.join("\n"), actual: actual.join("\n") }
}

// A blank line that both sides have has no mark.
fn jest_rows(text: Str) -> List<Str>? {
  below = try lines_below(text, "+ Received")
  rows = below[..below.find_where(line => not is_row(line) and not line.is_empty()) else below.size]
  rows[try rows.find_where(is_row)..(try rows.find_last_where(is_row)) + 1]
}

// Remarks come before a blank line, and a last line may point at where two strings differ.
fn node_rows(text: Str) -> List<Str>? {
  lines = try lines_below(text, "+ actual - expected")
  below = lines[(try lines.find_where(line => line.is_blank())) + 1..]
  rows = below[..below.find_where(line => not is_row(line)) else below.size]
  if rows.last()?.trim() == "^" { rows[..rows.size - 1] } else { rows }
}

fn lines_below(text: Str, heading: Str) -> List<Str>? {
  at = try "\n{quotes.masked(text)}".find_bytes("\n{heading}")
  (try text[at..].cut('\n').1).lines()
}

fn is_row(line: Str) -> Bool {
  line is "-" | "+" or ["- ", "+ ", "  ", "@@", ".."].any(mark => line.starts_with(mark))
}

// Where a failure has several of these, the earlier is the label, and the later is in a value.
const expected_labels = ["expected", "expected output", "expected value", "want"]
const actual_labels = ["actual", "actual output", "but was", "received", "but", "got"]

fn from_labels(text: Str) -> Comparison? {
  lines = quotes.lines(text)
  is_rust = text.contains("left == right")
  if is_rust and after_labels(lines, ["right"], ["left"]) is some(found) { return found }
  after_labels(lines, expected_labels, actual_labels)
}

// Reads lines such as "Expected: 1" and "Received: 2", in either order. The first value runs up to
// the second label.
fn after_labels(lines: [Str], for_expected: [Str], for_actual: [Str]) -> Comparison? {
  expected_at = try find_label(lines, for_expected)
  actual_at = try find_label(lines, for_actual)
  first_at = min(expected_at, actual_at)
  second_at = max(expected_at, actual_at)
  if has_rival_label(lines, first_at, second_at) { fail Ambiguous {} }

  first = labeled_value(lines[first_at..second_at])
  second = labeled_value(last_value_lines(lines[second_at..]))
  if expected_at < actual_at { return Comparison { expected: first, actual: second } }
  Comparison { expected: second, actual: first }
}

// If the second label comes again, either may be part of a value. That isn't so if it's indented
// more, or follows the first label again, as another assertion's does.
fn has_rival_label(lines: [Str], first_at: Size, second_at: Size) -> Bool {
  first = lines[first_at].cut(':').0.trim()
  second = lines[second_at].cut(':').0.trim()
  for line in lines[second_at + 1..] {
    if has_label(line, first) { return false }
    if has_label(line, second) and indent(line) <= indent(lines[second_at]) { return true }
  }

  false
}

fn find_label(lines: [Str], labels: [Str]) -> Size? {
  for label in labels {
    if lines.find_where(line => has_label(line, label)) is some(at) { return at }
  }

  none
}

fn has_label(line: Str, label: Str) -> Bool {
  line.cut(':') is (start, some(_)) and start.trim().equals_no_case_ascii(label)
}

// A block below its label runs to the end. A value beside its label is followed by the runner's own
// remarks, which come after a blank line or are indented less.
fn last_value_lines(lines: [Str]) -> [Str] {
  if after_label(lines[0]).is_empty() { return lines }
  end = lines.find_where(line => line.is_blank() or indent(line) < indent(lines[0]))
  lines[..end else lines.size]
}

fn indent(line: Str) -> Int { line.size - line.trim_start().size }

fn after_label(line: Str) -> Str {
  (line.cut(':').1 else panic("a label ends in a colon")).trim_start()
}

fn labeled_value(lines: [Str]) -> Text {
  on_label_line = after_label(lines[0])
  below = lines[1..].join("\n")
  if on_label_line.is_empty() { return below.trim_end_chars("\n") }
  "{on_label_line}\n{below}".trim_end_chars("\n")
}

// The wording around an expected and an actual value, which can have several lines.
table Brackets | open: Str     | middle: Str     | close: Str {
  junit4       | "expected:<"  | "> but was:<"   | ">"
  junit5       | "expected: <" | "> but was: <"  | ">"
  testng       | "expected ["  | "] but found [" | "]"
}

// The earliest form is the assertion's, and any other is in a value.
fn from_brackets(text: Str) -> Comparison? {
  bare = quotes.masked(text)
  starts = Brackets.all.filter_map(form => find_phrase(bare, form.open).map(at => (at, form)))
  for (at, form) in starts.sorted_by(start => start.0) {
    if form.read(text[at + form.open.size..]) is some(found) { return found }
  }

  none
}

fn Brackets.read(self, values: Str) -> Comparison? {
  first_quoted = quotes.whole_value_size(values, @middle)
  middle_at = first_quoted + try values[first_quoted..].find_bytes(@middle)
  rest = values[middle_at + @middle.size..]
  quoted = quotes.whole_value_size(rest, @close)

  // Another failed assertion may follow, on a line of its own.
  var own = rest[quoted..]
  if own.contains(@middle) {
    up_to_next = own[..find_phrase(own, @open) else own.size]
    own = up_to_next.cut_last('\n').0
    if up_to_next.contains(@middle) or not own.contains(@close) { fail Ambiguous {} }
  }

  Comparison { expected: values[..middle_at], actual: rest[..quoted] + own.cut_last_text(@close).0 }
}

type Side = expected | actual

// The wording before and between two values, which end with their line.
table Sentence | open: Str    | middle: Str  | first: Side {
  but_got      | "expected "  | " but got "  | :expected
  comma_got    | "expected "  | ", got "     | :expected
  go_got       | "got "       | ", want "    | :actual
  go_call      | ") = "       | ", want "    | :actual
  chai         | "expected "  | " to equal " | :actual
  node         | "equal:\n\n" | " !== "      | :actual
}

fn from_sentence(text: Str) -> Comparison? {
  bare = quotes.masked(text)
  if find_phrase(bare, python.assert) is some(at)
      and python.read_assertion(text[at + python.assert.size..].cut('\n').0) is some(found) {
    if sentence_readings(bare, at, at) > 0 { fail Ambiguous {} }
    return found
  }

  for sentence in Sentence.all {
    at = find_phrase(bare, sentence.open) else continue
    start = at + sentence.open.size
    line = bare[start..].cut('\n').0
    middle_at = start + (line.find_bytes(sentence.middle) else continue)
    if sentence_readings(bare, at, start) > 1 { fail Ambiguous {} }

    first = text[start..middle_at]
    second = text[middle_at + sentence.middle.size..start + line.size]
    return match sentence.first {
      :expected => Comparison { expected: first, actual: second }
      :actual => Comparison { expected: second, actual: first }
    }
  }

  none
}

// Counts the ways to read a sentence in the lines from one position to another, up to two a form.
fn sentence_readings(bare: Str, from: Size, to: Size) -> Int {
  line_start = if bare[..from].find_last('\n') is some(at) { at + 1 } else { 0 }
  start = bare[..line_start].trim_suffix(Sentence.node.open).size  // That's above its values.
  lines = bare[start..to + bare[to..].find_or_end('\n')]
  Sentence.all.sum(sentence => {
    values = after_phrase(lines, sentence.open) else return 0
    (first, some(second)) = values.cut_text(sentence.middle) else return 0
    has_another = find_phrase(first, sentence.open) is not none or second.contains(sentence.middle)
    if has_another { 2 } else { 1 }
  })
}

fn after_phrase(text: Str, phrase: Str) -> Str? {
  text[(try find_phrase(text, phrase)) + phrase.size..]
}

// Finds `phrase` in any case, unless it ends a longer word, as "expected" does "unexpected".
fn find_phrase(text: Str, phrase: Str) -> Size? {
  lower = text.lower_ascii()
  var from = 0
  while lower.bytes[from..].find_bytes(phrase) is some(offset) {
    at = from + offset
    if at == 0 or not phrase[0].is_letter() or not text[at - 1].is_letter() { return at }
    from = at + 1
  }

  none
}
