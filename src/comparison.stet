// Finds a test's expected and actual output. JUnit reports have no place for them, so they're
// picked out of the wording that common assertion libraries use.
import ./results { Problem }
import ./stack

pub data Comparison { expected: Text, actual: Text }

// The more exact forms are tried first, since a value can hold the wording of a looser one. For a
// form with several lines, so are the details, since the message may have lost its line breaks.
pub fn find(problem: Problem) -> Comparison? {
  (message, details) = (words_of(problem.message), words_of(problem.details))
  from_diff(details)
    else from_diff(message)
    else from_brackets(problem.message)  // Its lines would have lost each CR.
    else from_brackets(details.join("\n"))
    else from_labels(details)
    else from_labels(message)
    else from_sentence(message)
    else from_sentence(details)
}

fn words_of(text: Str) -> List<Str> { stack.without_source(stack.lines_before(text)) }

// Jest and Node print a diff, in which - marks what was expected.
fn from_diff(lines: [Str]) -> Comparison? {
  var expected = List<Str>(), actual = List<Str>()
  for row in try (node_rows(lines) else jest_rows(lines)) {
    mark = row.first_bytes(2)
    text = row[mark.size..]
    match mark.trim_end() {
      "-" => expected.push(text)
      "+" => actual.push(text)
      "" => {
        expected.push(text)
        actual.push(text)
      }
      else => {}  // This marks lines that the runner left out.
    }
  }

  if expected == actual { return none }
  Comparison { expected: expected.join("\n"), actual: actual.join("\n") }
}

// A blank line that both sides have has no mark.
fn jest_rows(lines: [Str]) -> [Str]? {
  below = lines[(try lines.find_where(line => line.starts_with("+ Received"))) + 1..]
  rows = below[..below.find_where(line => not is_row(line) and not line.is_empty()) else below.size]
  rows[try rows.find_where(is_row)..(try rows.find_last_where(is_row)) + 1]
}

// Remarks come before a blank line, and a last line may point at where two strings differ.
fn node_rows(lines: [Str]) -> [Str]? {
  heading = try lines.find_where(line => line.starts_with("+ actual - expected"))
  below = lines[heading + (try lines[heading..].find_where(line => line.is_blank())) + 1..]
  rows = below[..below.find_where(line => not is_row(line)) else below.size]
  if rows.last()?.trim() == "^" { rows[..rows.size - 1] } else { rows }
}

fn is_row(line: Str) -> Bool {
  line is "-" | "+" or ["- ", "+ ", "  ", "@@", ".."].any(mark => line.starts_with(mark))
}

// Where a failure has several of these, the earlier is the label, and the later is in a value.
const expected_labels = ["expected", "expected output", "expected value", "want"]
const actual_labels = ["actual", "actual output", "but was", "received", "but", "got"]

fn from_labels(lines: [Str]) -> Comparison? {
  is_rust = lines.any(line => line.contains("left == right"))
  if is_rust and after_labels(lines, ["right"], ["left"]) is some(found) { return found }
  after_labels(lines, expected_labels, actual_labels)
}

// Reads lines such as "Expected: 1" and "Received: 2", in either order. The first value runs up to
// the second label.
fn after_labels(lines: [Str], for_expected: [Str], for_actual: [Str]) -> Comparison? {
  expected_at = try find_label(lines, for_expected)
  actual_at = try find_label(lines, for_actual)
  first_at = min(expected_at, actual_at)
  second_at = max(expected_at, actual_at)

  first = labeled_value(lines[first_at..second_at])
  second = labeled_value(last_value_lines(lines[second_at..]))
  if expected_at < actual_at { return Comparison { expected: first, actual: second } }
  Comparison { expected: second, actual: first }
}

fn find_label(lines: [Str], labels: [Str]) -> Size? {
  for label in labels {
    if lines.find_where(line => has_label(line, label)) is some(at) { return at }
  }

  none
}

fn has_label(line: Str, label: Str) -> Bool {
  line.cut(':') is (start, some(_)) and start.trim().equals_no_case_ascii(label)
}

// A block below its label runs to the end. A value beside its label is followed by the runner's own
// remarks, which come after a blank line or are indented less.
fn last_value_lines(lines: [Str]) -> [Str] {
  if after_label(lines[0]).is_empty() { return lines }
  end = lines.find_where(line => line.is_blank() or indent(line) < indent(lines[0]))
  lines[..end else lines.size]
}

fn indent(line: Str) -> Int { line.size - line.trim_start().size }

fn after_label(line: Str) -> Str {
  (line.cut(':').1 else panic("a label ends in a colon")).trim_start()
}

fn labeled_value(lines: [Str]) -> Text {
  on_label_line = after_label(lines[0])
  below = lines[1..].join("\n")
  if on_label_line.is_empty() { return below.trim_end_chars("\n") }
  "{on_label_line}\n{below}".trim_end_chars("\n")
}

// The wording around an expected and an actual value, which can have several lines.
table Brackets | open: Str     | middle: Str     | close: Str {
  junit4       | "expected:<"  | "> but was:<"   | ">"
  junit5       | "expected: <" | "> but was: <"  | ">"
  testng       | "expected ["  | "] but found [" | "]"
}

fn from_brackets(text: Str) -> Comparison? {
  for form in Brackets.all {
    (expected, some(rest)) =
      (after_phrase(text, form.open) else continue).cut_text(form.middle) else continue

    // Another failed assertion may follow, on a line of its own.
    own = if rest.contains(form.middle) {
      rest[..find_phrase(rest, form.open) else rest.size].cut_last('\n').0
    } else {
      rest
    }

    return Comparison { expected, actual: own.cut_last_text(form.close).0 }
  }

  none
}

type Side = expected | actual

// The wording before and between two values, which end with their line.
table Sentence | open: Str    | middle: Str  | first: Side {
  but_got      | "expected "  | " but got "  | :expected
  comma_got    | "expected "  | ", got "     | :expected
  go_got       | "got "       | ", want "    | :actual
  go_call      | ") = "       | ", want "    | :actual
  chai         | "expected "  | " to equal " | :actual
  node         | "equal:\n\n" | " !== "      | :actual
}

fn from_sentence(lines: [Str]) -> Comparison? {
  text = lines.join("\n")
  if after_phrase(text, "assert ") is some(rest)
      and from_equality(rest.cut('\n').0) is some(found) {
    return found
  }

  for sentence in Sentence.all {
    line = (after_phrase(text, sentence.open) else continue).cut('\n').0
    (first, some(second)) = line.cut_text(sentence.middle) else continue
    return match sentence.first {
      :expected => Comparison { expected: first, actual: second }
      :actual => Comparison { expected: second, actual: first }
    }
  }

  none
}

const equals = " == "

// Reads what pytest prints after "assert".
fn from_equality(assertion: Str) -> Comparison? {
  if assertion.starts_with("not ") { return none }
  at = try (find_outermost(assertion, equals) else find_only_equals(assertion))
  Comparison { expected: assertion[at + equals.size..], actual: assertion[..at] }
}

// Finds `operator` outside all quotes and brackets.
fn find_outermost(code: Str, operator: Str) -> Size? {
  var depth = 0, quote: u8? = none, is_escaped = false
  for at, byte in code.bytes {
    if quote is some(mark) {
      if byte == mark and not is_escaped { quote = none }
      is_escaped = byte == '\\' and not is_escaped
      continue
    }

    if depth == 0 and code.bytes[at..].starts_with(operator) { return at }
    match byte {
      '\'' | '"' => quote = byte
      '(' | '[' | '{' => depth += 1
      ')' | ']' | '}' => depth -= 1
      else => {}
    }
  }

  none
}

// Quotes and brackets needn't pair up in a value that pytest has shortened, or in an <object>.
fn find_only_equals(assertion: Str) -> Size? {
  (left, some(right)) = assertion.cut_text(equals) else return none
  is_loose = left.contains("...") or left.starts_with("<")
  if is_loose and not right.contains(equals) { left.size } else { none }
}

fn after_phrase(text: Str, phrase: Str) -> Str? {
  text[(try find_phrase(text, phrase)) + phrase.size..]
}

// Finds `phrase` in any case, unless it ends a longer word, as "expected" does "unexpected".
fn find_phrase(text: Str, phrase: Str) -> Size? {
  lower = text.lower_ascii()
  var from = 0
  while lower.bytes[from..].find_bytes(phrase) is some(offset) {
    at = from + offset
    if at == 0 or not phrase[0].is_letter() or not text[at - 1].is_letter() { return at }
    from = at + 1
  }

  none
}
