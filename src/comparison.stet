// Finds a test's expected and actual output. JUnit reports have no place for them, so they're
// picked out of the wording that common assertion libraries use.
import ./results { Problem }
import ./stack

pub data Comparison { expected: Text, actual: Text }

// A message is often the start of the details, or those with their line breaks dropped, so the
// details are tried first.
pub fn find(problem: Problem) -> Comparison? {
  (message, details) = (words_of(problem.message), words_of(problem.details))
  from_diff(details)
    else from_labels(details)
    else from_diff(message)
    else from_labels(message)
    else from_sentence(message.join("\n"))
    else from_sentence(details.join("\n"))
}

fn words_of(text: Str) -> List<Str> { stack.without_source(stack.lines_before(text)) }

// Jest and Node print a diff, in which - marks what was expected.
fn from_diff(lines: [Str]) -> Comparison? {
  heading =
    try lines.find_where(line => line == "+ actual - expected" or line.starts_with("+ Received"))
  var expected = List<Str>(), actual = List<Str>()
  for line in without_leading_blanks(lines[heading + 1..]) {
    mark = line.first_bytes(2)
    text = line[mark.size..]
    match mark.trim_end() {
      "-" => expected.push(text)
      "+" => actual.push(text)
      "" if not line.is_empty() => {
        expected.push(text)
        actual.push(text)
      }
      "@@" | ".." => {}  // These mark lines that the runner left out.
      else => break
    }
  }

  if expected == actual { return none }
  Comparison { expected: expected.join("\n"), actual: actual.join("\n") }
}

fn without_leading_blanks(lines: [Str]) -> [Str] {
  lines[lines.find_where(line => not line.is_blank()) else lines.size..]
}

const expected_labels = ["expected", "expected output", "expected value", "want"]
const actual_labels = ["actual", "actual output", "received", "but was", "but", "got"]

// Reads lines such as "Expected: 1" and "Received: 2", in either order. The first value runs up to
// the second label.
fn from_labels(lines: [Str]) -> Comparison? {
  is_rust = lines.any(line => line.contains("left == right"))
  expected_at = try find_label(lines, if is_rust { ["right"][..] } else { expected_labels[..] })
  actual_at = try find_label(lines, if is_rust { ["left"][..] } else { actual_labels[..] })
  first_at = min(expected_at, actual_at)
  second_at = max(expected_at, actual_at)

  first = labeled_value(lines[first_at..second_at])
  second = labeled_value(last_value_lines(lines[second_at..]))
  if expected_at < actual_at { return Comparison { expected: first, actual: second } }
  Comparison { expected: second, actual: first }
}

fn find_label(lines: [Str], labels: [Str]) -> Size? {
  lines.find_where(line => labels.any(label => has_label(line, label)))
}

fn has_label(line: Str, label: Str) -> Bool {
  line.cut(':') is (start, some(_)) and start.trim().equals_no_case_ascii(label)
}

// A block below its label runs to the end. A value beside its label is followed by the runner's own
// remarks, which come after a blank line or are indented less.
fn last_value_lines(lines: [Str]) -> [Str] {
  if after_label(lines[0]).is_empty() { return lines }
  end = lines.find_where(line => line.is_blank() or indent(line) < indent(lines[0]))
  lines[..end else lines.size]
}

fn indent(line: Str) -> Int { line.size - line.trim_start().size }

fn after_label(line: Str) -> Str {
  (line.cut(':').1 else panic("a label ends in a colon")).trim_start()
}

fn labeled_value(lines: [Str]) -> Text {
  on_label_line = after_label(lines[0])
  below = lines[1..].join("\n")
  if on_label_line.is_empty() { return below.trim_end_chars("\n") }
  "{on_label_line}\n{below}".trim_end_chars("\n")
}

type Side = expected | actual

// The wording around two values. With no `close`, the second value ends with its line.
table Sentence | open: Str     | middle: Str     | close: Str | first: Side {
  junit4       | "expected:<"  | "> but was:<"   | ">"        | :expected
  junit5       | "expected: <" | "> but was: <"  | ">"        | :expected
  testng       | "expected ["  | "] but found [" | "]"        | :expected
  but_got      | "expected "   | " but got "     | ""         | :expected
  comma_got    | "expected "   | ", got "        | ""         | :expected
  go_got       | "got "        | ", want "       | ""         | :actual
  go_call      | ") = "        | ", want "       | ""         | :actual
  chai         | "expected "   | " to equal "    | ""         | :actual
  node         | "equal:\n\n"  | " !== "         | ""         | :actual
  pytest       | "assert "     | " == "          | ""         | :actual
}

fn from_sentence(text: Str) -> Comparison? {
  lower = text.lower_ascii()
  for sentence in Sentence.all {
    start = (find_at_word(lower, sentence.open) else continue) + sentence.open.size
    (first, some(rest)) = text[start..].cut_text(sentence.middle) else continue
    if sentence.close.is_empty() and first.has('\n') { continue }

    second = if sentence.close.is_empty() {
      rest.cut('\n').0
    } else {
      rest.cut_last_text(sentence.close).0
    }

    return match sentence.first {
      :expected => Comparison { expected: first, actual: second }
      :actual => Comparison { expected: second, actual: first }
    }
  }

  none
}

// Finds `phrase` where it isn't the end of a longer word, as "expected" is of "unexpected".
fn find_at_word(text: Str, phrase: Str) -> Size? {
  var from = 0
  while text.bytes[from..].find_bytes(phrase) is some(offset) {
    at = from + offset
    if at == 0 or not phrase[0].is_letter() or not text[at - 1].is_letter() { return at }
    from = at + 1
  }

  none
}
