// All that's special about the failures of Python's unittest and pytest.
import /src/comparison { Ambiguous, Comparison }
import /src/quotes

// pytest prints a failed comparison as `assert actual == expected`.
pub const assert = "assert "
const equals = " == "

// A traceback comes before the error, and quotes the source of each frame.
pub fn without_source(lines: [Str]) -> List<Str> {
  // pytest marks each line of the error with an E.
  marked = lines.filter(line => line == "E" or line.starts_with("E   ")).map(line => line[1..])
  if marked.first() is some(first) and lines.any(line => line.contains(".py:")) {
    margin = first[..first.size - first.trim_start().size]
    return marked.map(line => line.trim_prefix(margin))
  }

  var kept = List<Str>(), is_in_traceback = false
  for line in lines {
    is_in_traceback =
      line == "Traceback (most recent call last):" or (is_in_traceback and line.starts_with(" "))
    if not is_in_traceback { kept.push(line) }
  }

  kept
}

// Python quotes the two values, and then repeats their lines below, with no quotes.
pub fn without_diff(text: Str) -> Text {
  var kept = List<Str>(), is_in_error = false, is_below_values = false
  for line in text.split('\n') {
    if is_below_values and [" ", "- ", "+ ", "? "].any(mark => line.starts_with(mark)) { continue }

    is_in_error = is_in_error or line.starts_with("AssertionError:")
    if (kept.is_empty() or is_in_error) and has_values(line) { is_below_values = true }
    kept.push(line)
  }

  kept.join("\n")
}

// pytest prints `assert 'a' == 'b'`. unittest prints `'a' != 'b'`, or `Lists differ: [1] != [2]`.
fn has_values(line: Str) -> Bool {
  said = line.trim_prefix("AssertionError: ")
  if not said.has('\'') and not said.has('"') { return false }
  if said.starts_with(assert) { return true }

  values = said.cut_text(" differ: ").1 else said
  values.trim_prefix("b").get(0) is some('\'' | '"' | '[' | '{' | '(')
    and quotes.masked(said).contains(" != ")
}

// Reads what pytest prints after "assert".
pub fn read_assertion(assertion: Str) -> Comparison? {
  if assertion.starts_with("not ") { return none }
  at = try (find_outermost(assertion, equals) else find_only_equals(assertion))
  expected = assertion[at + equals.size..]
  if find_outermost(expected, equals) is not none { fail Ambiguous {} }
  Comparison { expected, actual: assertion[..at] }
}

// Finds `operator` outside all strings and brackets.
fn find_outermost(code: Str, operator: Str) -> Size? {
  var depth = 0, at = 0
  while at < code.size {
    if depth == 0 and code.bytes[at..].starts_with(operator) { return at }
    if code[at] is '(' | '[' | '{' { depth += 1 }
    if code[at] is ')' | ']' | '}' { depth -= 1 }
    at = if code[at] is '\'' | '"' { try quotes.literal_end(code, at) } else { at + 1 }
  }

  none
}

// Quotes and brackets needn't pair up in a value that pytest has shortened, or in an <object>.
fn find_only_equals(assertion: Str) -> Size? {
  (left, some(right)) = assertion.cut_text(equals) else return none
  is_loose = left.contains("...") or left.starts_with("<")
  if is_loose and not right.contains(equals) { left.size } else { none }
}
