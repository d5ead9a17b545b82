// Finds the quoted values in what a failure said. What a quote mark means depends on where it is:
// - In prose, it may be an apostrophe or stray. So `masked` and `lines` take it for plain text
//   unless it has a partner.
// - Between JUnit's or TestNG's brackets, a value may have been cut short, and its odd mark could
//   pair with the next value's. So `whole_value_size` counts only marks around the whole of one.
// - In a value that Python prints as code, every ' or " begins a string, even right after a letter,
//   and a backtick never does. That's `literal_end`.
import ./chars { is_in_word }

// Fills each quoted value with underscores, line breaks and all. So what's found in the result is
// outside every quoted value, and is at the same position in `text`.
pub fn masked(text: Str) -> Text {
  var bare = "", at = 0
  while at < text.size {
    end = value_end(text, at) else {
      at += 1
      continue
    }

    bare.add(text[bare.size..at + 1])
    bare.add("_".repeat(end - at - 2))
    at = end
  }

  bare + text[bare.size..]
}

// Splits at just the line breaks that are outside every quoted value.
pub fn lines(text: Str) -> List<Str> {
  var found = List<Str>(), start = 0
  for line in masked(text).split('\n') {
    found.push(text[start..start + line.size])
    start += line.size + 1
  }

  found
}

// Returns the size of a value that's quoted from its start right up to `ending`, or else 0.
pub fn whole_value_size(value: Str, ending: Str) -> Size {
  if value_end(value, 0) is some(end) and value[end..].starts_with(ending) { end } else { 0 }
}

// Returns the position after the string that starts here in code, or none if it's never closed.
pub fn literal_end(code: [u8], start: Size) -> Size? { (try next_like(code, start)) + 1 }

// If a quoted value starts here in prose, returns the position after it.
fn value_end(text: [u8], start: Size) -> Size? {
  if not can_open(text, start) { return none }

  var at = try next_like(text, start)
  while is_apostrophe(text, at) { at = try next_like(text, at) }
  if can_close(text, at) { at + 1 } else { none }
}

// Finds the next quote mark that's like the one at `mark`, and isn't escaped.
fn next_like(text: [u8], mark: Size) -> Size? {
  var at = mark + 1
  while at < text.size {
    if text[at] == text[mark] { return at }
    at += if text[at] == '\\' { 2 } else { 1 }
  }

  none
}

fn can_open(text: [u8], at: Size) -> Bool {
  if text.get(at) is not some('"' | '\'' | '`') or text.get(at - 1) == '\\' { return false }

  // Rust used to quote the whole of a failed assertion's message.
  if text[..at].ends_with("panicked at ") { return false }

  is_python_bytes = text.get(at - 1) == 'b' and not is_in_word(text, at - 2)
  is_python_bytes or not is_in_word(text, at - 1)
}

fn is_apostrophe(text: [u8], at: Size) -> Bool {
  text[at] == '\'' and is_in_word(text, at + 1) and not can_open(text, at)
}

const after_a_value = ascii_set(" \t\r\n,.;:!?)]}>")

// A mark that looks like the start of another value shows that the one before it had no partner.
fn can_close(text: [u8], at: Size) -> Bool {
  next = text.get(at + 1) else return true
  after_a_value.has(next) or not (text[at - 1].is_space() or is_in_word(text, at + 1))
}
