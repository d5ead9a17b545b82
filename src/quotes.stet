// Finds the quoted values in what a failure said. A quote mark that has no partner is plain text.
import ./chars { is_in_word }

// Fills each quoted value with underscores, line breaks and all. So what's found in the result is
// outside every quoted value, and is at the same position in `text`.
pub fn masked(text: Str) -> Text {
  var bare = "", at = 0
  while at < text.size {
    end = value_end(text, at) else {
      at += 1
      continue
    }

    bare.add(text[bare.size..at + 1])
    bare.add("_".repeat(end - at - 2))
    at = end
  }

  bare + text[bare.size..]
}

// Splits at just the line breaks that are outside every quoted value.
pub fn lines(text: Str) -> List<Str> {
  var found = List<Str>(), start = 0
  for line in masked(text).split('\n') {
    found.push(text[start..start + line.size])
    start += line.size + 1
  }

  found
}

// If a quoted value starts here, returns the position after it.
pub fn value_end(text: [u8], start: Size) -> Size? {
  if not can_open(text, start) { return none }

  var at = start + 1
  while at < text.size {
    if text[at] == text[start] and not is_apostrophe(text, at) {
      return if can_close(text, at) { at + 1 } else { none }
    }

    at += if text[at] == '\\' { 2 } else { 1 }
  }

  none
}

fn can_open(text: [u8], at: Size) -> Bool {
  if text.get(at) is not some('"' | '\'' | '`') or text.get(at - 1) == '\\' { return false }

  // Rust used to quote the whole of a failed assertion's message.
  if text[..at].ends_with("panicked at ") { return false }

  is_python_bytes = text.get(at - 1) == 'b' and not is_in_word(text, at - 2)
  is_python_bytes or not is_in_word(text, at - 1)
}

fn is_apostrophe(text: [u8], at: Size) -> Bool {
  text[at] == '\'' and is_in_word(text, at + 1) and not can_open(text, at)
}

const after_a_value = ascii_set(" \t\r\n,.;:!?)]}>")

// A mark that looks like the start of another value shows that the one before it had no partner.
fn can_close(text: [u8], at: Size) -> Bool {
  next = text.get(at + 1) else return true
  after_a_value.has(next) or not (text[at - 1].is_space() or is_in_word(text, at + 1))
}
