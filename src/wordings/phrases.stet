// Finds a piece of an assertion's wording.

// Finds `phrase` in any case, unless it ends a longer word, as "expected" does "unexpected".
pub fn find(text: Str, phrase: Str) -> Size? {
  lower = text.lower_ascii()
  var from = 0
  while lower.bytes[from..].find_bytes(phrase) is some(offset) {
    at = from + offset
    if at == 0 or not phrase[0].is_letter() or not text[at - 1].is_letter() { return at }
    from = at + 1
  }

  none
}
