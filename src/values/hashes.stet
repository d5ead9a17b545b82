// Finds the numbers that are written in hex. A hash here is also a UUID, or a number after 0x.
import /src/chars { digits, is_in, is_in_word }

const hex_digits = ascii_set("0123456789abcdefABCDEF")
const shortest_hash = 7
const uuid_shape = "xxxxxxxx-xxxx-xxxx-xxxx-xxxxxxxxxxxx"

// If a hash starts here, and isn't all digits, returns the position after it.
pub fn end(text: [u8], at: Size) -> Size? {
  if not is_in(text, at, hex_digits) or is_in_word(text, at - 1) { return none }
  if starts_with_uuid(text[at..]) { return at + uuid_shape.size }

  has_prefix = text[at..].starts_with("0x")
  after = text.skip(if has_prefix { at + 2 } else { at }, hex_digits)
  if after == text.skip(at, digits) { return none }
  is_hash = after - at >= shortest_hash and text[at..after].any(byte => byte.is_digit())
  if (has_prefix or is_hash) and not is_in_word(text, after) { after } else { none }
}

fn starts_with_uuid(text: [u8]) -> Bool {
  for at, expected in uuid_shape.bytes {
    if not is_in(text, at, if expected == '-' { "-" } else { hex_digits }) { return false }
  }

  true
}
