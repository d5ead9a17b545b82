// Finds the numbers. Parts with only punctuation between them are one number, as in 1,000.5 and
// 2027-01-06T07:08. A part is digits or a hash. A hash can be all digits, so the two have to be
// joined alike.
import /src/chars { digits, is_in }
import ./hashes

pub data Number { end: Size, has_hash: Bool, ends_in_hash: Bool }

data Part { end: Size, is_hash: Bool }

// Reads the number that starts here, after any sign.
pub fn read(text: [u8], at: Size) -> Number? {
  var last = try part_at(text, at, can_be_hash: true)
  var has_hash = last.is_hash
  while next_part(text, last.end) is some(part) {
    last = part
    if part.is_hash { has_hash = true }
  }

  Number { end: last.end, has_hash, ends_in_hash: last.is_hash }
}

fn part_at(text: [u8], at: Size, can_be_hash: Bool) -> Part? {
  if can_be_hash and hashes.end(text, at) is some(end) { return Part { end, is_hash: true } }
  if is_in(text, at, digits) { Part { end: text.skip(at, digits), is_hash: false } } else { none }
}

const joiners = [".", ",", ":", "/", "-", "+", "T", "e", "E", "e-", "e+", "E-", "E+"]

// Reads the part that's joined to one that ends here.
fn next_part(text: [u8], at: Size) -> Part? {
  for joiner in joiners {
    if not text[at..].starts_with(joiner) { continue }
    start = at + joiner.size
    if part_at(text, start, can_be_hash: can_join_hash(text[start - 1])) is some(part) {
      return part
    }
  }

  none
}

// After a dot or a comma, it could be a fraction with its type's letter, as in 0.1234567f.
fn can_join_hash(joiner_end: u8) -> Bool { joiner_end is '/' | ':' | '-' }

// Numbers that differ can still agree on the parts before a hash, as 1/3fa85f6 and 1/9bd1c07 do on
// "1/". Returns the size of the longest such start.
pub fn shared_size(one: [u8], other: [u8]) -> Size {
  var shared = 0
  for at in 0..min(one.size, other.size) {
    if one[at] != other[at] { break }
    if can_join_hash(one[at]) and hashes.end(one, at + 1) is not none { shared = at + 1 }
  }

  shared
}
