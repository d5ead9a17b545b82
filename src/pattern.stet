// Finds the numbers, times and temporary paths in a message, which don't tell failures apart.
import ./chars { digits, ends_in_letter, is_in, is_in_word, letters, word_goes_on }
import ./pointers
import ./values/addresses
import ./values/temp_paths

table Variable | placeholder: Str | starts_with_number: Bool {
  number       | "‹n›"            | true
  time         | "‹time›"         | true
  worded_time  | "‹time›"         | false
  temp_path    | "‹tmp›"          | false
}

// `before` is the text between this value and the one before it.
type Value { before: Str, variable: Variable, text: Str }
type Parts { values: List<Value>, rest: Str }

// The text around a message's values, without its pointers and its numbers' padding. It's a list,
// so that no text can pass for a placeholder.
pub type Pattern = List<Text>

pub fn of(message: Str) -> Pattern {
  claim if split(pointers.removed_from(message)) returns parts {
    result.size == parts.values.size + 1
      and result[parts.values.size] == parts.rest
      and every at, value in parts.values { result[at] == value.before_padding() }
  }

  plain = pointers.removed_from(message)
  parts = split(plain)
  var fixed = List<Text>()
  for value in parts.values { fixed.push(value.before_padding()) }
  fixed.push(parts.rest)
  fixed
}

// A number can fill all of its padding, as in [ 9] and [10], but not the space after a word.
fn Value.before_padding(self) -> Str {
  // Only spaces are left out.
  claim @before.starts_with(result)
  claim every at in result.size..@before.size { @before[at] == ' ' }

  if not @variable.starts_with_number { return @before }

  end = @before.trim_end_chars(" ").size
  if end < @before.size and ends_in_letter(@before[..end]) {
    @before[..end + 1]
  } else {
    @before[..end]
  }
}

// Describes messages that have one pattern. A value is kept if it's the same in them all. A pointer
// holds no value, so the messages' values line up with their pointers still in.
pub fn summary(messages: [Str]) -> Text {
  require messages.size > 0

  first = split(messages[0])
  var kept: List<Size> = first.values.map(value => value.text.size)
  for message in messages[1..] {
    for at, value in split(message).values {
      kept[at] = min(kept[at], shared_size(first.values[at], value.text))
    }
  }

  var text = ""
  for at, value in first.values {
    text.add(value.before + value.text[..kept[at]])
    if kept[at] < value.text.size { text.add(value.variable.placeholder) }
  }

  text + first.rest
}

// Values that differ can still agree on the numbers before a hash, as in /v1/‹n›.
fn shared_size(one: Value, other: Str) -> Size {
  if one.text == other { return other.size }
  if one.variable != :number { return 0 }

  var shared = 0
  for at in 0..min(one.text.size, other.size) {
    if one.text[at] != other[at] { break }
    if separated_hex_end(one.text, at + 1) is not none { shared = at + 1 }
  }

  shared
}

spec fn spelled(values: [Value]) -> [u8] {
  values.flat_map(value => value.before.bytes + value.text.bytes)
}

fn split(message: Str) -> Parts {
  // Nothing is left out of a pattern but the values.
  claim message.bytes == spelled(result.values) + result.rest.bytes

  var values = List<Value>(), fixed_from = 0, address_until = 0, at = 0
  while at < message.size {
    if at >= address_until and addresses.end(message.bytes, at) is some(end) { address_until = end }

    (variable, end) = value_at(message.bytes, at, is_in_address: at < address_until) else {
      at += 1
      continue
    }

    values.push(Value { before: message[fixed_from..at], variable, text: message[at..end] })
    (fixed_from, at) = (end, end)
  }

  Parts { values, rest: message[fixed_from..] }
}

const hex_digits = ascii_set("0123456789abcdefABCDEF")

// Returns the kind and the end of the value that starts here.
fn value_at(text: [u8], at: Size, is_in_address: Bool) -> (Variable, Size)? {
  // Only digits can start a value within a word, and that's where most of a message's bytes are.
  starts_word = not is_in_word(text, at - 1)
  if not starts_word and not digits.has(text[at]) { return none }

  if not is_in_address and temp_paths.end(text, at) is some(end) { return (:temp_path, end) }
  if starts_word and worded_time_end(text, at) is some(end) { return (:worded_time, end) }

  number_at(text, if starts_word and text[at] is '-' | '+' { at + 1 } else { at })
}

// Matches a time, or a part of one, that begins with a letter.
fn worded_time_end(text: [u8], at: Size) -> Size? {
  date_name_end(text, at) else month_after_day_end(text, at) else iso_duration_end(text, at)
}

const day_names: List<Str> =
  "Monday Tuesday Wednesday Thursday Friday Saturday Sunday".words().list()

const month_names: List<Str> = """
  January February March April May June July August September October November December
  """.words()
  .list()

// Matches the name of a day or a month, if a number follows, as in "Wed, 6" and "Wed Jan  6".
fn date_name_end(text: [u8], at: Size) -> Size? {
  end = try skip_date_name(text, at)
  number_start = text.skip(end, " ")
  if is_in(text, number_start, digits) {
    return if number_start > end { end } else { none }
  }

  month_end = try skip_date_name(text, number_start)
  if is_in(text, text.skip(month_end, " "), digits) { end } else { none }
}

fn skip_date_name(text: [u8], at: Size) -> Size? {
  end = try (skip_name(text, at, day_names) else skip_name(text, at, month_names))
  if text.get(end) == ',' { end + 1 } else { end }
}

// Matches one of the names, or its first three letters.
fn skip_name(text: [u8], at: Size, names: [Str]) -> Size? {
  if text.get(at) is not some('A'..='Z') { return none }
  end = text.skip(at, letters)
  word = text[at..end]
  if names.any(name => word == name.bytes or word == name.bytes[..3]) { end } else { none }
}

// Matches the month in "6 January" and "06-Jan-2027".
fn month_after_day_end(text: [u8], at: Size) -> Size? {
  if text.get(at - 1) is not some(' ' | '-' | '/') or not is_in(text, at - 2, digits) {
    return none
  }

  end = try skip_name(text, at, month_names)
  if word_goes_on(text, end) { none } else { end }
}

// Matches a duration as Java prints it, such as PT1M30S.
fn iso_duration_end(text: [u8], at: Size) -> Size? {
  if not text[at..].starts_with("PT") { return none }

  var end = at + 2
  while is_in(text, end, digits) {
    end = joined_digits_end(text, end)
    if text.get(end) is not some('H' | 'M' | 'S') { return none }
    end += 1
  }

  if end == at + 2 or word_goes_on(text, end) { none } else { end }
}

const shortest_hash = 7
const uuid_shape = "xxxxxxxx-xxxx-xxxx-xxxx-xxxxxxxxxxxx"

// Matches a number in hex, such as an address, a hash or a UUID, unless it's all digits.
fn hex_end(text: [u8], at: Size) -> Size? {
  if not is_in(text, at, hex_digits) or is_in_word(text, at - 1) { return none }
  if starts_with_uuid(text[at..]) { return at + uuid_shape.size }

  has_prefix = text[at..].starts_with("0x")
  end = text.skip(if has_prefix { at + 2 } else { at }, hex_digits)
  if end == text.skip(at, digits) { return none }
  is_hash = end - at >= shortest_hash and text[at..end].any(byte => byte.is_digit())
  if (has_prefix or is_hash) and not is_in_word(text, end) { end } else { none }
}

fn starts_with_uuid(text: [u8]) -> Bool {
  for at, expected in uuid_shape.bytes {
    if not is_in(text, at, if expected == '-' { "-" } else { hex_digits }) { return false }
  }

  true
}

// Matches a number, a date, a time of day or a duration.
fn number_at(text: [u8], at: Size) -> (Variable, Size)? {
  numbers = try joined_numbers(text, at)
  if numbers.last_hex_end == numbers.end { return (:number, numbers.end) }

  var end = numbers.end
  var is_time = numbers.last_hex_end is none and text[at..end].count(byte => byte is ':' | '-') >= 2
  while unit_end(text, end) is some(after_unit) {
    (end, is_time) = (after_unit, true)

    // A duration can have several parts, as 1m30s does.
    next = text.skip(end, " ")
    next_end = joined_digits_end(text, next)
    if next_end == next or unit_end(text, next_end) is none { break }
    end = next_end
  }

  if zone_end(text, end) is some(after_zone) and is_time_of_day(text[at..end]) {
    return (:time, after_zone)
  }

  (if is_time { :time } else { :number }, end)
}

fn is_time_of_day(value: [u8]) -> Bool {
  (value.cut(':').1 is some(minutes) and minutes.skip(0, digits) == 2)
    or ["am", "pm"].any(half => value.last_items(half.size).equals_no_case_ascii(half))
}

const zone_names: List<Str> = """
  UTC GMT BST WET WEST CET CEST EET EEST EST EDT CST CDT MST MDT PST PDT IST JST AEST AEDT
  """.words()
  .list()

// Matches a zone's name, with any offset before it, as in Go's "+0100 CET".
fn zone_end(text: [u8], at: Size) -> Size? {
  var start = at
  if text[at..].starts_with(" +") or text[at..].starts_with(" -") {
    start = try joined_numbers(text, at + 2)?.end
  }

  if text.get(start) == ' ' { start += 1 }
  end = text.skip(start, letters)
  if zone_names.any(name => text[start..end] == name.bytes) and not word_goes_on(text, end) {
    end
  } else {
    none
  }
}

const digit_joiners = [".", ",", ":", "/", "-", "+", "T", "e", "E", "e-", "e+", "E-", "E+"]

type JoinedNumbers { end: Size, last_hex_end: Size? }

// Numbers with only punctuation between them are one value, as in 1,000.5 and 2027-01-06T07:08. A
// hash has to be joined just as digits are, since it can be all digits.
fn joined_numbers(text: [u8], at: Size) -> JoinedNumbers? {
  var last_hex_end = hex_end(text, at)
  if last_hex_end is none and not is_in(text, at, digits) { return none }

  var end = last_hex_end else text.skip(at, digits)
  while digit_joiners.first_where(joiner => joins(text, end, joiner)) is some(joiner) {
    start = end + joiner.size
    hex = separated_hex_end(text, start)
    (end, last_hex_end) = (hex else text.skip(start, digits), hex else last_hex_end)
  }

  JoinedNumbers { end, last_hex_end }
}

fn joins(text: [u8], at: Size, joiner: Str) -> Bool {
  next = at + joiner.size
  text[at..].starts_with(joiner)
    and (is_in(text, next, digits) or separated_hex_end(text, next) is not none)
}

// After a dot or a comma, it could be a fraction with its type's letter, as in 0.1234567f.
fn separated_hex_end(text: [u8], at: Size) -> Size? {
  if text.get(at - 1) is some('/' | ':' | '-') { hex_end(text, at) } else { none }
}

// Matches numbers that can have a unit, which they can't if they end in hex.
fn joined_digits_end(text: [u8], at: Size) -> Size {
  if joined_numbers(text, at) is some(numbers) and numbers.last_hex_end != numbers.end {
    numbers.end
  } else {
    at
  }
}

const time_units: List<Str> = """
  ns us µs ms s m h sec secs min mins millis nanosecond nanoseconds microsecond microseconds
  millisecond milliseconds second seconds minute minutes hour hours day days AM PM am pm Z
  """.words()
  .list()

// Matches a word that makes a time of the number before it.
fn unit_end(text: [u8], at: Size) -> Size? {
  start = if text.get(at) == ' ' { at + 1 } else { at }
  unit = try time_units.first_where(
    unit => text[start..].starts_with(unit) and not is_in(text, start + unit.size, letters)
  )
  end = start + unit.size

  // A unit that's set off by a space is a whole word, and not the start of m_count or h1.
  if start > at and word_goes_on(text, end) { none } else { end }
}
