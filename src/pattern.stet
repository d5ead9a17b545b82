// Says which messages are alike: those that differ only in their values, which are numbers, times
// and temporary paths. The scanners that find each kind of value are in values/.
import ./chars { digits, ends_in_letter, is_in_word }
import ./pointers
import ./values/addresses
import ./values/numbers
import ./values/temp_paths
import ./values/times

table Variable | placeholder: Str {
  number       | "‹n›"
  time         | "‹time›"
  temp_path    | "‹tmp›"
}

// `before` is the text between this value and the one before it. Only a value that starts with a
// number can have padding, so 5s can and January can't, though both are times.
type Value { before: Str, variable: Variable, starts_with_number: Bool, text: Str }
type Parts { values: List<Value>, rest: Str }

// The text around a message's values, without its pointers and its numbers' padding. It's a list,
// so that no text can pass for a placeholder.
pub type Pattern = List<Text>

pub fn of(message: Str) -> Pattern {
  claim if split(pointers.removed_from(message)) returns parts {
    result.size == parts.values.size + 1
      and result[parts.values.size] == parts.rest
      and every at, value in parts.values { result[at] == value.before_padding() }
  }

  plain = pointers.removed_from(message)
  parts = split(plain)
  var fixed = List<Text>()
  for value in parts.values { fixed.push(value.before_padding()) }
  fixed.push(parts.rest)
  fixed
}

// A number can fill all of its padding, as in [ 9] and [10], but not the space after a word.
fn Value.before_padding(self) -> Str {
  // Only spaces are left out.
  claim @before.starts_with(result)
  claim every at in result.size..@before.size { @before[at] == ' ' }

  if not @starts_with_number { return @before }

  end = @before.trim_end_chars(" ").size
  if end < @before.size and ends_in_letter(@before[..end]) {
    @before[..end + 1]
  } else {
    @before[..end]
  }
}

// Describes messages that have one pattern. A value is kept if it's the same in them all. A pointer
// holds no value, so the messages' values line up with their pointers still in.
pub fn summary(messages: [Str]) -> Text {
  require messages.size > 0

  first = split(messages[0])
  var kept: List<Size> = first.values.map(value => value.text.size)
  for message in messages[1..] {
    for at, value in split(message).values {
      kept[at] = min(kept[at], first.values[at].shared_size(value.text))
    }
  }

  var text = ""
  for at, value in first.values {
    text.add(value.before + value.text[..kept[at]])
    if kept[at] < value.text.size { text.add(value.variable.placeholder) }
  }

  text + first.rest
}

// How much of this value a summary can keep, beside another in its place.
fn Value.shared_size(self, other: Str) -> Size {
  if @text == other { return other.size }
  if @variable == :number { numbers.shared_size(@text, other) } else { 0 }
}

spec fn spelled(values: [Value]) -> [u8] {
  values.flat_map(value => value.before.bytes + value.text.bytes)
}

fn split(message: Str) -> Parts {
  // Nothing is left out of a pattern but the values.
  claim message.bytes == spelled(result.values) + result.rest.bytes

  var values = List<Value>(), fixed_from = 0, address_until = 0, at = 0
  while at < message.size {
    if at >= address_until and addresses.end(message.bytes, at) is some(end) { address_until = end }

    Found { variable, starts_with_number, end } = value_at(
      message.bytes,
      at,
      is_in_address: at < address_until,
    ) else {
      at += 1
      continue
    }

    before = message[fixed_from..at]
    values.push(Value { before, variable, starts_with_number, text: message[at..end] })
    (fixed_from, at) = (end, end)
  }

  Parts { values, rest: message[fixed_from..] }
}

data Found { variable: Variable, end: Size, starts_with_number: Bool = false }

// Finds the value that starts here. Where two kinds could, the one that's tried first wins.
fn value_at(text: [u8], at: Size, is_in_address: Bool) -> Found? {
  // Only digits can start a value within a word, and that's where most of a message's bytes are.
  starts_word = not is_in_word(text, at - 1)
  if not starts_word and not digits.has(text[at]) { return none }

  if not is_in_address and temp_paths.end(text, at) is some(end) {
    return Found { variable: :temp_path, end }
  }

  if starts_word and times.worded_end(text, at) is some(end) {
    return Found { variable: :time, end }
  }

  start = if starts_word and text[at] is '-' | '+' { at + 1 } else { at }
  number = try numbers.read(text, start)
  if times.numeric_end(text, start, number) is some(end) {
    return Found { variable: :time, end, starts_with_number: true }
  }

  Found { variable: :number, end: number.end, starts_with_number: true }
}
