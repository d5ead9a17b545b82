// Finds the dates, the times of day and the durations. Each function that ends in `_end` returns
// the position after what it matches.
import /src/chars { digits, is_in, letters, word_goes_on }
import ./numbers { Number }

// Matches a time that begins with `number`, which starts at `at`. It's a time if it has the shape
// of a date or a clock, or if a unit or a zone follows it.
pub fn numeric_end(text: [u8], at: Size, number: Number) -> Size? {
  if number.ends_in_hash { return none }

  with_units = units_end(text, number.end)
  end = with_units else number.end
  if zone_end(text, end) is some(with_zone) and is_time_of_day(text[at..end]) { return with_zone }

  is_date_or_clock = not number.has_hash and text[at..end].count(byte => byte is ':' | '-') >= 2
  if with_units is not none or is_date_or_clock { end } else { none }
}

// Matches a time, or a part of one, that begins with a letter.
pub fn worded_end(text: [u8], at: Size) -> Size? {
  date_name_end(text, at) else month_after_day_end(text, at) else iso_duration_end(text, at)
}

const time_units: List<Str> = """
  ns us µs ms s m h sec secs min mins millis nanosecond nanoseconds microsecond microseconds
  millisecond milliseconds second seconds minute minutes hour hours day days AM PM am pm Z
  """.words()
  .list()

// Matches a unit, and then any more parts of a duration, as in 1m30s.
fn units_end(text: [u8], at: Size) -> Size? {
  var end = try unit_end(text, at)
  while amount_end(text, text.skip(end, " ")) is some(amount)
      and unit_end(text, amount) is some(after_unit) {
    end = after_unit
  }

  end
}

// Matches a number that can have a unit, which a hash can't.
fn amount_end(text: [u8], at: Size) -> Size? {
  number = try numbers.read(text, at)
  if number.ends_in_hash { none } else { number.end }
}

// Matches a word that makes a time of the number before it.
fn unit_end(text: [u8], at: Size) -> Size? {
  start = if text.get(at) == ' ' { at + 1 } else { at }
  unit = try time_units.first_where(
    unit => text[start..].starts_with(unit) and not is_in(text, start + unit.size, letters)
  )
  end = start + unit.size

  // A unit that's set off by a space is a whole word, and not the start of m_count or h1.
  if start > at and word_goes_on(text, end) { none } else { end }
}

// Matches a duration as Java prints it, such as PT1M30S.
fn iso_duration_end(text: [u8], at: Size) -> Size? {
  if not text[at..].starts_with("PT") { return none }

  var end = at + 2
  while is_in(text, end, digits) {
    end = try amount_end(text, end)
    if text.get(end) is not some('H' | 'M' | 'S') { return none }
    end += 1
  }

  if end == at + 2 or word_goes_on(text, end) { none } else { end }
}

const zone_names: List<Str> = """
  UTC GMT BST WET WEST CET CEST EET EEST EST EDT CST CDT MST MDT PST PDT IST JST AEST AEDT
  """.words()
  .list()

// Matches a zone's name, with any offset before it, as in Go's "+0100 CET".
fn zone_end(text: [u8], at: Size) -> Size? {
  var start = at
  if text[at..].starts_with(" +") or text[at..].starts_with(" -") {
    start = try numbers.read(text, at + 2)?.end
  }

  if text.get(start) == ' ' { start += 1 }
  end = text.skip(start, letters)
  if zone_names.any(name => text[start..end] == name.bytes) and not word_goes_on(text, end) {
    end
  } else {
    none
  }
}

fn is_time_of_day(value: [u8]) -> Bool {
  (value.cut(':').1 is some(minutes) and minutes.skip(0, digits) == 2)
    or ["am", "pm"].any(half => value.last_items(half.size).equals_no_case_ascii(half))
}

const day_names: List<Str> =
  "Monday Tuesday Wednesday Thursday Friday Saturday Sunday".words().list()

const month_names: List<Str> = """
  January February March April May June July August September October November December
  """.words()
  .list()

// Matches the name of a day or a month, if a number follows, as in "Wed, 6" and "Wed Jan  6".
fn date_name_end(text: [u8], at: Size) -> Size? {
  end = try skip_date_name(text, at)
  number_start = text.skip(end, " ")
  if is_in(text, number_start, digits) {
    return if number_start > end { end } else { none }
  }

  month_end = try skip_date_name(text, number_start)
  if is_in(text, text.skip(month_end, " "), digits) { end } else { none }
}

fn skip_date_name(text: [u8], at: Size) -> Size? {
  end = try (skip_name(text, at, day_names) else skip_name(text, at, month_names))
  if text.get(end) == ',' { end + 1 } else { end }
}

// Matches one of the names, or its first three letters.
fn skip_name(text: [u8], at: Size, names: [Str]) -> Size? {
  if text.get(at) is not some('A'..='Z') { return none }
  end = text.skip(at, letters)
  word = text[at..end]
  if names.any(name => word == name.bytes or word == name.bytes[..3]) { end } else { none }
}

// Matches the month in "6 January" and "06-Jan-2027".
fn month_after_day_end(text: [u8], at: Size) -> Size? {
  if text.get(at - 1) is not some(' ' | '-' | '/') or not is_in(text, at - 2, digits) {
    return none
  }

  end = try skip_name(text, at, month_names)
  if word_goes_on(text, end) { none } else { end }
}
