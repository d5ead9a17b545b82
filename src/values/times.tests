import /src/pattern { are_matched, expect_alike, pick }

test "durations" {
  expect_alike(["5s", "200ms", "1.5 seconds", "1 minute", "1m30s", "2h 5m", "12µs", "1234567ms"])
}

test "dates and times of day" {
  expect_alike(["07:08", "7:08:40 PM", "2027-01-06T07:08:40.123Z", "2027-01-06T07:08:40+02:00"])
  expect pattern.of("at Wed Jan  6 07:08:40 UTC 2027")
    == pattern.of("at Sun Feb 28 17:00:01 UTC 2027")
  expect pattern.of("Wed, 06 Jan 2027 07:08:40 GMT") == pattern.of("Thu, 07 May 2026 17:00:01 GMT")
  expect pattern.of("due January 6, 2027") == pattern.of("due May 16, 2026")
}

test "of all short words, only units of time and the names of days and months join a number" {
  var units = List<Text>(), names = List<Text>()
  alphabet = "abcdefghijklmnopqrstuvwxyz".char_list().map(letter => "{letter}")
  for first in alphabet {
    for rest in [""]
        + alphabet
        + alphabet.flat_map(second => alphabet.map(third => second + third)) {
      (word, name) = (first + rest, first.upper_ascii() + rest)
      if pattern.of("5 {word}") != ["", " {word}"] { units.push(word) }
      if pattern.of("{name} 5") != ["{name} ", ""] { names.push(name) }
    }
  }

  expect units.join(" ") == "am day h m ms min ns pm s sec us"
  expect names.join(" ")
    == "Apr Aug Dec Feb Fri Jan Jul Jun Mar May Mon Nov Oct Sat Sep Sun Thu Tue Wed"
}

const months: List<Str> = """
  January February March April May June July August September October November December
  """.words()
  .list()

// One time, in each of the ways that common libraries print it.
fn spellings(seed: u32) -> List<Text> {
  (day, month) = (seed % 28 + 1, months[seed / 28 % 12])
  (hour, minute) = (seed / 336 % 12 + 1, Int(seed % 60).zero_pad(2))
  is_late = seed % 2 == 1
  [
    "{day}-{month[..3]}-2027",
    "{day}-{month}-2027",
    "{day}/{month[..3]}/2027:{hour}:{minute}:00 {if is_late { "+0100" } else { "-0500" }}",
    "{day} {month}",
    "{day} {month[..3]} 2027",
    "{month} {day}, 2027",
    "{hour}:{minute} {if is_late { "pm" } else { "am" }}",
    "{hour}:{minute}{if is_late { "PM" } else { "AM" }}",
    "PT{if is_late { "{hour}H{minute}M" } else { "" }}{day}.5S",
  ]
}

test "any two times in one spelling are alike" (a: u32, b: u32) {
  for at, one in spellings(a) {
    expect pattern.of("saw {one}, then left") == pattern.of("saw {spellings(b)[at]}, then left")
  }
}

// These are in README.md.
const listed_zones: List<Str> = """
  UTC GMT BST WET WEST CET CEST EET EEST EST EDT CST CDT MST MDT PST PDT IST JST AEST AEDT
  """.words()
  .list()

// One time of day, as libraries print it before its zone's name.
fn clock_spellings(seed: u32) -> List<Text> {
  (hour, minute) = (seed / 60 % 12 + 1, Int(seed % 60).zero_pad(2))
  [
    "{hour}:{minute} ",
    "{hour}:{minute}:00.123 ",
    "{hour}:{minute}:00",
    "{hour}:{minute} PM ",
    "{hour}am ",
    "2027-01-06T{hour}:{minute}:00+02:00 ",
    "2027-01-06 {hour}:{minute}:00 {if seed % 2 == 0 { "+0100" } else { "-03:30" }} ",
    "Wed Jan 06 {hour}:{minute}:00 ",
  ]
}

test "any two times are alike in any of the listed zones" (a: u32, b: u32, here: u8, there: u8) {
  tail = each("", " 2027", ", then left", ").")
  for at, one in clock_spellings(a) {
    other = clock_spellings(b)[at]
    expect pattern.of("at {one}{pick(listed_zones, here)}{tail}")
      == pattern.of("at {other}{pick(listed_zones, there)}{tail}")
  }
}

test "of all short words in capitals, only the listed zones join a time, and only a time" {
  alphabet = "ABCDEFGHIJKLMNOPQRSTUVWXYZ".char_list().map(letter => "{letter}")
  pairs = alphabet.flat_map(first => alphabet.map(second => first + second))
  var joined = Set<Text>()
  for start in pairs {
    for rest in alphabet + alphabet.map(third => "{third}T") {
      if pattern.of("10:00:00 {start}{rest}") != ["", " {start}{rest}"] { joined.add(start + rest) }
    }
  }

  expect joined == Set.of(listed_zones.map(name => "{name}"))
  for name in listed_zones {
    for number in ["5", "5s", "3:1"] { expect pattern.of("{number} {name}") == ["", " {name}"] }
    expect pattern.of("10:00:00 {name}_ID") == ["", " {name}_ID"]
  }
}

test "summer time isn't a change" {
  expect are_matched("late at 10:00:00 CET", "late at 10:00:00 CEST")
  expect not are_matched("10:00:00 GET failed", "10:00:00 PUT failed")
}

test "a time with a zone's name matches one without" {
  expect are_matched("x at 10:00 EST", "x at 10:00")
}
