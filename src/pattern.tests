import random

fn expect_alike(values: [Str]) {
  for value in values {
    expect of("saw {value}, not ({value}).") == ["saw ", ", not (", ")."]
  }
}

test "numbers" {
  expect_alike(["0", "-3", "1.5", "1,000,000", "1e-9", "2.5E10", "1234567.5", "10.0.0.1:80"])
  expect_alike(["0x1f", "1b6d3586", "abcdef12", "f81d4fae-7dec-11d0-a765-00a0c91e6bf6"])
  expect of("user7 at a.js:12:34") == of("user4242 at a.js:112:5")
}

test "durations" {
  expect_alike(["5s", "200ms", "1.5 seconds", "1 minute", "1m30s", "2h 5m", "12µs", "1234567ms"])
}

test "dates and times of day" {
  expect_alike(["07:08", "7:08:40 PM", "2027-01-06T07:08:40.123Z", "2027-01-06T07:08:40+02:00"])
  expect of("at Wed Jan  6 07:08:40 UTC 2027") == of("at Sun Feb 28 17:00:01 UTC 2027")
  expect of("Wed, 06 Jan 2027 07:08:40 GMT") == of("Thu, 07 May 2026 17:00:01 GMT")
  expect of("due January 6, 2027") == of("due May 16, 2026")
}

test "temporary paths" {
  expect_alike(["/tmp/pytest-of-ci/pytest-3/a.db", "/var/tmp/x", "tmp/qzx", "/home/ci/_temp/é"])
  expect_alike(["/private/var/folders/zz/abc/T/tmpq_x", "/dev/shm/k"])
  expect of(`no C:\Users\a\AppData\Local\Temp\xq.tmp`) == of(`no C:\Windows\TEMP\other`)
  expect of("can't open /tmp/a.") == ["can't open ", "."]
}

test "any other difference keeps messages apart" {
  pairs = [
    ("no /etc/hosts", "no /etc/passwd"),
    ("no /srv/tmpl/a", "no /srv/tmpl/b"),
    ("GET /api/temp/min", "GET /api/temp/max"),
    ("/tmp/a: denied", "/tmp/a: missing"),
    ("got 5 miles", "got 5 stones"),
    ("got defaced", "got effaced"),
    ("user May left", "user June left"),
    ("got ‹n›", "got 5"),
    ("got ", "got 5"),
    ("Timeout", "timeout"),
    ("got 0 m_count", "got 0 s_count"),
    ("found 2 h1 tags", "found 2 s3 tags"),
    ("3 mères", "3 hères"),
    ("无法打开：/tmp/a", "无法删除：/tmp/a"),
    ("/tmp/a—denied", "/tmp/a—missing"),
    ("row 5 Mon", "row 5 Tue"),
    ("2 Mayors", "2 Marches"),
    ("no PT1HX", "no PT1MX"),
    ("GET /local/temp/min", "GET /local/temp/max"),
  ]
  for (one, other) in pairs { expect of(one) != of(other) }
}

test "a summary keeps what the messages agree on" {
  expect summary(["expected 200, got 500"]) == "expected 200, got 500"
  expect summary(["200 in 5s at /tmp/a, try 1", "200 in 70ms at /tmp/b, try 2"])
    == "200 in ‹time› at ‹tmp›, try ‹n›"
  expect summary(["v1/3fa85f6 on w-1-abcdef1", "v1/9bd1c07 on w-2-abcdef1"]) == "v1/‹n› on w-‹n›"
}

test "a long fraction isn't taken for a hash" { expect of("was 0.33333334f") == of("was 0.5f") }

table Piece | spelling: Str {
  space     | " "
  digit     | "7"
  dash      | "-"
  dot       | "."
  colon     | ":"
  comma     | ","
  unit      | "s"
  micro     | "µ"
  month     | "Jan"
  hex       | "0x"
  hash      | "abcdef1"
  temp      | "/tmp/"
  word      | "word"
  caret     | "  ^"
  newline   | "\n"
  hint      | "\n- a\n? ^-"
}

test "splitting a message loses none of it" (pieces: List<Piece>, tail: Text) {
  message = pieces.map(piece => piece.spelling).join("") + tail
  expect summary([message, message]) == message
}

test "a message has the same values without its pointers" (pieces: List<Piece>) {
  message = pieces.map(piece => piece.spelling).join("")
  plain = pointers.removed_from(message)
  expect split(plain).values.map(value => value.text)
    == split(message).values.map(value => value.text)
}

test "a message without digits, slashes or pointers is its own pattern" (message: Text) {
  plain = message.split_in(ascii_set(`0123456789/\-^?`)).join("")
  expect of(plain) == [plain]
}

test "the numbers in a message never matter" (a: Int, b: Int, c: u32, d: u32) {
  expect of("expected {a} but job{c} took {c}ms") == of("expected {b} but job{d} took {d}ms")
}

// A word is a stem that could be part of a value, and an ending that makes sure it isn't.
const stems: List<Str> =
  `s m h ms min day PM Z T e Jan May abcdef x tmp /tmp /etc/ /temp/ a\b`.words().list()

const endings: List<Str> = ["q", "Q", "ing", "_id", "é", "后"]
const openers: List<Str> = [" ", "=", ": ", " (", " '", "\n", "：", " ‘", "\u{a0}"]
const closers: List<Str> = [" ", ", ", ": ", ". ", ") ", "' ", "\n", "，", "—", "\u{a0}"]

const temp_roots: List<Str> = [
  "/tmp/",
  "tmp/",
  "/ci/_temp/",
  "/var/folders/",
  "/dev/shm/",
  `\Temp\`,
]

fn pick(choices: [Str], choice: u8) -> Str { choices[choice % choices.size] }

data Word { stem: u8, ending: u8 }

fn Word.text(self) -> Text { "{pick(stems, @stem)}{pick(endings, @ending)}" }

type Sample =
  | whole(Int)
  | decimal(u32, u16)
  | address(u32)
  | duration(u16, u8)
  | moment(u32)
  | temp_file(u8, Word)

fn Sample.text(self) -> Text {
  match self {
    :whole(number) => "{number}"
    :decimal(whole, part) => "{Int(whole).with_commas()}.{part}"
    :address(number) => "0x{Int(number).hex(8)}"
    :duration(count, unit) => "{count}{pick(["s", "ms", " ms", " minutes", "m30s", " µs"], unit)}"
    :moment(seconds) => "{Moment.from_seconds(seconds)}"
    :temp_file(root, name) => "{pick(temp_roots, root)}{name.text()}"
  }
}

// The end of a file's name that could as well be the next word, or an escape.
fn Sample.doubtful_end(self) -> Text {
  :temp_file(root, word) = self else return ""
  name = word.text()
  escape = if pick(temp_roots, root).has('/') { name.find('\\') } else { none }
  name[(escape else name.find_bytes("后")) else name.size..]
}

data Clause { opener: u8, value: Sample, closer: u8, word: Word }

test "a pattern is all of a message but its values" (first: Word, clauses: List<Clause>) {
  var message = first.text(), expected: List<Text> = [first.text()]
  for clause in clauses {
    opener = pick(openers, clause.opener)
    after = "{pick(closers, clause.closer)}{clause.word.text()}"
    message.add("{opener}{clause.value.text()}{after}")
    is_padding = opener == ": " and clause.value is not :temp_file(_, _)
    expected[expected.size - 1].add(if is_padding { ":" } else { opener })
    expected.push(clause.value.doubtful_end() + after)
  }

  expect of(message) == expected
}

test "another word keeps messages apart, whatever is around it" (
  before: List<Piece>,
  after: List<Piece>,
  one: Word,
  other: Word,
) {
  head = before.map(piece => piece.spelling).join("")
  tail = after.map(piece => piece.spelling).join("")
  are_alike = of("{head} {one.text()} {tail}") == of("{head} {other.text()} {tail}")
  expect are_alike == (one.text() == other.text())
}

test "of all short words, only units of time and the names of days and months join a number" {
  var units = List<Text>(), names = List<Text>()
  alphabet = "abcdefghijklmnopqrstuvwxyz".char_list().map(letter => "{letter}")
  for first in alphabet {
    for rest in [""]
        + alphabet
        + alphabet.flat_map(second => alphabet.map(third => second + third)) {
      (word, name) = (first + rest, first.upper_ascii() + rest)
      if of("5 {word}") != ["", " {word}"] { units.push(word) }
      if of("{name} 5") != ["{name} ", ""] { names.push(name) }
    }
  }

  expect units.join(" ") == "am day h m ms min ns pm s sec us"
  expect names.join(" ")
    == "Apr Aug Dec Feb Fri Jan Jul Jun Mar May Mon Nov Oct Sat Sep Sun Thu Tue Wed"
}

test "a temporary path doesn't take in the words that touch it" {
  pairs = [
    ("无法打开/tmp/a", "无法删除/tmp/a"),
    ("/tmp/a不存在", "/tmp/a被拒绝"),
    (`got 'wrote /tmp/a\nOK'`, `got 'wrote /tmp/a\nFAILED'`),
    ("GET /tmp/a?copy", "GET /tmp/a?delete"),
  ]
  for (one, other) in pairs { expect of(one) != of(other) }
}

const unspaced_words: List<Str> = ["打开", "ひらく", "エラー", "에서", "ไม่พบ", "ບໍ່ພົບ", "មិនមាន", "မရှိ"]

test "a pattern keeps the words of a language that puts no space around a path" (
  before: u8,
  root: u8,
  after: u8,
) {
  (head, tail) = (pick(unspaced_words, before), pick(unspaced_words, after))
  expect of("{head}{pick(temp_roots, root)}x7q/é.db{tail}") == [head, tail]
}

test "a pattern keeps what follows a path's last name" (word: Word) {
  tail = "{each(`\n`, `\t`, "?", "#", "&", "!", "*")}{word.text()}"
  expect of("in {each("/tmp/", "/dev/shm/")}x7q{tail}") == ["in ", tail]
}

test "messages are alike in the other common spellings of times and temporary paths" {
  (one, other) = each(
    ("due 06-Jan-2027", "due 17-Feb-2027"),
    ("due on 6 January", "due on 17 May"),
    ("at 7:08 am", "at 7:09 pm"),
    ("took PT5S", "took PT1M30.5S"),
    ("at 07:08:40 +0100", "at 07:08:40 -0500"),
    ("no C:/Users/ci/AppData/Local/Temp/tmpq_x", "no C:/Users/ci/AppData/Local/Temp/tmpzk"),
    (`no D:\a\_temp\xq`, `no D:\a\_temp\zk`),
  )
  expect of(one) == of(other)
}

const months: List<Str> = """
  January February March April May June July August September October November December
  """.words()
  .list()

// One time, in each of the ways that common libraries print it.
fn spellings(seed: u32) -> List<Text> {
  (day, month) = (seed % 28 + 1, months[seed / 28 % 12])
  (hour, minute) = (seed / 336 % 12 + 1, Int(seed % 60).zero_pad(2))
  is_late = seed % 2 == 1
  [
    "{day}-{month[..3]}-2027",
    "{day}-{month}-2027",
    "{day}/{month[..3]}/2027:{hour}:{minute}:00 {if is_late { "+0100" } else { "-0500" }}",
    "{day} {month}",
    "{day} {month[..3]} 2027",
    "{month} {day}, 2027",
    "{hour}:{minute} {if is_late { "pm" } else { "am" }}",
    "{hour}:{minute}{if is_late { "PM" } else { "AM" }}",
    "PT{if is_late { "{hour}H{minute}M" } else { "" }}{day}.5S",
  ]
}

test "any two times in one spelling are alike" (a: u32, b: u32) {
  for at, one in spellings(a) {
    expect of("saw {one}, then left") == of("saw {spellings(b)[at]}, then left")
  }
}

test "a temporary folder of Windows is one with either separator" (name: u32) {
  folder = each("/Users/ci/AppData/Local/Temp/", "/Windows/Temp/", "/a/_temp/", "/tmp/")
  path = "{folder}x{Int(name).to_radix(36, 1)}".replace("/", each("/", `\`, `\\`))
  expect of("no 'C:{path}' here") == ["no 'C:", "' here"]
}

type Id = hash(seed: u64, size: u8) | all_digits(u32) | uuid(u64)

fn Id.text(self) -> Text {
  match self {
    :hash(seed, size) => {
      var hex = hex_from(seed, 6 + size % 58)
      hex.insert(size % 7, "7")  // A word can be all of the letters a to f.
      hex
    }
    :all_digits(number) => Int(number).zero_pad(7)
    :uuid(seed) => {
      hex = hex_from(seed, 32)
      [hex[..8], hex[8..12], hex[12..16], hex[16..20], hex[20..]].join("-")
    }
  }
}

fn hex_from(seed: u64, size: Size) -> Text {
  var rng = random.new(seed)
  List.filled_by(size, _ => rng.below(16).hex(1)).join("")
}

test "any two hashes or UUIDs are alike, whatever stands before their separator" (
  before: List<Piece>,
  one: Id,
  other: Id,
) {
  head =
    before.map(piece => piece.spelling).join("") + each("", "v1", "1e", ")") + each("/", ":", "-")
  for tail in ["", " gave 404", "/items", ".js", "-7", ":5s", "-9bd1c07"] {
    expect of("{head}{one.text()}{tail}") == of("{head}{other.text()}{tail}")
  }
}

test "a hash is like one of all digits, even between two durations" {
  expect of("5s 1-3fa85f6:5s") == of("5s 1-1234567:5s")
}

test "a hash or a UUID takes in no word after it" (id: Id, word: Word) {
  tail = " {word.text()}"
  expect of("v1{each("/", ":", "-")}{id.text()}{tail}") == ["v", tail]
  expect of("v1/3fa85f6 days") != of("v1/3fa85f6 hours")
}

// How runners report two texts that differ after `start`.
fn pointed_reports(start: Str) -> List<Text> {
  (blank, dashes) = (" ".repeat(start.size), "-".repeat(start.size))
  [
    "+ '{start}open'- '{start}paid'   {blank}^",
    "+ '{start}open'\n- '{start}paid'\n   {blank}^\nmore",
    "Expected: {start}paid\r\nBut was:  {start}open\r\n----------{dashes}^\r\nmore",
    "{start}open\n{"~".repeat(start.size)}^^^^",
    "- {start}open\n? {blank}- ^^\n+ {start}paid\n? {blank} ^^^",
    "assert a == b\n  - {start}open\n  ? {blank}- ^^\n  + {start}paid",
    "E   - \t{start}open\nE   ? \t{blank}++++",
    "- total {start.trim()}\n?       {"^".repeat(start.size)}",
  ]
}

test "no number changes a pattern by moving a pointer" (a: Int, b: Int) {
  (ones, others) = (pointed_reports("order {a} is "), pointed_reports("order {b} is "))
  for at, one in ones {
    expect of(one) == of(others[at])
    expect summary([one, others[at]]).contains("order {if a == b { "{a}" } else { "‹n›" }} is")
  }
}

// Python's difflib has nothing to point at in a row that only lacks a digit.
test "a pointer that's left out changes no pattern" {
  expect of("- total 9\n+ total 19\n?       +") == of("- total 7\n?       ^\n+ total 8\n?       ^")
}

test "no number changes a pattern by taking its padding" (a: Int, b: Int, width: u8) {
  label = each("count ", "count=", "[", "count:\t", "table\n", "", "5 ", "$")
  unit = each("", "ms", ".50")
  [one, other] = [a, b].map(number => "{number}{unit}".pad_start(width % 24)) else panic("two")
  expect of("{label}{one} left") == of("{label}{other} left")
}

test "any other spacing keeps messages apart" (first: Word, second: Word, extra: u8) {
  (before, after) = each(
    (first.text(), second.text()),
    ("5", second.text()),
    (first.text(), "/tmp/a"),
    (first.text(), "^ 2"),
    ("a\n?", "^ ?"),
    ("- a\n?", "why"),
    ("- a\n^", "b"),
  )

  expect of("{before} {after}") != of("{before}  {" ".repeat(extra)}{after}")
  expect of("user 7") != of("user7") and of("bad token ^") != of("bad token")
  expect of("a\n? +") != of("a\n? -") and of("a\n  ^ b") != of("a\n  ^ c")
}

const address_starts: List<Str> = [
  "GET /",
  "HEAD /",
  "POST /",
  "PUT /",
  "PATCH /",
  "DELETE /",
  "OPTIONS /",
  "TRACE /",
  "CONNECT /",
  "(GET   /",
  "Started POST \"/",
  "GET x.org:8080/",
  "http://x.org/",
  "at <HTTPS://x.org:8443/",
  "url=http://[::1]:80/",
  "git+https://ci@x.org/",
]

const address_steps: List<Str> = ["api/", "7/", "a:b/", "a,b/", "(a)/", "用户/", "?next=/", "#/"]

test "every word of an address keeps messages apart, whatever folders it goes through" (
  start: u8,
  steps: List<u8>,
  root: u8,
  one: Word,
  other: Word,
) {
  path = steps.map(step => pick(address_steps, step)).join("")
  folder = "{pick(address_starts, start)}{path}{pick(temp_roots, root)}"
  are_alike = of("{folder}{one.text()} failed") == of("{folder}{other.text()} failed")
  expect are_alike == (one.text() == other.text())
  expect of("{folder}users/7 failed") == of("{folder}users/42 failed")
}

test "any other path through tmp is temporary, even near an address" (start: u8, root: u8) {
  address = "{pick(address_starts, start)}api"
  head = each(
    "{address} wrote ",
    "{address}\n",
    "{address}\",\"file\":\"",
    "{address}，",
    "TARGET ",
    "NO_PUT ",
    "get ",
    "GET\n",
    "file://",
  )

  expect of("{head}{pick(temp_roots, root)}ab/x") == of("{head}{pick(temp_roots, root)}cd/y")
}

// These are in README.md.
const listed_zones: List<Str> = """
  UTC GMT BST WET WEST CET CEST EET EEST EST EDT CST CDT MST MDT PST PDT IST JST AEST AEDT
  """.words()
  .list()

// One time of day, as libraries print it before its zone's name.
fn clock_spellings(seed: u32) -> List<Text> {
  (hour, minute) = (seed / 60 % 12 + 1, Int(seed % 60).zero_pad(2))
  [
    "{hour}:{minute} ",
    "{hour}:{minute}:00.123 ",
    "{hour}:{minute}:00",
    "{hour}:{minute} PM ",
    "{hour}am ",
    "2027-01-06T{hour}:{minute}:00+02:00 ",
    "2027-01-06 {hour}:{minute}:00 {if seed % 2 == 0 { "+0100" } else { "-03:30" }} ",
    "Wed Jan 06 {hour}:{minute}:00 ",
  ]
}

test "any two times are alike in any of the listed zones" (a: u32, b: u32, here: u8, there: u8) {
  tail = each("", " 2027", ", then left", ").")
  for at, one in clock_spellings(a) {
    other = clock_spellings(b)[at]
    expect of("at {one}{pick(listed_zones, here)}{tail}")
      == of("at {other}{pick(listed_zones, there)}{tail}")
  }
}

test "of all short words in capitals, only the listed zones join a time, and only a time" {
  alphabet = "ABCDEFGHIJKLMNOPQRSTUVWXYZ".char_list().map(letter => "{letter}")
  pairs = alphabet.flat_map(first => alphabet.map(second => first + second))
  var joined = Set<Text>()
  for start in pairs {
    for rest in alphabet + alphabet.map(third => "{third}T") {
      if of("10:00:00 {start}{rest}") != ["", " {start}{rest}"] { joined.add(start + rest) }
    }
  }

  expect joined == Set.of(listed_zones.map(name => "{name}"))
  for name in listed_zones {
    for number in ["5", "5s", "3:1"] { expect of("{number} {name}") == ["", " {name}"] }
    expect of("10:00:00 {name}_ID") == ["", " {name}_ID"]
  }
}
