fn expect_alike(values: [Str]) {
  for value in values {
    expect of("saw {value}, not ({value}).") == ["saw ", ", not (", ")."]
  }
}

test "numbers" {
  expect_alike(["0", "-3", "1.5", "1,000,000", "1e-9", "2.5E10", "1234567.5", "10.0.0.1:80"])
  expect_alike(["0x1f", "1b6d3586", "abcdef12", "f81d4fae-7dec-11d0-a765-00a0c91e6bf6"])
  expect of("user7 at a.js:12:34") == of("user4242 at a.js:112:5")
}

test "durations" {
  expect_alike(["5s", "200ms", "1.5 seconds", "1 minute", "1m30s", "2h 5m", "12µs", "1234567ms"])
}

test "dates and times of day" {
  expect_alike(["07:08", "7:08:40 PM", "2027-01-06T07:08:40.123Z", "2027-01-06T07:08:40+02:00"])
  expect of("at Wed Jan  6 07:08:40 UTC 2027") == of("at Sun Feb 28 17:00:01 UTC 2027")
  expect of("Wed, 06 Jan 2027 07:08:40 GMT") == of("Thu, 07 May 2026 17:00:01 GMT")
  expect of("due January 6, 2027") == of("due May 16, 2026")
}

test "temporary paths" {
  expect_alike(["/tmp/pytest-of-ci/pytest-3/a.db", "/var/tmp/x", "tmp/qzx", "/home/ci/_temp/é"])
  expect_alike(["/private/var/folders/zz/abc/T/tmpq_x", "/dev/shm/k"])
  expect of(`no C:\Users\a\AppData\Local\Temp\xq.tmp`) == of(`no C:\Windows\TEMP\other`)
  expect of("can't open /tmp/a.") == ["can't open ", "."]
}

test "any other difference keeps messages apart" {
  pairs = [
    ("no /etc/hosts", "no /etc/passwd"),
    ("no /srv/tmpl/a", "no /srv/tmpl/b"),
    ("GET /api/temp/min", "GET /api/temp/max"),
    ("/tmp/a: denied", "/tmp/a: missing"),
    ("got 5 miles", "got 5 stones"),
    ("got defaced", "got effaced"),
    ("user May left", "user June left"),
    ("got ‹n›", "got 5"),
    ("got ", "got 5"),
    ("Timeout", "timeout"),
  ]
  for (one, other) in pairs { expect of(one) != of(other) }
}

test "a summary keeps what the messages agree on" {
  expect summary(["expected 200, got 500"]) == "expected 200, got 500"
  expect summary(["200 in 5s at /tmp/a, try 1", "200 in 70ms at /tmp/b, try 2"])
    == "200 in ‹time› at ‹tmp›, try ‹n›"
}

table Piece | spelling: Str {
  space     | " "
  digit     | "7"
  dash      | "-"
  dot       | "."
  colon     | ":"
  comma     | ","
  unit      | "s"
  micro     | "µ"
  month     | "Jan"
  hex       | "0x"
  hash      | "abcdef1"
  temp      | "/tmp/"
  word      | "word"
}

test "splitting a message loses none of it" (pieces: List<Piece>, tail: Text) {
  message = pieces.map(piece => piece.spelling).join("") + tail
  expect summary([message, message]) == message
}

test "a message without digits or slashes is its own pattern" (message: Text) {
  plain = message.split_in(ascii_set(`0123456789/\-`)).join("")
  expect of(plain) == [plain]
}

test "the numbers in a message never matter" (a: Int, b: Int, c: u32, d: u32) {
  expect of("expected {a} but job{c} took {c}ms") == of("expected {b} but job{d} took {d}ms")
}
