// What a pattern is, and its summary. The tests of each kind of value are in values/.
import ./app { App }
import ./helpers { case, failed, failing_twice, only_run }
import ./screens { screen_of }

pub fn expect_alike(values: [Str]) {
  for value in values {
    expect of("saw {value}, not ({value}).") == ["saw ", ", not (", ")."]
  }
}

// Two new failures share a group just when a test that fails with each in turn is unmarked.
pub fn are_matched(one: Str, other: Str) -> Bool {
  groups = App.new(only_run([case("t", failed(one)), case("u", failed(other))])).groups().size
  screen = screen_of(failing_twice(failed(one), failed(other)))
  expect screen.contains("1 longstanding") and screen.contains("(1 changed)") == (groups == 2)
  groups == 1
}

test "any other difference keeps messages apart" {
  pairs = [
    ("no /etc/hosts", "no /etc/passwd"),
    ("no /srv/tmpl/a", "no /srv/tmpl/b"),
    ("GET /api/temp/min", "GET /api/temp/max"),
    ("/tmp/a: denied", "/tmp/a: missing"),
    ("got 5 miles", "got 5 stones"),
    ("got defaced", "got effaced"),
    ("user May left", "user June left"),
    ("got ‹n›", "got 5"),
    ("got ", "got 5"),
    ("Timeout", "timeout"),
    ("got 0 m_count", "got 0 s_count"),
    ("found 2 h1 tags", "found 2 s3 tags"),
    ("3 mères", "3 hères"),
    ("无法打开：/tmp/a", "无法删除：/tmp/a"),
    ("/tmp/a—denied", "/tmp/a—missing"),
    ("row 5 Mon", "row 5 Tue"),
    ("2 Mayors", "2 Marches"),
    ("no PT1HX", "no PT1MX"),
    ("GET /local/temp/min", "GET /local/temp/max"),
  ]
  for (one, other) in pairs { expect of(one) != of(other) }
}

test "a summary keeps what the messages agree on" {
  expect summary(["expected 200, got 500"]) == "expected 200, got 500"
  expect summary(["200 in 5s at /tmp/a, try 1", "200 in 70ms at /tmp/b, try 2"])
    == "200 in ‹time› at ‹tmp›, try ‹n›"
  expect summary(["v1/3fa85f6 on w-1-abcdef1", "v1/9bd1c07 on w-2-abcdef1"]) == "v1/‹n› on w-‹n›"
}

pub table Piece | spelling: Str {
  space         | " "
  digit         | "7"
  dash          | "-"
  dot           | "."
  colon         | ":"
  comma         | ","
  unit          | "s"
  micro         | "µ"
  month         | "Jan"
  hex           | "0x"
  hash          | "abcdef1"
  temp          | "/tmp/"
  word          | "word"
  caret         | "  ^"
  newline       | "\n"
  hint          | "\n- a\n? ^-"
}

test "splitting a message loses none of it" (pieces: List<Piece>, tail: Text) {
  message = pieces.map(piece => piece.spelling).join("") + tail
  expect summary([message, message]) == message
}

test "a message has the same values without its pointers" (pieces: List<Piece>) {
  message = pieces.map(piece => piece.spelling).join("")
  plain = pointers.removed_from(message)
  expect split(plain).values.map(value => value.text)
    == split(message).values.map(value => value.text)
}

test "a message without digits, slashes or pointers is its own pattern" (message: Text) {
  plain = message.split_in(ascii_set(`0123456789/\-^?`)).join("")
  expect of(plain) == [plain]
}

// A word is a stem that could be part of a value, and an ending that makes sure it isn't.
const stems: List<Str> =
  `s m h ms min day PM Z T e Jan May abcdef x tmp /tmp /etc/ /temp/ a\b`.words().list()

const endings: List<Str> = ["q", "Q", "ing", "_id", "é", "后"]
const openers: List<Str> = [" ", "=", ": ", " (", " '", "\n", "：", " ‘", "\u{a0}"]
const closers: List<Str> = [" ", ", ", ": ", ". ", ") ", "' ", "\n", "，", "—", "\u{a0}"]

pub const temp_roots: List<Str> = [
  "/tmp/",
  "tmp/",
  "/ci/_temp/",
  "/var/folders/",
  "/dev/shm/",
  `\Temp\`,
]

pub fn pick(choices: [Str], choice: u8) -> Str { choices[choice % choices.size] }

pub data Word { stem: u8, ending: u8 }

pub fn Word.text(self) -> Text { "{pick(stems, @stem)}{pick(endings, @ending)}" }

type Sample =
  | whole(Int)
  | decimal(u32, u16)
  | address(u32)
  | duration(u16, u8)
  | moment(u32)
  | temp_file(u8, Word)

fn Sample.text(self) -> Text {
  match self {
    :whole(number) => "{number}"
    :decimal(whole, part) => "{Int(whole).with_commas()}.{part}"
    :address(number) => "0x{Int(number).hex(8)}"
    :duration(count, unit) => "{count}{pick(["s", "ms", " ms", " minutes", "m30s", " µs"], unit)}"
    :moment(seconds) => "{Moment.from_seconds(seconds)}"
    :temp_file(root, name) => "{pick(temp_roots, root)}{name.text()}"
  }
}

// The end of a file's name that could as well be the next word, or an escape.
fn Sample.doubtful_end(self) -> Text {
  :temp_file(root, word) = self else return ""
  name = word.text()
  escape = if pick(temp_roots, root).has('/') { name.find('\\') } else { none }
  name[(escape else name.find_bytes("后")) else name.size..]
}

data Clause { opener: u8, value: Sample, closer: u8, word: Word }

test "a pattern is all of a message but its values" (first: Word, clauses: List<Clause>) {
  var message = first.text(), expected: List<Text> = [first.text()]
  for clause in clauses {
    opener = pick(openers, clause.opener)
    after = "{pick(closers, clause.closer)}{clause.word.text()}"
    message.add("{opener}{clause.value.text()}{after}")
    is_padding = opener == ": " and clause.value is not :temp_file(_, _)
    expected[expected.size - 1].add(if is_padding { ":" } else { opener })
    expected.push(clause.value.doubtful_end() + after)
  }

  expect of(message) == expected
}

test "another word keeps messages apart, whatever is around it" (
  before: List<Piece>,
  after: List<Piece>,
  one: Word,
  other: Word,
) {
  head = before.map(piece => piece.spelling).join("")
  tail = after.map(piece => piece.spelling).join("")
  are_alike = of("{head} {one.text()} {tail}") == of("{head} {other.text()} {tail}")
  expect are_alike == (one.text() == other.text())
}

test "messages are alike in the other common spellings of times and temporary paths" {
  (one, other) = each(
    ("due 06-Jan-2027", "due 17-Feb-2027"),
    ("due on 6 January", "due on 17 May"),
    ("at 7:08 am", "at 7:09 pm"),
    ("took PT5S", "took PT1M30.5S"),
    ("at 07:08:40 +0100", "at 07:08:40 -0500"),
    ("no C:/Users/ci/AppData/Local/Temp/tmpq_x", "no C:/Users/ci/AppData/Local/Temp/tmpzk"),
    (`no D:\a\_temp\xq`, `no D:\a\_temp\zk`),
  )
  expect of(one) == of(other)
}

test "no number changes a pattern by taking its padding" (a: Int, b: Int, width: u8) {
  label = each("count ", "count=", "[", "count:\t", "table\n", "", "5 ", "$")
  unit = each("", "ms", ".50")
  [one, other] = [a, b].map(number => "{number}{unit}".pad_start(width % 24)) else panic("two")
  expect of("{label}{one} left") == of("{label}{other} left")
}

test "any other spacing keeps messages apart" (first: Word, second: Word, extra: u8) {
  (before, after) = each(
    (first.text(), second.text()),
    ("5", second.text()),
    (first.text(), "/tmp/a"),
    (first.text(), "^ 2"),
    ("a\n?", "^ ?"),
    ("- a\n?", "why"),
    ("- a\n^", "b"),
  )

  expect of("{before} {after}") != of("{before}  {" ".repeat(extra)}{after}")
  expect of("user 7") != of("user7") and of("bad token ^") != of("bad token")
  expect of("a\n? +") != of("a\n? -") and of("a\n  ^ b") != of("a\n  ^ c")
}
