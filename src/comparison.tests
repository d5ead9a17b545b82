import ./excerpts { Frame, Output, OutputLine }

fn sides(message: Str, details: Str = "") -> (Text, Text)? {
  found = try find(Problem { message, details })
  (found.expected, found.actual)
}

test "values in a sentence" {
  messages = [
    "expected:<4> but was:<3>",
    "total ==> expected: <4> but was: <3>",
    "expected [4] but found [3]",
    "Expected 4 but got 3",
    "expected 4, got 3",
    "sum_test.go:9: got 3, want 4",
    "sum_test.go:9: Sum(1, 2) = 3, want 4",
    "AssertionError: expected 3 to equal 4",
    "assert 3 == 4\n +  where 3 = total()",
  ]
  for message in messages { expect sides(message) == ("4", "3") }
}

test "a value in brackets can have several lines, and brackets of its own" {
  expect sides("expected: <<a>\nb> but was: <<a>\nc>") == ("<a>\nb", "<a>\nc")
  expect sides("", "Error: expected:<4> but was:<3>\n\tat A.<init>(A.java:1)") == ("4", "3")
}

test "values after labels" {
  texts = [
    "Error: expect(received).toBe(expected)\n\nExpected: 4\nReceived: 3\n    at f (a.js:1:2)",
    "expected: 4\n but was: 3",
    "assert failed\n  expected: 4\n  actual: 3",
    "\texpected: 4\n\tactual  : 3\n\nDiff:",
    "expected: 4\n     got: 3\n\n(compared using ==)",
    "assertion `left == right` failed\n  left: 3\n right: 4\nnote: run with a backtrace",
    "\t    \texpected: 4\n\t    \tactual  : 3\n\tTest:\tTestSum",
  ]
  for text in texts {
    expect sides(text) == ("4", "3") and sides("no", text) == ("4", "3")
  }
}

test "blocks after labels keep their indentation" {
  expect sides("Expected:\n  a\n\n  b\n\nActual:\n  a\n c") == ("  a\n\n  b", "  a\n c")
  expect sides("Expected:\na\n\nb\nActual:\na\n\nc") == ("a\n\nb", "a\n\nc")
  expect sides("Expected: x\nActual:") == ("x", "")
}

test "Jest's diff" {
  text = "- Expected  - 1\n+ Received  + 1\n\n  Array [\n-   4,\n+   3,\n  ]\n    at f (a.js:1:2)"
  expect sides("no", text) == ("Array [\n  4,\n]", "Array [\n  3,\n]")
}

test "Node's reports, whose messages have lost their line breaks" {
  details = "Error: not equal:\n+ actual - expected\n\n  [\n+   3\n-   4\n  ]\n\n  code: 'ERR'"
  expect sides("not equal:+ actual - expected", details) == ("[\n  4\n]", "[\n  3\n]")
  expect sides("equal:3 !== 4", "strictly equal:\n\n3 !== 4\n\n  code: 'ERR'") == ("4", "3")
}

test "nothing is made up for a failure that compares nothing" {
  for text in ["", "Connection refused", "expected: 4", "assert ok\nx == y", "+ Received"] {
    expect sides(text, text) is none
  }
}

test "no text causes a panic" (lines: List<Text>) { _ = sides(lines.join(" "), lines.join("\n")) }

test "a line of output isn't taken for a stack frame" {
  expect sides("Expected:\n  meet\n  at noon\nActual:\n  meet\n  at one")
    == ("  meet\n  at noon", "  meet\n  at one")
}

test "blocks after labels are read whole, up to the stack" (a: Output, b: Output, frame: Frame) {
  expect sides("no", "Expected:\n{a.text()}\nActual:\n{b.text()}\n{frame.text}\nmore")
    == (a.text(), b.text())
}

test "nothing is made up from a traceback's source, or from a part of a word" {
  traceback = """
    def test_total():
    >       assert total() == 4
    E       ValueError: boom

    test_cart.py:5: ValueError
    """
  expect sides("ValueError: boom", traceback) is none
  expect sides("Unexpected token x, got EOF") is none
  expect sides("bad style:\n  left: 1px\n  right: 2px") is none
}

table Source | code: Str {
  equality   | "assert total() == 4"
  sentence   | `check(f"expected {a}, got {b}")`
  expected   | "expected: int = 4"
  actual     | "actual: int = total()"
}

// How Python and pytest report an error that's raised below these lines.
fn tracebacks(source: [Source], error: Str) -> List<Text> {
  code = source.map(line => "    {line.code}\n").join("")
  [
    "def test_total():\n{code}>   run()\nE   {error}\n\ntest_cart.py:5: Error",
    "test_cart.py:5: in test_total\n{code}E   {error}",
    "Traceback (most recent call last):\n  File \"test_cart.py\", line 5, in test\n{code}{error}",
  ]
}

test "the source in a traceback changes nothing of what's compared" (source: List<Source>) {
  error = each("ValueError: boom", "assert 3 == 4", "Error: expected 4, got 3")
  for traceback in tracebacks(source, error) {
    expect sides("no", traceback) == sides(error) and sides(traceback) == sides(error)
  }
}

test "a sentence that compares begins with a whole word" (letter: u8) {
  prefix = Char(u8('a' + letter % 26))
  for sentence in ["expected 4, got 3", "expected [4] but found [3]", "got 3, want 4"] {
    expect sides("{prefix}{sentence}") is none
    expect sides("{prefix}{sentence.cut(' ').0}: {sentence}") == ("4", "3")
  }
}

test "values aren't split at wording that's inside them, or run on into the next failure" {
  expect sides("expected: <a\n  got: 3> but was: <a\n  got: 4>") == ("a\n  got: 3", "a\n  got: 4")
  expect sides("2 failures\n\texpected: <4> but was: <3>\n\texpected: <6> but was: <5>")
    == ("4", "3")
  expect sides("assert 'a == b' == 'c'") == ("'c'", "'a == b'")
  expect sides(each("assert not 3 == 3", "assert (1 == 1 and 2 == 3)")) is none
}

test "values in brackets are read back exactly, with or without a failure after them" (
  a: Output,
  b: Output,
  frame: Frame,
) {
  (open, middle, close) = each(
    ("expected:<", "> but was:<", ">"),
    ("total ==> expected: <", "> but was: <", ">"),
    ("expected [", "] but found [", "]"),
  )
  next = each("", "\n\t{open}6{middle}5{close}")
  message = "{open}{a.text()}{middle}{b.text()}{close}{next}"
  expect sides(message, "Error: {message}\n{frame.text}") == (a.text(), b.text())
}

test "pytest's values are read back exactly" (a: Output, b: Output) {
  (open, close) = each(("'", "'"), ("\"", "\""), ("b'", "'"), ("['", "']"), ("Row(name='", "')"))
  [expected, actual] =
    [a, b].map(output => "{open}{output.lines().join(`\n`)}{close}") else panic("two")
  expect sides("AssertionError: assert {actual} == {expected}\n  - x\n  + y") == (expected, actual)
}

test "pytest's values needn't have whole quotes" {
  for value in ["\{'a': 'long...: 3}", "<User O'Neil>", `'it\'s'`] {
    expect sides("assert {value} == 4") == ("4", value)
  }
}

test "Jest's diff goes on past a blank line" {
  text = "- Expected  - 2\n+ Received  + 2\n\n- a\n+ b\n\n- c\n+ d\n    at f (a.js:1:2)"
  expect sides("no", text) == ("a\n\nc", "b\n\nd")
}

// These are from Node 22.
test "Node's own remarks aren't part of its diff" {
  heading = "Expected values to be strictly equal:\n+ actual - expected\n"
  expect sides("no", "{heading}... Skipped lines\n\n  [\n...\n    29,\n+   30,\n-   0,\n] \{")
    == ("[\n  29,\n  0,", "[\n  29,\n  30,")
  expect sides("no", "{heading}\n+ 'brown fox'\n- 'brown fix'\n          ^\n] \{")
    == ("'brown fix'", "'brown fox'")
}

type Mark = both | only_expected | only_actual

test "both sides of any diff are read back exactly" (rows: List<(Mark, OutputLine)>, frame: Frame) {
  (heading, ending) = each(
    ("- Expected  - 1\n+ Received  + 1\n", frame.text),
    ("- Expected\n+ Received\n", "\n ❯ a.test.ts:3:5"),
    ("+ actual - expected\n", "\n  code: 'ERR'"),
    ("+ actual - expected ... Lines skipped\n", "] \{"),
    ("+ actual - expected\n... Skipped lines\n", "   ^\n] \{"),
  )

  var diff = "- a\n+ b\n", expected = "a\n", actual = "b\n"
  for (mark, line) in rows {
    row = "{["  ", "- ", "+ "][Int(mark)]}{line.text}"

    // Jest leaves out the spaces after the mark of a blank line.
    diff.add(if heading.contains("Received") { "{row.trim_end()}\n" } else { "{row}\n" })
    if mark != :only_actual { expected.add("{line.text}\n") }
    if mark != :only_expected { actual.add("{line.text}\n") }
  }

  expect sides("no", "Error\n{heading}\n{diff}  z\n{ending}") == ("{expected}z", "{actual}z")
}

// A piece of an assertion's wording, which a test of an error message can have in its values.
table Phrase | text: Str                                | is_in_sentence: Bool {
  word       | "name"                                   | true
  possessive | "it's"                                   | true
  expected   | "expected "                              | true
  but_got    | " but got "                              | true
  got        | ", got "                                 | true
  want       | ", want "                                | true
  call       | "f() = "                                 | true
  to_equal   | " to equal "                             | true
  differs    | " !== "                                  | true
  equality   | "assert x == 1"                          | true
  junit      | "expected: <1> but was: <2>"             | false
  testng     | "expected [1] but found [2]"             | false
  labels     | "\nExpected: 1\nActual: 2\n"             | false
  jest       | "\n- Expected\n+ Received\n\n- 1\n+ 2\n" | false
}

fn value_of(phrases: [Phrase]) -> Text { "a {phrases.map(phrase => phrase.text).join(" ")} z" }

fn sentences(expected: Str, actual: Str) -> List<Text> {
  [
    "Expected {expected} but got {actual}",
    "expected {expected}, got {actual}",
    "a_test.go:9: got {actual}, want {expected}",
    "a_test.go:9: Parse(1) = {actual}, want {expected}",
    "AssertionError: expected {actual} to equal {expected}",
    "Expected values to be strictly equal:\n\n{actual} !== {expected}",
  ]
}

fn in_brackets(expected: Str, actual: Str) -> List<Text> {
  [
    "expected:<{expected}> but was:<{actual}>",
    "total ==> expected: <{expected}> but was: <{actual}>",
    "expected [{expected}] but found [{actual}]",
  ]
}

test "quoted values are read back exactly, whatever wording is inside them" (
  a: List<Phrase>,
  b: List<Phrase>,
) {
  (open, close) = each(("\"", "\""), ("'", "'"), ("`", "`"), (`"\" `, ` \""`))
  (expected, actual) = ("{open}{value_of(a)}{close}", "{open}{value_of(b)}{close}")
  labeled: List<Text> = ["Expected: {expected}\nReceived: {actual}"]
  for text in sentences(expected, actual) + in_brackets(expected, actual) + labeled {
    expect sides(text) == (expected, actual) and sides("no", text) == (expected, actual)
  }
}

// Python quotes two values, and then repeats their lines in a diff.
test "what Python says of two values is never read from inside them" (
  a: List<Phrase>,
  b: List<Phrase>,
) {
  (one, other) = (value_of(a), value_of(b))
  prefix = each("", "b")
  [left, right] =
    [one, other].map(value => "{prefix}\"{value.replace("\n", `\n`)}\"") else panic("two")
  rows = ["- {one.replace("\n", "\n  ")}", "? ^", "+ {other.replace("\n", "\n+ ")}"].join("\n")
  expect sides("AssertionError: {left} != {right}\n{rows}") is none
  expect sides("assert {left} == {right}\n  {rows.replace("\n", "\n  ")}") == (right, left)
}

test "values with no quotes are read back exactly, or not compared" (
  a: List<Phrase>,
  b: List<Phrase>,
) {
  [expected, actual] =
    [a, b].map(phrases => value_of(phrases.filter(each => each.is_in_sentence))) else panic("two")
  for text in sentences(expected, actual) {
    found = sides(text, text)
    expect found is none or found == (expected, actual)
  }

  for text in in_brackets(expected, actual) { expect sides(text) == (expected, actual) }
}

test "wording that can be read in two ways isn't compared" {
  text = each(
    "got expected name, got EOF, want expected name, got ';'",
    "got a, want b, want c",
    "got no total: got 3, want 4",
    "assert a == b == c",
    "expected: <expected: <1> but was: <2>> but was: <3>",
    "expected: <1> but was: <expected: <2> but was: <3>>",
    "Expected:\n  Actual: 1\nActual:\n  2",
  )

  expect sides(text, "expected 4, got 3") is none and sides("no", text) is none
}

test "Node's values can be read in two ways too, though its wording is above them" {
  expect sides("strictly equal:\n\na !== got b, want c") is none
}

test "an apostrophe or a stray quote hides no assertion" {
  remark = each("can't add", "the users' total", `a 5" pipe`, `no " here`, "no '\"'", "no `x'")
  (expected, actual) = each(("4", "3"), ("'a'", "'b'"), (`"a"`, `"b"`), ("it's", "isn't"))
  labeled: List<Text> = ["\nExpected: {expected}\nActual: {actual}"]
  for text in sentences(expected, actual) + in_brackets(expected, actual) + labeled {
    expect sides("{remark}: {text}") == (expected, actual)
  }
}

test "a value that JUnit has cut short needn't have whole quotes" {
  expect sides(`expected:<..."[Ann]> but was:<..."[Bob]>`) == (`..."[Ann]`, `..."[Bob]`)
}

test "the message that an older Rust quotes is no value" {
  expect sides("panicked at 'failed: `(left == right)`\n  left: `3`,\n right: `4`', a.rs")
    is not none
}
