// What holds across the wordings. The tests of each one are in wordings/.
import ./helpers { case, failed, only_run }
import ./screens { screen_of, without_sides }

pub fn sides(message: Str, details: Str = "") -> (Text, Text)? {
  found = try find(Problem { message, details })
  (found.expected, found.actual)
}

// Returns the rows that a failure's page compares.
fn compared(message: Str) -> List<Text> {
  screen = without_sides(screen_of(only_run([case("t", failed(message))]), "\r\r"))
  (above, some(below)) = screen.cut_text("\nMessage\n") else panic("it has no message")
  expect below.starts_with(message)
  above.lines()
    .filter(line => line.starts_with("- ") or line.starts_with("+ "))
    .map(line => "{line}")
}

test "the more exact wording wins" {
  expect compared("expected 4, got 3\nexpected: <6> but was: <5>") == ["- 6", "+ 5"]
  expect compared("got 3, want 4\nExpected: 6\nActual: 5") == ["- 6", "+ 5"]
  expect compared("expected: <6> but was: <5>\n- Expected\n+ Received\n\n- 8\n+ 7")
    == ["- 8", "+ 7"]
}

test "words inside a value aren't taken for the assertion" {
  (name, semicolon) = ("expected name, got EOF", "expected name, got ';'")
  expect compared("got \"{name}\", want \"{semicolon}\"") == ["- \"{semicolon}\"", "+ \"{name}\""]
  expect compared(`got "assert x == 1", want "assert x == 2"`)
    == [`- "assert x == 2"`, `+ "assert x == 1"`]
  expect compared("'expected int, got str' != 'expected int, got float'").is_empty()
  expect compared("expected: <{name}> but was: <{semicolon}>") == ["- {name}", "+ {semicolon}"]
}

test "nothing is made up for a failure that compares nothing" {
  for text in ["", "Connection refused", "expected: 4", "assert ok\nx == y", "+ Received"] {
    expect sides(text, text) is none
  }
}

test "no text causes a panic" (lines: List<Text>) { _ = sides(lines.join(" "), lines.join("\n")) }

test "values aren't split at wording that's inside them, or run on into the next failure" {
  expect sides("expected: <a\n  got: 3> but was: <a\n  got: 4>") == ("a\n  got: 3", "a\n  got: 4")
  expect sides("2 failures\n\texpected: <4> but was: <3>\n\texpected: <6> but was: <5>")
    == ("4", "3")
  expect sides("assert 'a == b' == 'c'") == ("'c'", "'a == b'")
  expect sides(each("assert not 3 == 3", "assert (1 == 1 and 2 == 3)")) is none
}

// A piece of an assertion's wording, which a test of an error message can have in its values.
pub table Phrase | text: Str                                | is_in_sentence: Bool {
  word           | "name"                                   | true
  possessive     | "it's"                                   | true
  expected       | "expected "                              | true
  but_got        | " but got "                              | true
  got            | ", got "                                 | true
  want           | ", want "                                | true
  call           | "f() = "                                 | true
  to_equal       | " to equal "                             | true
  differs        | " !== "                                  | true
  equality       | "assert x == 1"                          | true
  junit          | "expected: <1> but was: <2>"             | false
  testng         | "expected [1] but found [2]"             | false
  labels         | "\nExpected: 1\nActual: 2\n"             | false
  jest           | "\n- Expected\n+ Received\n\n- 1\n+ 2\n" | false
}

pub fn value_of(phrases: [Phrase]) -> Text { "a {phrases.map(phrase => phrase.text).join(" ")} z" }

pub fn in_sentences(expected: Str, actual: Str) -> List<Text> {
  [
    "Expected {expected} but got {actual}",
    "expected {expected}, got {actual}",
    "a_test.go:9: got {actual}, want {expected}",
    "a_test.go:9: Parse(1) = {actual}, want {expected}",
    "AssertionError: expected {actual} to equal {expected}",
    "Expected values to be strictly equal:\n\n{actual} !== {expected}",
  ]
}

pub fn in_brackets(expected: Str, actual: Str) -> List<Text> {
  [
    "expected:<{expected}> but was:<{actual}>",
    "total ==> expected: <{expected}> but was: <{actual}>",
    "expected [{expected}] but found [{actual}]",
  ]
}

test "quoted values are read back exactly, whatever wording is inside them" (
  a: List<Phrase>,
  b: List<Phrase>,
) {
  (open, close) = each(("\"", "\""), ("'", "'"), ("`", "`"), (`"\" `, ` \""`))
  (expected, actual) = ("{open}{value_of(a)}{close}", "{open}{value_of(b)}{close}")
  labeled: List<Text> = ["Expected: {expected}\nReceived: {actual}"]
  for text in in_sentences(expected, actual) + in_brackets(expected, actual) + labeled {
    expect sides(text) == (expected, actual) and sides("no", text) == (expected, actual)
  }
}

test "values with no quotes are read back exactly, or not compared" (
  a: List<Phrase>,
  b: List<Phrase>,
) {
  [expected, actual] =
    [a, b].map(phrases => value_of(phrases.filter(each => each.is_in_sentence))) else panic("two")
  for text in in_sentences(expected, actual) {
    found = sides(text, text)
    expect found is none or found == (expected, actual)
  }

  for text in in_brackets(expected, actual) { expect sides(text) == (expected, actual) }
}

test "wording that can be read in two ways isn't compared" {
  text = each(
    "got expected name, got EOF, want expected name, got ';'",
    "got a, want b, want c",
    "got no total: got 3, want 4",
    "assert a == b == c",
    "expected: <expected: <1> but was: <2>> but was: <3>",
    "expected: <1> but was: <expected: <2> but was: <3>>",
    "Expected:\n  Actual: 1\nActual:\n  2",
  )

  expect sides(text, "expected 4, got 3") is none and sides("no", text) is none
}

test "an apostrophe or a stray quote hides no assertion" {
  remark = each("can't add", "the users' total", `a 5" pipe`, `no " here`, "no '\"'", "no `x'")
  (expected, actual) = each(("4", "3"), ("'a'", "'b'"), (`"a"`, `"b"`), ("it's", "isn't"))
  labeled: List<Text> = ["\nExpected: {expected}\nActual: {actual}"]
  for text in in_sentences(expected, actual) + in_brackets(expected, actual) + labeled {
    expect sides("{remark}: {text}") == (expected, actual)
  }
}
