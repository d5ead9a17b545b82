import /src/comparison { Phrase, sides, value_of }
import /src/excerpts { Output }

test "pytest's values are read back exactly" (a: Output, b: Output) {
  (open, close) = each(("'", "'"), ("\"", "\""), ("b'", "'"), ("['", "']"), ("Row(name='", "')"))
  [expected, actual] =
    [a, b].map(output => "{open}{output.lines().join(`\n`)}{close}") else panic("two")
  expect sides("AssertionError: assert {actual} == {expected}\n  - x\n  + y") == (expected, actual)
}

test "pytest's values needn't have whole quotes" {
  for value in ["\{'a': 'long...: 3}", "<User O'Neil>", `'it\'s'`] {
    expect sides("assert {value} == 4") == ("4", value)
  }
}

// Python quotes two values, and then repeats their lines in a diff.
test "what Python says of two values is never read from inside them" (
  a: List<Phrase>,
  b: List<Phrase>,
) {
  (one, other) = (value_of(a), value_of(b))
  prefix = each("", "b")
  [left, right] =
    [one, other].map(value => "{prefix}\"{value.replace("\n", `\n`)}\"") else panic("two")
  rows = ["- {one.replace("\n", "\n  ")}", "? ^", "+ {other.replace("\n", "\n+ ")}"].join("\n")
  expect sides("AssertionError: {left} != {right}\n{rows}") is none
  expect sides("assert {left} == {right}\n  {rows.replace("\n", "\n  ")}") == (right, left)
}

table Source | code: Str {
  equality   | "assert total() == 4"
  sentence   | `check(f"expected {a}, got {b}")`
  expected   | "expected: int = 4"
  actual     | "actual: int = total()"
}

// How Python and pytest report an error that's raised below these lines.
fn tracebacks(source: [Source], error: Str) -> List<Text> {
  code = source.map(line => "    {line.code}\n").join("")
  [
    "def test_total():\n{code}>   run()\nE   {error}\n\ntest_cart.py:5: Error",
    "test_cart.py:5: in test_total\n{code}E   {error}",
    "Traceback (most recent call last):\n  File \"test_cart.py\", line 5, in test\n{code}{error}",
  ]
}

test "the source in a traceback changes nothing of what's compared" (source: List<Source>) {
  error = each("ValueError: boom", "assert 3 == 4", "Error: expected 4, got 3")
  for traceback in tracebacks(source, error) {
    expect sides("no", traceback) == sides(error) and sides(traceback) == sides(error)
  }
}

test "nothing is made up from a traceback's source, or from a part of a word" {
  traceback = """
    def test_total():
    >       assert total() == 4
    E       ValueError: boom

    test_cart.py:5: ValueError
    """
  expect sides("ValueError: boom", traceback) is none
  expect sides("Unexpected token x, got EOF") is none
  expect sides("bad style:\n  left: 1px\n  right: 2px") is none
}
