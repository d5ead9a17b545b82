import /src/comparison { sides }
import /src/excerpts { Frame, OutputLine }

test "Jest's diff" {
  text = "- Expected  - 1\n+ Received  + 1\n\n  Array [\n-   4,\n+   3,\n  ]\n    at f (a.js:1:2)"
  expect sides("no", text) == ("Array [\n  4,\n]", "Array [\n  3,\n]")
}

test "Jest's diff goes on past a blank line" {
  text = "- Expected  - 2\n+ Received  + 2\n\n- a\n+ b\n\n- c\n+ d\n    at f (a.js:1:2)"
  expect sides("no", text) == ("a\n\nc", "b\n\nd")
}

test "Node's reports, whose messages have lost their line breaks" {
  details = "Error: not equal:\n+ actual - expected\n\n  [\n+   3\n-   4\n  ]\n\n  code: 'ERR'"
  expect sides("not equal:+ actual - expected", details) == ("[\n  4\n]", "[\n  3\n]")
  expect sides("equal:3 !== 4", "strictly equal:\n\n3 !== 4\n\n  code: 'ERR'") == ("4", "3")
}

// These are from Node 22.
test "Node's own remarks aren't part of its diff" {
  heading = "Expected values to be strictly equal:\n+ actual - expected\n"
  expect sides("no", "{heading}... Skipped lines\n\n  [\n...\n    29,\n+   30,\n-   0,\n] \{")
    == ("[\n  29,\n  0,", "[\n  29,\n  30,")
  expect sides("no", "{heading}\n+ 'brown fox'\n- 'brown fix'\n          ^\n] \{")
    == ("'brown fix'", "'brown fox'")
}

type Mark = both | only_expected | only_actual

test "both sides of any diff are read back exactly" (rows: List<(Mark, OutputLine)>, frame: Frame) {
  (heading, ending) = each(
    ("- Expected  - 1\n+ Received  + 1\n", frame.text),
    ("- Expected\n+ Received\n", "\n ❯ a.test.ts:3:5"),
    ("+ actual - expected\n", "\n  code: 'ERR'"),
    ("+ actual - expected ... Lines skipped\n", "] \{"),
    ("+ actual - expected\n... Skipped lines\n", "   ^\n] \{"),
  )

  var diff = "- a\n+ b\n", expected = "a\n", actual = "b\n"
  for (mark, line) in rows {
    row = "{["  ", "- ", "+ "][Int(mark)]}{line.text}"

    // Jest leaves out the spaces after the mark of a blank line.
    diff.add(if heading.contains("Received") { "{row.trim_end()}\n" } else { "{row}\n" })
    if mark != :only_actual { expected.add("{line.text}\n") }
    if mark != :only_expected { actual.add("{line.text}\n") }
  }

  expect sides("no", "Error\n{heading}\n{diff}  z\n{ending}") == ("{expected}z", "{actual}z")
}
