import ./junit

// Writes each line with its role, and with brackets around what differs.
fn written(lines: [Line]) -> List<Text> {
  lines.map(each => {
    spans = each.spans.map(span => if span.differs { "[{span.text}]" } else { span.text })
    "{each.role.name}: {spans.join("")}"
  })
}

fn compared(expected: Str, actual: Str) -> List<Text> {
  written(compare(Comparison { expected, actual })[1..])
}

test "the comparison comes before the message and the details" {
  expect written(lines_for(Problem { message: "expected a hat, got a cat", details: "at\nhome" }))
    == [
      "heading: Expected (-) and actual (+)",
      "expected: a [hat]",
      "actual: a [cat]",
      "plain: ",
      "heading: Message",
      "plain: expected a hat, got a cat",
      "plain: ",
      "heading: Details",
      "plain: at",
      "plain: home",
    ]
}

test "lines far from a change are folded" {
  expect compared("1\n2\n3\n4\n5\nx 1", "1\n2\n3\n4\n5\nx 2") == [
    "note:   … 2 equal lines",
    "same: 3",
    "same: 4",
    "same: 5",
    "expected: x [1]",
    "actual: x [2]",
  ]
}

test "a difference in white space shows" {
  expect compared("a", "a ") == ["expected: a", "actual: a[ ]"]
  expect compared("a", "a\n") == ["same: a", "actual: "]
}

test "it says so if the two sides read the same" {
  expect written(compare(Comparison { expected: "1", actual: "1" }))
    == ["note: The expected and actual output are printed alike."]
}

test "each side can be read back from a short comparison" (a: [Text; 3], b: [Text; 3]) {
  (expected, actual) = (
    a.map(text => text.replace("\n", " ")).join("\n"),
    b.map(text => text.replace("\n", " ")).join("\n"),
  )
  if expected == actual { return }
  lines = compare(Comparison { expected, actual })
  for (role, side) in [(Role.expected, expected), (Role.actual, actual)] {
    shown = lines.filter(each => each.role == role or each.role is :same)
    expect shown.map(each => each.spans.map(span => span.text).join("")).join("\n") == side
  }
}

test "a very long line is cut into pieces, between characters" {
  spans: List<Span> = [Span { text: "abc" }, Span { text: "éfghi", differs: true }]
  expect written(in_pieces(Line { role: :actual, spans }, 4))
    == ["actual: abc[]", "actual: [éfg]", "actual: [hi]"]
}

test "values that differ in any white space are told apart on the page" {
  spaces: List<Str> = ["", " ", "&#9;", "&#10;", "&#13;"]
  values = spaces.flat_map(first => spaces.map(second => "a{first}{second}"))
  for expected in values {
    for actual in values {
      failure = "<failure message='expected [{expected}] but found [{actual}]'/>"
      report = junit.read("<testsuite><testcase>{failure}</testcase></testsuite>")
      lines = lines_for(report.cases[0].outcome.problem() else panic("it failed"))
      expect lines.any(each => each.role is :expected | :actual) == (expected != actual)
    }
  }
}

test "a change is compared as output is, with its own labels" {
  expect written(lines_for_change("in orders:\nno column price", "in orders:\nno column tenant"))
    == [
      "heading: Message: was (-) and now (+)",
      "same: in orders:",
      "expected: no column [price]",
      "actual: no column [tenant]",
    ]
}

test "a very long message is cut into pieces there too" {
  expect lines_for_change("a".repeat(max_line_bytes + 1), "b").size == 4
}
