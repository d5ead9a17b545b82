import /src/comparison { sides }
import /src/excerpts { Frame, Output }

test "a value in brackets can have several lines, and brackets of its own" {
  expect sides("expected: <<a>\nb> but was: <<a>\nc>") == ("<a>\nb", "<a>\nc")
  expect sides("", "Error: expected:<4> but was:<3>\n\tat A.<init>(A.java:1)") == ("4", "3")
}

test "values in brackets are read back exactly, with or without a failure after them" (
  a: Output,
  b: Output,
  frame: Frame,
) {
  (open, middle, close) = each(
    ("expected:<", "> but was:<", ">"),
    ("total ==> expected: <", "> but was: <", ">"),
    ("expected [", "] but found [", "]"),
  )
  next = each("", "\n\t{open}6{middle}5{close}")
  message = "{open}{a.text()}{middle}{b.text()}{close}{next}"
  expect sides(message, "Error: {message}\n{frame.text}") == (a.text(), b.text())
}

test "a value that JUnit has cut short needn't have whole quotes" {
  expect sides(`expected:<..."[Ann]> but was:<..."[Bob]>`) == (`..."[Ann]`, `..."[Bob]`)
}
