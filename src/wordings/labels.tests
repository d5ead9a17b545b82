import /src/comparison { sides }
import /src/excerpts { Frame, Output }

test "values after labels" {
  texts = [
    "Error: expect(received).toBe(expected)\n\nExpected: 4\nReceived: 3\n    at f (a.js:1:2)",
    "expected: 4\n but was: 3",
    "assert failed\n  expected: 4\n  actual: 3",
    "\texpected: 4\n\tactual  : 3\n\nDiff:",
    "expected: 4\n     got: 3\n\n(compared using ==)",
    "assertion `left == right` failed\n  left: 3\n right: 4\nnote: run with a backtrace",
    "\t    \texpected: 4\n\t    \tactual  : 3\n\tTest:\tTestSum",
  ]
  for text in texts {
    expect sides(text) == ("4", "3") and sides("no", text) == ("4", "3")
  }
}

test "blocks after labels keep their indentation" {
  expect sides("Expected:\n  a\n\n  b\n\nActual:\n  a\n c") == ("  a\n\n  b", "  a\n c")
  expect sides("Expected:\na\n\nb\nActual:\na\n\nc") == ("a\n\nb", "a\n\nc")
  expect sides("Expected: x\nActual:") == ("x", "")
}

test "a line of output isn't taken for a stack frame" {
  expect sides("Expected:\n  meet\n  at noon\nActual:\n  meet\n  at one")
    == ("  meet\n  at noon", "  meet\n  at one")
}

test "blocks after labels are read whole, up to the stack" (a: Output, b: Output, frame: Frame) {
  expect sides("no", "Expected:\n{a.text()}\nActual:\n{b.text()}\n{frame.text}\nmore")
    == (a.text(), b.text())
}

test "the message that an older Rust quotes is no value" {
  expect sides("panicked at 'failed: `(left == right)`\n  left: `3`,\n right: `4`', a.rs")
    is not none
}
