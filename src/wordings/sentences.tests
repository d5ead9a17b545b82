import /src/comparison { sides }

test "values in a sentence" {
  messages = [
    "expected:<4> but was:<3>",
    "total ==> expected: <4> but was: <3>",
    "expected [4] but found [3]",
    "Expected 4 but got 3",
    "expected 4, got 3",
    "sum_test.go:9: got 3, want 4",
    "sum_test.go:9: Sum(1, 2) = 3, want 4",
    "AssertionError: expected 3 to equal 4",
    "assert 3 == 4\n +  where 3 = total()",
  ]
  for message in messages { expect sides(message) == ("4", "3") }
}

test "a sentence that compares begins with a whole word" (letter: u8) {
  prefix = Char(u8('a' + letter % 26))
  for sentence in ["expected 4, got 3", "expected [4] but found [3]", "got 3, want 4"] {
    expect sides("{prefix}{sentence}") is none
    expect sides("{prefix}{sentence.cut(' ').0}: {sentence}") == ("4", "3")
  }
}

test "Node's values can be read in two ways too, though its wording is above them" {
  expect sides("strictly equal:\n\na !== got b, want c") is none
}
