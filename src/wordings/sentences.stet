// Reads values that are in a sentence, as in "expected 1, got 2" or pytest's "assert 2 == 1".
// Nothing sets such a value off, so it can hold more wording, and then nothing is compared.
//
// The wording is looked for in `bare`, which is the text with its quoted values masked.
import /src/comparison { Ambiguous, Comparison }
import /src/quotes
import ./phrases
import ./python

type Side = expected | actual

// The wording before and between two values, which end with their line.
table Sentence | open: Str    | middle: Str  | first: Side {
  but_got      | "expected "  | " but got "  | :expected
  comma_got    | "expected "  | ", got "     | :expected
  go_got       | "got "       | ", want "    | :actual
  go_call      | ") = "       | ", want "    | :actual
  chai         | "expected "  | " to equal " | :actual
  node         | "equal:\n\n" | " !== "      | :actual
}

pub fn read(text: Str) -> Comparison? {
  bare = quotes.masked(text)
  read_assert(text, bare) else read_sentence(text, bare)
}

fn read_assert(text: Str, bare: Str) -> Comparison? {
  at = try phrases.find(bare, python.assert)
  found = try python.read_assertion(text[at + python.assert.size..].cut('\n').0)
  passage = passage_of(bare, at, python.assert)
  if Sentence.all.any(rival => rival.fits(passage)) { fail Ambiguous {} }
  found
}

fn read_sentence(text: Str, bare: Str) -> Comparison? {
  for sentence in Sentence.all {
    at = phrases.find(bare, sentence.open) else continue
    start = at + sentence.open.size
    line = bare[start..].cut('\n').0
    middle_at = start + (line.find_bytes(sentence.middle) else continue)
    if sentence.has_rival(passage_of(bare, at, sentence.open)) { fail Ambiguous {} }

    first = text[start..middle_at]
    second = text[middle_at + sentence.middle.size..start + line.size]
    return match sentence.first {
      :expected => Comparison { expected: first, actual: second }
      :actual => Comparison { expected: second, actual: first }
    }
  }

  none
}

// Returns the lines where a rival reading could be, for a sentence with this opening at `at`. They
// are its own lines, and any opening that ends just above them, since they'd be that one's values.
fn passage_of(bare: Str, at: Size, opening: Str) -> Str {
  above = bare[..if bare[..at].find_last('\n') is some(line_break) { line_break + 1 } else { 0 }]
  leading = Sentence.all.first_where(sentence => above.ends_with(sentence.open))?.open else ""
  values_at = at + opening.size
  bare[above.size - leading.size..values_at + bare[values_at..].find_or_end('\n')]
}

// The passage can also be read as another kind of sentence, or as this kind with other values.
fn Sentence.has_rival(self, passage: Str) -> Bool {
  @fits_twice(passage) or Sentence.all.any(other => other != self and other.fits(passage))
}

fn Sentence.fits(self, passage: Str) -> Bool { @values_in(passage) is not none }

fn Sentence.fits_twice(self, passage: Str) -> Bool {
  (first, second) = @values_in(passage) else return false
  phrases.find(first, @open) is not none or second.contains(@middle)
}

fn Sentence.values_in(self, passage: Str) -> (Str, Str)? {
  (first, second) = passage[(try phrases.find(passage, @open)) + @open.size..].cut_text(@middle)
  (first, try second)
}
