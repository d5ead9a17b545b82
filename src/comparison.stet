// Finds a test's expected and actual output. JUnit reports have no place for them, so they're
// picked out of the wording that common assertion libraries use.
import ./quotes
import ./results { Problem }
import ./stack
import ./wordings/brackets
import ./wordings/diffs
import ./wordings/labels
import ./wordings/phrases
import ./wordings/python

pub data Comparison { expected: Text, actual: Text }

// The wording can be read in two ways.
pub data Ambiguous {}

pub fn find(problem: Problem) -> Comparison? {
  first_reading(problem) catch Ambiguous(_) { none }
}

// The more exact forms are tried first, since a value can hold the wording of a looser one. For a
// form with several lines, so are the details, since the message may have lost its line breaks.
fn first_reading(problem: Problem) -> Comparison? {
  (message, details) = (words_of(problem.message), words_of(problem.details))
  diffs.read(details)
    else diffs.read(message)
    else brackets.read(python.without_diff(problem.message))  // Its lines would have lost each CR.
    else brackets.read(details)
    else labels.read(details)
    else labels.read(message)
    else from_sentence(message)
    else from_sentence(details)
}

fn words_of(text: Str) -> Text {
  python.without_diff(python.without_source(stack.lines_before(text)).join("\n"))
}

type Side = expected | actual

// The wording before and between two values, which end with their line.
table Sentence | open: Str    | middle: Str  | first: Side {
  but_got      | "expected "  | " but got "  | :expected
  comma_got    | "expected "  | ", got "     | :expected
  go_got       | "got "       | ", want "    | :actual
  go_call      | ") = "       | ", want "    | :actual
  chai         | "expected "  | " to equal " | :actual
  node         | "equal:\n\n" | " !== "      | :actual
}

fn from_sentence(text: Str) -> Comparison? {
  bare = quotes.masked(text)
  if phrases.find(bare, python.assert) is some(at)
      and python.read_assertion(text[at + python.assert.size..].cut('\n').0) is some(found) {
    if sentence_readings(bare, at, at) > 0 { fail Ambiguous {} }
    return found
  }

  for sentence in Sentence.all {
    at = phrases.find(bare, sentence.open) else continue
    start = at + sentence.open.size
    line = bare[start..].cut('\n').0
    middle_at = start + (line.find_bytes(sentence.middle) else continue)
    if sentence_readings(bare, at, start) > 1 { fail Ambiguous {} }

    first = text[start..middle_at]
    second = text[middle_at + sentence.middle.size..start + line.size]
    return match sentence.first {
      :expected => Comparison { expected: first, actual: second }
      :actual => Comparison { expected: second, actual: first }
    }
  }

  none
}

// Counts the ways to read a sentence in the lines from one position to another, up to two a form.
fn sentence_readings(bare: Str, from: Size, to: Size) -> Int {
  line_start = if bare[..from].find_last('\n') is some(at) { at + 1 } else { 0 }
  start = bare[..line_start].trim_suffix(Sentence.node.open).size  // That's above its values.
  lines = bare[start..to + bare[to..].find_or_end('\n')]
  Sentence.all.sum(sentence => {
    values = after_phrase(lines, sentence.open) else return 0
    (first, some(second)) = values.cut_text(sentence.middle) else return 0
    has_another = phrases.find(first, sentence.open) is not none or second.contains(sentence.middle)
    if has_another { 2 } else { 1 }
  })
}

fn after_phrase(text: Str, phrase: Str) -> Str? {
  text[(try phrases.find(text, phrase)) + phrase.size..]
}
