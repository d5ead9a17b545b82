// Finds a test's expected and actual output. JUnit reports have no place for them, so they're
// picked out of the wording that common assertion libraries use. Each wording has its reader in
// wordings/, and this module says which is tried first.
import ./results { Problem }
import ./stack
import ./wordings/brackets
import ./wordings/diffs
import ./wordings/labels
import ./wordings/python
import ./wordings/sentences

pub data Comparison { expected: Text, actual: Text }

// The wording can be read in two ways.
pub data Ambiguous {}

pub fn find(problem: Problem) -> Comparison? {
  first_reading(problem) catch Ambiguous(_) { none }
}

// The more exact forms are tried first, since a value can hold the wording of a looser one. For a
// form with several lines, so are the details, since the message may have lost its line breaks.
fn first_reading(problem: Problem) -> Comparison? {
  (message, details) = (words_of(problem.message), words_of(problem.details))
  diffs.read(details)
    else diffs.read(message)
    else brackets.read(python.without_diff(problem.message))  // Its lines would have lost each CR.
    else brackets.read(details)
    else labels.read(details)
    else labels.read(message)
    else sentences.read(message)
    else sentences.read(details)
}

fn words_of(text: Str) -> Text {
  python.without_diff(python.without_source(stack.lines_before(text)).join("\n"))
}
