// Lays out what a failed test reported: expected against actual, and then all that it said.
import diff
import ./comparison { Comparison }
import ./results { Problem }

pub type Role = heading | plain | note | same | expected | actual

// `differs` marks the words that aren't on the other side.
pub data Span { text: Text, differs: Bool = false }
pub data Line { role: Role, spans: List<Span> }

const context_lines = 3

pub fn lines_for(problem: Problem) -> List<Line> {
  var lines = if comparison.find(problem) is some(found) {
    compare(found)
  } else {
    [line(:note, "There's no expected and actual output to compare.")]
  }

  for (heading, text) in [("Message", problem.message[..]), ("Details", problem.details[..])] {
    if text.is_empty() { continue }
    lines.extend([line(:plain, ""), line(:heading, heading)])
    for each in text.lines() { lines.push(line(:plain, each)) }
  }

  lines.flat_map(each => in_pieces(each, max_line_bytes))
}

// Compares the message of a test's known failure with the one that it fails with now.
pub fn lines_for_change(was: Str, now: Str) -> List<Line> {
  lines = differences("Message: was (-) and now (+)", was, now)
  lines.flat_map(each => in_pieces(each, max_line_bytes))
}

// The screen wraps each line that's in sight at every key, which is slow for one of megabytes.
const max_line_bytes = 8000

fn in_pieces(whole: Line, max_bytes: Size) -> List<Line> {
  require max_bytes >= 4  // Any character has to fit.

  var pieces = List<Line>(), spans = List<Span>(), room = max_bytes
  for span in whole.spans {
    var rest = span.text[..]
    while rest.size > room {
      head = rest.first_bytes(room)
      spans.push(Span { text: head, differs: span.differs })
      pieces.push(Line { role: whole.role, spans: replace(edit spans, []) })
      (rest, room) = (rest[head.size..], max_bytes)
    }

    spans.push(Span { text: rest, differs: span.differs })
    room -= rest.size
  }

  pieces.push(Line { role: whole.role, spans })
  pieces
}

fn line(role: Role, text: Str) -> Line { Line { role, spans: [Span { text }] } }

fn compare(sides: Comparison) -> List<Line> {
  if sides.expected == sides.actual {
    return [line(:note, "The expected and actual output are printed alike.")]
  }

  differences("Expected (-) and actual (+)", sides.expected, sides.actual)
}

fn differences(heading: Str, minus_side: Str, plus_side: Str) -> List<Line> {
  // With a line break added to both, one that only one side ends in shows up as a blank line.
  before = "{minus_side}\n"
  after = "{plus_side}\n"
  rows = diff.lines(before, after, context_lines)
  var lines: List<Line> = [line(:heading, heading)]
  for block in rows.chunks_by(row => row.kind is :removed | :added) {
    if block[0].kind is :removed | :added {
      lines.append(changed_lines(block))
    } else {
      lines.append(block.map(row => unchanged_line(row)))
    }
  }

  lines
}

fn text_of(row: diff.Row) -> Str {
  (row.text.utf8() else panic("a diff of text has rows of text")).trim_suffix("\n")
}

fn unchanged_line(row: diff.Row) -> Line {
  if row.kind is :same { return line(:same, text_of(row)) }
  line(:note, "  … {row.text.count(byte => byte == '\n').with_noun("equal line", "equal lines")}")
}

// Where a line became another, marks the words that changed.
fn changed_lines(block: [diff.Row]) -> List<Line> {
  removed = block.filter(row => row.kind is :removed)
  added = block.filter(row => row.kind is :added)
  var expected = removed.map(row => line(:expected, text_of(row)))
  var actual = added.map(row => line(:actual, text_of(row)))
  for (before, after) in diff.pair_lines(removed, added, row => row.text) {
    words = diff.words(text_of(removed[before]), text_of(added[after]))
    expected[before].spans = spans_without(words, :added)
    actual[after].spans = spans_without(words, :removed)
  }

  expected + actual
}

fn spans_without(words: [diff.Segment], other_side: diff.ChangeKind) -> List<Span> {
  words
    .filter(word => word.kind != other_side)
    .map(word => Span { text: word.text, differs: word.kind is not :same })
}
