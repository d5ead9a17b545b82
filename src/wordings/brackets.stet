// Reads values that are in brackets, as in JUnit's "expected: <1> but was: <2>".
import /src/comparison { Ambiguous, Comparison }
import /src/quotes
import ./phrases

// The wording around an expected and an actual value, which can have several lines.
table Brackets | open: Str     | middle: Str     | close: Str {
  junit4       | "expected:<"  | "> but was:<"   | ">"
  junit5       | "expected: <" | "> but was: <"  | ">"
  testng       | "expected ["  | "] but found [" | "]"
}

// The earliest form is the assertion's, and any other is in a value.
pub fn read(text: Str) -> Comparison? {
  bare = quotes.masked(text)
  starts = Brackets.all.filter_map(form => phrases.find(bare, form.open).map(at => (at, form)))
  for (at, form) in starts.sorted_by(start => start.0) {
    if form.read(text[at + form.open.size..]) is some(found) { return found }
  }

  none
}

fn Brackets.read(self, values: Str) -> Comparison? {
  first_quoted = quotes.whole_value_size(values, @middle)
  middle_at = first_quoted + try values[first_quoted..].find_bytes(@middle)
  rest = values[middle_at + @middle.size..]
  quoted = quotes.whole_value_size(rest, @close)

  // Another failed assertion may follow, on a line of its own.
  var own = rest[quoted..]
  if own.contains(@middle) {
    up_to_next = own[..phrases.find(own, @open) else own.size]
    own = up_to_next.cut_last('\n').0
    if up_to_next.contains(@middle) or not own.contains(@close) { fail Ambiguous {} }
  }

  Comparison { expected: values[..middle_at], actual: rest[..quoted] + own.cut_last_text(@close).0 }
}
