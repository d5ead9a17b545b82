// Reads the diff that Jest or Node prints, in which - marks what was expected.
import /src/comparison { Comparison }
import /src/quotes

pub fn read(text: Str) -> Comparison? {
  var expected = List<Str>(), actual = List<Str>()
  for row in try (node_rows(text) else jest_rows(text)) {
    mark = row.first_bytes(2)
    line = row[mark.size..]
    match mark.trim_end() {
      "-" => expected.push(line)
      "+" => actual.push(line)
      "" => {
        expected.push(line)
        actual.push(line)
      }
      else => {}  // This marks lines that the runner left out.
    }
  }

  if expected == actual { return none }
  Comparison { expected: expected.join("\n"), actual: actual.join("\n") }
}

// A blank line that both sides have has no mark.
fn jest_rows(text: Str) -> List<Str>? {
  below = try lines_below(text, "+ Received")
  rows = below[..below.find_where(line => not is_row(line) and not line.is_empty()) else below.size]
  rows[try rows.find_where(is_row)..(try rows.find_last_where(is_row)) + 1]
}

// Remarks come before a blank line, and a last line may point at where two strings differ.
fn node_rows(text: Str) -> List<Str>? {
  lines = try lines_below(text, "+ actual - expected")
  below = lines[(try lines.find_where(line => line.is_blank())) + 1..]
  rows = below[..below.find_where(line => not is_row(line)) else below.size]
  if rows.last()?.trim() == "^" { rows[..rows.size - 1] } else { rows }
}

fn lines_below(text: Str, heading: Str) -> List<Str>? {
  at = try "\n{quotes.masked(text)}".find_bytes("\n{heading}")
  (try text[at..].cut('\n').1).lines()
}

fn is_row(line: Str) -> Bool {
  line is "-" | "+" or ["- ", "+ ", "  ", "@@", ".."].any(mark => line.starts_with(mark))
}
