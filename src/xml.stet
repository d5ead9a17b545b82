// Reads as much of XML as test reports use.
//
// It's strict about tags, so that a report that was cut short is noticed. It's lenient about text,
// since runners copy a test's output into their reports without cleaning it. It never expands an
// entity that a document declares.
import scan { Scanner }

// The value is as it was written, with its entities.
type Attribute { name: Str, value: Str }

pub type Tag { pub name: Str, attributes: List<Attribute> }

// `<a/>` is an `open` and then a `close`.
pub type Event = open(Tag) | close(Str) | text(Text)

const spaces = ascii_set(" \t\r\n")
const name_ends = ascii_set(" \t\r\n<>/=\"'")
const entity_chars = ascii_set_where(c => c is 'a'..='z' | 'A'..='Z' | '0'..='9' | '#')

// Returns an attribute's value, which is empty if the tag doesn't have it.
pub fn Tag.attribute(self, name: Str) -> Text {
  found = @attributes.first_where(attribute => attribute.name == name) else return ""
  unescape(found.value)
}

// Passes each of the document's events to `handle`, in order.
pub fn read<E>(document: Str, handle: fn(Event) fails E) {
  var scanner = scan.new(document), open_names = List<Str>()
  while not scanner.is_at_end() {
    start = scanner.offset()
    if not scanner.eat("<") {
      handle(:text(unescape(scanner.eat_until('<'))))
    } else if scanner.eat("![CDATA[") {
      handle(:text(read_through(edit scanner, "]]>")))
    } else if scanner.eat("!--") {
      _ = read_through(edit scanner, "-->")
    } else if scanner.eat("?") or scanner.eat("!") {
      _ = read_through(edit scanner, ">")
    } else if scanner.eat("/") {
      name = read_through(edit scanner, ">").trim_end()
      if open_names.pop() != name { fail scanner.error_at(start, "this closes the wrong tag") }
      handle(:close(name))
    } else {
      name = read_name(edit scanner)
      handle(:open(Tag { name, attributes: read_attributes(edit scanner) }))
      if scanner.eat("/") { handle(:close(name)) } else { open_names.push(name) }
      if not scanner.eat(">") { fail scanner.error("expected >") }
    }
  }

  if open_names.last() is some(name) { fail scanner.error("it ends inside <{name}>") }
}

// Returns the text before `end`, and moves past both.
fn read_through(edit scanner: Scanner, end: Str) -> Str {
  text = scanner.eat_until_text(end)
  if not scanner.eat(end) { fail scanner.error("it ends before {end}") }
  text
}

fn read_name(edit scanner: Scanner) -> Str {
  name = scanner.eat_until_one_of(name_ends)
  if scanner.is_at_end() { fail scanner.error("it ends inside a tag") }
  if name.is_empty() { fail scanner.error("expected a name") }
  name
}

fn read_attributes(edit scanner: Scanner) -> List<Attribute> {
  var attributes = List<Attribute>()
  while scanner.skip_to_token() is not some('/' | '>') {
    name = read_name(edit scanner)
    scanner.expect_token("=")
    scanner.skip_while(spaces)
    quote = if scanner.eat("'") {
      "'"
    } else if scanner.eat("\"") {
      "\""
    } else {
      fail scanner.error("expected a quoted value")
    }

    attributes.push(Attribute { name, value: read_through(edit scanner, quote) })
  }

  attributes
}

// An ampersand that begins no known entity stands for itself.
fn unescape(escaped: Str) -> Text {
  var text = "", scanner = scan.new(escaped)
  loop {
    text.add(scanner.eat_until('&'))
    if not scanner.eat("&") { return text }

    name = scanner.eat_while(entity_chars)
    if entity(name) is some(char) and scanner.eat(";") {
      text.push_char(char)
    } else {
      text.add("&{name}")
    }
  }
}

fn entity(name: Str) -> Char? {
  match name {
    "lt" => '<'
    "gt" => '>'
    "amp" => '&'
    "quot" => '"'
    "apos" => '\''
    else => {
      digits = try name.strip_prefix("#")
      code = if digits.strip_prefix("x") is some(hex) {
        hex.parse_digits(16)
      } else {
        digits.parse_digits(10)
      }

      Char.of(try u32.of(try code))
    }
  }
}
