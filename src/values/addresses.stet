// Finds the web addresses, since a path in one is never temporary.
import /src/chars { Delimiters, is_in, is_in_word }

const http_methods: List<Str> =
  "GET HEAD POST PUT PATCH DELETE OPTIONS TRACE CONNECT".words().list()

const blanks = ascii_set(" \t")
const quote_marks = ascii_set("\"'`")

// An address runs on through the punctuation that would end a path, as before a port or a query.
const delimiters = Delimiters { ascii: ascii_set(" \t\r\n\"'`<>"), has_unspaced_letters: false }

// If an HTTP method, or the scheme http or https, ends here, returns where its address does.
pub fn end(text: [u8], at: Size) -> Size? {
  var start = at
  if blanks.has(text[at]) and ends_in_method(text[..at]) {
    start = text.skip(at, blanks)
    if is_in(text, start, quote_marks) { start += 1 }
  } else if not text[at..].starts_with("://") or not ends_in_scheme(text[..at]) {
    return none
  }

  delimiters.find_from(text, start)
}

fn ends_in_method(text: [u8]) -> Bool {
  text.last() is some('A'..='Z') and http_methods.any(method => {
    previous = text.size - method.size - 1
    text.ends_with(method) and not is_in_word(text, previous) and text.get(previous) != '_'
  })
}

fn ends_in_scheme(text: [u8]) -> Bool {
  ["http", "https"].any(scheme => text.last_items(scheme.size).equals_no_case_ascii(scheme))
}
