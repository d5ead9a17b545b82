// Writes the events out, with each tag's attribute `a`.
fn outline(document: Str) -> Text {
  var events = ""
  read(document, event => match event {
    :open(tag) => events.add("({tag.name}:{tag.attribute("a")} ")
    :close(name) => events.add(" {name})")
    :text(text) => events.add(text)
  })

  events
}

fn problem(document: Str) -> Text {
  _ = outline(document) catch e { return "{e.line}: {e.message}" }
  "none"
}

test "tags, attributes and text" {
  expect outline(`<x a="1>2">hi<y b="" a = 'it"s' /></x >`) == `(x:1>2 hi(y:it"s  y) x)`
}

test "declarations and comments are passed over, and CDATA is kept as it is" {
  document = `<?xml version="1.0"?><!DOCTYPE x><x><!-- <y> --><![CDATA[<z> &amp;]]></x>`
  expect outline(document) == "(x: <z> &amp; x)"
}

test "entities" {
  expect unescape("&lt;&gt;&amp;lt;&quot;&apos;&#10;&#xe9;") == "<>&lt;\"'\né"
  for odd in ["a & b", "&nbsp;", "&lt", "&#xD800;", "&#99999999999999999999;", "&#;", "&"] {
    expect unescape(odd) == odd
  }
}

test "a mistake is reported with its line" {
  expect problem("<x>\n<y></x>") == "2: this closes the wrong tag"
  expect problem("</x>") == "1: this closes the wrong tag"
  expect problem("<x a=1/>") == "1: expected a quoted value"
  expect problem("<x>\n\n") == "3: it ends inside <x>"
  expect problem("<x>1 < 2</x>") == "1: expected a name"
}

test "a document that's cut short anywhere is refused" {
  document = `<x a="1"><!-- c --><y/>text<![CDATA[z]]></x>`
  expect problem(document) == "none"
  for size in 1..document.size { expect problem(document[..size]) != "none" }
}

test "any text reads back once it's escaped" (text: Text) {
  escaped = text.replace("&", "&amp;").replace("<", "&lt;").replace("\"", "&quot;")
  expect outline("<x a=\"{escaped}\">{escaped}</x>") == "(x:{text} {text} x)"
}

test "no document causes a panic" (document: Text) { _ = problem(document) }
