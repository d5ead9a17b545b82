// Tells what a failure said from the stack trace that follows it.

pub fn lines_before(text: Str) -> List<Str> {
  var lines = text.lines()
  if lines.find_where(is_frame) is some(first) { lines.truncate(first) }
  lines
}

// A line of output can begin with "at" too, so a frame has to name some code.
fn is_frame(line: Str) -> Bool {
  words = line.trim_start()
  if words.size == line.size { return false }
  place = words.strip_prefix("at ") else return false
  place.words().any(word => is_call(word) or is_position(word) or word.contains("<anonymous>"))
}

// Such as Thread.sleep(Native
fn is_call(word: Str) -> Bool { word.cut('(') is (name, some(_)) and is_qualified(name) }

// Such as a.js:2:18
fn is_position(word: Str) -> Bool {
  word.cut_last(':') is (file, some(line)) and is_qualified(file) and line.get(0) is some('0'..='9')
}

fn is_qualified(name: Str) -> Bool {
  (name.has('.') or name.has('/')) and name.bytes.any(byte => byte is 'a'..='z')
}
