// Reads a folder of reports. Each XML file in it is a run, and so is each subfolder of them.
import io
import scan
import ./chars { digits }
import ./junit { LostCases, NotJUnit, Report }
import ./results { Run }

pub type Order = by_time | by_name

// A file or a subfolder that should have been a run.
pub data LeftOut { name: Text, reason: Text }

// The runs are oldest first.
pub data Archive { runs: List<Run>, order: Order, left_out: List<LeftOut> = [] }

type Unusable { reason: Text }

pub fn load(folder: Path) -> Archive {
  // Each entry that isn't hidden is read, and gives a run or a warning unless it isn't a report.
  claim if succeeds { io.list_names returned _ }
  claim if succeeds {
    after io.list_names(_) returned names {
      every name in names { name.starts_with(".") or read_run(_, name) called }
    }
  }

  claim if succeeds {
    every read_run(_, _) returned found {
      if found is some(run) { result.runs.has(run) }
    }
  }

  claim if succeeds {
    every read_run(_, name) failed _ {
      any entry in result.left_out { entry.name == name }
    }
  }

  var runs = List<Run>(), left_out = List<LeftOut>()
  for name in io.list_names(folder) {
    if name.starts_with(".") { continue }
    run = read_run(folder, name) catch e {
      reason: Text = match e {
        Unusable(unusable) => unusable.reason
        io.Error(error) => error.unquoted()
      }

      left_out.push(LeftOut { name, reason })
      continue
    }

    if take run is some(found) { runs.push(found) }
  }

  order = sort_runs(edit runs)
  Archive { runs, order, left_out }
}

// Returns none for an entry that doesn't look like a run, such as a log.
fn read_run(folder: Path, name: Str) -> Run? {
  // A run has the cases that were read for it.
  claim if succeeds and result is some(run) {
    (last read_parts returned some(whole) and whole.cases == run.cases)
      or (read_parts never called
        and last read_report returned some(report)
        and report.cases == run.cases)
  }

  // An XML file isn't passed over, packed or not, and nor is a subfolder that has one, or a label.
  claim if succeeds and result is none {
    read_report never called
      and if read_parts called {
        read_parts returned none and not name.has('@')
      } else {
        not name.lower_ascii().ends_with(".xml") and not name.lower_ascii().ends_with(".xml.gz")
      }
  }

  path: Path = "{folder}/{name}"
  kind = io.stat(path)?.kind
  if kind is none and name.has('@') { fail Unusable { reason: "it leads nowhere" } }
  if kind is some(:folder) {
    if take read_parts(path) is some(report) { return labeled_run(name, report) }
    if name.has('@') { fail Unusable { reason: "it holds no JUnit report" } }
    return none
  }

  if not is_xml(name) { return none }

  report = read_report(name, path) else fail Unusable { reason: "it isn't a JUnit report" }
  labeled_run(name[..name.size - ".xml".size], report)
}

fn is_xml(name: Str) -> Bool { name.lower_ascii().ends_with(".xml") or is_packed_xml(name) }

fn is_packed_xml(name: Str) -> Bool { name.lower_ascii().ends_with(".xml.gz") }

// Ant, Maven and Gradle name their reports so. A part's name has its folders in it.
fn is_named_as_report(name: Str) -> Bool { (name.cut_last('/').1 else name).starts_with("TEST-") }

// Returns none for another kind of XML.
fn read_report(name: Str, path: Path) -> Report? {
  if is_packed_xml(name) { fail Unusable { reason: "it has to be unpacked" } }

  contents = io.read(path)
  if contents.trim().is_empty() { fail Unusable { reason: "it's empty" } }

  // UTF-16 would otherwise pass for another kind of XML.
  if contents.first_items(4).has(0) { fail Unusable { reason: "it isn't in UTF-8" } }
  document = decode(contents)
  junit.read(document) catch e {
    match e {
      NotJUnit(:other_xml) if junit.has_traces_of_results(document) => fail Unusable {
        reason: "it has test results, but doesn't begin with a suite",
      }
      NotJUnit(:other_xml) if is_named_as_report(name) => fail Unusable {
        reason: "it isn't a JUnit report",
      }
      NotJUnit(:other_xml) => return none
      NotJUnit(:no_elements) => fail Unusable { reason: "it has no XML elements" }
      LostCases(_) => fail Unusable { reason: "it declares failures or errors, but has no cases" }
      scan.ParseError(error) => fail Unusable { reason: "line {error.line}: {error.message}" }
    }
  }
}

// A byte that isn't UTF-8 is read as Latin-1, so that names and messages that differ still do.
fn decode(contents: [u8]) -> Text {
  if contents.utf8() is some(whole) { return whole }

  var text = "", at = 0
  while at < contents.size {
    (char, size) = contents.decode_char(at) else (Char(contents[at]), 1)
    text.push_char(char)
    at += size
  }

  text
}

// Joins the reports in a subfolder. One damaged part spoils the run, whose total would be wrong.
fn read_parts(folder: Path) -> Report? {
  // A run never has just some of its parts.
  claim if succeeds { io.walk returned _ }
  claim if succeeds {
    every io.walk returned entries {
      read_report.calls.size
        == entries.count(entry => is_xml(entry.name) and entry.stat.kind is not :folder)
    }
  }

  claim if succeeds { read_report never failed }
  claim if succeeds {
    after read_report returned some(part) { Report.join(_, part) called }
  }

  listed = io.walk(folder, enter: _ => true)
  refuse_links_out(listed)
  files = listed.filter(entry => is_xml(entry.name) and entry.stat.kind is not :folder)
  if files.is_empty() { return none }

  var whole = Report {}, has_report = false
  for at, file in files {
    invariant read_report.calls.size == at

    part = read_report(file.name, file.path) catch Unusable(unusable) {
      fail Unusable { reason: "{file.name}: {unusable.reason}" }
    }

    if take part is some(report) {
      whole.join(report)
      has_report = true
    }
  }

  if not has_report { fail Unusable { reason: "it holds no JUnit report" } }
  whole
}

// A link that leads out of a subfolder can't be followed, even to see whether it has reports. What
// any other link leads to is in the walk already.
fn refuse_links_out(entries: [io.WalkEntry]) {
  for entry in entries {
    if entry.stat.kind is not :link { continue }
    _ = io.stat(entry.path) catch io.Error { reason: :denied, .. } {
      fail Unusable { reason: "{entry.name}: it's a link that leads out of the run's folder" }
    }
  }
}

// A revision in the name wins, since a build may use the property for its version.
fn labeled_run(label: Str, take report: Report) -> Run {
  (name, revision): (Str?, Text) = match label.cut_last('@') {
    (before, some(after)) if not after.is_blank() => (own_name(before, after), after)
    else => (label, stated_revision(report))
  }

  Run { name, revision, notes: take report.notes, cases: Frozen.of(take report.cases) }
}

// What's before a label's last @ names the run, unless it's empty or just repeats the rest, as in
// @b@b.
fn own_name(before: Str, revision: Str) -> Str? {
  if before.is_empty() or before == "@{revision}" { none } else { before }
}

fn stated_revision(report: Report) -> Text {
  match report.revisions.keys() {
    [] => fail Unusable { reason: "it has no `revision` property, and no @REVISION in its name" }
    [only] => only
    several => fail Unusable { reason: "it names several revisions: {several.join(", ")}" }
  }
}

// A file's own time isn't used, since copying or downloading it changes that.
fn sort_runs(edit runs: List<Run>) -> Order {
  claim is_permutation(runs, old runs)

  runs.sort_by(run => name_key(run.title()))
  if runs.any(run => run.notes.time is none) { return :by_name }
  runs.sort_by(run => run.notes.time else panic("every run has a time"))
  :by_time
}

// Splits a name into text and numbers, so that run-9 comes before run-10.
fn name_key(name: Str) -> List<(Text, Int, Text)> {
  var key = List<(Text, Int, Text)>(), scanner = scan.new(name)
  while not scanner.is_at_end() {
    text = scanner.eat_until_one_of(digits)
    number = scanner.eat_while(digits).trim_start_chars("0")
    key.push((text, number.size, number))
  }

  key
}
