// Reads a report in JUnit's XML format, as its many writers spell it.
part junit_terms

import scan
import ./results { Case, Outcome, Problem, SuiteNotes, TestName, scope_separator }
import ./stack
import ./timestamp
import ./xml { Event, Tag }

// `revisions` has each revision that the report's properties name.
pub data Report {
  revisions: Set<Text> = Set(),
  notes: SuiteNotes = SuiteNotes {},
  cases: List<Case> = [],
}

// Adds another part of the same run.
pub fn Report.join(edit self, take other: Report) {
  claim @cases == old @cases + (old other).cases

  @revisions.add_all(other.revisions)
  @notes.join(other.notes)
  @cases.append(take other.cases)
}

pub type NotJUnit = no_elements | other_xml

// The report declares failures or errors, but holds no case and no failure.
pub data LostCases {}

// A <failure> or the like, whose end hasn't been read yet.
type OpenProblem { message: Text, type_name: Text, body: Text = "" }

// `is_empty` says that it has had no case and no failure so far, at any depth.
type OpenSuite { name: Text, declares_failures: Bool, is_empty: Bool = true }

type Reader {
  report: Report = Report {},
  has_root: Bool = false,
  // The suites, the cases and the problems that haven't ended yet, with the innermost last.
  suites: List<OpenSuite> = [],
  open_cases: List<Case> = [],
  problems: List<OpenProblem> = [],
  // What the events so far say of the cases. This is only for the proof.
  tally: ProofOnly<Tally> = proof_only(Tally { ended: [], open: [] }),
}

pub fn read(document: Str) -> Report {
  var reader = Reader {}
  spec var said = Tally { ended: [], open: [] }
  xml.read(document, event => {
    // The cases so far are what the events so far say, which is all that `finish` needs.
    invariant reader.is_faithful()

    // No event is kept from the reader.
    invariant reader.tally == said

    spec said = after(said, event)
    reader.handle(event)
  })

  if not reader.has_root { fail NotJUnit.no_elements }
  if reader.report.notes.unstarted_suite is not none and reader.report.cases.is_empty() {
    fail LostCases {}
  }

  reader.finish()
}

// Tells other XML from a report that has lost its beginning, or is inside another element. A suite
// isn't enough, since a runner's settings can have those.
pub fn has_traces_of_results(document: Str) -> Bool {
  document.contains("<testcase")
    or ["</testsuite>", "</testsuites>"].any(end => document.trim_end().ends_with(end))
    or (document.contains("<testsuite")
      and ["<failure", "<error"].any(tag => document.contains(tag)))
}

fn Reader.finish(take self) -> Report {
  require @open_cases.is_empty()  // A document with a tag that's left open is refused before this.
  proved require @is_faithful()

  // Each case that the tags describe is in the report once, as failed or skipped if they say so.
  claim (old @tally).open.is_empty() and are_read_as((old @tally).ended, result.cases)

  take @report
}

fn Reader.handle(edit self, event: Event) {
  claim if succeeds { @tally == after(old @tally, event) }
  claim if succeeds and (old self).is_faithful() { @is_faithful() }

  match event {
    :open(tag) => @open(tag)
    :close(name) => @close(name)
    :text(text) => if edit @problems.last() is some(problem) { problem.body.add(text) }
  }

  @tally = proof_only(after(@tally, event))
}

fn Reader.open(edit self, tag: Tag) {
  claim if succeeds and (old self).is_faithful() { @agrees_with(after(@tally, :open(tag))) }

  if not @has_root and tag.name is not "testsuites" | "testsuite" { fail NotJUnit.other_xml }
  @has_root = true

  if tag.name is "testcase" | "failure" | "error" {
    for edit suite in @suites { suite.is_empty = false }
  }

  match tag.name {
    "testsuites" => @open_suite(tag, "")  // Its name isn't a part of its tests' names.
    "testsuite" => @open_suite(tag, tag.attribute("name"))
    "property" => if @open_cases.is_empty() and tag.attribute("name") == "revision" {
      revision = tag.attribute("value")
      if not revision.is_blank() { @report.revisions.add(revision.trim()) }
    }
    "testcase" => {
      test = @test_name(tag.attribute("classname"), tag.attribute("name"))
      @open_cases.push(Case { test, outcome: stated_outcome(tag) else :passed })
    }
    "skipped" => if edit @open_cases.last() is some(case) and case.outcome is not :failed(_) {
      case.outcome = :skipped
    }
    "failure" | "error" | "flakyFailure" | "flakyError" => {
      @problems.push(OpenProblem {
        message: tag.attribute("message"),
        type_name: tag.attribute("type"),
      })
    }
    else => {}
  }
}

fn Reader.close(edit self, name: Str) {
  claim if (old self).is_faithful() { @agrees_with(after(@tally, :close(name))) }

  match name {
    "testsuites" | "testsuite" => @close_suite()
    "testcase" => if @open_cases.pop() is some(case) { @report.cases.push(case) }
    "failure" | "error" => @add_failure(@finish_problem())
    "flakyFailure" | "flakyError" => @add_retry(@finish_problem())
    else => {}
  }
}

fn Reader.finish_problem(edit self) -> Problem {
  (@problems.pop() else panic("a tag is opened before it's closed")).finish()
}

// A case is one failure however many problems it has, so the later ones join the first's details.
fn Reader.add_failure(edit self, take problem: Problem) {
  edit case = @open_cases.last() else {
    test = @test_name("", "(outside any test)")
    return @report.cases.push(Case { test, outcome: :failed(Frozen.of(problem)) })
  }

  if edit case.outcome is :failed(first) {
    first.edit_value(kept => join_problems(edit kept, problem))
  } else {
    case.outcome = :failed(Frozen.of(problem))
  }
}

fn join_problems(edit first: Problem, later: Problem) {
  if first.message == no_message {
    first.message = later.message
    if not first.details.is_empty() { first.details.add("\n\n") }
  } else {
    first.details.add("\n\n{later.message}\n")
  }

  first.details.add(later.details)
}

fn Reader.add_retry(edit self, take problem: Problem) {
  if edit @open_cases.last() is some(case) and case.outcome is :passed {
    case.outcome = :passed_on_retry(Frozen.of(problem))
  }
}

fn Reader.open_suite(edit self, tag: Tag, take name: Text) {
  @read_timestamp(tag)
  declares_failures = ["failures", "errors"].any(
    count => tag.attribute(count).trim().to_float() is some(number) and number > 0.0
  )

  @suites.push(OpenSuite { name, declares_failures })
}

fn Reader.close_suite(edit self) {
  suite = @suites.pop() else panic("a tag is opened before it's closed")
  if suite.declares_failures and suite.is_empty and @report.notes.unstarted_suite is none {
    @report.notes.unstarted_suite = suite.name
  }
}

// A suite that never started may have its clock's zero, in any zone.
const earliest_real_time = Moment.from_seconds(24 * 60 * 60)

fn Reader.read_timestamp(edit self, tag: Tag) {
  written = tag.attribute("timestamp")
  if written.is_blank() { return }

  if timestamp.read(written.trim()) is some(moment) {
    if moment >= earliest_real_time { @report.notes.add_time(moment) }
  } else {
    @report.notes.unread_timestamp = written
  }
}

// Many runners repeat the suite's name as the class.
fn Reader.test_name(self, class: Str, name: Str) -> TestName {
  var parts = @suites.map(suite => suite.name).filter(suite => not suite.is_empty())
  if not class.is_empty() and parts.last() != class { parts.push(class) }
  TestName { scope: parts.join(scope_separator), name }
}

const no_message = "(no message)"

// GoogleTest and CTest may say only in a case's attributes that it didn't run.
fn stated_outcome(tag: Tag) -> Outcome? {
  by_status = meaning_of(tag.attribute("status"))
  by_result = meaning_of(tag.attribute("result"))
  if by_result is some(:failed(_)) { by_result } else { by_status else by_result }
}

// Returns none for a word that allows a pass. One that isn't known mustn't pass for a fix.
fn meaning_of(word: Str) -> Outcome? {
  match word.lower_ascii() {
    "" | "run" | "pass" | "passed" | "success" | "ok" | "completed" => none
    "fail" | "failed" | "failure" | "error" | "broken" =>
      :failed(Frozen.of(Problem { message: no_message }))
    else => :skipped
  }
}

// Jest gives no message, and Go gives every failure the message "Failed". Theirs are in the body.
fn OpenProblem.finish(self) -> Problem {
  // A stated message keeps each CR, which may be all that two values differ in.
  details = without_colors(@body).replace("\r\n", "\n")
  stated = without_colors(@message)
  message = if not stated.is_blank() and stated != "Failed" {
    stated
  } else {
    candidates = [text_before_stack(details), stated, @type_name]
    candidates.first_where(text => not text.is_blank()) else no_message
  }

  Problem { message: message.trim(), details: details.trim() }
}

// Go prints these around a test's output, with the test's name.
const go_markers = ["=== RUN ", "=== PAUSE ", "=== CONT ", "=== NAME ", "--- FAIL: "]

fn text_before_stack(details: Str) -> Text {
  stack.lines_before(details)
    .filter(line => not go_markers.any(marker => line.trim_start().starts_with(marker)))
    .join("\n")
}

const color_parameters = ascii_set("0123456789;")

// Removes a terminal's color codes.
fn without_colors(text: Str) -> Text {
  var plain = "", scanner = scan.new(text)
  loop {
    plain.add(scanner.eat_until_text("\x1b["))
    if not scanner.eat("\x1b[") { return plain }

    parameters = scanner.eat_while(color_parameters)
    if not scanner.eat("m") { plain.add("\x1b[{parameters}") }
  }
}
