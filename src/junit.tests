import time
import zone
import ./excerpts { Frame, Output }
import ./helpers { case, failed, failing, suite }
import ./main { run_main }

// Returns the outcome of a report's only case.
fn outcome(children: Str, attributes: Str = "") -> Outcome {
  report = read("<testsuite><testcase name='t' {attributes}>{children}</testcase></testsuite>")
  [only] = report.cases else panic("expected one case")
  only.outcome
}

test "a case passes, fails or is skipped" {
  expect outcome("<system-out>noise</system-out>") == :passed
  expect outcome("<skipped/>") == :skipped
  expect outcome("<failure message='a &lt; b'>\n trace \n</failure>") == failed("a < b", "trace")
  expect outcome("<error message='boom'/>") == failed("boom")
}

test "a status can say that a test didn't run, or that it failed" {
  expect outcome("", "status='{each("notrun", "disabled", "SKIPPED")}'") == :skipped
  expect outcome("", "status='run'") == :passed
  expect outcome("", "status='fail'") == failed("(no message)")
  expect outcome("<failure message='why'/>", "status='fail'") == failed("why")
}

test "GoogleTest may say only in a result that a test was skipped" {
  expect outcome("", "status='run' result='skipped'") == :skipped
  expect outcome("", "status='run' result='completed'") == :passed
  expect outcome("", "status='fail' result='skipped'") == failed("(no message)")
}

const passing_words: List<Text> = ["", "run", "pass", "passed", "success", "ok", "completed"]
const failing_words: List<Text> = ["fail", "failed", "failure", "error", "broken"]

test "only a word for a pass allows one, and only a word for a failure is one" (
  choice: u8,
  extra: Text,
  capitals: u16,
) {
  words = passing_words + failing_words + ["skip", "untested", "notrun", "unknown"]
  word = words[choice % words.size]
  lower = each("{word}", "{word}{extra}", "{extra}{word}").lower_ascii()
  var written = ""
  for at, char in lower.char_list() {
    written.add(if ((capitals >> (at % 16)) & 1) == 1 { "{char}".upper_ascii() } else { "{char}" })
  }

  (name, other) = each(("status", "result"), ("result", "status"))
  attribute = "{name}='{written.replace("&", "&amp;").replace("'", "&apos;")}'"
  is_failure = failing_words.has(lower)
  unpassed = if is_failure { failed("(no message)") } else { Outcome.skipped }
  alone = if passing_words.has(lower) { Outcome.passed } else { unpassed }
  expect outcome("", attribute) == alone
  expect outcome("<skipped/>", attribute) == unpassed

  // Between the two attributes, a failure outranks a skip, and a skip outranks a pass.
  expect outcome("", "{attribute} {other}='completed'") == alone
  expect outcome("", "{attribute} {other}='skipped'") == unpassed
  expect outcome("", "{attribute} {other}='failed'") == failed("(no message)")
  expect outcome("<failure message='m'/>", attribute) == failed("m")
  expect outcome("<error message='m'/>", attribute) == failed("m")
}

test "a status that isn't a pass fixes nothing" {
  (status, children, shown) = each(
    ("skip", "", "Fixed (0) 3 Not run (1)"),
    ("untested", "", "Fixed (0) 3 Not run (1)"),
    ("broken", "", "1 longstanding"),
    ("PASSED", "", "Fixed (1)"),
    ("run", "", "Fixed (1)"),
    ("", "", "Fixed (1)"),
    ("untested", "<failure/>", "1 longstanding"),
  )

  case = "<testcase name='t' status='{status}'>{children}</testcase>"
  expect run_main([("1@a.xml", suite(failing)), ("2@b.xml", suite(case))]).contains(shown)
}

test "a result that isn't a pass fixes nothing" {
  (not_run, longstanding) = ("Fixed (0) 3 Not run (1)", "1 longstanding")
  (status, stated, shown) = each(
    ("run", "Skipped", not_run),
    ("run", "suppressed", not_run),
    ("run", "interrupted", not_run),
    ("run", "failed", longstanding),
    ("run", "ERROR", longstanding),
    ("run", "completed", "Fixed (1)"),
    ("run", "Passed", "Fixed (1)"),
    ("run", "", "Fixed (1)"),
    ("notrun", "completed", not_run),
    ("notrun", "failed", longstanding),
  )

  case = "<testcase name='t' status='{status}' result='{stated}'/>"
  expect run_main([("1@a.xml", suite(failing)), ("2@b.xml", suite(case))]).contains(shown)
}

test "nothing else in a case hides its failure" {
  other = each("<skipped/>", "<flakyFailure message='x'/>", "<rerunFailure>x</rerunFailure>")
  expect outcome("{other}<failure message='m'/>") == failed("m")
  expect outcome("<failure message='m'/>{other}") == failed("m")
}

test "a failure isn't hidden by a problem inside it" {
  expect outcome("<failure message='m'><flakyFailure message='x'/></failure>") == failed("m")
}

test "a case inside another leaves the outer one its outcome" {
  (ending, expected) = each(("<skipped/>", Outcome.skipped), ("<error message='m'/>", failed("m")))
  report = read("<testsuite><testcase name='a'><testcase name='b'/>{ending}</testcase></testsuite>")
  expect report.cases == [case("b", :passed), case("a", expected)]
}

test "a case with two problems is one failure that shows both" {
  children = "<failure message='a'>one</failure><error message='b'>two</error>"
  expect outcome(children) == failed("a", "one\n\nb\ntwo")
}

test "a problem with no message keeps its stack when another follows it" {
  frame = "at A.b(A.java:1)"
  :failed(problem) =
    outcome("<failure>\n\t{frame}</failure><error message='b'/>") else panic("it failed")
  expect problem.message == "b" and problem.details.contains(frame)
}

test "a case keeps all that each of its problems says" (
  have_messages: List<Bool>,
  is_stated: Bool,
) {
  var children = "", said = List<Text>()
  for at, has_message in have_messages {
    message: Text = if has_message { "problem {at};" } else { "" }
    frame = "at A.b(A.java:{at})"
    children.add("<failure message='{message}'>\n\t{frame}</failure>")
    said.extend([message, frame])
  }

  problem = outcome(children, if is_stated { "status='fail'" } else { "" }).problem()
  for text in said {
    expect problem is some(kept) and "{kept.message}\n{kept.details}".contains(text)
  }
}

test "Surefire's flaky failure is a pass on a retry" {
  expect outcome("<flakyFailure message='m'><stackTrace>s</stackTrace></flakyFailure>")
    == :passed_on_retry(Frozen.of(Problem { message: "m", details: "s" }))
}

test "a missing message is taken from the body, or else the type" {
  jest = "Error: no\n\nExpected: 1\n    at f (a.js:1:2)"
  expect outcome("<failure>{jest}</failure>") == failed("Error: no\n\nExpected: 1", jest)

  go = "=== RUN   TestA\n    a_test.go:9: no\n--- FAIL: TestA (0.00s)"
  expect outcome("<failure message='Failed'>{go}</failure>") == failed("a_test.go:9: no", go)
  expect outcome("<failure type='Timeout'/>") == failed("Timeout")
  expect outcome("<failure/>") == failed("(no message)")
}

test "a line of output isn't taken for a stack frame, or for one of Go's markers" {
  for output in ["meet\n  at noon\nand eat", "got\n=== Totals ===\n3"] {
    body = "{output}\n    at f (a.js:1:2)"
    expect outcome("<failure>{body}</failure>") == failed(output, body)
  }
}

test "a message that's taken from the body is all of it up to the stack" (
  output: Output,
  frame: Frame,
) {
  marker = each("", "=== RUN   TestA\n=== PAUSE TestA\n=== CONT  TestA\n=== NAME  TestA\n")
  body = "{marker}{output.text()}\n{frame.text}\nmore"
  expect outcome("<failure><![CDATA[{body}]]></failure>") == failed(output.text(), body)
}

test "a message keeps a CR that's all the difference between two values" {
  expect outcome("<failure message='expected:&lt;a&#13;&#10;> but was:&lt;a&#10;>'/>")
    == failed("expected:<a\r\n> but was:<a\n>")
}

test "color codes are removed" {
  expect outcome("<failure message='&#27;[1;31mred\x1b[0m'>a\r\nb</failure>")
    == failed("red", "a\nb")
}

test "a test is named by its suites, its class and its own name" {
  report = read("""
    <testsuites name="all">
      <testsuite name="shop.Cart"><testcase classname="shop.Cart" name="adds"/></testsuite>
      <testsuite name="firefox">
        <testsuite name="cart"><testcase classname="ui" name="adds"/></testsuite>
        <error message="can't start"/>
      </testsuite>
      <testcase name="adds"/>
    </testsuites>
    """)
  expect report.cases.map(found => found.test.in_full())
    == ["shop.Cart › adds", "firefox › cart › ui › adds", "firefox › (outside any test)", "adds"]
  expect report.cases[2].outcome == failed("can't start")
}

test "the revision is a suite's property, and the time is the latest suite's" {
  report = read("""
    <testsuites>
      <testsuite timestamp="2027-01-05T10:00:00">
        <properties><property name="revision" value=" abc "/><property name="os" value="x"/></properties>
        <testcase><properties><property name="revision" value="of a case"/></properties></testcase>
      </testsuite>
      <testsuite timestamp="2027-01-05T11:30:00+02:00"/>
      <testsuite timestamp="soon"/>
    </testsuites>
    """)
  expect report.revisions.keys() == ["abc"]
  expect report.notes.time == time.parse("2027-01-05T10:00:00Z")
}

test "a timestamp may have a zone, and a clock's zero is no time" {
  expect read("<testsuite timestamp='2027-01-05T11:30:00+02:00'/>").notes.time
    == time.parse("2027-01-05T09:30:00Z")
  for zero in ["1970-01-01T00:00:00", "1970-01-01T14:00:00.000", "0001-01-01T00:00:00Z"] {
    expect read("<testsuite timestamp='{zero}'/>").notes.time is none
  }
}

type QuarterHours = Int where -48 <= it <= 56

test "any time is read back from each of its forms" (seconds: u32, quarters: QuarterHours) {
  moment = earliest_real_time + 1s * seconds
  weekday = each("", "%a, ", "%a ", "%A, ")
  form = each("%FT%T", "%F %T", "%FT%T.000", "%d %b %Y %T", "%-d %b %Y %T")

  sign = if quarters < 0 { "-" } else { "+" }
  (hours, minutes) = ((quarters.abs() / 4).zero_pad(2), (quarters.abs() % 4 * 15).zero_pad(2))
  in_utc = zone.format("{weekday}{form}", moment)
  local = zone.format("{weekday}{form}", moment + 15m * quarters)
  for written in [
    in_utc,
    " {in_utc} ",
    "{in_utc}Z",
    "{in_utc} GMT",
    "{in_utc} UTC",
    "{local} {sign}{hours}{minutes}",
    "{local} {sign}{hours}:{minutes}",
    "{local}{sign}{hours}:{minutes}",
  ] {
    expect read("<testsuite timestamp='{written}'/>").notes.time == moment
  }
}

test "other files aren't reports" {
  expect read(each("", "hello", "<?xml version='1.0'?>")) fails NotJUnit.no_elements
  expect read("<coverage><testsuite/></coverage>") fails NotJUnit.other_xml
}
