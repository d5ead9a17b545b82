// Generated JUnit reports, with what each of their cases has to be read as.

// What a <testcase> can hold. `says` is a letter, as in `outcome_of`, or - for nothing.
table Child      | xml: Str                                         | says: u8 {
  failure        | "<failure message='a &lt; b'>trace</failure>"    | 'F'
  bare_failure   | "<failure/>"                                     | 'F'
  error          | "<error type='Crash'><![CDATA[</error><skipped/>]]></error>" | 'F'
  wrapper        | "<failure><flakyFailure/></failure>"             | 'F'
  skip           | "<skipped/>"                                     | 'S'
  explained_skip | "<skipped message='failure'>not today</skipped>" | 'S'
  flaky          | "<flakyFailure><stackTrace>at f</stackTrace></flakyFailure>" | 'R'
  flaky_error    | "<flakyError message='m'/>"                      | 'R'
  rerun          | "<rerunFailure message='m'/>"                    | '-'
  output         | "<system-out>&lt;failure/&gt;<![CDATA[<error/>]]></system-out>" | '-'
  comment        | "<!-- <failure/><skipped/> -->"                  | '-'
  property       | "<properties><property name='revision' value='z'/></properties>" | '-'
}

table Attributes | xml: Str                              | says: u8 {
  plain          | ""                                    | '-'
  run            | "status=\"run\" result=\"completed\"" | '-'
  passed         | "status='passed'"                     | '-'
  not_run        | "status='notrun'"                     | 'S'
  disabled       | "status='DISABLED'"                   | 'S'
  skipped        | "status='skipped'"                    | 'S'
  ignored        | "status='ignored'"                    | 'S'
  pending        | "status='pending'"                    | 'S'
  unknown        | "status='untested'"                   | 'S'
  skipped_result | "status='run' result='skipped'"       | 'S'
  interrupted    | "result='Interrupted'"                | 'S'
  failed_result  | "status='notrun' result='failed'"     | 'F'
  fail_status    | "status='fail'"                       | 'F'
  failed         | "status='FAILED'"                     | 'F'
  failure        | "status='failure'"                    | 'F'
  error          | "status='error'"                      | 'F'
  broken         | "status='broken'"                     | 'F'
}

// With only a few children, a case isn't nearly always a failure.
type Children = List<Child> where it.size <= 3
data DraftCase { name: Text, attributes: Attributes?, children: Children }

type Item =
  | case(DraftCase)
  | nested(outer: DraftCase, inner: DraftCase)
  | stray_error
  | open_suite
  | close_suite

// One file.
pub data Draft { items: List<Item> }

fn DraftCase.xml(self, inside: Str = "") -> Text {
  name = @name.replace("&", "&amp;").replace("<", "&lt;").replace("'", "&apos;")
  tag = "<testcase name='{name}' {@attributes?.xml else ""}"
  body = "{inside}{@children.map(child => child.xml).join("\n")}"
  if body.is_empty() { "{tag}/>" } else { "{tag}>{body}</testcase>" }
}

fn DraftCase.expected(self) -> (Text, u8) {
  says = @children.map(child => child.says) + [@attributes?.says else '-']
  (@name, "FSR".bytes.first_where(letter => says.has(letter)) else 'P')
}

// The numbers that it declares are wrong, since they're to be ignored. But with no cases it
// declares no failures, or it would be damaged.
pub fn Draft.xml(self) -> Text {
  declared = if @expected().is_empty() { 0 } else { 77 }
  var xml = "<?xml version='1.0'?>\n<testsuites tests='77' failures='{declared}'>", depth = 0
  for item in @items {
    match item {
      :case(case) => xml.add(case.xml())
      :nested(outer, inner) => xml.add(outer.xml(inside: inner.xml()))
      :stray_error => xml.add("<error message='no start'/>")
      :open_suite => {
        xml.add("\n<testsuite name='s' errors='{declared}'>")
        depth += 1
      }
      :close_suite => if depth > 0 {
        xml.add("</testsuite>")
        depth -= 1
      }
    }
  }

  "{xml}{"</testsuite>".repeat(depth)}</testsuites>"
}

// Each case's name, and a letter for its outcome.
pub fn Draft.expected(self) -> List<(Text, u8)> {
  var cases = List<(Text, u8)>()
  for item in @items {
    match item {
      :case(case) => cases.push(case.expected())
      :nested(outer, inner) => cases.extend([inner.expected(), outer.expected()])
      :stray_error => cases.push(("(outside any test)", 'F'))
      :open_suite | :close_suite => {}
    }
  }

  cases
}
