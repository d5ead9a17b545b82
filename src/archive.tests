import file_details
import system { FakeDisk }
import ./drafts { Draft }
import ./helpers { failing, passing, revision_property, suite }
import ./main { run_main }
import ./results { Case, Outcome }

with Fs, Disk, FileInfo, FileControl = FakeDisk.new()

pub fn load_files(files: [(Str, Text)]) -> Archive {
  run_as_written()
  for (name, contents) in files { Fs.files["reports/{name}"] = copy contents.bytes }
  load("reports")
}

pub fn labels(archive: Archive) -> List<Text> {
  archive.runs.map(run => "{run.title()} {run.revision}")
}

test "a revision comes from the report's name, or else from its property" {
  archive = load_files([
    ("1@aaa.xml", suite(passing)),
    ("2.XML", suite(passing, revision: "bbb")),
    ("3@linux.xml", suite(passing, revision: "ccc")),
    ("4@.xml", suite(passing, revision: "ddd")),
    ("@eee.xml", suite(passing, revision: "fff")),
    ("notes.txt", "hello"),
    ("logs/build.log", "hello"),
    (".hidden.xml", "hello"),
  ])
  expect labels(archive) == ["1 aaa", "2 bbb", "3 linux", "4@ ddd", "@eee eee"]
  expect archive.left_out.is_empty()
}

test "a labeled run has its name's revision, whatever its reports' properties say" (
  label: u16,
  one: List<u8>,
  other: List<u8>,
) {
  a = suite(one.map(value => revision_property("{value}")).join("") + passing)
  b = suite(other.map(value => revision_property("{value}")).join("") + passing)
  (file, folder) = ("1@{label}", "2@linux@{label}")
  archive = load_files([("{file}.xml", a), ("{folder}/a.xml", a), ("{folder}/deep/b.xml", b)])
  expect labels(archive) == ["1 {label}", "2@linux {label}"] and archive.left_out.is_empty()
}

test "a break is new, though both builds have one Maven version" {
  version = "1.0-SNAPSHOT"
  second: List<(Str, Text)> = each(
    [("2@bbb.xml", suite(failing, revision: version))],
    [("2@bbb/a.xml", suite(failing, revision: version)), ("2@bbb/b.xml", suite(revision: "2.0"))],
  )

  screen = run_main(second + [("1@aaa.xml", suite(passing, revision: version))])
  expect screen.starts_with("2 revision bbb run 2 of 2\n1 failed of 1: 1 new")
}

test "names with no label go by their property" {
  version = "1.0-SNAPSHOT"
  screen = run_main([
    ("1.xml", suite(passing, revision: version)),
    ("2.xml", suite(failing, revision: version)),
  ])
  expect screen.contains("0 new 0 longstanding 1 erratic")
}

test "a subfolder's reports are one run" {
  archive = load_files([
    ("1@aaa/a.xml", suite(passing)),
    ("1@aaa/deep/b.xml", suite(passing, time: "2027-01-05T10:00:00")),
    ("1@aaa/coverage.xml", "<coverage/>"),
    ("1@aaa/checkstyle.xml", "<checkstyle><file><error line='1'/></file></checkstyle>"),
    ("1@aaa/phpunit.xml", "<phpunit><testsuites><testsuite>t</testsuite></testsuites></phpunit>"),
  ])
  expect labels(archive) == ["1 aaa"] and archive.runs[0].cases.size == 2
  expect archive.runs[0].notes.time is not none
}

test "each report that can't be used is listed with its reason" {
  archive = load_files([
    ("1@a.xml", "<testsuite>\n<testcase"),
    ("2@a.xml", ""),
    ("3@a.xml", "<html/>"),
    ("4@.xml", suite(passing)),
    ("5/a.xml", suite(passing, revision: "a")),
    ("5/b.xml", suite(passing, revision: "b")),
    ("6@a/bad.xml", "<testsuite>"),
    ("6@a/good.xml", suite(passing)),
    ("7@a/coverage.xml", "<coverage/>"),
    ("8@a.xml", suite(passing)),
    ("90@a.xml.gz", "packed"),
    ("91@a/deep/TEST-a.xml", "<html/>"),
    ("92@a.xml", "<testsuite errors='1'/>"),
  ])
  expect labels(archive) == ["8 a"]
  expect archive.left_out.map(entry => "{entry.name}: {entry.reason}") == [
    "1@a.xml: line 2: it ends inside a tag",
    "2@a.xml: it's empty",
    "3@a.xml: it isn't a JUnit report",
    "4@.xml: it has no `revision` property, and no @REVISION in its name",
    "5: it names several revisions: a, b",
    "6@a: bad.xml: line 1: it ends inside <testsuite>",
    "7@a: it holds no JUnit report",
    "90@a.xml.gz: it has to be unpacked",
    "91@a: deep/TEST-a.xml: it isn't a JUnit report",
    "92@a.xml: it declares failures or errors, but has no cases",
  ]
}

test "when the disk fails, a report is either read whole or listed as left out" {
  for name in ["1@a.xml", "2@a/x.xml", "2@a/y.xml"] {
    Fs.files["reports/{name}"] = suite(passing).into_bytes()
  }

  simulate(() => {
    archive = load("reports") catch _ { return }
    expect archive.runs.size + archive.left_out.size == 2
    for run in archive.runs {
      expect run.cases.size == (if run.title() == "1" { 1 } else { 2 })
    }
  })
}

test "a damaged part isn't mistaken for another kind of XML" {
  damaged = each("<?xml version='1.0'?>", "Bad Gateway", "\0\0\0\0", "<\0t\0/\0>\0")
  archive = load_files([("1@a/bad.xml", damaged), ("1@a/good.xml", suite(passing))])
  expect archive.runs.is_empty() and archive.left_out[0].reason.starts_with("bad.xml: ")
}

test "a part that has test cases isn't mistaken for another kind of XML" {
  part = each("{failing}</testsuite>", "<testrun><testsuite>{failing}</testsuite></testrun>")
  archive = load_files([("1@a/bad.xml", part), ("1@a/good.xml", suite(passing))])
  expect archive.runs.is_empty() and archive.left_out[0].reason.starts_with("bad.xml: ")
}

test "a build that wrote no report isn't passed over" {
  expect load_files([("1@a/build.log", "crashed")]).left_out
    == [LeftOut { name: "1@a", reason: "it holds no JUnit report" }]
}

table letter_of(outcome: Outcome) -> u8 {
  :passed             => 'P'
  :failed(_)          => 'F'
  :skipped            => 'S'
  :passed_on_retry(_) => 'R'
}

fn Run.lettered(self) -> List<(Text, u8)> {
  @cases.map(case => (case.test.name, letter_of(case.outcome)))
}

test "each case of a report reaches its run as what it is" (whole: Draft, a: Draft, b: Draft) {
  archive =
    load_files([("1@a.xml", whole.xml()), ("2@b/a.xml", a.xml()), ("2@b/deep/b.xml", b.xml())])
  expect labels(archive) == ["1 a", "2 b"] and archive.left_out.is_empty()
  expect archive.runs[0].lettered() == whole.expected()
  expect archive.runs[1].lettered() == a.expected() + b.expected()
}

test "a report that's cut short anywhere is listed as left out" (draft: Draft, cut: u16) {
  xml = draft.xml()
  torn: Text = xml.first_bytes(cut % xml.size)
  archive = load_files([("1@a.xml", torn), ("2@a/good.xml", xml), ("2@a/torn.xml", torn)])
  expect archive.runs.is_empty()
  expect archive.left_out.map(entry => entry.name) == ["1@a.xml", "2@a"]
}

test "whatever a part has lost or is wrapped in, its run is whole or is listed as left out" (
  draft: Draft,
  cut: u16,
  wrapper: u8,
) {
  xml = draft.xml()
  root = ["testrun", "results", "testsuites"][wrapper % 3]
  part: Text = each(xml.last_bytes(cut % xml.size), "<{root}>{xml}</{root}>")
  archive = load_files([("1@a/a.xml", part), ("1@a/b.xml", suite(passing))])
  if archive.runs.first() is some(run) {
    expect run.lettered() == draft.expected() + [("t", 'P')]
  } else {
    expect archive.left_out.map(entry => entry.name) == ["1@a"]
  }
}

// What a run's subfolder can hold.
table Part      | file: Str             | contents: Str               | is_lost: Bool {
  sound         | "TEST-a.xml"          | "<testsuite errors='1'><testcase/></testsuite>" | false
  packed        | "a.xml.gz"            | "\x1f"                      | true
  packed_loudly | "B.XML.GZ"            | "<testsuite/>"              | true
  error_page    | "TEST-b.xml"          | "<!DOCTYPE html><html><br>" | true
  cloud_error   | "TEST-c.XML"          | "<Error>NoSuchKey</Error>"  | true
  only_counts   | "d.xml"               | "<testsuite failures='2'/>" | true
  no_tests      | "TEST-e.xml"          | "<testsuite errors='0'/>"   | false
  log           | "TEST-a.txt"          | "<html/>"                   | false
  packed_log    | "build.log.gz"        | "\x1f"                      | false
  settings      | "test-settings.xml"   | "<settings/>"               | false
  coverage      | "TEST-a/NO-TEST-.xml" | "<coverage errors='1'/>"    | false
  in_odd_folder | "f.xml.gz/notes.txt"  | "hello"                     | false
}

type FewParts = List<(Part, Bool)> where it.size <= 3

test "a subfolder is left out just when a report in it is lost, wherever that is" (
  parts: FewParts,
) {
  name = each("1@a", "1")
  for (part, is_deep) in parts {
    Fs.files["reports/{name}/{if is_deep { "x/y/" } else { "" }}{part.file}"] =
      copy part.contents.bytes
  }

  archive = load_files([("{name}/own.xml", suite(passing, revision: "a"))])
  is_lost = parts.any(((part, _)) => part.is_lost)
  expect archive.left_out.map(entry => entry.name) == if is_lost { [name] } else { [] }
  expect labels(archive) == if is_lost { [] } else { ["1 a"] }
}

test "a lost report gets a warning even when it's alone, and has no label" {
  for part in Part.all.filter(each => each.is_lost) {
    Fs.files.clear()
    archive = load_files([(part.file, part.contents), ("run/{part.file}", part.contents)])
    expect Set.of(archive.left_out.map(entry => entry.name)) == Set.of<Text>([part.file, "run"])
  }
}

test "a report that declares failures anywhere is left out, unless it holds a case or a failure" (
  counts: [u8; 3],
) {
  numbers = ["", "0", "00", "1", " 10 ", "99999999999999999999"]
  attribute = each("failures", "errors")
  (root, outer, inner) =
    (counts[0] % numbers.size, counts[1] % numbers.size, counts[2] % numbers.size)
  held = each("", "<system-out>log</system-out>", "<testcase/>", "<error/>")
  xml: Text = """
    <testsuites {attribute}='{numbers[root]}' tests='5' skipped='5'>
      <testsuite {attribute}='{numbers[outer]}'><testsuite {attribute}='{numbers[inner]}'/></testsuite>
      <testsuite {attribute}='0'>{held}</testsuite>
    </testsuites>
    """

  archive = load_files([("1@a.xml", xml), ("2@a/a.xml", suite(passing)), ("2@a/b.xml", xml)])
  is_lost = max(root, max(outer, inner)) >= 3 and held is not "<testcase/>" | "<error/>"
  expect (archive.runs.size, archive.left_out.size) == if is_lost { (0, 2) } else { (2, 0) }
}

test "a labeled link that leads nowhere isn't passed over" {
  run_as_written()
  io.make_folders("reports")
  for name in ["1@a", "latest"] { file_details.make_symlink("gone", "reports/{name}") }
  expect load("reports").left_out == [LeftOut { name: "1@a", reason: "it leads nowhere" }]
}

test "reports behind a link in a subfolder aren't passed over" {
  run_as_written()
  io.make_folders("reports/1@a")
  Fs.files["reports/.cache/b.xml"] = suite(passing).into_bytes()
  file_details.make_symlink("../.cache", "reports/1@a/unit")
  archive = load_files([("1@a/a.xml", suite(passing))])
  expect archive.runs.is_empty() and archive.left_out.map(entry => entry.name) == ["1@a"]
}

test "wherever a subfolder's link leads, its run is whole or is listed as left out" {
  run_as_written()
  name = each("1@a", "1")
  io.make_folders("reports/{name}/deep")
  for folder in ["reports/{name}/own", "reports/.cache", "elsewhere"] {
    Fs.files["{folder}/a.xml"] = suite(passing, revision: "a").into_bytes()
  }

  (target, is_sound): (Path, Bool) = each(
    ("../own", true),
    ("gone", true),
    ("../../.cache", false),
    ("../../.cache/a.xml", false),
    ("../../../elsewhere", false),
  )
  file_details.make_symlink(target, "reports/{name}/deep/link")

  archive = load("reports")
  expect archive.runs.map(run => run.cases.size) == if is_sound { [1] } else { [] }
  expect archive.left_out.size == if is_sound { 0 } else { 1 }
}

// The test has this name, and the message too.
fn load_failure_named(name: [u8]) -> Case {
  run_as_written()
  Fs.files["reports/1@a.xml"] = concat([
    "<testsuite><testcase name='",
    name,
    "'><failure message='",
    name,
    "'/></testcase></testsuite>",
  ])
  load("reports").runs[0].cases[0]
}

test "names in an older encoding aren't all read alike" {
  // These are вход and цена in Windows-1251.
  one = load_failure_named([0xe2, 0xf5, 0xee, 0xe4])
  other = load_failure_named([0xf6, 0xe5, 0xed, 0xe0])
  expect one.test != other.test and one.outcome != other.outcome
}

test "a byte that isn't UTF-8 keeps its name apart, and spoils no other letter" (a: u8, b: u8) {
  one = load_failure_named(concat(["é", [a | 0x80], "后"]))
  other = load_failure_named(concat(["é", [b | 0x80], "后"]))
  expect (one.test == other.test) == ((a | 0x80) == (b | 0x80))
  expect (one.outcome == other.outcome) == (one.test == other.test)
  expect one.test.name.starts_with("é") and one.test.name.ends_with("后")
}
