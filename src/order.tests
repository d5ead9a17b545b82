// A run's time, and the order of the runs. junit.tests has the forms of a timestamp.
import system { FakeDisk }
import time
import ./archive { labels, load_files }
import ./helpers { a_break, failing, passing, suite }
import ./main { run_main }
import ./warnings { warnings_on }

with Fs, Disk, FileInfo, FileControl = FakeDisk.new()

test "runs are in order of time, and of name where that's the same" {
  early = suite(passing, time: "2027-01-05T10:00:00")
  late = suite(passing, time: "2027-01-05T11:00:00")
  archive = load_files([("a@1.xml", late), ("b10@2.xml", early), ("b9@3.xml", early)])
  expect labels(archive) == ["b9 3", "b10 2", "a 1"] and archive.order == :by_time
}

test "if a run has no time, all are in order of name" {
  timed = suite(passing, time: "2027-01-05T10:00:00")
  archive =
    load_files([("r10@a.xml", timed), ("r9@a.xml", suite(passing)), ("r011@a.xml", suite(passing))])
  expect labels(archive) == ["r9 a", "r10 a", "r011 a"] and archive.order == :by_name
}

test "a suite that never started doesn't make its run the oldest" {
  archive = load_files([
    ("1@a.xml", suite(passing, time: "2027-01-05T10:00:00")),
    ("2@b/ran.xml", suite(passing, time: "2027-01-06T10:00:00")),
    ("2@b/skipped.xml", suite(passing, time: "1970-01-01T00:00:00")),
  ])
  expect labels(archive) == ["1 a", "2 b"]
}

test "runs are in the order that they ran, whichever of their suites have no real time" (
  unset_in: [u8; 4],
) {
  zeros = [
    "",
    "1970-01-01T00:00:00",
    "1970-01-01T14:00:00.000",
    "1969-12-31T16:00:00",
    "0001-01-01T00:00:00Z",
  ]

  // Their names are in the opposite order.
  for day, zero in unset_in {
    unset = suite(passing, time: zeros[zero % zeros.size])
    xml = suite(unset + passing, time: "2027-01-0{day + 1}T10:00:00")
    Fs.files["reports/{9 - day}@a.xml"] = xml.into_bytes()
  }

  expect labels(load_files([])) == ["9 a", "8 a", "7 a", "6 a"]
}

test "runs are in the order that they ran, whatever older suites they hold" (
  cached: List<(u8, u16, u8)>,
) {
  start = time.parse("2027-01-05T10:00:00Z") else panic("it's a time")
  times = List.filled_by(4, run => start + 1h * run)
  var suites = times.map(moment => suite(passing, time: "{moment}"))

  // A cached suite comes before its run's own, after it, or in another part. The runs' names are in
  // the opposite order.
  for at, (choice, age, place) in cached {
    run = choice % 4
    stale = suite(passing, time: "{times[run] - 1m * age}")
    match place % 3 {
      0 => suites[run].insert(0, stale)
      1 => suites[run].add(stale)
      else => Fs.files["reports/{9 - run}@a/{at}.xml"] = stale.into_bytes()
    }
  }

  for run, xml in suites {
    Fs.files["reports/{9 - run}@a/2-own.xml"] = "<testsuites>{xml}</testsuites>".into_bytes()
  }

  archive = load_files([])
  expect labels(archive) == ["9 a", "8 a", "7 a", "6 a"]
  for at, run in archive.runs { expect run.notes.time == times[at] }
}

test "a suite from a cache doesn't make the newest run the oldest" {
  fresh = suite(failing, time: "2027-01-06T10:00:00")
  cached = suite("<testcase name='u'/>", time: "2027-01-04T10:00:00")
  first = suite(passing, time: "2027-01-05T10:00:00")
  second: List<(Str, Text)> = each(
    [("2@bbb.xml", "<testsuites>{fresh}{cached}</testsuites>")],
    [("2@bbb/a.xml", fresh), ("2@bbb/b.xml", cached)],
  )

  screen = run_main(second + [("1@aaa.xml", first)], "5")
  expect screen.starts_with("2 revision bbb run 2 of 2\n1 failed of 2: 1 new")
  expect screen.contains("Run Revision Time (UTC) Failed Tests\n2 bbb 2027-01-06 10:00 1 2")
}

test "a break is new, in whichever form its time is written" {
  (passed_at, failed_at) = each(
    ("Tue, 05 Jan 2027 10:00:00 GMT", "Wed, 06 Jan 2027 10:00:00 GMT"),
    ("05 Jan 2027 10:00:00 +0000", "06 Jan 2027 10:00:00 +0000"),
    ("2027-01-05T10:00:00 UTC", "2027-01-06T10:00:00 UTC"),
    ("Wed, 06 Jan 2027 11:00:00 +0200", "Wed, 06 Jan 2027 10:00:00 GMT"),
  )

  screen = run_main(a_break(passed_at, failed_at))
  expect screen.starts_with("@abc1234 revision abc1234 run 2 of 2\n1 failed of 1: 1 new")
  expect warnings_on(screen).is_empty()
}

test "the Runs tab says which order is used, and gives each time in UTC" {
  timed = [
    ("1@a.xml", suite(passing, time: "2027-01-05T10:00:00")),
    ("2@b.xml", suite(passing, time: "2027-01-06T10:00:00+02:00")),
  ]
  screen = run_main(timed, "5")
  expect screen.contains("\nNewest first, by their timestamps.\n")
  expect screen.contains("\n2 b 2027-01-06 08:00 0 1\n")

  expect run_main([("1@a.xml", suite(passing)), ("2@b.xml", suite(passing))], "5")
    .contains("\nNewest first, going by their names, since not all have a timestamp.\n")
}
