# Reviews

## 2027-01-07, at c6a2afa

### What I tried
All of it on the built program, in a terminal.

- Verdicts, marks and tabs against a model of my own: 224 runs of 400 random histories each, with
  reruns, retries and skips, without `--forget` and with 2, 3 and 5. Every count agreed. Good and
  bad values of N behaved as the ticket says.
- Folders with links, loops, a pipe, odd names, a report twice, and runs inside a subfolder.
- Eleven spellings of a timestamp, 22 pairs of messages, and about 45 failures in the wording of
  common runners. I wrote those by hand, except for bug 4's Go output.
- 10,000 runs, 100,000 cases of one name, messages of 2 MB, and diffs of 20,000 lines. Each opened
  within a second. Resizing down to one cell and typing ahead did no harm. Nothing panicked.

### Bugs, worst first
1. **A timestamp in another common spelling is dropped, so a break can show as fixed.**
   - Input: `@f00d123.xml` has `timestamp="Tue, 05 Jan 2027 10:00:00 GMT"`, and the test passes.
     `@abc1234.xml` has `timestamp="Wed, 06 Jan 2027 10:00:00 GMT"`, and it fails. That's
     JavaScript's `toUTCString`, as in Mocha's reports. `2027-01-06T10:00:00 UTC`, as in TestNG's,
     does the same.
   - Right: it opens on abc1234, with 1 new. README.md says that runs are in order of their times if
     all have one, and names no format. At the least, it should warn of a time that it can't read.
   - Seen: it opens on f00d123, with "Nothing failed in this run", Fixed (1) and no warning. The
     Runs tab says that "not all have a timestamp".
2. **A UUID or a hash right after a digit and a `/`, `:` or `-` splits a group, and marks a failure
   as changed.**
   - Input: 200 tests fail with `GET /api/v1/UUID gave 404`, each with a UUID of its own, such as
     `3fa85f64-5717-4562-b3fc-2c963f66afa6`. Or one test fails with `no image sha256:3fa85f64` on
     revision a, and with `no image sha256:9bd1c07e` on b.
   - Right: one group of 200, and a longstanding failure with no mark. NOTES.md counts UUIDs and
     hashes as numbers. With `/api/users/UUID`, there is one group.
   - Seen: 126 groups, and "changed longstanding". `worker-1-3fa85f6` and `worker-1-9bd1c07` are
     split too.
3. **A report that has a link to it in its own subfolder is counted twice.**
   - Input: `1@a/`, `2@b/` and `3@c/` each hold a `TEST-a.xml` with two tests. One test fails on b
     alone. `2@b/latest.xml` is a symbolic link to `TEST-a.xml`.
   - Right: b has "1 failed of 2", and c has Fixed (1). There's one file, and README.md says that a
     failed case counts once in the total.
   - Seen: b has "2 failed of 4", and c has Fixed (0) and Not run (1), with no warning.
4. **The comparison can lose part of a value, or add text that isn't in it.** The message below it
   is whole, but nothing says that the comparison is wrong.
   - Input: the message `Expected: Dear Ann,⏎⏎Total 10⏎Actual: Dear Ann,⏎⏎Total 12`, where ⏎ is a
     line break. Right: `- Total 10` and `+ Total 12`. Seen: the blank line and `Total 10` are shown
     as missing, and `Total 12` isn't there, as if the output had stopped after one line.
   - Input: a Jest diff whose rows are `- Error: one`, `+ Error: two`,
     `      at run (lib/a.js:1:2)`, `- exit 1` and `+ exit 2`. Right: all five rows, since the third
     is a line that both values have. Seen: just the first two.
   - Input: what `go test -v` prints for
     `t.Errorf("output differs\ngot:\n%s\nwant:\n%s", "a\nb", "a\nc")` and then
     `t.Errorf("exit code is 1")`, as the body of a failure with the message "Failed". Right: `- c`
     and `+ b`, since NOTES.md says that one assertion is compared. Seen:
     `a_test.go:5: exit code is 1` is shown as a line of the expected output too.
   - Input: `Expected: "abc"⏎Actual:   "abx"`, and below it xUnit's pointer, `   ↑ (pos 2)`. Right:
     `- "abc"` and `+ "abx"`. Seen: the pointer is shown as a second line of the actual output. So
     are NUnit's `---^` and Playwright's "Call log:".
5. **A difference of one byte order mark can't be seen.**
   - Input: the message `expected: <id,name> but was: <id,name>`, with U+FEFF before the second
     `id`, as when a test reads a CSV file that a spreadsheet saved.
   - Right: the page shows where the two differ, as it does for a CR.
   - Seen: `- id,name` and `+ id,name`, with nothing drawn or underlined.

### For the owner to decide
These follow README.md or NOTES.md, but could mislead the developer on duty. I saw each, and none
gives a warning unless it says so.

1. One run with no timestamp, such as an aborted build's `<testsuites/>`, puts all the runs in order
   of their names. If those are hashes, a break shows as fixed, as in bug 1. Only the Runs tab says
   which order is used. Should every screen?
2. An old revision that's run for the first time, as in bisecting, counts as the newest. With b:
   pass, c: fail, and then the older a: pass, the test is Fixed, and its next failure is new again.
3. A report that declares `failures="1" tests="3"`, and holds two passing cases, gives "Nothing
   failed in this run". Should a declared failure that isn't there get a warning?
4. Every report in a subfolder counts, at any depth. Ant's merged `TESTS-TestSuites.xml` beside its
   parts doubles the totals, and a sample report in `fixtures/` adds its failures to the run.
5. A `._TEST-a.xml`, which macOS can add to an archive, leaves its whole run out, with a warning.
   Should hidden files be ignored in a subfolder, as they are in the folder?
6. A change in numbers alone isn't marked. An erratic test that failed with `status 503`, and now
   fails with `status 401`, is erratic and unmarked.
7. A URL with `/tmp/` in it is taken for a temporary path, host and all. So
   `GET https://x.org/tmp/users failed` and `GET https://y.org/tmp/orders failed` share a group.
8. Where pytest has shortened two long strings to the same text, the page says that they're
   "printed alike". pytest's own diff of them is only in the message below.
9. NOTES.md's two open questions stand. With `--forget 2`, after a: fail, a: pass, b: pass,
   c: skipped and d: pass, e: fail is new. Once c is run again and fails, a rerun of e is erratic.

## 2027-01-07, second review, at 83cbae8
The code is the same as above, so those bugs and questions stand, and aren't repeated here.

### What I tried
All of it on the built program, in a terminal.

- Real output: Node 22's JUnit reports as it wrote them, and failures from `go test`, Rust and
  Python's unittest, which I put into reports. About 25 other wordings, and 60 pairs of messages,
  written by hand.
- The limits that README.md and NOTES.md name, and that the first review didn't list.
- Control codes in names and messages, names that aren't UTF-8, a report quoted in another, and a
  folder that's deleted while it's open. Pipes, Ctrl-Z, Ctrl-C, a terminal that closes, scrolling
  within a long line, and 20,000 random keys. None did harm, and nothing panicked.
- A report of 570 MB, 60,000 files, and diffs of up to 100,000 lines each opened within 2 seconds.
  300 runs of 20,000 tests took 15 seconds and 1.3 GB, with 200 changed failures whose messages have
  4 KB. Going back to that run with `]` took 11 seconds, and `[` 0.3.

### Bugs, worst first
1. **A number that gains a digit splits a group, and marks a failure as changed, if the runner
   points at the difference.**
   - Input: Node's reports of `assert.strictEqual("order 99 is open", "order 99 is paid")` on
     revision a, and of the same with 100 on b. Node's message ends in a `^` below the first letter
     that differs, so on b it has one more space.
   - Right: longstanding, with no mark. Only the number changed, and README.md says that a change in
     numbers alone isn't marked.
   - Seen: "changed longstanding", and "it failed another way". 200 tests that compare
     `took N ms: open` with `took N ms: paid`, for N from 0 to 39601, made five groups whose rows read
     exactly alike. unittest's `?` lines split a group too, and so does padding, as in `count    9`
     and `count   10`.
2. **Words inside a value are taken for the assertion, so the comparison is of the wrong things.**
   Any test of an error message can meet this. The message below the comparison is whole.
   - Input: what `go test` prints for
     `t.Errorf("got %q, want %q", "expected name, got EOF", "expected name, got ';'")`.
   - Right: `- "expected name, got ';'"` and `+ "expected name, got EOF"`, as for any other values.
   - Seen: `- name` and `+ EOF", want "expected name, got ';'"`.
   - Likewise, `got "assert x == 1", want "assert x == 2"` gives `- 1", want "assert x == 2"` and
     `+ x`. And unittest's `assertEqual("expected int, got str", "expected int, got float")` gives
     `- int` and `+ str' != 'expected int, got float'`, where NOTES.md says that it shows just its
     message and details.
3. **Values that differ in their leading spaces are said to be "printed alike".**
   - Input: what `go test` prints for `t.Errorf("\ngot:  %s\nwant: %s", "\tx", "    x")`, or for
     `t.Errorf("\n got: %s\nwant: %s", " x", "x")`.
   - Right: the page shows the difference, or at least doesn't deny it. It's why the test failed,
     and it's in the report.
   - Seen: "The expected and actual output are printed alike."
4. **Some English times and Windows temporary paths aren't taken for such.**
   - Input: two failures whose messages differ just in one of these pairs.
     - `January 1st` and `January 2nd`
     - `6 Sept 2027`, as Node writes it for en-GB, and `6 Oct 2027`
     - `1 minute, 3 seconds` and `58 seconds`
     - `5 SECONDS` and `5 MILLISECONDS`
     - `9:00 AM` and `1:00 PM`, each with a narrow no-break space (U+202F)
     - `C:\Users\a\AppData\Local\Temp/ab/x` and `C:\Users\a\AppData\Local\Temp/cd/x`
     - `C:/Temp/ab/x` and `C:/Temp/cd/x`
   - Right: one group, and no mark. NOTES.md counts dates and durations in English, and a path
     through Windows's `Temp`. With `Sep`, a plain space or `C:\Temp\ab\x`, there is one group.
   - Seen: two groups, or "changed longstanding" when they're one test's on two revisions.
5. **Lines that the runner left out of its diff are dropped with no mark.**
   - Input: Node's report of `assert.deepStrictEqual` on the numbers 0 to 99, against the same with
     -1 for 50. Its diff has `3,`, `...` and `49,`.
   - Right: a mark between `3,` and `49,`, as the page has for the lines that it leaves out itself.
   - Seen: `3,` directly above `49,`, as if both lists lacked 4 to 48.

### For the owner to decide
These follow README.md or NOTES.md, but could mislead the developer on duty. I saw each, and none
gives a warning.

1. Any other spelling of a label is another revision. A second download, `2@b (1).xml` beside
   `2@b.xml`, makes b's new failure longstanding. A passing rerun shows as Fixed, and not as erratic,
   if it's named `3@b.retry.xml`, or has the long hash where the failure had the short one. Should a
   revision that begins with another get a warning?
2. A run of just some of the tests hides the others' failures. With shards as files, `2-a@b.xml`
   failing and `2-b@b.xml` passing, it opens on "Nothing failed in this run", and the break is under
   Not run. A partial rerun does the same.
3. If a runner writes each try as a case, a real fix isn't listed as Fixed. Three failed tries on b
   and one pass on c give Fixed (0) and Not run (1), since the name has fewer cases.
4. An unknown `result` is a pass, though an unknown `status` is a skip. A failing test is Fixed by
   `result="Skipped"` with a capital, and by "suppressed", "interrupted" or "failed". Should `result`
   be read as `status` is?
5. A message that says nothing joins unrelated failures, and hides a change. With `message="failed"`
   in lower case, the bodies don't count. With "Failed" and the output in `<system-out>`, as CTest
   writes it, all the failures share a group, and the page shows none of that output.
6. Maven projects often have a `revision` property that's their version. With no label in the names,
   every run is then on revision 1.0-SNAPSHOT, and a break is erratic.
7. Times can contradict the build numbers. If build 1's clock was a year ahead, it opens on build 1,
   and build 3's break shows as Fixed. A build whose suites all came from a cache sorts too early.
8. Failures in a format that isn't read go unseen. With a newest run `2@b.zip`, or NUnit's failing
   `TestResult.xml` beside a passing JUnit report, it opens on "Nothing failed in this run". Should
   an ignored file with a label, at least, get a warning?
9. Values that differ only in color codes are said to be "printed alike", since the codes are
   removed first.
