# Reviews

## 2027-01-07, at c6a2afa

### What I tried
All of it on the built program, in a terminal.

- Verdicts, marks and tabs against a model of my own: 224 runs of 400 random histories each, with
  reruns, retries and skips, without `--forget` and with 2, 3 and 5. Every count agreed. Good and
  bad values of N behaved as the ticket says.
- Folders with links, loops, a pipe, odd names, a report twice, and runs inside a subfolder.
- Eleven spellings of a timestamp, 22 pairs of messages, and about 45 failures in the wording of
  common runners. I wrote those by hand, except for bug 4's Go output.
- 10,000 runs, 100,000 cases of one name, messages of 2 MB, and diffs of 20,000 lines. Each opened
  within a second. Resizing down to one cell and typing ahead did no harm. Nothing panicked.

### Bugs, worst first
1. **A timestamp in another common spelling is dropped, so a break can show as fixed.**
   - Input: `@f00d123.xml` has `timestamp="Tue, 05 Jan 2027 10:00:00 GMT"`, and the test passes.
     `@abc1234.xml` has `timestamp="Wed, 06 Jan 2027 10:00:00 GMT"`, and it fails. That's
     JavaScript's `toUTCString`, as in Mocha's reports. `2027-01-06T10:00:00 UTC`, as in TestNG's,
     does the same.
   - Right: it opens on abc1234, with 1 new. README.md says that runs are in order of their times if
     all have one, and names no format. At the least, it should warn of a time that it can't read.
   - Seen: it opens on f00d123, with "Nothing failed in this run", Fixed (1) and no warning. The
     Runs tab says that "not all have a timestamp".
2. **A UUID or a hash right after a digit and a `/`, `:` or `-` splits a group, and marks a failure
   as changed.**
   - Input: 200 tests fail with `GET /api/v1/UUID gave 404`, each with a UUID of its own, such as
     `3fa85f64-5717-4562-b3fc-2c963f66afa6`. Or one test fails with `no image sha256:3fa85f64` on
     revision a, and with `no image sha256:9bd1c07e` on b.
   - Right: one group of 200, and a longstanding failure with no mark. NOTES.md counts UUIDs and
     hashes as numbers. With `/api/users/UUID`, there is one group.
   - Seen: 126 groups, and "changed longstanding". `worker-1-3fa85f6` and `worker-1-9bd1c07` are
     split too.
3. **A report that has a link to it in its own subfolder is counted twice.**
   - Input: `1@a/`, `2@b/` and `3@c/` each hold a `TEST-a.xml` with two tests. One test fails on b
     alone. `2@b/latest.xml` is a symbolic link to `TEST-a.xml`.
   - Right: b has "1 failed of 2", and c has Fixed (1). There's one file, and README.md says that a
     failed case counts once in the total.
   - Seen: b has "2 failed of 4", and c has Fixed (0) and Not run (1), with no warning.
4. **The comparison can lose part of a value, or add text that isn't in it.** The message below it
   is whole, but nothing says that the comparison is wrong.
   - Input: the message `Expected: Dear Ann,⏎⏎Total 10⏎Actual: Dear Ann,⏎⏎Total 12`, where ⏎ is a
     line break. Right: `- Total 10` and `+ Total 12`. Seen: the blank line and `Total 10` are shown
     as missing, and `Total 12` isn't there, as if the output had stopped after one line.
   - Input: a Jest diff whose rows are `- Error: one`, `+ Error: two`,
     `      at run (lib/a.js:1:2)`, `- exit 1` and `+ exit 2`. Right: all five rows, since the third
     is a line that both values have. Seen: just the first two.
   - Input: what `go test -v` prints for
     `t.Errorf("output differs\ngot:\n%s\nwant:\n%s", "a\nb", "a\nc")` and then
     `t.Errorf("exit code is 1")`, as the body of a failure with the message "Failed". Right: `- c`
     and `+ b`, since NOTES.md says that one assertion is compared. Seen:
     `a_test.go:5: exit code is 1` is shown as a line of the expected output too.
   - Input: `Expected: "abc"⏎Actual:   "abx"`, and below it xUnit's pointer, `   ↑ (pos 2)`. Right:
     `- "abc"` and `+ "abx"`. Seen: the pointer is shown as a second line of the actual output. So
     are NUnit's `---^` and Playwright's "Call log:".
5. **A difference of one byte order mark can't be seen.**
   - Input: the message `expected: <id,name> but was: <id,name>`, with U+FEFF before the second
     `id`, as when a test reads a CSV file that a spreadsheet saved.
   - Right: the page shows where the two differ, as it does for a CR.
   - Seen: `- id,name` and `+ id,name`, with nothing drawn or underlined.

### For the owner to decide
These follow README.md or NOTES.md, but could mislead the developer on duty. I saw each, and none
gives a warning unless it says so.

1. One run with no timestamp, such as an aborted build's `<testsuites/>`, puts all the runs in order
   of their names. If those are hashes, a break shows as fixed, as in bug 1. Only the Runs tab says
   which order is used. Should every screen?
2. An old revision that's run for the first time, as in bisecting, counts as the newest. With b:
   pass, c: fail, and then the older a: pass, the test is Fixed, and its next failure is new again.
3. A report that declares `failures="1" tests="3"`, and holds two passing cases, gives "Nothing
   failed in this run". Should a declared failure that isn't there get a warning?
4. Every report in a subfolder counts, at any depth. Ant's merged `TESTS-TestSuites.xml` beside its
   parts doubles the totals, and a sample report in `fixtures/` adds its failures to the run.
5. A `._TEST-a.xml`, which macOS can add to an archive, leaves its whole run out, with a warning.
   Should hidden files be ignored in a subfolder, as they are in the folder?
6. A change in numbers alone isn't marked. An erratic test that failed with `status 503`, and now
   fails with `status 401`, is erratic and unmarked.
7. A URL with `/tmp/` in it is taken for a temporary path, host and all. So
   `GET https://x.org/tmp/users failed` and `GET https://y.org/tmp/orders failed` share a group.
8. Where pytest has shortened two long strings to the same text, the page says that they're
   "printed alike". pytest's own diff of them is only in the message below.
9. NOTES.md's two open questions stand. With `--forget 2`, after a: fail, a: pass, b: pass,
   c: skipped and d: pass, e: fail is new. Once c is run again and fails, a rerun of e is erratic.
