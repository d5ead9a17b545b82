# Notes

## Open questions
None.

## Rules that must always hold
1. A test is called erratic only if it both passed and failed on the same revision. A pass beside a
   failure of the same name, in one run, is never by itself enough.
2. A skipped or missing test never counts as fixed.
3. Every failure belongs to exactly one group, and the groups add up to the run's total.
4. A test that this revision broke is never passed off as longstanding, even when the revision is
   run again later.
5. Failures share a group only if their messages differ in nothing but numbers, times, temporary
   paths, the padding before a number, and a runner's pointers.
6. A report or a timestamp that can't be read is never left out silently.
7. The order of the cases within a run changes no verdict.
8. Running a revision again, with the same results as its last run, changes no test's kind or tab on
   a newer revision, and takes no mark off that revision's own failures. A rerun in which a name
   gains or loses a case doesn't have the same results.
9. A longstanding or erratic failure is marked changed when it's unlike every known failure of its
   test, and there's at least one, and never otherwise.
10. A flake is forgotten only with `--forget N`, and never before the test has passed N builds in a
    row since. It then never makes the test erratic again, within one limit: the row of passes is
    taken by revision. So if a revision in that row skipped the test, a later rerun that fails there
    breaks the row, and the flake is back. And a run of a revision from before the Nth pass still
    sees the flake, however late it's run.

## Other rules

### Reports
- Reports are read once, at the start. With no usable report, the program exits with 1.
- Reports are read as UTF-8, whatever they declare, and any byte that isn't UTF-8 as Latin-1. So
  another old encoding shows the wrong letters, but its tests are still told apart.
- In the folder itself, hidden entries are ignored, and so is a subfolder with no XML and no `@` in
  its name. A link that leads out of the folder can't be read, and one with an `@` in its name that
  leads nowhere is listed as left out.
- A link that leads out of a subfolder leaves that whole subfolder out. Other kinds of XML there are
  ignored, unless they have JUnit's test results in them or a name that starts with `TEST-`, in
  capitals. `.xml` and `.xml.gz` can be in any letter case.
- A label is all that follows a name's last `@`, so `3@linux` is on revision linux. A run with
  nothing before that is shown as `@linux`. A run with no label, whose properties disagree, is left
  out.
- A timestamp with no zone is in UTC, and one before 2 January 1970 counts as none.
- A run with a timestamp that can't be read still has the time of its other suites, if any. The
  warning names the last such run, or else the last run with no time.
- The warning of suites that couldn't start lists the chosen run first and then the newest, as far
  as they fit, each with its first such suite.
- A run's total counts its cases, and not the numbers that a report or a suite declares. A
  `<testcase>` inside another is a case of its own.
- Surefire's `<flakyFailure>` marks a retry, whatever other cases have its name, and isn't a failure
  in the total. A skip in the same case outranks it.
- A failure with no message, or just "Failed", is grouped by its text up to the stack trace. That
  starts at an indented line that begins with "at" and names a call, or a file and a line in it.
- Color codes are removed from a failure.

### Verdicts
- A test is known by its suites, its class and its name. Renaming any of them makes another test.
- A skipped result is passed over in looking for a test's last result. So a failure whose earlier
  results were all skipped is new, and its page says that no older revision has a result for it.
- A pass with fewer cases than the last failure is still a pass to later runs. So the next revision
  doesn't list the name, a failure there is new, and the pass counts toward `--forget N`.
- A failure that can never pass, such as a deleted test's or an error outside any test, stays under
  Not run while the folder holds its run.
- A flake is dated by its revision, and not by the run that showed it. So one that a late rerun
  finds on an old revision may be forgotten at once.
- An N too large for a signed 64-bit number is refused as out of range.

### Matching messages
- Numbers include a sign, digits within a word, `0x…`, UUIDs, and hashes of seven or more hex digits
  that aren't all letters. Numbers with only punctuation between them are one, and that goes for a
  UUID or a hash after a `/`, `:` or `-`. So `/v1/3fa85f6` matches `/v1/42`, and both match `/v1`.
- Times include dates and durations, in English. A unit after a space has to be a whole word.
- A temporary path is one through `tmp`, `_temp`, `/var/folders`, `/dev/shm` or Windows's `Temp`,
  with its file name. It ends at a space, at punctuation, and at a letter of a language that puts no
  space around one, such as Chinese or Thai. One with slashes ends at a backslash too. So a file
  name with any of those in it can split a group, which does less harm than joining two.
- An address can be in quotes after its method. It runs to the next space, quote mark, `<`, `>` or
  punctuation outside ASCII, so a path in its query isn't temporary either.
- A pointer is a line of just `^`, with any dashes or tildes; a `^` that ends the message after two
  or more spaces; or a `?` line of `^`, `+` and `-` below a diff's row. Whether a message has one
  doesn't count either.
- Padding is spaces, and not tabs. It can shrink to nothing, so `[ 9]` matches `[10]`, but not after
  a letter, so `user 7` doesn't match `user7`.

### Expected and actual output
- Where the wording doesn't say which value is which, as in pytest's `a == b` and Rust's left and
  right, the left is actual. Other failures, such as unittest's `3 != 4`, show just their message
  and details. Of several assertions that failed in one case, one is compared.
- A quote mark that has no partner, or is inside a word, quotes nothing. The diff that unittest or
  pytest prints below its two values isn't searched for an assertion.
- A CR before an LF is compared only in JUnit's and TestNG's messages and by `w`, and there it's
  drawn as ␍.

### The screen
- A test's history shows every run up to the chosen one, in the order that they ran. So it can have
  results of newer revisions, which the verdict and its reason don't count.
- An erratic test's page names the last revision where it went both ways.
- `w` compares the case that was opened, whichever row of the history is chosen. It compares the
  messages as they're written, so a number that differs is underlined too.
- A test's page cuts its name off after three rows, and its verdict and its Changed line after
  two each.
- From 10 rows up, every list shows its chosen row and the line of keys, also beside the warnings,
  which take a row each. The panel below a list shrinks to make room, and then goes, and so does the
  line below the tabs. On a test's page the output goes first, then the history's other rows and its
  border, and then rows of the name, the Changed line and the verdict. On 10 rows beside a warning,
  that leaves no row for the Changed line.
