# Notes

## Open questions
- **Does a test stay erratic?** The spec says when a test may be called erratic, and not when that
  wears off. Here it's erratic for as long as the folder holds a revision on which it both passed
  and failed, so a real break in such a test is listed as erratic. Its page names that revision.
- **How old is longstanding?** Here it's a failure that another revision already had, with no pass
  since. Running the same revision again doesn't make a new failure old.
- **Which report format?** The spec names none. Here it's JUnit XML, which most test runners write.

## Rules that must always hold
1. A test is called erratic only if it both passed and failed on the same revision.
2. A skipped or missing test never counts as fixed.
3. Every failure belongs to exactly one group, and the groups add up to the run's total.
4. A test that this revision broke is never passed off as longstanding.
5. Failures share a group only if their messages differ in nothing but numbers, times and temporary
   paths.
6. A report that can't be read is never left out silently.
