// Where the user is, and how they move. This module knows nothing about the screen.
import ./archive { Archive }
import ./history { Fate, Kind, Streak }
import ./lineage { Lineage }
import ./output { Line }
import ./pattern
import ./results { Run, TestName }
import ./timeline { Timeline }
import ./triage { Changes, Group }
import ./verdict

pub type Tab = failures | tests(Fate) | runs

// All that's worked out when a run is chosen. `summaries` has one for each group.
data Findings {
  lineage: Lineage,
  groups: List<Group>,
  summaries: List<Text>,
  changes: Changes,
  by_fate: Map<Fate, List<TestName>>,
}

// The findings are those of the last of the runs.
spec fn Findings.are_of(self, runs: [Run], forget: Streak?) -> Bool {
  now = runs[runs.size - 1]
  @lineage.is_of(runs)
    and @groups.sum(group => group.cases.size)
      == now.cases.count(case => case.outcome is :failed(_))
    and (every at, case in now.cases {
      triage.listings(@groups, at) == if case.outcome is :failed(_) { 1 } else { 0 }
    })
    and (every group in @groups {
      every at in group.cases {
        at < now.cases.size
          and now.cases[at].outcome is :failed(_)
          and triage.is_justified(@lineage.runs, now.cases[at].test, group.kind, forget)
      }
    })
    and triage.go_by_pattern(now, @groups)
    and triage.are_the_changes(@lineage.runs, @changes, forget)
    and triage.go_by_mark(@changes, @groups)
    and every fate, tests in @by_fate {
      every test: TestName {
        tests.has(test) == triage.is_earned(@lineage.runs, test, fate, forget)
      }
    }
}

// How a changed failure differs from its test's last known one.
pub data Change { reason: Text, was: Text, now: Text }

// `row` is the selected one of the timeline's entries. `output` is what that one reported, unless
// it shows the change, which is about the case that was opened, whichever row is selected.
pub type OpenTest {
  pub readonly timeline: Frozen<Timeline>,
  pub readonly change: Frozen<Change>?,
  pub readonly row: Size,
  pub readonly output: Frozen<List<Line>>,
  pub readonly shows_change: Bool = false,
}

fn OpenTest.new(take found: Frozen<Timeline>, take change: Frozen<Change>?, row: Size) -> OpenTest {
  problem = found.entries[row].outcome?.problem()
  lines = if problem is some(reported) { output.lines_for(reported) } else { [] }
  OpenTest { timeline: found, change, row, output: Frozen.of(lines) }
}

pub fn OpenTest.select(edit self, row: Size) {
  if row != @row { self = OpenTest.new(@timeline, @change, row) }
}

pub fn OpenTest.toggle_change(edit self) {
  if @shows_change {
    self = OpenTest.new(@timeline, @change, @row)
  } else {
    change = @change else panic("only a changed failure's page offers this")
    @output = Frozen.of(output.lines_for_change(change.was, change.now))
    @shows_change = true
  }
}

// The state is copied for every key, so its large parts are shared.
pub type App {
  pub readonly archive: Frozen<Archive>,
  pub readonly forget: Streak?,
  pub readonly run_position: Size,
  findings: Frozen<Findings>,
  pub readonly tab: Tab = :failures,
  pub row: Size = 0,
  // The selected failure, while the group at `row` is open.
  pub group_row: Size? = none,
  pub test: OpenTest? = none,
}
  // Whichever run is chosen, its groups and tabs are its own, and go by its lineage.
  claim @run_position < @archive.runs.size
    and @findings.are_of(@archive.runs[..@run_position + 1], @forget)

// Starts at the newest run.
pub fn App.new(take archive: Archive, forget: Streak? = none) -> App {
  require archive.runs.size > 0
  claim result.archive.runs == (old archive).runs and result.forget == forget
  claim result.run_position == (old archive).runs.size - 1

  findings = findings_of(archive.runs, forget)
  run_position = archive.runs.size - 1
  App { archive: Frozen.of(archive), forget, run_position, findings }
}

fn findings_of(runs: [Run], forget: Streak?) -> Frozen<Findings> {
  require runs.size > 0
  claim result.are_of(runs, forget)

  judged_by = lineage.of(runs)
  sorted = triage.of(judged_by.runs, forget)
  run = runs[runs.size - 1]
  summaries =
    sorted.groups.map(group => pattern.summary(group.cases.map(at => message_of(run, at))))
  var by_fate = Map<Fate, List<TestName>>()
  for fate in Fate.all { by_fate[fate] = tests_with(sorted.fates, fate) }
  Frozen.of(Findings {
    lineage: judged_by,
    groups: take sorted.groups,
    summaries,
    changes: take sorted.changes,
    by_fate,
  })
}

fn tests_with(fates: Map<TestName, Fate>, fate: Fate) -> List<TestName> {
  claim every test: TestName { result.has(test) == (fates.get(test) == fate) }

  var tests = List<TestName>()
  for test, each in fates {
    if each == fate { tests.push(test) }
  }

  tests
}

pub fn message_of(run: Run, case: Size) -> Str {
  :failed(problem) = run.cases[case].outcome else panic("a group holds only failures")
  problem.message
}

pub fn App.run(self) -> read Run { @archive.runs[@run_position] }

pub fn App.groups(self) -> [Group] { @findings.groups }

pub fn App.summary(self, group: Size) -> Str { @findings.summaries[group] }

pub fn App.tests_with(self, fate: Fate) -> [TestName] {
  claim every test: TestName {
    result.has(test) == triage.is_earned(@findings.lineage.runs, test, fate, @forget)
  }

  @findings.by_fate.get(fate) else panic("each fate has a list")
}

pub fn App.failure_count(self, kind: Kind) -> Int {
  @groups().sum(group => if group.kind == kind { group.cases.size } else { 0 })
}

pub fn App.changed_count(self) -> Int {
  @groups().sum(group => if group.is_changed { group.cases.size } else { 0 })
}

// The counts of new, longstanding and erratic failures add up to the run's total.
pub proof fn totals_add_up(app: App) {
  claim app.failure_count(:new) + app.failure_count(:longstanding) + app.failure_count(:erratic)
    == app.run().failure_count()
}

// Does nothing if there's no such run.
pub fn App.show_run(edit self, position: Int) {
  claim @run_position
    == if 0 <= position < @archive.runs.size { position } else { old @run_position }

  if not (0 <= position < @archive.runs.size) { return }
  @run_position = position
  @findings = findings_of(@archive.runs[..position + 1], @forget)
  @show_tab(@tab)
}

// The runs are listed newest first.
pub fn App.show_tab(edit self, tab: Tab) {
  (@tab, @group_row, @test) = (tab, none, none)
  @row = if tab is :runs { @archive.runs.size - 1 - @run_position } else { 0 }
}

// Opens the selected failure's test, at that failure.
pub fn App.open_failure(edit self) {
  // The page is of the test that was selected, and agrees with its group.
  claim @test is some(page)
    and @group_row is some(row)
    and @row < @groups().size
    and page.timeline.test == @run().cases[@groups()[@row].cases[row]].test
    and verdict.kind(page.timeline.verdict) == @groups()[@row].kind

  // It tells of a change just if its group is changed.
  claim @test is some(page)
    and @row < @groups().size
    and (page.change is not none) == @groups()[@row].is_changed

  case = @groups()[@row].cases[@group_row else panic("a group is open")]
  test = @run().cases[case].test
  earlier_cases = @run().cases[..case].count(each => each.test == test)
  @test = OpenTest.new(@timeline_of(test), @change_of(case), earlier_cases)
}

fn App.change_of(self, case: Size) -> Frozen<Change>? {
  known = try @findings.changes.get(case)
  known_in = @findings.lineage.runs[known.run]
  problem = known_in.cases[known.case].outcome.problem() else panic("a known failure has a message")
  Frozen.of(Change {
    reason: verdict.change_reason(known_in),
    was: problem.message,
    now: message_of(@run(), case),
  })
}

// Opens a test that didn't fail in this run, at its latest failure.
pub fn App.open_test(edit self, test: TestName) {
  // The page agrees with the tab that lists the test.
  claim @test is some(page)
    and page.timeline.test == test
    and every fate, tests in @findings.by_fate {
      tests.has(test) == (verdict.fate(page.timeline.verdict) == fate)
    }

  found = @timeline_of(test)
  row = found.entries.find_where(entry => entry.outcome?.problem() is not none)
  @test = OpenTest.new(found, none, row else panic("a test with a fate has failed"))
}

fn App.timeline_of(self, test: TestName) -> Frozen<Timeline> {
  claim verdict.has_true_reason(@findings.lineage.runs, test, result.verdict, @forget)

  Frozen.of(timeline.of(@archive.runs[..@run_position + 1], @findings.lineage, test, @forget))
}

pub fn App.is_at_top(self) -> Bool { @test is none and @group_row is none }

pub fn App.go_back(edit self) {
  if @test is not none { @test = none } else { @group_row = none }
}
