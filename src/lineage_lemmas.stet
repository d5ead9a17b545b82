// What running a revision again can't do to a verdict. None of this is built.
part of lineage

// Wherever an older revision failed the test, it has passed on a newer one, up to the last run's.
spec fn was_broken_here(runs: [Run], test: TestName) -> Bool {
  revision = runs[runs.size - 1].revision
  every bad in runs {
    if failed_in(bad, test) and is_older(runs, bad.revision, revision) {
      any good in runs {
        passed_in(good, test)
          and is_older(runs, bad.revision, good.revision)
          and not is_older(runs, revision, good.revision)
      }
    }
  }
}

// A test that this revision broke isn't longstanding, whatever was run again, and whenever.
pub proof fn break_is_never_old(runs: [Run], lineage: Lineage, test: TestName, forget: Streak?) {
  require runs.size > 0 and lineage.is_of(runs) and was_broken_here(runs, test)
  claim not triage.is_justified(lineage.runs, test, :longstanding, forget)
}

// The runs have one revision, and one result for the test. Their messages can differ.
spec fn have_same_result(run: Run, other: Run, test: TestName) -> Bool {
  run.revision == other.revision
    and passed_in(run, test) == passed_in(other, test)
    and failed_in(run, test) == failed_in(other, test)
    and triage.retried_in(run, test) == triage.retried_in(other, test)
    and triage.case_count(run.cases, test) == triage.case_count(other.cases, test)
}

// `more` is `runs` with one more run at `gap`, before their last. That one repeats the run at
// `last`, which is the last of its revision until then.
spec fn is_rerun(runs: [Run], more: [Run], last: Int, gap: Int, test: TestName) -> Bool {
  0 <= last < gap < runs.size
    and more.size == runs.size + 1
    and (every at in 0..more.size {
      have_same_result(more[at], runs[origin(last, gap, at)], test)
    })
    and every between in last + 1..gap { runs[between].revision != runs[last].revision }
}

// Which of `runs` the run at `at` in `more` is, or repeats.
spec fn origin(last: Int, gap: Int, at: Int) -> Int {
  if at < gap { at } else if at == gap { last } else { at - 1 }
}

// Where the run at `at` in `runs` is in `more`.
spec fn moved(gap: Int, at: Int) -> Int {
  if at < gap { at } else { at + 1 }
}

proof fn rerun_keeps_ages(
  runs: [Run],
  more: [Run],
  last: Int,
  gap: Int,
  test: TestName,
  a: Str,
  b: Str,
) {
  require is_rerun(runs, more, last, gap, test)
  claim is_older(more, a, b) == is_older(runs, a, b)

  prove every at, run in runs { more[moved(gap, at)].revision == run.revision }
}

// `longer` is `runs` with some of them repeated on the spot. `sources` says which run each one is.
spec fn repeats(longer: [Run], runs: [Run], sources: [Int], test: TestName) -> Bool {
  sources.size == longer.size
    and (every at, source in sources {
      0 <= source < runs.size and have_same_result(longer[at], runs[source], test)
    })
    and (every j in 0..sources.size {
      every i in 0..j { sources[i] <= sources[j] }
    })
    and every at in 0..runs.size { sources.has(at) }
}

// Where the first run that repeats the one at `at`, or a later one, is.
spec fn first_repeat(sources: [Int], at: Int) -> Int {
  sources.find_where(source => source >= at) else sources.size
}

proof fn repeats_forget_the_same(
  longer: [Run],
  runs: [Run],
  sources: [Int],
  test: TestName,
  revision: Str,
  forget: Streak?,
) {
  require repeats(longer, runs, sources, test)
  claim triage.is_forgotten(longer, test, revision, forget)
    == triage.is_forgotten(runs, test, revision, forget)

  // A stretch in either list has a counterpart in the other, with the same revisions.
  prove every stretch: Stretch {
    if triage.is_green(longer, test, stretch)
        and triage.is_over_by(longer, test, revision, stretch.from) {
      triage.is_green(runs, test, Stretch {
        ..stretch,
        from: sources[stretch.from],
        to: sources[stretch.to - 1] + 1,
      }) and triage.is_over_by(runs, test, revision, sources[stretch.from])
    }
  }

  prove every stretch: Stretch {
    if triage.is_green(runs, test, stretch)
        and triage.is_over_by(runs, test, revision, stretch.from) {
      triage.is_green(longer, test, Stretch {
        ..stretch,
        from: first_repeat(sources, stretch.from),
        to: first_repeat(sources, stretch.to),
      }) and triage.is_over_by(longer, test, revision, first_repeat(sources, stretch.from))
    }
  }
}

proof fn repeats_are_as_erratic(
  longer: [Run],
  runs: [Run],
  sources: [Int],
  test: TestName,
  forget: Streak?,
) {
  require repeats(longer, runs, sources, test)
  claim triage.is_erratic(longer, test, forget) == triage.is_erratic(runs, test, forget)

  prove every revision: Text {
    triage.is_erratic_on(longer, test, revision, forget)
      == triage.is_erratic_on(runs, test, revision, forget)
  } by {
    repeats_forget_the_same(longer, runs, sources, test, revision, forget)
  }
}

proof fn repeats_earn_the_same(
  longer: [Run],
  runs: [Run],
  sources: [Int],
  test: TestName,
  forget: Streak?,
) {
  require runs.size > 0 and longer.size > 0 and repeats(longer, runs, sources, test)
  claim every kind: Kind {
    triage.is_justified(longer, test, kind, forget) == triage.is_justified(runs, test, kind, forget)
  }

  claim every fate: Fate {
    triage.is_earned(longer, test, fate, forget) == triage.is_earned(runs, test, fate, forget)
  }

  prove sources[longer.size - 1] == runs.size - 1
  prove every at, source in sources {
    passed_in(longer[at], test) == passed_in(runs[source], test)
      and failed_in(longer[at], test) == failed_in(runs[source], test)
  }

  repeats_are_as_erratic(longer, runs, sources, test, forget)
  prove triage.dropped_out(longer, test) == triage.dropped_out(runs, test)
  prove triage.was_failing_elsewhere(longer, test) == triage.was_failing_elsewhere(runs, test)
  prove triage.kept_its_cases(longer, test) == triage.kept_its_cases(runs, test) by {
    if longer.find_last_where(run => failed_in(run, test)) is some(at) {
      prove every later in sources[at] + 1..runs.size { not failed_in(runs[later], test) }
      prove triage.case_count(longer[at].cases, test)
        == triage.case_count(runs[sources[at]].cases, test)
    }
  }
}

spec fn place_of(lineage: Lineage, at: Int) -> Int {
  lineage.positions.find_where(each => each == at) else -1
}

// Running a revision again, with the same results, changes no kind or tab in any later run.
pub proof fn rerun_changes_nothing(
  runs: [Run],
  more: [Run],
  last: Int,
  gap: Int,
  before: Lineage,
  after: Lineage,
  test: TestName,
  forget: Streak?,
) {
  require is_rerun(runs, more, last, gap, test) and before.is_of(runs) and after.is_of(more)
  claim every kind: Kind {
    triage.is_justified(after.runs, test, kind, forget)
      == triage.is_justified(before.runs, test, kind, forget)
  }

  claim every fate: Fate {
    triage.is_earned(after.runs, test, fate, forget)
      == triage.is_earned(before.runs, test, fate, forget)
  }

  prove every a: Text {
    every b: Text { is_older(more, a, b) == is_older(runs, a, b) }
  } by {
    rerun_keeps_ages(runs, more, last, gap, test, a, b)
  }

  spec sources = after.positions.map(at => place_of(before, origin(last, gap, at)))
  prove every at in before.positions { after.positions.has(moved(gap, at)) }
  prove every i, at in before.positions { place_of(before, at) == i }

  // Each run of the old lineage is in the new one, so the new one just repeats some.
  prove every i, at in before.positions { sources[place_of(after, moved(gap, at))] == i }
  prove repeats(after.runs, before.runs, sources, test)
  repeats_earn_the_same(after.runs, before.runs, sources, test, forget)
}

// `more` is `runs` and then some, ending on the same revision. Each added run has the same result
// for the test as the last of `runs`, or is of a newer revision.
spec fn is_own_rerun(runs: [Run], more: [Run], test: TestName) -> Bool {
  0 < runs.size < more.size
    and (every at, run in runs { more[at] == run })
    and more[more.size - 1].revision == runs[runs.size - 1].revision
    and every at in runs.size..more.size {
      have_same_result(more[at], runs[runs.size - 1], test)
        or is_older(more, runs[runs.size - 1].revision, more[at].revision)
    }
}

proof fn repeats_know_the_same(
  longer: [Run],
  runs: [Run],
  sources: [Int],
  test: TestName,
  alike: Pattern,
  forget: Streak?,
) {
  require runs.size > 0 and longer.size > 0 and repeats(longer, runs, sources, test)
  require every at, source in sources {
    longer[at].revision == runs[runs.size - 1].revision or longer[at] == runs[source]
  }

  claim triage.is_unlike_known(longer, test, alike, forget)
    == triage.is_unlike_known(runs, test, alike, forget)

  prove sources[longer.size - 1] == runs.size - 1

  repeats_are_as_erratic(longer, runs, sources, test, forget)

  // The runs that aren't exact copies are of the last revision, so they have no known failures.
  prove every at, source in sources {
    every position: Int {
      triage.is_known(longer, test, at, position, forget)
        == triage.is_known(runs, test, source, position, forget)
    }
  }
}

// A mark never goes, or comes, because its own revision was run again with the same results.
pub proof fn rerun_keeps_the_mark(
  runs: [Run],
  more: [Run],
  before: Lineage,
  after: Lineage,
  test: TestName,
  alike: Pattern,
  forget: Streak?,
) {
  require is_own_rerun(runs, more, test) and before.is_of(runs) and after.is_of(more)
  claim triage.is_unlike_known(after.runs, test, alike, forget)
    == triage.is_unlike_known(before.runs, test, alike, forget)

  prove every one in runs {
    every other in runs {
      is_older(more, one.revision, other.revision) == is_older(runs, one.revision, other.revision)
    }
  }

  // Each added run that's in the new lineage repeats the old one's last.
  spec sources = after.positions.map(at => place_of(before, min(at, runs.size - 1)))
  prove every at in before.positions { after.positions.has(at) }
  prove every at in after.positions { before.positions.has(min(at, runs.size - 1)) }
  prove every i, at in before.positions { place_of(before, at) == i }
  prove every i, at in before.positions { sources[place_of(after, at)] == i }
  prove repeats(after.runs, before.runs, sources, test)
  repeats_know_the_same(after.runs, before.runs, sources, test, alike, forget)
}

// `more` is `runs` and then some, none of which is of an older revision than the last of `runs`.
spec fn goes_on_from(runs: [Run], more: [Run]) -> Bool {
  0 < runs.size <= more.size
    and (every at, run in runs { more[at] == run })
    and every at in runs.size..more.size {
      not is_older(more, more[at].revision, runs[runs.size - 1].revision)
    }
}

// Whatever that revision and newer ones do later, a forgotten flake never makes a test erratic.
pub proof fn forgotten_stays_forgotten(
  runs: [Run],
  more: [Run],
  before: Lineage,
  after: Lineage,
  test: TestName,
  revision: Str,
  forget: Streak?,
) {
  require goes_on_from(runs, more) and before.is_of(runs) and after.is_of(more)
  require triage.flaked_on(before.runs, test, revision)
  require not triage.is_erratic_on(before.runs, test, revision, forget)
  claim not triage.is_erratic_on(after.runs, test, revision, forget)

  lineage_goes_on(runs, more, before, after)
  prove every stretch: Stretch {
    if stretch.revisions.size >= 2
        and triage.is_green(before.runs, test, stretch)
        and triage.is_over_by(before.runs, test, revision, stretch.from) {
      triage.is_green(after.runs, test, stretch)
        and triage.is_over_by(after.runs, test, revision, stretch.from)
    }
  }
}

// The new lineage starts with the old one.
proof fn lineage_goes_on(runs: [Run], more: [Run], before: Lineage, after: Lineage) {
  require goes_on_from(runs, more) and before.is_of(runs) and after.is_of(more)
  claim before.runs.size <= after.runs.size
    and every at, run in before.runs { after.runs[at] == run }

  starts_alike(runs, more, before, after, before.positions.size)
}

// The old lineage's first `count` runs are the new one's too.
proof fn starts_alike(runs: [Run], more: [Run], before: Lineage, after: Lineage, count: Int) {
  require goes_on_from(runs, more) and before.is_of(runs) and after.is_of(more)
  require 0 <= count <= before.positions.size
  require every one in runs {
    every other in runs {
      is_older(more, one.revision, other.revision) == is_older(runs, one.revision, other.revision)
    }
  }

  require every at in before.positions { after.positions.has(at) }
  decreases count
  claim count <= after.positions.size
    and every i in 0..count { after.positions[i] == before.positions[i] }

  if count > 0 {
    starts_alike(runs, more, before, after, count - 1)
    spec i = count - 1
    spec in_after = place_of(after, before.positions[i])
    prove i <= in_after < after.positions.size and after.positions[in_after] == before.positions[i]
    prove before.positions.has(after.positions[i])
  }
}
