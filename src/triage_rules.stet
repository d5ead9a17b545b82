// The rules that aren't about one call of `of`: those on forgetting, and on the order of a run's
// cases. lineage_lemmas.stet has the ones on reruns. None of this is built.
part of triage

// Only a test that has flaked is erratic, and without `forget`, it's erratic for good.
pub proof fn forgetting_is_opt_in(runs: [Run], test: TestName, forget: Streak?) {
  claim if is_erratic(runs, test, forget) { has_flaked(runs, test) }
  claim is_erratic(runs, test, none) == has_flaked(runs, test)
}

// A test that flaked in the run `at` is erratic until later runs have passed it `streak` times,
// with no failure in between. This counts the runs themselves, and doesn't go by `is_green`.
pub proof fn never_forgets_early(runs: [Run], test: TestName, at: Size, streak: Streak) {
  require at < runs.size and flaked_on(runs, test, runs[at].revision)
  require passed_in(runs[at], test) or failed_in(runs[at], test) or retried_in(runs[at], test)
  claim is_erratic(runs, test, streak) or any from in at + 1..runs.size {
    any to in from..=runs.size {
      runs[from..to].count(run => passed_in(run, test)) >= streak
        and every run in runs[from..to] { not failed_in(run, test) and not retried_in(run, test) }
    }
  }

  prove is_erratic(runs, test, streak) or is_forgotten(runs, test, runs[at].revision, streak)
  prove every stretch: Stretch {
    if is_green(runs, test, stretch) {
      runs[stretch.from..stretch.to].count(run => passed_in(run, test)) >= stretch.revisions.size
    }
  } by {
    spec passes = runs[stretch.from..stretch.to].filter(run => passed_in(run, test))
    pigeonhole(stretch.revisions.keys(), revision => revision, passes.map(run => run.revision))
  }
}

// The order of the cases within a run changes no verdict.
pub proof fn order_is_ignored(
  runs: [Run],
  shuffled: [Run],
  test: TestName,
  a: Kind,
  b: Kind,
  forget: Streak?,
) {
  require runs.size > 0 and is_shuffle(shuffled, runs)

  spec last = runs.size - 1
  claim if of(runs, forget) returns one and of(shuffled, forget) returns other {
    one.fates.get(test) == other.fates.get(test)
  }

  claim if of(runs, forget) returns one and of(shuffled, forget) returns other {
    if is_called(one, runs[last], test, a) and is_called(other, shuffled[last], test, b) { a == b }
  }

  shuffle_earns_the_same(runs, shuffled, test, forget)
}

// Nor does it change a mark.
pub proof fn order_keeps_the_mark(
  runs: [Run],
  shuffled: [Run],
  test: TestName,
  alike: Pattern,
  forget: Streak?,
) {
  require runs.size > 0 and is_shuffle(shuffled, runs)
  claim is_unlike_known(shuffled, test, alike, forget) == is_unlike_known(runs, test, alike, forget)

  shuffle_earns_the_same(runs, shuffled, test, forget)
  prove every at, run in runs {
    passed_in(shuffled[at], test) == passed_in(run, test)
      and failed_in(shuffled[at], test) == failed_in(run, test)
  } by {
    shuffle_has_the_same_result(run, shuffled[at], test)
  }
}
