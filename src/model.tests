// Small generated runs, and a plain model of what's said of their tests.
import ./helpers { case, failed, retried }
import ./history { Fate, Kind, Streak }
import ./results { Run }

// There are few of each, so that generated runs overlap.
pub type Three = one | two | three
pub type Ending = pass | skip | retry | fail_with(Three, u8)
pub data Sketch { revision: Revision, cases: List<(Three, Ending)> }

// It takes more revisions to forget a flake and go on, so the other tests keep to the first three.
pub type Revision = one | two | three | four | five | six | seven | eight
pub type EarlySketch = Sketch where it.revision is :one | :two | :three
pub const early_revisions = [Revision.one, :two, :three]

const retry_word = Three.one

// A run of just the test `one`, with a case for each ending.
pub fn sketch_of(revision: Revision, endings: [Ending]) -> Sketch {
  Sketch { revision, cases: endings.map(ending => (Three.one, ending)) }
}

// Each of the results on each of the revisions.
pub fn every_sketch(revisions: [Revision], results: [List<Ending>]) -> List<Sketch> {
  revisions.flat_map(revision => results.map(endings => sketch_of(revision, endings)))
}

// The runs are named 1, 2 and so on.
pub fn runs_from(sketches: [Sketch]) -> List<Run> {
  List.filled_by(sketches.size, at => sketches[at].run("{at + 1}"))
}

fn Sketch.run(self, name: Str) -> Run {
  cases = @cases.map(((test, ending)) => case(test.name, match ending {
    :pass => :passed
    :skip => :skipped
    :retry => retried("{retry_word.name} 0")
    :fail_with(word, number) => failed("{word.name} {number}")
  }))

  Run { name, revision: @revision.name, cases: Frozen.of(cases) }
}

fn Sketch.endings(self, test: Three) -> List<Ending> {
  @cases.filter(((each, _)) => each == test).map(((_, ending)) => ending)
}

fn Sketch.passes(self, test: Three) -> Bool {
  endings = @endings(test)
  not endings.is_empty() and endings.all(ending => ending is :pass | :retry)
}

pub fn Sketch.fails_test(self, test: Three) -> Bool {
  @endings(test).any(ending => ending is :fail_with(_, _))
}

// Returns the positions of the runs that the last is judged by, in the order that they're taken in.
pub fn model_lineage(runs: [Sketch]) -> List<Int> {
  var revisions = List<Revision>(), positions = List<Int>()
  for run in runs { revisions.push_unique(run.revision) }
  for revision in revisions {
    for at, run in runs {
      if run.revision == revision { positions.push(at) }
    }

    if revision == runs[runs.size - 1].revision { break }
  }

  positions
}

fn has_flaked_on(runs: [Sketch], test: Three, revision: Revision) -> Bool {
  own = runs.filter(run => run.revision == revision)
  own.any(run => run.cases.has((test, :retry)))
    or (own.any(run => run.passes(test)) and own.any(run => run.fails_test(test)))
}

// Returns the revision of the test's last flake, unless it has been forgotten.
fn model_flake(runs: [Sketch], test: Three, forget: Streak?) -> Revision? {
  var flake: Revision? = none, passes = 0, last_counted: Revision? = none
  for run in runs {
    if has_flaked_on(runs, test, run.revision) {
      (flake, passes) = (run.revision, 0)
    } else if run.fails_test(test) {
      passes = 0
    } else if run.passes(test) and run.revision != last_counted {
      (passes, last_counted) = (passes + 1, run.revision)
      if passes == forget { flake = none }
    }
  }

  flake
}

// This and `model_fate` go by just the runs that they're given, in that order. To forget, they need
// each revision's runs together, as a lineage has them.
pub fn model_kind(runs: [Sketch], test: Three, forget: Streak? = none) -> Kind {
  if model_flake(runs, test, forget) is not none { return :erratic }

  for run in reverse runs {
    if run.passes(test) { break }
    if run.fails_test(test) and run.revision != runs[runs.size - 1].revision {
      return :longstanding
    }
  }

  :new
}

pub fn model_fate(earlier: [Sketch], now: Sketch, test: Three, forget: Streak? = none) -> Fate? {
  if now.fails_test(test) { return none }

  decided = earlier.filter(run => run.passes(test) or run.fails_test(test))
  if not now.passes(test) {
    return if (try decided.last()).fails_test(test) { :not_run } else { none }
  }

  if model_kind(earlier + [now], test, forget) == :erratic { return :erratic_pass }
  last_elsewhere = try decided.last_where(run => run.revision != now.revision)
  if not last_elsewhere.fails_test(test) { return none }

  last_failure = earlier.last_where(run => run.fails_test(test)) else panic("it has failed")
  if now.endings(test).size < last_failure.endings(test).size { :not_run } else { :fixed }
}

// Returns each known failure of a test that fails in the last run: its run, its case and its word.
fn model_known(runs: [Sketch], test: Three, forget: Streak?) -> List<(Int, Int, Three)> {
  kind = model_kind(runs, test, forget)
  var known = List<(Int, Int, Three)>()
  for at, run in runs {
    if kind == :longstanding and run.passes(test) { known.clear() }
    if run.revision == runs[runs.size - 1].revision { continue }
    for position, (each, ending) in run.cases {
      if each != test { continue }
      if ending is :fail_with(word, _) { known.push((at, position, word)) }
      if ending is :retry and kind == :erratic { known.push((at, position, retry_word)) }
    }
  }

  known
}

// If this case of the last run is changed, returns the run and the case that it's compared with.
pub fn model_change(runs: [Sketch], position: Int, forget: Streak? = none) -> (Int, Int)? {
  (test, :fail_with(word, _)) = runs[runs.size - 1].cases[position] else return none
  known = model_known(runs, test, forget)
  if model_kind(runs, test, forget) == :new or known.any(each => each.2 == word) { return none }

  last_run = (try known.last()).0
  known.first_where(each => each.0 == last_run).map(each => (each.0, each.1))
}

// The line below the test's name on its page.
pub fn model_reason(all_runs: [Sketch], test: Three, forget: Streak? = none) -> Text {
  positions = model_lineage(all_runs)
  runs = positions.map(at => all_runs[at])
  now = runs[runs.size - 1]
  last_pass = runs.find_last_where(run => run.passes(test))
  if now.fails_test(test) {
    return match model_kind(runs, test, forget) {
      :new if last_pass is some(at) => "New: it last passed in {place(all_runs, positions[at])}."
      :new => "New: no older revision has a result for it."
      :longstanding => {
        var at = (last_pass else -1) + 1
        while not runs[at].fails_test(test) { at += 1 }
        "Longstanding: it hasn't passed since it failed in {place(all_runs, positions[at])}."
      }
      :erratic => "Erratic: {both_ways(runs, test, forget)}."
    }
  }

  match (model_fate(runs[..runs.size - 1], now, test, forget) else return "It didn't fail.") {
    :fixed => "Fixed: it was failing, and passes on this revision."
    :not_run if now.passes(test) => {
      at = runs.find_last_where(run => run.fails_test(test)) else panic("it has failed")
      "Not fixed: it has fewer cases than when it failed in {place(all_runs, positions[at])}."
    }
    :not_run => "Not fixed: it was failing, and is skipped or missing in this run."
    :erratic_pass => "Passed, but erratic: {both_ways(runs, test, forget)}."
  }
}

// The line below the reason, on the page of this case of the last run.
pub fn model_change_reason(all_runs: [Sketch], position: Int, forget: Streak? = none) -> Text? {
  positions = model_lineage(all_runs)
  (run, _) = try model_change(positions.map(at => all_runs[at]), position, forget)
  "Changed: it failed another way in {place(all_runs, positions[run])}."
}

fn place(runs: [Sketch], at: Int) -> Text { "{at + 1}, on revision {runs[at].revision.name}" }

fn both_ways(runs: [Sketch], test: Three, forget: Streak?) -> Text {
  revision = model_flake(runs, test, forget) else panic("it's erratic")
  "it both passed and failed on revision {revision.name}"
}
