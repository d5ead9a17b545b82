// Says which runs a run is judged by, since an older revision can be run again after a newer one.
part lineage_lemmas

import ./history { Fate, Kind, Streak, Stretch }
import ./pattern { Pattern }
import ./results { Run, TestName }
import ./triage { failed_in, passed_in }

// `positions` says where each of `runs` is in the order that they ran.
pub data Lineage { runs: List<Run>, positions: List<Size> }

// Revisions are older or newer by their first runs.
pub spec fn is_older(runs: [Run], revision: Str, other: Str) -> Bool {
  any at, run in runs {
    run.revision == revision and every earlier in 0..=at { runs[earlier].revision != other }
  }
}

// It has all the runs but those of revisions that are newer than the last run's. They're by
// revision, oldest first, and within a revision in their order, so it ends with the last run.
pub spec fn Lineage.is_of(self, runs: [Run]) -> Bool {
  @runs.size == @positions.size
    and @positions.last() == runs.size - 1
    and (every i, at in @positions { at < runs.size and @runs[i] == runs[at] })
    and (every at, run in runs {
      @positions.has(at) == not is_older(runs, runs[runs.size - 1].revision, run.revision)
    })
    and every j in 0..@runs.size {
      every i in 0..j {
        if @runs[i].revision == @runs[j].revision {
          @positions[i] < @positions[j]
        } else {
          is_older(runs, @runs[i].revision, @runs[j].revision)
        }
      }
    }
}

// Takes the runs up to and including the one that's judged.
pub fn of(runs: [Run]) -> Lineage {
  require runs.size > 0
  claim result.is_of(runs)

  firsts = first_runs(runs)
  var positions = List<Size>()
  for at, first in firsts {
    invariant every each in positions { each < at and firsts[each] <= firsts[runs.size - 1] }
    invariant every done in 0..at {
      if firsts[done] <= firsts[runs.size - 1] { positions.has(done) }
    }

    invariant every j in 0..positions.size {
      every i in 0..j { positions[i] < positions[j] }
    }

    if first <= firsts[runs.size - 1] { positions.push(at) }
  }

  positions.sort_by(at => (firsts[at], at))
  Lineage { runs: positions.map(at => runs[at]), positions }
}

// Returns, for each run, the position of its revision's first run.
fn first_runs(runs: [Run]) -> List<Size> {
  claim result.size == runs.size
  claim every i, one in runs {
    every j, other in runs {
      (result[i] < result[j]) == is_older(runs, one.revision, other.revision)
        and (result[i] == result[j]) == (one.revision == other.revision)
    }
  }

  var by_revision = Map<Text, Size>(), firsts = List<Size>()
  for at, run in runs {
    invariant every revision, first in by_revision { is_first_run(runs, first, revision) }
    invariant every done in 0..at { by_revision.has(runs[done].revision) }
    invariant firsts.size == at
    invariant every done, first in firsts { is_first_run(runs, first, runs[done].revision) }

    firsts.push(by_revision.get_or_insert(run.revision, at))
  }

  firsts
}

spec fn is_first_run(runs: [Run], at: Int, revision: Str) -> Bool {
  0 <= at < runs.size
    and runs[at].revision == revision
    and every earlier in 0..at { runs[earlier].revision != revision }
}
