import ./helpers { outcome_of }

// Each word is a run: a letter for its revision, and then a letter for each case's outcome.
// Returns what's said of the test in the last run.
pub fn verdict_on(runs: Str, forget: Streak? = none) -> Text {
  var history = List<RunResult>()
  words = runs.words().list()
  for run, word in words {
    for letter in word[1..].bytes { record(edit history, run, word[..1], outcome_of(letter)) }
  }

  last = words[words.size - 1]
  if last.has('F') { return kind(history, last[..1], forget).name }
  fate(history, words.size - 1, last[..1], forget)?.name else "nothing"
}

test "a failure is new after a pass, or with no past" {
  for runs in ["aF", "aP bF", "aS bF", "a bF", "aF bP cF", "aF bP cS dF", "aF bP aF"] {
    expect verdict_on(runs) == "new"
  }
}

test "running a revision again doesn't make its failure old" {
  expect verdict_on("aP bF bF bF") == "new"
}

test "a failure that another revision had is longstanding, even across skips and gaps" {
  for runs in ["aF bF", "aP bF cF cF", "aF bS cF", "aF b cF", "aF bF aF"] {
    expect verdict_on(runs) == "longstanding"
  }
}

test "a pass and a failure on one revision make a test erratic" {
  for runs in ["aP aF", "aF aP bF", "aR bF", "aP bP aF", "aF aP bF cF"] {
    expect verdict_on(runs) == "erratic"
  }
}

test "coming and going across revisions doesn't, and nor does a skip" {
  expect verdict_on("aF bP cF dP eF") == "new"
  expect verdict_on("aS aF") == "new"
}

test "nor does a pass beside a failure in one run" {
  expect verdict_on(each("aPF", "aFP", "aFSP")) == "new"
}

test "a test is fixed in the revision where it passes again" {
  for runs in ["aF bP", "aF bS c dP", "aF bP bP"] { expect verdict_on(runs) == "fixed" }
  for runs in ["aP", "aP bP", "aF bP cP", "aS bP"] { expect verdict_on(runs) == "nothing" }
}

test "a failing test that's skipped or missing isn't fixed" {
  for runs in ["aF bS", "aF b", "aF aS", "aF bS c dS", "aFF bPS"] {
    expect verdict_on(runs) == "not_run"
  }

  for runs in ["aP bS", "aP b", "aF bP cS"] { expect verdict_on(runs) == "nothing" }
}

test "an erratic test's pass isn't a fix" {
  for runs in ["aF aP", "aF bR", "aP aF bP"] { expect verdict_on(runs) == "erratic_pass" }
}
