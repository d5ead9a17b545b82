import ./helpers { outcome_of }

// Each word is a run: a letter for its revision, and then a letter for each case's outcome.
// Returns what's said of the test in the last run.
fn verdict(runs: Str, forget: Streak? = none) -> Text {
  var history = List<RunResult>()
  words = runs.words().list()
  for run, word in words {
    for letter in word[1..].bytes { record(edit history, run, word[..1], outcome_of(letter)) }
  }

  last = words[words.size - 1]
  if last.has('F') { return kind(history, last[..1], forget).name }
  fate(history, words.size - 1, last[..1], forget)?.name else "nothing"
}

test "a failure is new after a pass, or with no past" {
  for runs in ["aF", "aP bF", "aS bF", "a bF", "aF bP cF", "aF bP cS dF", "aF bP aF"] {
    expect verdict(runs) == "new"
  }
}

test "running a revision again doesn't make its failure old" {
  expect verdict("aP bF bF bF") == "new"
}

test "a failure that another revision had is longstanding, even across skips and gaps" {
  for runs in ["aF bF", "aP bF cF cF", "aF bS cF", "aF b cF", "aF bF aF"] {
    expect verdict(runs) == "longstanding"
  }
}

test "a pass and a failure on one revision make a test erratic" {
  for runs in ["aP aF", "aF aP bF", "aR bF", "aP bP aF", "aF aP bF cF"] {
    expect verdict(runs) == "erratic"
  }
}

test "coming and going across revisions doesn't, and nor does a skip" {
  expect verdict("aF bP cF dP eF") == "new"
  expect verdict("aS aF") == "new"
}

test "nor does a pass beside a failure in one run" {
  expect verdict(each("aPF", "aFP", "aFSP")) == "new"
}

test "a test is fixed in the revision where it passes again" {
  for runs in ["aF bP", "aF bS c dP", "aF bP bP"] { expect verdict(runs) == "fixed" }
  for runs in ["aP", "aP bP", "aF bP cP", "aS bP"] { expect verdict(runs) == "nothing" }
}

test "a failing test that's skipped or missing isn't fixed" {
  for runs in ["aF bS", "aF b", "aF aS", "aF bS c dS", "aFF bPS"] {
    expect verdict(runs) == "not_run"
  }

  for runs in ["aP bS", "aP b", "aF bP cS"] { expect verdict(runs) == "nothing" }
}

test "an erratic test's pass isn't a fix" {
  for runs in ["aF aP", "aF bR", "aP aF bP"] { expect verdict(runs) == "erratic_pass" }
}

fn forgetting_after_three(runs: Str) -> Text { verdict(runs, 3) }

test forgetting_after_three {
  "aF aP bP cP"             => "erratic_pass"
  "aF aP bP cP dP"          => "nothing"
  "aF aP bP cP dF"          => "erratic"

  // From then on it's judged as any test is.
  "aF aP bP cP dP eF"       => "new"
  "aF aP bP cP dP eF fF"    => "longstanding"
  "aF aP bP cP dP eF fP"    => "fixed"
  "aF aP bP cP dP eF fS"    => "not_run"
  "aR bP cP dP eF"          => "new"

  // A failure or another flake starts the count again, and a skip or a gap is passed over.
  "aR bP cP dF eP fP"       => "erratic_pass"
  "aR bP cP dF eP fP gP"    => "nothing"
  "aR bP cP dFP eP"         => "erratic_pass"
  "aR bP cP dR eP fP"       => "erratic_pass"
  "aR bP cP dRS eP fP"      => "erratic_pass"
  "aR bP cS d eP"           => "erratic_pass"
  "aR bP cPS dP"            => "erratic_pass"
  "aR bP cS d eP fP"        => "nothing"

  // A fresh flake can be on the revision of the third pass, or any later one.
  "aR bP cP dP dF"          => "erratic"
  "aR bP cP dP eF eP"       => "erratic_pass"
  "aR bP cP dP eR fP gP hP" => "nothing"

  // The flake's own revision doesn't count, and any other counts once.
  "aF aP aP aP aP bP cP"    => "erratic_pass"
  "aR bP bP bP"             => "erratic_pass"
  "aR bP bS bPP cP dF"      => "erratic"
  "aR bP bP cP cP dP"       => "nothing"
}

test "how long a flake is remembered is up to the caller" {
  expect verdict("aF aP bP cP dF", 2) == "new"
  expect verdict("aF aP bP cP dP eF", each(none, 4, 1000, Int.max_value())) == "erratic"
}
