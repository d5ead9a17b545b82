// Several cases of one name in a run. The letters are those of `runs_of`, in helpers.tests.
import ./helpers { reports_of }
import ./screens { screen_of }

test "a break is new, though another test of its name still passes" {
  screen = screen_of(reports_of(each("aPP bFP", "aPP bPF")), "\r\r")
  expect screen.contains("1 failed of 2: 1 new 0 longstanding 0 erratic")
  expect screen.contains("New: it last passed in 1, on revision a.")
}

test "cases of one name give one result for the run" {
  for runs in ["aFP aPF", "aSP aFP", "aFP bP cF"] {
    expect screen_of(reports_of(runs)).contains("1 new 0 longstanding 0 erratic")
  }

  expect screen_of(reports_of("aPP aFP")).contains("0 new 0 longstanding 1 erratic")
  expect screen_of(reports_of("aPP bSP cFP"), "\r\r")
    .contains("New: it last passed in 1, on revision a.")
  expect screen_of(reports_of("aFP bFP cFP"), "\r\r")
    .contains("Longstanding: it hasn't passed since it failed in 1, on revision a.")
}

test "a marked retry makes a test erratic, whatever is beside it" {
  screen = screen_of(reports_of(each("aR bF", "aRS bF", "aSR bF", "aRP bF", "aRF", "aFR")), "\r\r")
  expect screen.contains("0 new 0 longstanding 1 erratic")
  expect screen.contains("Erratic: it both passed and failed on revision a.")
}

test "each case of a name is still counted, and shown in the history" {
  screen = screen_of(reports_of("aFP bFF"))
  expect screen.contains("2 failed of 2: 0 new 2 longstanding 0 erratic")
  expect screen.contains("longstanding 2 no\n")
  expect screen_of(reports_of("aFP bFF"), "\r\r").contains("History ✓✗✗✗")
}

test "a name is fixed only once all of its cases pass" {
  expect screen_of(reports_of("aFP bPP")).contains("Fixed (1) 3 Not run (0) 4 Erratic passes (0)")
  for runs in ["aFP bSP", "aFP b", "aPF b"] {
    expect screen_of(reports_of(runs)).contains("Fixed (0) 3 Not run (1) 4 Erratic passes (0)")
  }
}

test "a name that has lost a case since it failed isn't fixed" {
  screen = screen_of(
    reports_of(each("aFP bP", "aFF bP", "aFS bP", "aFP b cS dP", "aFP bP bP", "aFP bPP bP")),
    "3\r",
  )
  expect screen.contains("Fixed (0) 3 Not run (1) 4 Erratic passes (0)")
  expect screen.contains("Not fixed: it has fewer cases than when it failed in 1, on revision a.")
}

test "cases are counted against the run where the name last failed" {
  for runs in ["aF bPP", "aFP bP bPP", "aFPP bFP cPP", "aFPP aFP bPP", "aF bSS cP"] {
    expect screen_of(reports_of(runs)).contains("Fixed (1) 3 Not run (0) 4 Erratic passes (0)")
  }
}

test "losing a case matters only to a name that would count as fixed" {
  expect screen_of(reports_of("aPP bP")).contains("Fixed (0) 3 Not run (0) 4 Erratic passes (0)")
  expect screen_of(reports_of("aFP bP cP")).contains("Fixed (0) 3 Not run (0) 4 Erratic passes (0)")
  expect screen_of(reports_of("aFP aP")).contains("Fixed (0) 3 Not run (0) 4 Erratic passes (1)")
  expect screen_of(reports_of("aFP bS"), "3\r")
    .contains("Not fixed: it was failing, and is skipped or missing")
}
