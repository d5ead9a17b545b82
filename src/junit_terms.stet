// The terms that the reader's claims are stated in. None of this is built.
part of junit

// What a report says of one case, in whatever order it says it.
spec data Said { has_failure: Bool = false, has_skip: Bool = false, has_retry: Bool = false }

// `open` has the cases that haven't ended yet, with the innermost last.
spec data Tally { ended: [Said], open: [Said] }

// The tally after one more of the document's events.
spec fn after(before: Tally, event: Event) -> Tally {
  if event is :open(tag) and tag.name == "testcase" {
    stated = stated_outcome(tag)
    said = Said { has_failure: stated is some(:failed(_)), has_skip: stated is some(:skipped) }
    return Tally { ..before, open: before.open + [said] }
  }

  is_failure = event is :close("failure" | "error")
  case = before.open.last() else {
    return if is_failure {
      Tally { ..before, ended: before.ended + [Said { has_failure: true }] }
    } else {
      before
    }
  }

  outer = before.open[..before.open.size - 1]
  if event is :close("testcase") { return Tally { ended: before.ended + [case], open: outer } }

  said = Said {
    has_failure: case.has_failure or is_failure,
    has_skip: case.has_skip or (event is :open(tag) and tag.name == "skipped"),
    has_retry: case.has_retry or event is :close("flakyFailure" | "flakyError"),
  }

  Tally { ..before, open: outer + [said] }
}

// A failure outranks a skip, and a skip outranks a retry.
spec fn is_read_as(said: Said, outcome: Outcome) -> Bool {
  match outcome {
    :failed(_) => said.has_failure
    :skipped => said.has_skip and not said.has_failure
    :passed_on_retry(_) => said.has_retry and not said.has_skip and not said.has_failure
    :passed => not said.has_retry and not said.has_skip and not said.has_failure
  }
}

spec fn are_read_as(said: [Said], cases: [Case]) -> Bool {
  cases.size == said.size and every at, case in cases { is_read_as(said[at], case.outcome) }
}

spec fn Reader.agrees_with(self, tally: Tally) -> Bool {
  are_read_as(tally.ended, @report.cases) and are_read_as(tally.open, @open_cases)
}

spec fn Reader.is_faithful(self) -> Bool { @agrees_with(@tally) }
