// What every screen has to say about the reports, since it may make a verdict wrong.
import ./archive { Archive }
import ./results { Run }

// Each takes one row, and a narrow screen cuts off its end.
pub fn of(reports: Archive, chosen: Size) -> List<Text> {
  found = [about_left_out(reports), about_order(reports), about_suites(reports.runs, chosen)]
  found.filter_map(warning => warning)
}

fn about_left_out(reports: Archive) -> Text? {
  first = try reports.left_out.first()
  "{reports.left_out.size.with_noun("report", "reports")} left out. {first.name}: {first.reason}"
}

fn about_order(reports: Archive) -> Text? {
  order = match reports.order {
    :by_time => "time"
    :by_name => "name"
  }

  "Runs are in order of {order}. {try trouble_with_times(reports.runs)}"
}

fn trouble_with_times(runs: [Run]) -> Text? {
  for run in reverse runs {
    if run.notes.unread_timestamp is some(written) {
      return "{run.label()}: can't read its timestamp, '{written}'"
    }
  }

  if runs.all(run => run.notes.time is none) { return none }
  untimed = try runs.last_where(run => run.notes.time is none)
  "{untimed.label()}: it has no time"
}

// The chosen run comes first, so that it isn't cut off, and then the others from the newest.
fn about_suites(runs: [Run], chosen: Size) -> Text? {
  var places = List<Text>()
  for at, run in reverse runs {
    suite = run.notes.unstarted_suite else continue
    place = if suite.is_empty() { run.label() } else { "{run.label()} ({suite})" }
    if at == chosen { places.insert(0, place) } else { places.push(place) }
  }

  if places.is_empty() { return none }
  "A suite couldn't start in {places.size.with_noun("run", "runs")}: {places.join(", ")}"
}
