// Reads a suite's timestamp, in the forms that README.md lists.
import time
import zone

const weekdays = ["", "%a ", "%a, "]
const dates_and_times = ["%FT%T%.f", "%F %T%.f", "%d %b %Y %T"]

// The only names that %Z reads are GMT and UTC. Another could be misread, since CST and IST are
// each the name of several zones.
const zones = [" %Z", " %z"]

// Most runners leave the zone out, and then the time is taken as UTC.
pub fn read(written: Str) -> Moment? {
  in_utc = "{written}Z"
  time.parse(written) else time.parse(in_utc) else with_zone(written) else with_zone(in_utc)
}

fn with_zone(written: Str) -> Moment? {
  for weekday in weekdays {
    for date_and_time in dates_and_times {
      for ending in zones {
        parsed = zone.parse("{weekday}{date_and_time}{ending}", written) else continue
        return parsed.moment()
      }
    }
  }

  none
}
