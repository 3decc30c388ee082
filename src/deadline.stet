// Reads the deadline that's given on the command line.
import time
import zone { LocalTime, Zone }

// A run that starts at 05:35 for 05:30 is late for this morning, and not early for tomorrow.
const lateness_window = 6h

// Takes a local time of day, an RFC 3339 timestamp, or a length of time from now.
pub fn parse(text: Str, now: Moment, local: Zone) -> Moment? {
  if time.TimeOfDay.parse(text) is some(time_of_day) {
    return first_after(now - lateness_window, time_of_day, local)
  }

  due = time.parse(text) else (now + try time.parse_duration(text))
  if time.min_millis <= due.ms() <= time.max_millis { due } else { none }
}

fn first_after(start: Moment, time_of_day: time.TimeOfDay, local: Zone) -> Moment? {
  date = local.to_local(start).date
  same_day = earliest_moment(LocalTime { date, time: time_of_day }, local)
  if same_day > start { return same_day }
  earliest_moment(LocalTime { date: try date.plus_days(1), time: time_of_day }, local)
}

// When the clocks change, a local time has two readings, and the earlier is the safe deadline.
fn earliest_moment(wall: LocalTime, local: Zone) -> Moment {
  match local.to_moment(wall) {
    :unique(moment) | :ambiguous(moment, _) | :skipped(moment, _) => moment
  }
}
