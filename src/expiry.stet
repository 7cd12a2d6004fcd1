// The times in expiry comments.
import time
import zone { LocalTime, Zone }

pub data Expiry {
  until: Moment,
  // The same time, spelled so that it means the same whenever it's read.
  dated: Text,
}

// Reads what follows the word "expires". A time with no date counts from when the file was saved.
// All of the text has to be understood, so that "10:00 pm" isn't taken for ten in the morning.
pub fn parse(written: Str, saved: Moment, local: Zone) -> Expiry? {
  words = written.lower_ascii()
  if words == "now" { return dated(saved, local) }
  if words.strip_prefix("in ") is some(length) {
    duration = try time.parse_duration(length.trim())
    if duration < 0s or duration > Moment.from_ms(time.max_millis) - saved { return none }
    return dated(saved + duration, local)
  }

  clock = words.trim_prefix("at ").trim_prefix("on ").trim()
  padded = if clock.find(':') == 1 { "0{clock}" } else { copy clock }
  if time.TimeOfDay.parse(padded) is some(time_of_day) {
    return dated(try next_time(time_of_day, saved, local), local)
  }

  // A date alone doesn't say whether the override lasts through that day.
  if not clock.contains(":") { return none }
  parsed = try zone.parse_iso8601(clock.upper_ascii())
  until = parsed.moment() else choose(parsed.moment_in(local), saved)
  Expiry { until, dated: written }
}

pub fn dated(until: Moment, local: Zone) -> Expiry { Expiry { until, dated: show(until, local) } }

fn next_time(time_of_day: time.TimeOfDay, saved: Moment, local: Zone) -> Moment? {
  date = local.to_local(saved).date
  today = choose(local.to_moment(LocalTime { date, time: time_of_day }), saved)
  if today > saved { return today }
  choose(local.to_moment(LocalTime { date: try date.plus_days(1), time: time_of_day }), saved)
}

// Settles a local time that comes twice or not at all, on a night when the clocks change.
fn choose(found: zone.LocalResult, saved: Moment) -> Moment {
  match found {
    :unique(moment) => moment
    :ambiguous(first, second) => if first > saved { first } else { second }
    :skipped(_, later) => later
  }
}

// Spells a moment in local time, to the second, in a form that `parse` reads.
pub fn show(moment: Moment, local: Zone) -> Text {
  wall = local.to_local(moment)
  seconds = if wall.time.second == 0 { "" } else { ":%S" }
  offset = if local.to_moment(wall) is :unique(_) { "" } else { " %z" }
  local.format("%Y-%m-%d %H:%M{seconds}{offset}", moment)
}
