// Reads and spells a WHEN: the time in an expiry comment, or a booking's START or END.
import time
import zone { LocalTime, Zone }

pub data When {
  moment: Moment,
  // The same time, spelled so that it means the same whenever it's read.
  dated: Text,
}

const weekdays: List<Text> = [
  "monday", "tuesday", "wednesday", "thursday", "friday", "saturday", "sunday",
]

// Reads a name such as "mon" or "Monday", as 1 to 7.
pub fn weekday(word: [u8]) -> Int? {
  index = try weekdays.find_where(name => {
    word.equals_no_case_ascii(name) or word.equals_no_case_ascii(name.first_bytes(3))
  })

  index + 1
}

// A time with no date counts from when the file was saved.
pub fn parse(written: Str, saved: Moment, local: Zone) -> When? {
  parse_after(written, saved, after: saved, local: local)
}

// The same, except that "22:00" or "mon 06:00" is the next one after `after`. All of the text has
// to be understood, so that "10:00 pm" isn't taken for ten in the morning.
pub fn parse_after(written: Str, saved: Moment, after: Moment, local: Zone) -> When? {
  words = written.lower_ascii()
  if words == "now" { return dated(saved, local) }
  if words.strip_prefix("in ") is some(length) {
    duration = try time.parse_duration(length.trim())
    if duration < 0s or duration > Moment.from_ms(time.max_millis) - saved { return none }
    return dated(saved + duration, local)
  }

  clock = words.trim_prefix("at ").trim_prefix("on ").trim()
  date = local.to_local(after).date
  if parse_time_of_day(clock) is some(time_of_day) {
    return dated(try next_time(LocalTime { date, time: time_of_day }, 1, after, local), local)
  }

  if clock.cut(' ') is (day, some(rest))
      and parse_time_of_day(rest.trim().trim_prefix("at ")) is some(time_of_day) {
    if day == "tomorrow" {
      wall = LocalTime { date: try local.to_local(saved).date.plus_days(1), time: time_of_day }
      return dated(choose(local.to_moment(wall), after), local)
    }

    if weekday(day) is some(number) {
      days_ahead = (number - date.weekday()).floor_mod(7)
      wall = LocalTime { date: try date.plus_days(days_ahead), time: time_of_day }
      return dated(try next_time(wall, 7, after, local), local)
    }
  }

  // A date alone doesn't say whether the override lasts through that day.
  if not clock.contains(":") { return none }
  parsed = try zone.parse_iso8601(clock.upper_ascii())
  moment = parsed.moment() else choose(parsed.moment_in(local), after)
  When { moment, dated: written }
}

pub fn dated(moment: Moment, local: Zone) -> When { When { moment, dated: show(moment, local) } }

fn parse_time_of_day(clock: Str) -> time.TimeOfDay? {
  time.TimeOfDay.parse(if clock.find(':') == 1 { "0{clock}" } else { copy clock })
}

// Returns `wall` if that's after `after`, or else the same time of day `days` later.
fn next_time(wall: LocalTime, days: Int, after: Moment, local: Zone) -> Moment? {
  first = choose(local.to_moment(wall), after)
  if first > after { return first }
  choose(local.to_moment(LocalTime { ..wall, date: try wall.date.plus_days(days) }), after)
}

// Settles a local time that comes twice or not at all, on a night when the clocks change.
fn choose(found: zone.LocalResult, after: Moment) -> Moment {
  match found {
    :unique(moment) => moment
    :ambiguous(first, second) => if first > after { first } else { second }
    :skipped(_, later) => later
  }
}

// Spells a moment in local time, to the second, in a form that `parse` reads.
pub fn show(moment: Moment, local: Zone) -> Text {
  wall = local.to_local(moment)
  seconds = if wall.time.second == 0 { "" } else { ":%S" }
  offset = if local.to_moment(wall) is :unique(_) { "" } else { " %z" }
  local.format("%Y-%m-%d %H:%M{seconds}{offset}", moment)
}
