fn berlin() -> Zone {
  zone.parse_posix("CET-1CEST,M3.5.0,M10.5.0/3") else panic("it's valid")
}

fn utc(text: Str) -> Moment { time.parse("{text}:00Z") else panic("it's valid") }

// It's 18:00 in Berlin, unless `saved` says otherwise.
fn until(written: Str, saved: Str = "2027-01-08T17:00") -> Moment? {
  parse(written, utc(saved), berlin())?.moment
}

test "a time of day is its next occurrence" {
  expect until(each("22:00", "at 22:00", "22:00:00")) == utc("2027-01-08T21:00")
  expect until(each("06:00", "6:00")) == utc("2027-01-09T05:00")
  expect until("18:00") == utc("2027-01-09T17:00")
}

test "tomorrow is the local day after the save" {
  expect until(each("tomorrow 06:00", "Tomorrow  6:00", "tomorrow at 06:00"))
    == utc("2027-01-09T05:00")
  expect until("tomorrow 22:00") == utc("2027-01-09T21:00")
  expect until("tomorrow 06:00", "2027-01-08T23:30") == utc("2027-01-10T05:00")
  expect until("tomorrow 06:00", "2027-03-27T20:00") == utc("2027-03-28T04:00")
}

test "a weekday is its next occurrence, which may be today" {
  expect until(each("mon 06:00", "MONDAY 06:00", "on Mon at 6:00")) == utc("2027-01-11T05:00")
  expect until("fri 22:00") == utc("2027-01-08T21:00")
  expect until("fri 18:00") == utc("2027-01-15T17:00")
  expect until("sat 02:30", "2027-03-27T20:00") == utc("2027-04-03T00:30")
  expect until("sun 02:30", "2027-10-31T00:45") == utc("2027-10-31T01:30")
}

test "a weekday is on that day, and within a week" (seconds: u32) {
  (saved, local) = (Moment.from_seconds(seconds), Zone.new_utc())
  for days in 0..7 {
    name = local.format(each("%a", "%A"), saved + 24h * days)
    found = parse("{name} 06:00", saved, local)?.moment else panic("it can be read")
    expect saved < found <= saved + 24h * 7
    expect local.format("%a %H:%M:%S", found) == "{name.first_bytes(3)} 06:00:00"
  }
}

test "a length counts from the save" {
  expect until(each("in 90m", "in 1h30m", "In 1 hour 30 minutes")) == utc("2027-01-08T18:30")
  expect until("now") == utc("2027-01-08T17:00")
}

test "a date is local unless it has an offset, and may be in the past" {
  expect until(each("2027-01-07 22:00", "on 2027-01-07T22:00")) == utc("2027-01-07T21:00")
  expect until("2027-01-07T22:00Z") == utc("2027-01-07T22:00")
  expect until("2027-01-07 22:00 -0500") == utc("2027-01-08T03:00")
}

test "what could be misread is refused" {
  expect until(each("", "10:00 pm", "22:00 tomorrow", "25:00", "22", "2027-01-09")) is none
  expect until(each("in 2", "in -2h", "in 9000y", "2027-02-30 10:00", "soon")) is none
  expect until(each("tomorrow", "mon", "mon 6", "mon 6:00 pm", "month 06:00", "mo 06:00")) is none
}

test "the nights when the clocks change" {
  expect until("06:00", "2027-03-27T20:00") == utc("2027-03-28T04:00")
  expect until("02:30", "2027-03-27T20:00") == utc("2027-03-28T01:30")
  expect until("02:30", "2027-10-30T20:00") == utc("2027-10-31T00:30")
  expect until("02:30", "2027-10-31T00:45") == utc("2027-10-31T01:30")
  expect show(utc("2027-10-31T01:30"), berlin()) == "2027-10-31 02:30 +0100"
}

test "a time that's shown reads back the same, whenever it's read" (seconds: u32, saved: u32) {
  moment = Moment.from_seconds(seconds)
  expect parse(show(moment, berlin()), Moment.from_seconds(saved), berlin())?.moment == moment
}

test "any text is read or refused, whatever the file's date" (text: Text, saved: Moment) {
  _ = parse(
    each("", "in ", "22:00", "2027-", "mon 06:00", "tomorrow 06:00") + text,
    saved,
    berlin(),
  )
}
