fn berlin() -> Zone {
  zone.parse_posix("CET-1CEST,M3.5.0,M10.5.0/3") else panic("it's valid")
}

fn utc(text: Str) -> Moment { time.parse("{text}:00Z") else panic("it's valid") }

// It's 18:00 in Berlin, unless `saved` says otherwise.
fn until(written: Str, saved: Str = "2027-01-08T17:00") -> Moment? {
  parse(written, utc(saved), berlin())?.until
}

test "a time of day is its next occurrence" {
  expect until(each("22:00", "at 22:00", "22:00:00")) == utc("2027-01-08T21:00")
  expect until(each("06:00", "6:00")) == utc("2027-01-09T05:00")
  expect until("18:00") == utc("2027-01-09T17:00")
}

test "a length counts from the save" {
  expect until(each("in 90m", "in 1h30m", "In 1 hour 30 minutes")) == utc("2027-01-08T18:30")
  expect until("now") == utc("2027-01-08T17:00")
}

test "a date is local unless it has an offset, and may be in the past" {
  expect until(each("2027-01-07 22:00", "on 2027-01-07T22:00")) == utc("2027-01-07T21:00")
  expect until("2027-01-07T22:00Z") == utc("2027-01-07T22:00")
  expect until("2027-01-07 22:00 -0500") == utc("2027-01-08T03:00")
}

test "what could be misread is refused" {
  expect until(each("", "10:00 pm", "22:00 tomorrow", "25:00", "22", "2027-01-09")) is none
  expect until(each("in 2", "in -2h", "in 9000y", "2027-02-30 10:00", "soon")) is none
}

test "the nights when the clocks change" {
  expect until("06:00", "2027-03-27T20:00") == utc("2027-03-28T04:00")
  expect until("02:30", "2027-03-27T20:00") == utc("2027-03-28T01:30")
  expect until("02:30", "2027-10-30T20:00") == utc("2027-10-31T00:30")
  expect until("02:30", "2027-10-31T00:45") == utc("2027-10-31T01:30")
  expect show(utc("2027-10-31T01:30"), berlin()) == "2027-10-31 02:30 +0100"
}

test "a time that's shown reads back the same, whenever it's read" (seconds: u32, saved: u32) {
  moment = Moment.from_seconds(seconds)
  expect parse(show(moment, berlin()), Moment.from_seconds(saved), berlin())?.until == moment
}

test "any text is read or refused, whatever the file's date" (text: Text, saved: Moment) {
  _ = parse(each("", "in ", "22:00", "2027-") + text, saved, berlin())
}
