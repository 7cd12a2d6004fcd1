import zone { Zone }
import ./desks { Desk, after_saves, hour }

// The saves are made at 09:00.
fn booked_desk(texts: [Str]) -> Desk {
  after_saves(texts, Desk { keeps_receipts: true, now: hour(9) })
}

const booking = "# book 18:00 to 22:00: t = 24 # Ann\n"

test "a start removes the booking's line and sets the value, and keeps every other byte" {
  (top, bottom) = ("\u{feff}", "[b]\r\nt = 5")
  var desk = booked_desk(["{top}; book 18:00 to 22:00: t = 24\r\n  t=21  # usual\r\n{bottom}"])
  expect desk.memory.rewritten(hour(18) - 1ms) is none
  expect desk.at(18) == "{top}  t=24 ; expires 2027-01-08 22:00\r\n{bottom}"
  expect desk.at(22) == "{top}  t=21  # usual\r\n{bottom}"
}

test "a start and an expiry that are due together share one write" {
  var desk = booked_desk([
    "t = 21\nfan = 1\n",
    "t = {each(23, 24)} # expires 18:00\nfan = 2 # expires 18:00\n{booking}",
  ])
  expect desk.at(18) == "t = 24 # expires 2027-01-08 22:00, Ann\nfan = 1\n"
  expect desk.news.count(each => each.contains("expired")) == 2
  expect desk.at(22) == "t = 21\nfan = 1\n"
}

test "of two ends for the same value, the later one stands" {
  (end, line) = each((19, "2027-01-08 22:00, Ann"), (22, "2027-01-08 22:00, Ann"), (23, "23:00"))
  var desk = booked_desk(["t = 21\n", "t = 24 # expires {end}:00\n{booking}"])
  expect desk.at(18) == "t = 24 # expires {line}\n" and desk.at(21) == "t = 24 # expires {line}\n"
  expect desk.at(max(end, 22)) == "t = 21\n"
  expect desk.news.count(each => each.contains("expired")) == 1
}

test "bookings stack in order of START, and then of their lines" {
  (first, second) = ("# book 17:00 to 23:00: t = 23\n", "# book 18:00 to 20:00: t = 26\n")
  var desk = booked_desk(["t = 21\n{booking}{second}{first}"])
  expect desk.at(18) == "t = 26 # expires 2027-01-08 20:00\n"
  expect desk.at(20) == "t = 24 # expires 2027-01-08 22:00, Ann\n"
  expect desk.at(22) == "t = 23 # expires 2027-01-08 23:00\n"
  expect desk.at(23) == "t = 21\n"
}

test "a booking is missed from the moment of its END" {
  var desk = booked_desk(["t = 21\n{booking}"])
  expect desk.memory.rewritten(hour(22) - 1ms) == "t = 24 # expires 2027-01-08 22:00, Ann\n".bytes
  expect desk.at(each(22, 100_000)) == "t = 21\n"
  expect desk.news[1..] == ["t: booking missed: 24 from 18:00 until 22:00, Ann"]
}

test "a booking waits for its line to be mended, or until it's missed" {
  line = each("", "t = 21\nt = 22\n", "t = 23 # expires soon\n", "t = 23 # expires 23:00\n")
  var desk = booked_desk([line + booking])
  if each(true, false) {
    expect desk.at(21) == line + booking and desk.at(22) == line
  } else {
    desk.save("t = 20\n{booking}")
    expect desk.at(18) == "t = 24 # expires 2027-01-08 22:00, Ann\n" and desk.at(22) == "t = 20\n"
  }
}

test "a START that's past counts as the save's time" {
  var desk = booked_desk(["t = 21\n", "t = 20\n# book 2027-01-08 08:00 to 22:00: t = 24\n"])
  expect desk.at(9) == "t = 24 # expires 2027-01-08 22:00\n" and desk.at(22) == "t = 20\n"
  expect desk.news[0] == "t: booked: 24 from 09:00 until 22:00"
}

test "a write is only recorded once" {
  saved = "t = 21\n# book 2027-01-08 18:00 to 22:00: t = 24\n"
  var desk = booked_desk([saved])
  _ = desk.at(18)
  written = copy desk.text
  desk.now += 1m
  if each(true, false) { desk.save(saved) }
  before = copy desk.memory
  news = desk.memory.see_write(saved, written, hour(18), Zone.new_utc())
  expect news.notices.is_empty() and desk.memory == before
}

// Saves each line at its hour, with no write in between, as when the file can't be changed.
fn after_edits(edits: [(Int, Str)], rest: Str = booking) -> Desk {
  var desk = booked_desk(["t = 21\n{rest}"])
  for (number, line) in edits {
    desk.now = hour(number)
    desk.save("{line}\n{rest}")
  }

  desk
}

test "a permanent edit from START on ends the booking, whatever follows it" {
  var desk = after_edits([(each(18, 19), "t = 20"), (19, each("t = 20", "t = 26 # expires 20:00"))])
  expect not desk.at(19).contains("24") and desk.at(20) == "t = 20\n"
  expect desk.news.count(each => each.contains("booking ended by a later permanent edit")) == 1
}

test "a save after START that leaves the setting alone doesn't stop the booking" {
  var desk = after_edits([(17, "t = 20"), (19, "fan = 1\nt = 20")])
  expect desk.at(19) == "fan = 1\nt = 24 # expires 2027-01-08 22:00, Ann\n"
}

test "a late booking goes between the overrides from before its START and those from after" {
  var desk = after_edits([
    (10, "t = 23 # expires 23:00"),
    (18, "t = 26 # expires 21:00"),
    (19, "t = 27 # expires 20:00"),
  ])
  expect desk.at(19) == "t = 27 # expires 20:00\n"
  expect [20, 21, 22, 23].map(number => desk.at(number).first_bytes(6) + "")
    == ["t = 26", "t = 24", "t = 23", "t = 21"]
}

test "an override that's extended or saved anew after START stays on top" {
  line = each("t = 25 # expires 23:30", "t = 23 # expires 2027-01-08 23:00")
  var desk = after_edits([
    (10, "t = 23 # expires 2027-01-08 23:00"),
    (11, "t = 25 # expires 23:00"),
    (19, line),
  ])
  expect desk.at(19) == "{line}\n"
}

test "a later override that has already expired gives way to the booking, in one write" {
  var desk = after_edits([(18, "t = 26 # expires 19:00")])
  expect desk.at(20) == "t = 24 # expires 2027-01-08 22:00, Ann\n" and desk.at(22) == "t = 21\n"
}

test "an edit between two STARTs goes between their bookings" {
  var desk =
    after_edits([(18, "t = 26 # expires 21:00")], "# book 19:00 to 20:00: t = 27\n{booking}")
  expect [19, 20, 21, 22].map(number => desk.at(number).first_bytes(6) + "")
    == ["t = 27", "t = 26", "t = 24", "t = 21"]
}

test "an edit after START stands even if it first has to be mended" {
  (unclear, mended, then) = each(
    ("t = 26 # expires soon", "t = 26 # expires 20:00", "t = 24 # expires 2027-01-08 22:00, Ann\n"),
    (
      "t = 21\nt = 26 # expires 20:00",
      "t = 26 # expires 20:00",
      "t = 24 # expires 2027-01-08 22:00, Ann\n",
    ),
    ("t = 23 # expires 23:00\nt = 20", "t = 20", "t = 20\n"),
    ("", "t = 20", "t = 20\n"),
  )
  var desk = after_edits([(19, unclear)])
  expect desk.at(19) == "{unclear}\n{booking}"
  desk.save("{mended}\n{booking}")
  expect desk.at(19) == "{mended}\n" and desk.at(20) == then
}

test "a booking that's moved to its setting after START starts late" {
  var desk = booked_desk(["{booking}[a]\nt = 21\n"])
  _ = desk.at(19)
  desk.save("[a]\nt = 21\n{booking}")
  expect desk.at(19) == "[a]\nt = 24 # expires 2027-01-08 22:00, Ann\n"
}

test "an editor's old copy makes a new booking, and 18:00 then means tomorrow" {
  var desk = booked_desk(["t = 21\n{booking}"])
  _ = desk.at(18)
  desk.now += 5m
  desk.save("t = 21\n{booking}")
  expect desk.news.last() == "t: booked: 24 from 2027-01-09 18:00 until 2027-01-09 22:00, Ann"
  expect desk.at(19) == "t = 21\n{booking}" and desk.at(42).starts_with("t = 24")
}

test "an old copy with a dated START starts at once, but not over an edit that it has" {
  dated = "# book 2027-01-08 18:00 to 22:00: t = 24\n"
  (line, values) = each(("21", "24 24 21"), ("20", "20 20 20"), ("26 # expires 21:00", "26 24 21"))
  var desk = booked_desk(["t = 21\n{dated}"])
  _ = desk.at(18)
  desk.now = hour(19)
  for _ in 0..each(1, 2) {
    desk.save("t = {line}\n{dated}")
    _ = desk.at(19)
  }

  expect [20, 21, 22].map(number => desk.at(number)[4..6] + "").join(" ") == values
  if line != "21" {
    expect desk.news.count(each => each.contains("booking started")) == 1
  }
}

type HourOfWeeks = Int where -200 <= it <= 200
type HourOfDay = Int where 0 <= it <= 23
type Weekday = fri | sat | sun | mon | tue | wed | thu
type Gap = Int where 0 <= it <= 50

// What happens after a gap: the watcher writes what's due, or someone saves the file as it began.
type Turn = write | old_copy | edited_old_copy

test "a dated booking runs until the first such END after its START, however often it comes back" (
  start: HourOfWeeks,
  day: Weekday?,
  clock: HourOfDay,
  turns: List<(Gap, Turn)>,
) {
  var end: Int = start + 1
  while end.floor_mod(24) != clock
      or (day is some(named) and end.floor_div(24).floor_mod(7) != Int(named)) {
    end += 1
  }

  words = "{day.map(named => "{named} ") else ""}{clock}:00"
  line = "# book {when.show(hour(start), Zone.new_utc())} to {words}: t = 24\n"
  var desk = booked_desk(["t = 21\n{line}"]), now = 9, has_been_edited = false
  for (gap, turn) in [(Gap(0), Turn.write)] + turns {
    now += gap
    _ = desk.at(now)
    if turn is :edited_old_copy { has_been_edited = true }
    if turn is not :write {
      desk.save("t = {if has_been_edited { 20 } else { 21 }}\n{line}")
    }

    is_running = desk.at(now).starts_with("t = 24")
    if is_running { expect start <= now < end }
    if start <= now < end and not has_been_edited { expect is_running }
  }
}
