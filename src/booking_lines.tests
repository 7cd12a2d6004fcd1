// Which comments are bookings, and what they ask for.

// Returns what a booking's line asks for, with END in place of the date.
fn booked(line: Str) -> Text? {
  [only] = parse("[a]\n{line}").bookings else panic("it isn't one booking")
  request = try only.request
  text = request.override_text("END").utf8_lossy()
  "{request.start}/{request.end}: {request.key.label()} = {text}"
}

test "the ways to write a booking" {
  line = each(
    "# book 18:00 to mon 06:00: temp = 24 # board meeting",
    "\t#BOOK  18:00\tTo Mon  06:00 :temp=24 ;board meeting \r\n",
    "# Book 18:00 to mon 06:00:temp = 24# board meeting",
  )
  expect booked(line) == "18:00/mon 06:00: [a] temp = 24 # expires END, board meeting"
  expect booked("; book now to in 2h: temp = 24 #") == "now/in 2h: [a] temp = 24 ; expires END"
  expect booked("# book 1:00 to 2:00:30: a:b =") == "1:00/2:00:30: [a] a:b = # expires END"
}

test "a booked value or note can have marks of its own" {
  value = each("#ff0000", "mon;tue", `"Room # 4"`, `["a to b: c", "d=e"]`, "http://bms/?expires=1")
  note = each("9:00 to 5:00: a = b", "Ann's (party) # 2")
  expect booked("# book now to 2:00: x = {value} # {note}")
    == "now/2:00: [a] x = {value} # expires END, {note}"
}

test "a booking that lacks the form, or would spoil its expiry, can't be read" {
  line = each(
    "18:00 to 22:00: temp 24",
    "18:00 to 22:00 temp = 24",
    "18:00-22:00: temp = 24",
    "to 22:00: temp = 24",
    "18:00 to 22:00: = 24",
    "= 5",
    "18:00 to 22:00: temp = 24 # expires 20:00",
    "18:00 to 22:00: temp = 24 # no expiry",
    "18:00 to 22:00: temp = 24 // expires 20:00",
  )
  expect booked("# book {line}") is none
}

test "other comments aren't bookings" {
  line = each(
    "# book the lift engineer",
    "# Book 2, page 14",
    "# booked by: reception",
    "# book_id = 5",
    "# book.title = Rooms",
    "# # book 18:00 to 22:00: temp = 24",
    "book = 18:00",
    "#",
  )
  expect parse(line).bookings.is_empty() and parse(line).strays.is_empty()
}

test "any booking that can be read makes an override with its value and its end" (
  pieces: List<Piece>,
) {
  rest = pieces.map(piece => piece.bytes).join("")
  request = parse("{each("#", ";")} book now to 2:00: x ={rest}").bookings[0].request else return
  text = request.override_text("2030-10-27 02:30:15 -0500").utf8_lossy()
  expect read("x = {text}") == (request.value.utf8_lossy(), "2030-10-27 02:30:15 -0500")
}
