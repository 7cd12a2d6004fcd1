// Where a comment starts, and what it says of an expiry or a `then`.

test "the ways to write an expiry comment" {
  line = each(
    "temp = 24 # expires 22:00",
    "temp=24#expires 22:00",
    "\ttemp = 24 ; Expires: 22:00  \r\n",
    "temp = 24 # comfort # expiry 22:00",
    "temp = 24 #board meeting, expire 22:00 (Ann)",
    "temp = 24 # expires 22:00 - board meeting",
    "temp = 24 # expires 22:00, board meeting",
  )
  expect read(line) == ("24", "22:00")
}

test "a comment mark in a value is part of the value" {
  value = each("#ff0000", "mon;tue", `"Room # 4"`, `"a \" # expires 1:00"`, `12"`, "")
  expect read("x = {value}") == (value, none)
  expect read("x = {value} # expires in 2h") == (value, "in 2h")
}

test "any value and any comment are told apart, however they're spaced" {
  value = each(
    "24",
    "",
    "#ff0000",
    "mon;tue",
    "http://bms/#a;b?expires=1",
    `"Hi; it expires 1:00"`,
    `["Room # 4", 'a ; b', "\" #"]`,
    `{ sign = "Hi; it expires 1:00" }`,
    `[5", 6"]`,
  )
  expect read("x = {value}") == (value, none)

  mark = each("#", ";", "# ", "; ", " #", " ;", " # ", " ; ")
  note = each("", "board meeting, ", "Ann's \"party\",")
  expect read("x = {value}{mark}{note}expires{each(" ", ":")}22:00") == (value, "22:00")
}

test "of two marks, the comment starts at the one that has the expiry" {
  expect read("x = 24; meeting, expires 22:00 ; Ann") == ("24", "22:00")
  expect read("x = Hi; it expires soon # expires 22:00") == ("Hi; it expires soon", "22:00")
}

test "only the whole word in a comment makes an override" {
  expect read("mode = expires 22:00") == ("expires 22:00", none)
  expect read("temp = 24 # the last one expired 22:00") == ("24", none)
}

test "a comment that denies an expiry leaves its line permanent" {
  denial = each(
    "no expiry",
    "Never expires.",
    "does not expire",
    "doesn't expire!",
    "without expiry",
    "expires never",
    "expiry: None",
  )
  line = "temp = 22 {each("#", "; ", "# permanent, ", "# (")}{denial}{each("", ", Ann", ")")}"
  expect read(line) == ("22", none)
}

test "a comment that may still mean a time doesn't leave its line permanent" {
  comment = each(
    "expires",
    "casino expiry",
    "not sure, expires",
    "do not expire before 22:00",
    "expires never before 22:00",
    "no fan expires 22:00",
    "no expiry, expires 22:00",
  )
  expect read("temp = 24 # {comment}{each("", ", Ann")}").1 is not none
}

test "neither of two expiries is chosen" {
  expect read("temp = 24 # expires 22:00 # expires 23:00").1 == "22:00 # expires 23:00"
}

// Returns the time and the VALUE of an override that has a `then`.
fn read_then(text: Str) -> (Text, Text)? {
  [setting] = parse("x = {text}").settings else panic("it isn't one setting")
  (time, value) = (try setting.expiry, try setting.then)
  (
    setting.text[time.start..time.end].utf8_lossy(),
    setting.text[value.start..value.end].utf8_lossy(),
  )
}

test "the ways to write then" {
  time = each("22:00", "in 1h 30m", "mon at 06:00", "2027-01-08 22:00")
  lead = each("24 # ", "24;", "24; board meeting, ", "24 # (Ann) ")
  then = each(" then ", "\tTHEN\t", "  Then  ")
  note = each("", " \r\n", ", board meeting", " ,then 19 # Ann")
  expect read_then("{lead}expires {time}{then}20{note}") == (time, "20")
}

test "the value after then is any word, or a string with its quotes" {
  value = each(
    "-5",
    "-",
    "21°",
    "f(x)",
    "(a)",
    "then",
    "expire",
    "http://bms/?expires=1",
    `""`,
    `"auto, quiet"`,
    `"Room # 4; (east) - Ann's"`,
    `"a \" b"`,
    `"Pass expires 22:00"`,
  )
  expect read_then("24 # expires 22:00 then {value}{each("", `, "a" test`)}") == ("22:00", value)
}

test "anything else after then is left in the time" {
  rest = each(
    "",
    " ",
    "20",
    ", 20",
    " , 20",
    " call security",
    " 20 then 19",
    " 20 # Ann",
    " 20 (Ann)",
    " 20 - Ann",
    " mon;tue",
    " #ff0000",
    " 'auto'",
    " it's",
    ` 12"`,
    ` "auto`,
    ` "auto, quiet`,
    ` "a"b`,
    ` "a" "b"`,
    `"a"`,
    " 20, expires 23:00",
    " a//expires:1",
  )
  text = "24 # expires 22:00 then{rest}"
  expect read_then(text) is none and (read("x = {text}").1 else "").starts_with("22:00 then")
  expect read("x = 24 # (expires 22:00 then 20)") == ("24", "22:00 then 20")
}

test "then is only a word, unless it's straight after a time in a comment" {
  text = each(
    "24 # expires 22:00, then 20",
    "24 # expires 22:00, and then 20",
    "24 # expires 22:00 (Ann) then 20",
    "24 # expires 22:00 - then 20",
    "24 # expires 22:00then 20",
    "24 # expires then 20",
    "24 # then 20, expires 22:00",
    "24 # then 20",
    "24 // expires 22:00 then 20",
  )
  expect read_then(text) is none
}
