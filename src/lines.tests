import ./splices { Splice, apply }

// Returns the value and the expiry of a line that's one setting.
fn read(line: Str) -> (Text, Text?) {
  [setting] = parse(line).settings else panic("it isn't one setting")
  expiry = setting.expiry.map(span => setting.text[span.start..span.end].utf8_lossy())
  (setting.value.utf8_lossy(), expiry)
}

test "the ways to write an expiry comment" {
  line = each(
    "temp = 24 # expires 22:00",
    "temp=24#expires 22:00",
    "\ttemp = 24 ; Expires: 22:00  \r\n",
    "temp = 24 # comfort # expiry 22:00",
    "temp = 24 #board meeting, expire 22:00 (Ann)",
    "temp = 24 # expires 22:00 - board meeting",
    "temp = 24 # expires 22:00, board meeting",
  )
  expect read(line) == ("24", "22:00")
}

test "a comment mark in a value is part of the value" {
  value = each("#ff0000", "mon;tue", `"Room # 4"`, `"a \" # expires 1:00"`, `12"`, "")
  expect read("x = {value}") == (value, none)
  expect read("x = {value} # expires in 2h") == (value, "in 2h")
}

test "any value and any comment are told apart, however they're spaced" {
  value = each(
    "24",
    "",
    "#ff0000",
    "mon;tue",
    "http://bms/#a;b?expires=1",
    `"Hi; it expires 1:00"`,
    `["Room # 4", 'a ; b', "\" #"]`,
    `{ sign = "Hi; it expires 1:00" }`,
    `[5", 6"]`,
  )
  expect read("x = {value}") == (value, none)

  mark = each("#", ";", "# ", "; ", " #", " ;", " # ", " ; ")
  note = each("", "board meeting, ", "Ann's \"party\",")
  expect read("x = {value}{mark}{note}expires{each(" ", ":")}22:00") == (value, "22:00")
}

test "of two marks, the comment starts at the one that has the expiry" {
  expect read("x = 24; meeting, expires 22:00 ; Ann") == ("24", "22:00")
  expect read("x = Hi; it expires soon # expires 22:00") == ("Hi; it expires soon", "22:00")
}

test "only the whole word in a comment makes an override" {
  expect read("mode = expires 22:00") == ("expires 22:00", none)
  expect read("temp = 24 # the last one expired 22:00") == ("24", none)
}

test "a comment that denies an expiry leaves its line permanent" {
  denial = each(
    "no expiry",
    "Never expires.",
    "does not expire",
    "doesn't expire!",
    "without expiry",
    "expires never",
    "expiry: None",
  )
  line = "temp = 22 {each("#", "; ", "# permanent, ", "# (")}{denial}{each("", ", Ann", ")")}"
  expect read(line) == ("22", none)
}

test "a comment that may still mean a time doesn't leave its line permanent" {
  comment = each(
    "expires",
    "casino expiry",
    "not sure, expires",
    "do not expire before 22:00",
    "expires never before 22:00",
    "no fan expires 22:00",
    "no expiry, expires 22:00",
  )
  expect read("temp = 24 # {comment}{each("", ", Ann")}").1 is not none
}

test "neither of two expiries is chosen" {
  expect read("temp = 24 # expires 22:00 # expires 23:00").1 == "22:00 # expires 23:00"
}

// Returns the time and the VALUE of an override that has a `then`.
fn read_then(text: Str) -> (Text, Text)? {
  [setting] = parse("x = {text}").settings else panic("it isn't one setting")
  (time, value) = (try setting.expiry, try setting.then)
  (
    setting.text[time.start..time.end].utf8_lossy(),
    setting.text[value.start..value.end].utf8_lossy(),
  )
}

test "the ways to write then" {
  time = each("22:00", "in 1h 30m", "mon at 06:00", "2027-01-08 22:00")
  lead = each("24 # ", "24;", "24; board meeting, ", "24 # (Ann) ")
  then = each(" then ", "\tTHEN\t", "  Then  ")
  note = each("", " \r\n", ", board meeting", " ,then 19 # Ann")
  expect read_then("{lead}expires {time}{then}20{note}") == (time, "20")
}

test "the value after then is any word, or a string with its quotes" {
  value = each(
    "-5",
    "-",
    "21°",
    "f(x)",
    "(a)",
    "then",
    "expire",
    "http://bms/?expires=1",
    `""`,
    `"auto, quiet"`,
    `"Room # 4; (east) - Ann's"`,
    `"a \" b"`,
    `"Pass expires 22:00"`,
  )
  expect read_then("24 # expires 22:00 then {value}{each("", `, "a" test`)}") == ("22:00", value)
}

test "anything else after then is left in the time" {
  rest = each(
    "",
    " ",
    "20",
    ", 20",
    " , 20",
    " call security",
    " 20 then 19",
    " 20 # Ann",
    " 20 (Ann)",
    " 20 - Ann",
    " mon;tue",
    " #ff0000",
    " 'auto'",
    " it's",
    ` 12"`,
    ` "auto`,
    ` "auto, quiet`,
    ` "a"b`,
    ` "a" "b"`,
    `"a"`,
    " 20, expires 23:00",
    " a//expires:1",
  )
  text = "24 # expires 22:00 then{rest}"
  expect read_then(text) is none and (read("x = {text}").1 else "").starts_with("22:00 then")
  expect read("x = 24 # (expires 22:00 then 20)") == ("24", "22:00 then 20")
}

test "then is only a word, unless it's straight after a time in a comment" {
  text = each(
    "24 # expires 22:00, then 20",
    "24 # expires 22:00, and then 20",
    "24 # expires 22:00 (Ann) then 20",
    "24 # expires 22:00 - then 20",
    "24 # expires 22:00then 20",
    "24 # expires then 20",
    "24 # then 20, expires 22:00",
    "24 # then 20",
    "24 // expires 22:00 then 20",
  )
  expect read_then(text) is none
}

test "a setting belongs to the section above it" {
  parsed = parse("\u{feff}a = 1\n[floor 3] # east\n# b = 2 # expires 1:00\nb = 3\n")
  expect parsed.settings.map(setting => setting.key.label()) == ["a", "[floor 3] b"]
  expect parsed.strays.is_empty()
}

table NamePart | bytes: Str {
  word         | "AHU"
  blank        | " "
  hash         | "#"
  semicolon    | ";"
  equals       | "="
  expiry       | "expires 22:00"
  brackets     | "[a #1]"
  apostrophe   | "Ann's"
  inches       | `12" duct`
  quoted       | `."Room ] #1"`
  single_quote | ".'Room [ ;1'"
}

test "a section is named by all that's in its brackets, and by no comment after them" (
  parts: List<NamePart>,
) {
  name = parts.map(each => each.bytes).join("")
  heading = each("[{name}]", "[[{name}]]")
  comment = each("", " # east", "\t; east [old]", "#east", ";]", ` # Bo's 8" duct`)
  parsed = parse("{each("", "  ")}{heading}{comment}\r\nt = 21\r\n")
  expect parsed.settings.map(setting => setting.key.label()) == ["{heading} t"]
  expect parsed.strays.is_empty()
}

test "an expiry comment that isn't on a setting is noticed" {
  line = each("# expires 22:00", "[floor3] # expires 22:00", "temp: 24 # a=b, expires 22:00")
  others: List<List<u8>> = if line.starts_with("temp") { [line.bytes] } else { [] }
  expect parse(line) == Parsed { strays: [line], others }
}

// Returns the names of the settings, with a * after each that's on several lines.
fn outline(contents: Str) -> Text {
  parse(contents).settings
    .map(each => "{each.key.label()}{if each.is_long() { "*" } else { "" }}")
    .join(" ")
}

test "a backslash only continues onto a line that's indented further than the name" {
  expect outline(each("a = 1 \\\n b = 2\nc = 3", " a = 1\\ # x\n  b = \\\n\t\tb = 2\n c = 3"))
    == "a* c"
  expect outline("a = 1 \\\n b = \\\nc = 3") == "a* c"
  expect outline(each(" a = 1 \\\n b = 2", "a = 1 \\\n  \n  b = 2", "a = 1 # \\\n b = 2")) == "a b"
  expect outline("a = 1 \\{each("", "\n")}") == "a"
}

test "a value stays closed, whatever follows on that line but the rest of its table" {
  expect outline("a=\"\"\"\r\n\"\"\"=[") == "a*"
  expect outline("a = {each("[\n] [", "[\n] '''", "\{ b = [\n], c = [\nd = 1] }")}\ne = 1")
    == "a* e"
  expect outline("a = [1] [\nb = ]") == "a b"
}

test "three quote marks close a string, unless they open another setting's" {
  expect outline("a='''\nb=='''\n'''") == "a*"
  expect outline("a = '''\nb = '''") == "a*"
  expect outline("a = '''\nb = '''\nc = '''\n'''") == "a* c*"
  expect outline("a = '''\nb = '''\n'''") == "a b*"
  expect outline("a='''\nb=''''''\n'''") == "a b" and outline("a='''\nb=new\n'''") == "a*"
}

test "no other way of continuing a value is understood" {
  expect outline(each("a = \{\n b = 2\n}", "a = \"x\n b = 2\"", "a = 1,\n b = 2", "a = x[\n b = ]"))
    == "a b"
}

test "an expiry is noticed on any line of a value, unless it's quoted or denied" {
  (text, is_noticed) = each(
    ("[\n  # expires 22:00\n]", true),
    ("[\n  1,#meeting, expires 22:00\n]", true),
    ("[\n  1, // expires 22:00\n]", true),
    ("[ # no expiry\n] # expires soon", true),
    ("1, \\ # expires 22:00\n  2", true),
    ("1, \\\n  2; expires 22:00", true),
    ("'''\nfan = 3 # expires in 1h\n'''", true),
    ("'''\na''' // expires 22:00", true),
    ("'''\nfan = 3 # expires in 1h\n''' # no expiry", false),
    ("[\n  1, // expires 22:00\n] # no expiry", false),
    ("[\n  # sessions expire in 1h\n]", false),
  )
  [setting] = parse("x = {text}\n").settings else panic("it isn't one setting")
  expect setting.text == text.bytes and setting.expiry is none
  expect (setting.misplaced is some(:in_long_value)) == is_noticed
}

test "a booking can't be read inside a list, and is only text inside a string" {
  booking = "# book now to 22:00: x = 1"
  expect parse("x = [\n  {booking}\n]").bookings is [BookingLine { request: none, .. }]
  expect parse("x = '''\n{booking}\n'''").bookings.is_empty()
}

test "an expiry comment only holds up the setting straight under it, if that says nothing of one" {
  (contents, is_held) = each(
    ("  ; Expiry: tonight\r\n  t = 24 # Ann", true),
    ("# expires 22:00\nt = [\n]", true),
    ("# expires 22:00\n\nt = 24", false),
    ("# expires 22:00\n# Ann\nt = 24", false),
    ("# expires 22:00\n[a]\nt = 24", false),
    ("# expires 22:00\nu = 1\nt = 24", false),
    ("# sessions expire in 1h\nt = 24", false),
    ("# expires 22:00\nt = 24 # expires 23:00", false),
    ("# expires 22:00\nt = 24 # no expiry", false),
  )
  expect (parse(contents).settings.last()?.misplaced == :above) == is_held
}

table Bracketed | line: Str {
  opens         | "a = ["
  opens_two     | "a = [["
  opens_string  | "a = [ '''"
  open          | "[ 1,"
  close         | "]"
  close_open    | "] ["
  go_on         | "], ["
  double        | `"""`
  single        | "'''"
  commented     | "# '''"
}

test "where a value ends doesn't depend on the unclosed ones above it" (rows: List<Bracketed>) {
  contents = rows.map(row => "{row.line}\n").join("").into_bytes()
  for setting in parse(contents).settings {
    expect parse(contents[setting.line_span.start..]).settings[0].text == setting.text
  }
}

table Piece | bytes: Str {
  name      | "a"
  equals    | "="
  blank     | " "
  newline   | "\n"
  windows   | "\r\n"
  hash      | "#"
  semicolon | ";"
  quote     | "\""
  backslash | "\\"
  bracket   | "["
  word      | "expires"
}

test "changing one setting leaves every other line as it was" (pieces: List<Piece>) {
  contents = pieces.map(piece => piece.bytes).join("").into_bytes()
  before = contents.split('\n').list()
  var is_string_left_open = false
  for index, setting in parse(contents).settings {
    changed = apply(contents, [Splice { span: setting.text_span, bytes: "new".bytes }])

    // Without this value's quote marks, later ones may close a string that was left open above.
    (from, place) = if is_string_left_open { (setting.line_span.start, 0) } else { (0, index) }
    own = parse(changed[from..]).settings[place]
    expect own.key.name == setting.key.name and own.text == "new".bytes
    expect is_string_left_open or own.key == setting.key

    if quotes_at(setting.text) is not none and not setting.is_long() and is_open(setting.text) {
      is_string_left_open = true
    }

    after = changed.split('\n').list()
    own_line = contents[..setting.line_span.start].split('\n').count() - 1
    last_line = own_line + setting.text.count(byte => byte == '\n')
    expect after[..own_line] == before[..own_line]
    expect after[own_line + 1..] == before[last_line + 1..]
    expect after[own_line].ends_with("\r") == before[last_line].ends_with("\r")
  }
}

test "any bytes can be parsed" (contents: List<u8>) { _ = parse(contents) }

// Returns what a booking's line asks for, with END in place of the date.
fn booked(line: Str) -> Text? {
  [only] = parse("[a]\n{line}").bookings else panic("it isn't one booking")
  request = try only.request
  text = request.override_text("END").utf8_lossy()
  "{request.start}/{request.end}: {request.key.label()} = {text}"
}

test "the ways to write a booking" {
  line = each(
    "# book 18:00 to mon 06:00: temp = 24 # board meeting",
    "\t#BOOK  18:00\tTo Mon  06:00 :temp=24 ;board meeting \r\n",
    "# Book 18:00 to mon 06:00:temp = 24# board meeting",
  )
  expect booked(line) == "18:00/mon 06:00: [a] temp = 24 # expires END, board meeting"
  expect booked("; book now to in 2h: temp = 24 #") == "now/in 2h: [a] temp = 24 ; expires END"
  expect booked("# book 1:00 to 2:00:30: a:b =") == "1:00/2:00:30: [a] a:b = # expires END"
}

test "a booked value or note can have marks of its own" {
  value = each("#ff0000", "mon;tue", `"Room # 4"`, `["a to b: c", "d=e"]`, "http://bms/?expires=1")
  note = each("9:00 to 5:00: a = b", "Ann's (party) # 2")
  expect booked("# book now to 2:00: x = {value} # {note}")
    == "now/2:00: [a] x = {value} # expires END, {note}"
}

test "a booking that lacks the form, or would spoil its expiry, can't be read" {
  line = each(
    "18:00 to 22:00: temp 24",
    "18:00 to 22:00 temp = 24",
    "18:00-22:00: temp = 24",
    "to 22:00: temp = 24",
    "18:00 to 22:00: = 24",
    "= 5",
    "18:00 to 22:00: temp = 24 # expires 20:00",
    "18:00 to 22:00: temp = 24 # no expiry",
    "18:00 to 22:00: temp = 24 // expires 20:00",
  )
  expect booked("# book {line}") is none
}

test "other comments aren't bookings" {
  line = each(
    "# book the lift engineer",
    "# Book 2, page 14",
    "# booked by: reception",
    "# book_id = 5",
    "# book.title = Rooms",
    "# # book 18:00 to 22:00: temp = 24",
    "book = 18:00",
    "#",
  )
  expect parse(line).bookings.is_empty() and parse(line).strays.is_empty()
}

test "any booking that can be read makes an override with its value and its end" (
  pieces: List<Piece>,
) {
  rest = pieces.map(piece => piece.bytes).join("")
  request = parse("{each("#", ";")} book now to 2:00: x ={rest}").bookings[0].request else return
  text = request.override_text("2030-10-27 02:30:15 -0500").utf8_lossy()
  expect read("x = {text}") == (request.value.utf8_lossy(), "2030-10-27 02:30:15 -0500")
}
