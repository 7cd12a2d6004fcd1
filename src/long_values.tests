// Where a value on several lines ends.

// Returns the names of the settings, with a * after each that's on several lines.
fn outline(contents: Str) -> Text {
  parse(contents).settings
    .map(each => "{each.key.label()}{if each.is_long() { "*" } else { "" }}")
    .join(" ")
}

test "a backslash only continues onto a line that's indented further than the name" {
  expect outline(each("a = 1 \\\n b = 2\nc = 3", " a = 1\\ # x\n  b = \\\n\t\tb = 2\n c = 3"))
    == "a* c"
  expect outline("a = 1 \\\n b = \\\nc = 3") == "a* c"
  expect outline(each(" a = 1 \\\n b = 2", "a = 1 \\\n  \n  b = 2", "a = 1 # \\\n b = 2")) == "a b"
  expect outline("a = 1 \\{each("", "\n")}") == "a"
}

test "a value stays closed, whatever follows on that line but the rest of its table" {
  expect outline("a=\"\"\"\r\n\"\"\"=[") == "a*"
  expect outline("a = {each("[\n] [", "[\n] '''", "\{ b = [\n], c = [\nd = 1] }")}\ne = 1")
    == "a* e"
  expect outline("a = [1] [\nb = ]") == "a b"
}

test "three quote marks close a string, unless they open another setting's" {
  expect outline("a='''\nb=='''\n'''") == "a*"
  expect outline("a = '''\nb = '''") == "a*"
  expect outline("a = '''\nb = '''\nc = '''\n'''") == "a* c*"
  expect outline("a = '''\nb = '''\n'''") == "a b*"
  expect outline("a='''\nb=''''''\n'''") == "a b" and outline("a='''\nb=new\n'''") == "a*"
}

test "no other way of continuing a value is understood" {
  expect outline(each("a = \{\n b = 2\n}", "a = \"x\n b = 2\"", "a = 1,\n b = 2", "a = x[\n b = ]"))
    == "a b"
}

test "an expiry is noticed on any line of a value, unless it's quoted or denied" {
  (text, is_noticed) = each(
    ("[\n  # expires 22:00\n]", true),
    ("[\n  1,#meeting, expires 22:00\n]", true),
    ("[\n  1, // expires 22:00\n]", true),
    ("[ # no expiry\n] # expires soon", true),
    ("1, \\ # expires 22:00\n  2", true),
    ("1, \\\n  2; expires 22:00", true),
    ("'''\nfan = 3 # expires in 1h\n'''", true),
    ("'''\na''' // expires 22:00", true),
    ("'''\nfan = 3 # expires in 1h\n''' # no expiry", false),
    ("[\n  1, // expires 22:00\n] # no expiry", false),
    ("[\n  # sessions expire in 1h\n]", false),
  )
  [setting] = parse("x = {text}\n").settings else panic("it isn't one setting")
  expect setting.text == text.bytes and setting.expiry is none
  expect (setting.misplaced is some(:in_long_value)) == is_noticed
}

test "a booking can't be read inside a list, and is only text inside a string" {
  booking = "# book now to 22:00: x = 1"
  expect parse("x = [\n  {booking}\n]").bookings is [BookingLine { request: none, .. }]
  expect parse("x = '''\n{booking}\n'''").bookings.is_empty()
}

table Bracketed | line: Str {
  opens         | "a = ["
  opens_two     | "a = [["
  opens_string  | "a = [ '''"
  open          | "[ 1,"
  close         | "]"
  close_open    | "] ["
  go_on         | "], ["
  double        | `"""`
  single        | "'''"
  commented     | "# '''"
}

test "where a value ends doesn't depend on the unclosed ones above it" (rows: List<Bracketed>) {
  contents = rows.map(row => "{row.line}\n").join("").into_bytes()
  for setting in parse(contents).settings {
    expect parse(contents[setting.line_span.start..]).settings[0].text == setting.text
  }
}
