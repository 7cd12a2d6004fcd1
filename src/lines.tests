// Settings and headings, and the helpers that the tests of the parts share.
import ./splices { Splice, apply }

// Returns the value and the expiry of a line that's one setting.
fn read(line: Str) -> (Text, Text?) {
  [setting] = parse(line).settings else panic("it isn't one setting")
  expiry = setting.expiry.map(span => setting.text[span.start..span.end].utf8_lossy())
  (setting.value.utf8_lossy(), expiry)
}

test "a setting belongs to the section above it" {
  parsed = parse("\u{feff}a = 1\n[floor 3] # east\n# b = 2 # expires 1:00\nb = 3\n")
  expect parsed.settings.map(setting => setting.key.label()) == ["a", "[floor 3] b"]
  expect parsed.strays.is_empty()
}

table NamePart | bytes: Str {
  word         | "AHU"
  blank        | " "
  hash         | "#"
  semicolon    | ";"
  equals       | "="
  expiry       | "expires 22:00"
  brackets     | "[a #1]"
  apostrophe   | "Ann's"
  inches       | `12" duct`
  quoted       | `."Room ] #1"`
  single_quote | ".'Room [ ;1'"
}

test "a section is named by all that's in its brackets, and by no comment after them" (
  parts: List<NamePart>,
) {
  name = parts.map(each => each.bytes).join("")
  heading = each("[{name}]", "[[{name}]]")
  comment = each("", " # east", "\t; east [old]", "#east", ";]", ` # Bo's 8" duct`)
  parsed = parse("{each("", "  ")}{heading}{comment}\r\nt = 21\r\n")
  expect parsed.settings.map(setting => setting.key.label()) == ["{heading} t"]
  expect parsed.strays.is_empty()
}

test "an expiry comment that isn't on a setting is noticed" {
  line = each("# expires 22:00", "[floor3] # expires 22:00", "temp: 24 # a=b, expires 22:00")
  others: List<List<u8>> = if line.starts_with("temp") { [line.bytes] } else { [] }
  expect parse(line) == Parsed { strays: [line], others }
}

test "an expiry comment only holds up the setting straight under it, if that says nothing of one" {
  (contents, is_held) = each(
    ("  ; Expiry: tonight\r\n  t = 24 # Ann", true),
    ("# expires 22:00\nt = [\n]", true),
    ("# expires 22:00\n\nt = 24", false),
    ("# expires 22:00\n# Ann\nt = 24", false),
    ("# expires 22:00\n[a]\nt = 24", false),
    ("# expires 22:00\nu = 1\nt = 24", false),
    ("# sessions expire in 1h\nt = 24", false),
    ("# expires 22:00\nt = 24 # expires 23:00", false),
    ("# expires 22:00\nt = 24 # no expiry", false),
  )
  expect (parse(contents).settings.last()?.misplaced == :above) == is_held
}

table Piece | bytes: Str {
  name      | "a"
  equals    | "="
  blank     | " "
  newline   | "\n"
  windows   | "\r\n"
  hash      | "#"
  semicolon | ";"
  quote     | "\""
  backslash | "\\"
  bracket   | "["
  word      | "expires"
}

test "changing one setting leaves every other line as it was" (pieces: List<Piece>) {
  contents = pieces.map(piece => piece.bytes).join("").into_bytes()
  before = contents.split('\n').list()
  var is_string_left_open = false
  for index, setting in parse(contents).settings {
    changed = apply(contents, [Splice { span: setting.text_span, bytes: "new".bytes }])

    // Without this value's quote marks, later ones may close a string that was left open above.
    (from, place) = if is_string_left_open { (setting.line_span.start, 0) } else { (0, index) }
    own = parse(changed[from..]).settings[place]
    expect own.key.name == setting.key.name and own.text == "new".bytes
    expect is_string_left_open or own.key == setting.key

    if quotes_at(setting.text) is not none and not setting.is_long() and is_open(setting.text) {
      is_string_left_open = true
    }

    after = changed.split('\n').list()
    own_line = contents[..setting.line_span.start].split('\n').count() - 1
    last_line = own_line + setting.text.count(byte => byte == '\n')
    expect after[..own_line] == before[..own_line]
    expect after[own_line + 1..] == before[last_line + 1..]
    expect after[own_line].ends_with("\r") == before[last_line].ends_with("\r")
  }
}

test "any bytes can be parsed" (contents: List<u8>) { _ = parse(contents) }
