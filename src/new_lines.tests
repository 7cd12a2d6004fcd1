// Lines that are added, removed, put back, moved or renamed.
import ./desks { after_saves }

test "a line that an override added is removed" {
  var desk = after_saves(["t = 21\n", "boost = on # expires 02:00\nt = 21\n"])
  expect desk.at(2) == "t = 21\n"
  expect desk.news[1..] == ["boost: expired: on until 02:00; back to (no line)"]
}

test "a removed line isn't brought back, even by a later override" {
  var desk = after_saves(["a = 1\nt = 21\n", "a = 1\nt = 24 # expires 05:00\n", "a = 1\n"])
  _ = desk.at(1)
  desk.save("a = 1\nt = 26 # expires 02:00\n")
  expect desk.at(each(2, 5)) == "a = 1\n"
}

test "a save that's caught halfway loses nothing" {
  var desk = after_saves(["a = 1\nt = 21", each("", "a = 1\n"), "a = 1\nt = 24 # expires 02:00"])
  expect desk.at(2) == "a = 1\nt = 21"
}

test "a file that a failed save left empty doesn't make its lines look added" {
  var desk = after_saves(["t = 21", ""])
  _ = desk.at(1)
  desk.save("t = 24 # expires 02:00")
  expect desk.at(2) == "t = 24 # expires 02:00"
}

test "an override that's commented out for a while keeps what was under it" {
  var desk = after_saves(["t = 21", "t = 24 # expires in 5h", "# t = 24 # expires in 5h"])
  _ = desk.at(3)
  desk.save("t = 24 # expires in 5h")
  expect desk.at(5) == "t = 21"
}

test "a line that was removed by hand can be added again the next day" {
  var desk = after_saves(["a = 1\n", "a = 1\nb = on # expires 22:00\n", "a = 1\n"])
  _ = desk.at(42)
  desk.save("a = 1\nb = on # expires 22:00\n")
  expect desk.at(45).contains("b = on")
  expect desk.at(46) == "a = 1\n"
}

test "overrides follow a renamed section or setting" {
  both = "heat = 24 # expires 02:00\ncool = 24 # expires 02:00"
  var desk = after_saves(["[a]\nheat = 21\ncool = 26", "[a]\n{both}", "[b]\n{both}"])
  desk.save("[b]\n{both.replace("heat", "warm")}")
  expect desk.at(2) == "[b]\nwarm = 21\ncool = 26"
  expect desk.news[2..] == [
    "[b] heat: renamed from [a] heat: 24 until 02:00",
    "[b] cool: renamed from [a] cool: 24 until 02:00",
    "[b] warm: renamed from [b] heat: 24 until 02:00",
    "[b] warm: expired: 24 until 02:00; back to 21",
    "[b] cool: expired: 24 until 02:00; back to 26",
  ]
}

test "a line that could be either of two renamed ones gets neither's value" {
  (first, second, merged) = each(("[a]\nt", "[b]\nt", "[c]\nt"), ("heat", "cool", "both"))
  override = "= 24 # expires 02:00"
  var desk = after_saves([
    "{first} = 21\n{second} = 26",
    "{first} {override}\n{second} {override}",
    "{merged} {override}",
  ])
  expect desk.at(2) == "{merged} {override}"
}

test "removing a line becomes a permanent edit after a minute" {
  (gap, expected) = each((59s, "a = 1\nt = 21\n"), (60s, "a = 1\n"))
  var desk = after_saves(["a = 1\nt = 21\n", "a = 1\n"])
  desk.now += gap
  desk.save("a = 1\nt = 24 # expires 02:00\n")
  expect desk.at(2) == expected
}

test "removing a line is reported once, and so is putting it back" {
  var desk = after_saves(["t = 21", "t = 24 # expires 02:00", "t = 26 # expires 05:00", ""])
  _ = desk.at(3)
  expect desk.news[2..] == ["t: line removed, which ends 26 until 05:00 and 24 until 02:00"]
  desk.save("t = 26 # expires 05:00")
  expect desk.news[3..] == ["t: line put back: 26 until 05:00"]
  expect desk.at(5) == "t = 21"
}

test "a setting that's renamed and overridden in one save isn't removed" {
  var desk = after_saves(["t = 21", "temp = 24 # expires 02:00"])
  expect desk.at(2) == "temp = 24 # expires 02:00"
}

test "a line isn't removed because its = was mistyped for a while" {
  var desk = after_saves(["a = 1\nt = 21\n", "a = 1\nt 24 # expires 02:00\n"])
  desk.now += 5m
  desk.save("a = 1\nt = 24 # expires 02:00\n")
  expect desk.at(2) == "a = 1\nt = 24 # expires 02:00\n"
}

test "a line isn't removed because the sections were renumbered" {
  renumbered = "[1]\nt = 20\n[2]\nt = 21\n[3]\nt = 24 # expires 02:00\n"
  var desk = after_saves([
    "[1]\nt = 21\n[2]\nt = 18\n",
    "[1]\nt = 21\n[2]\nt = 24 # expires 02:00\n",
    renumbered,
  ])
  expect desk.at(2) == renumbered
}

test "a line is still added beside other lines that aren't settings, or with another's override" {
  rest = "days = [\n  1,\n]\nt = 24 # expires 02:00\n"
  var desk =
    after_saves([rest.replace("24 # expires 02:00", "21"), rest, "{rest}u = 24 # expires 02:00\n"])
  expect desk.at(2) == "days = [\n  1,\n]\nt = 21\n"
}

// What a save can do to the overridden line, or to the headings above it, short of removing it.
table Form      | before: Str             | after: Str {
  usual         | "[a]\nt = "             | "\n"
  no_equals     | "[a]\nt "               | "\n"
  colon         | "[a]\nt: "              | "\n"
  other_name    | "[a]\nu = "             | "\n"
  other_section | "[b]\nt = "             | "\n"
  bad_heading   | "a]\nt = "              | "\n"
  renumbered    | "[a]\nt = 5\n[b]\nt = " | "\n"
  displaced     | "[a]\nu = "             | "\nt = 5\n"
  repeated      | "[a]\nt = "             | "\nt = 5\n"
}

test "an expiry never removes a line that has been there all along" (saves: List<(Form, Bool)>) {
  var desk = after_saves(["[a]\nt = 21\n", "[a]\nt = 24 # expires 2027-01-20 00:00\n"])
  for (form, is_much_later) in saves {
    if is_much_later { desk.now += 2m }
    desk.save("{form.before}24 # expires 2027-01-20 00:00{form.after}")
  }

  line_count = desk.text.lines().size
  expect desk.at(1000).lines().size == line_count
}

test "a line that comes out of another's value isn't taken for an added one" {
  var desk = after_saves(["a = [\nt = 21\nb = ]\n", "a = [\nt = 24 # expires 02:00\nb = )\n"])
  expect desk.at(2) == "a = [\nt = 24 # expires 02:00\nb = )\n"
}

test "a line is added for a while, whatever that save does to another's value" {
  (was, value) = each(("[\n  1,\n]", "[\n  2,\n]"), ("'''\nt = 1\n'''", "'''\nt = 2\n'''"))
  var desk = after_saves(["a = {was}\n", "a = {value}\nt = 24 # expires 02:00\n"])
  expect desk.at(2) == "a = {value}\n"
}

test "a new line doesn't take over from another that was removed a while ago" {
  var desk = after_saves(["a = 1\nfan = off\n", "a = 1\nfan = on # expires in 2h\n", "a = 1\n"])
  _ = desk.at(1)
  desk.save("a = 1\npump = on # expires in 2h\n")
  expect desk.at(2) == "a = 1\npump = on # expires in 2h\n"
  expect desk.at(3) == "a = 1\n"
}

type FanLine = gone | usual | overridden
type Pause = Int where 1 <= it <= 6

test "a line that's added for a while lasts just that long, whatever another line went through" (
  history: List<(FanLine, Pause)>,
) {
  var desk = after_saves(["a = 1\n"])
  for (line, tens_of_minutes) in history {
    desk.save(match line {
      :gone => "a = 1\n"
      :usual => "a = 1\nfan = off\n"
      :overridden => "a = 1\nfan = on # expires in 2h\n"
    })

    desk.now += 10m * tens_of_minutes
  }

  desk.save("{desk.text}pump = on # expires in 2h\n")
  for (later, has_pump) in [(2h - 1ms, true), (2h, false)] {
    text = (desk.memory.unwound(desk.now + later) else desk.text.bytes).utf8_lossy()
    expect text.contains("pump") == has_pump and text.contains("pump = on") == has_pump
  }
}
