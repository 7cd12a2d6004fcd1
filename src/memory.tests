// Overrides, extensions and `then` in one file's memory.
import time
import ./desks { Desk, after_saves, hour }

test "a value comes back with its comment, and the rest of the file is kept" {
  var desk = after_saves([
    "[a]\r\nt = 21  # comfort\r\n[b]\r\nt = 18",
    "[a]\r\nt = 24 # expires 22:00\r\n[b]\r\nt = 19",
  ])
  expect desk.at(21) == "[a]\r\nt = 24 # expires 22:00\r\n[b]\r\nt = 19"
  expect desk.at(22) == "[a]\r\nt = 21  # comfort\r\n[b]\r\nt = 19"
  expect desk.memory.entries.is_empty()
}

test "an override comes back with a date, and keeps its time" {
  var desk = after_saves(["t = 21", "t = 24 # expires in 9h, Ann", "t = 26 # expires in 2h"])
  expect desk.at(2) == "t = 24 # expires 2027-01-08 09:00, Ann"
  expect desk.at(9) == "t = 21"
}

test "saving the file again doesn't restart an override" {
  var desk = after_saves(["t = 21", "t = 24 # expires in 2h"])
  _ = desk.at(1)
  desk.save("t = 24 # expires in 2h, for the board\nfan = on")
  expect desk.at(2) == "t = 21\nfan = on"
}

test "an override comes back with its true date, however often the file was saved meanwhile" {
  var desk = after_saves(["t = 21", "t = 24 # expires in 5h"])
  _ = desk.at(2)
  note = each("", ", Ann")
  desk.save("t = 24 # expires in 5h{note}\nfan = on")
  desk.save("t = 26 # expires in 1h\nfan = on")
  expect desk.at(3) == "t = 24 # expires 2027-01-08 05:00{note}\nfan = on"
  expect desk.at(5) == "t = 21\nfan = on"
}

test "the permanent value's comment stays through each then, and the line is then permanent" {
  (was, comment) = each(
    ("21", ""),
    ("21", "  "),
    ("21", "\t; usual"),
    ("21", "# usual"),
    ("21", ";expires never"),
    ("\u{c}21", " # usual"),
    (`"a # b"`, " # Ann's"),
    ("Pass expires 22:00", " # no expiry"),
    ("", "# usual"),
  )
  value = each("20", "[", "expires", `"a, b # expires 1:00"`)
  var desk = after_saves([
    "t = {was}{comment}\r\n",
    "t = 24 # expires 02:00 then 19\r\n",
    "t = 24 # expires 02:00 then {value}\r\n",
  ])
  expect desk.at(2) == "t = {value}{if was.is_empty() { " " } else { "" }}{comment}\r\n"
  expect desk.news.last() == "t: expired: 24 until 02:00; back to {value}"
  expect desk.memory.entries.is_empty()
}

test "then replaces all of a value on several lines, and keeps the comment after it" {
  (usual, comment) = each(("[ # a\n  1,\n] # b", " # b"), ("1, \\\n  2", ""), ("1 \\\n  # a", ""))
  var desk = after_saves(["t = {usual}\nu = 1", "t = 24 # expires 02:00 then 20\nu = 1"])
  expect desk.at(2) == "t = 20{comment}\nu = 1"
}

test "an override comes back with its then, unless a later one has changed the value" {
  (later, restored, last) = each(
    ("", " then 20", 20),
    (" then 20", " then 20", 20),
    (" then 19", "", 19),
    (" then 21", "", 21),
  )
  var desk = after_saves([
    "t = 21",
    "t = 23 # expires in 9h then 20, Ann",
    "t = 26 # expires 02:00{later}",
    each("t = 26 # expires 02:00{later}", "t = 26 # expires 02:00"),
  ])
  back = "t = 23 # expires 2027-01-08 09:00{restored}, Ann"
  expect desk.at(2) == back
  expect desk.news.last() == "t: expired: 26 until 02:00; back to 23 until 09:00"
  desk.save("{back}\nfan = on")
  expect desk.at(9) == "t = {last}\nfan = on"
  expect desk.news.count(line => line.contains("permanent")) == if last == 20 { 1 } else { 2 }
}

test "an override that was there from the start is left, since nothing is known under it" {
  var desk = after_saves(["t = 24 # expires 02:00", "t = 26 # expires 01:00"])
  expect desk.at(1) == "t = 24 # expires 2027-01-08 02:00"
  expect desk.at(2) == "t = 24 # expires 2027-01-08 02:00"
}

test "an unclear line is left alone, and doesn't cost the value underneath" {
  unclear = each("t = 25 # expires tonight", "t = 24 # expires 01:00\nt = 22")
  var desk = after_saves(["t = 21", "t = 24 # expires 01:00", unclear])
  expect desk.at(2) == unclear
  desk.save("t = 25 # expires 03:00")
  expect desk.at(3) == "t = 21"
}

test "an unclear line is left alone while another line of its file expires" {
  unclear = each("t = 25 # expires tonight", "t = 24 # expires 01:00\nt = 22")
  var desk = after_saves([
    "t = 21\nfan = off",
    "t = 24 # expires 01:00\nfan = on # expires 02:00",
    "{unclear}\nfan = on # expires 02:00",
  ])
  expect desk.at(2) == "{unclear}\nfan = off"
}

test "an old copy that's saved from an editor is unwound to the latest permanent value" {
  stale = "t = 24 # expires 2027-01-08 01:00"
  var desk = after_saves(["t = 21", stale, "t = 22"])
  _ = desk.at(2)
  desk.save(stale)
  expect desk.at(2) == "t = 22"
}

test "a write that wasn't seen until much later still counts as an expiry" {
  var desk = after_saves(["t = 21", "t = 24 # expires 09:00", "t = 26 # expires 02:00"])
  written = desk.memory.unwound(hour(2)) else panic("it's due")
  news = desk.memory.see(written, Times { saved: hour(2), now: hour(12), local: Zone.new_utc() })
  expect news.events is [Event { kind: :seen(:expired([_])), .. }]
  expect desk.at(12) == "t = 21"
}

test "an override that replaces a repeated line has no known value under it" {
  var desk = after_saves(["t = 21\nt = 22", "t = 24 # expires 02:00"])
  expect desk.at(2) == "t = 24 # expires 02:00"
}

// A setting above `t` in two sections, and a slip that leaves the first one's value open.
table Slip     | usual: Str         | open: Str       | second: Str {
  list         | "[\n  [6, 18],\n]" | "[\n  [6, 18]," | "[\n  [6, 18],"
  string       | "'''\na\n'''"      | "'''\na"        | "'''\nb\n'''"
  before_short | "'''\na\n'''"      | "'''\na"        | "'''b'''"
  backslash    | "C:"               | "C:\\"          | "D:"
}

test "a value that's left open for a while doesn't change what another goes back to" {
  slip = each(Slip.all)
  second = if slip is :list { slip.usual } else { slip.second }
  usual = "[a]\nx = {slip.usual}\n t = 21\n[b]\nx = {second}\n t = 19\n"
  opened = "[a]\nx = {slip.open}\n t = 21\n[b]\nx = {slip.second}\n t = 19\n"
  value = each("21", "19")
  override = "24 # expires 02:00"
  var desk = after_saves([usual, usual.replace(value, override), opened.replace(value, override)])

  // The line may have to wait for the mend, but only if it has become part of the other value.
  is_swallowed = slip is :backslash and value == "21"
  expect desk.at(2) == if is_swallowed { opened.replace(value, override) } else { opened }
  desk.save("# later\n{desk.text}")
  _ = desk.at(3)
  desk.save(if is_swallowed { usual.replace(value, override) } else { usual })
  expect desk.at(3) == usual
}

test "removing a booking's line doesn't let an expiry change part of a value" {
  booking = "# book 01:00 to 02:00: u = 1\n"
  var desk = after_saves(["a = 1\n t = 21\n", "a = C:\\ # expires 02:00\n{booking} t = 21\n"])
  expect desk.memory.rewritten(hour(2))?.utf8_lossy() == "a = C:\\ # expires 02:00\n t = 21\n"
}

test "an override isn't taken for permanent because its comment starts right after the value" {
  var desk = after_saves(["t = 21", "t = 24; board meeting, expires 02:00"])
  expect desk.at(2) == "t = 21"
}

test "an override that was once remembered as permanent isn't taken for what's under it" {
  missed = "t = 24; board meeting, expires 01:00"
  var desk = Desk { memory: Memory { contents: missed.bytes } }
  desk.save("t = 26 # expires 02:00")
  expect desk.at(2) == "t = 26 # expires 02:00"
}

test "two lists that only differ after a quoted # are two overrides" {
  first = `rooms = ["Room # 4"] # expires 2027-01-08 09:00`
  var desk = after_saves(["rooms = []", first, `rooms = ["Room # 5"] # expires 02:00`])
  expect desk.at(2) == first
}

type Few = Int where 0 <= it <= 2
type Hours = Int where 1 <= it <= 6
type Step = set(Few) | override(Few, Hours, then: Few?) | wait(Hours)

// An edit as the spec describes it. A permanent one has no end.
data Edit { value: Int, until: Int?, then: Int? = none }

test "the line always has the newest edit that's still in force" (steps: List<Step>) {
  var desk = after_saves(["t = 9"]), now = 0
  var history: List<Edit> = [Edit { value: 9, until: none }]
  for step in steps {
    match step {
      :set(value) => {
        history.push(Edit { value, until: none })
        desk.save("t = {value}")
      }
      :override(value, hours, then) => {
        shown = newest_in_force(history, now)
        if history[shown].value == value and history[shown].until is not none {
          history[shown].until = now + hours
          history[shown].then = then
        } else {
          history.push(Edit { value, until: now + hours, then })
        }

        if then is some(usual) { history[newest_permanent(history)].value = usual }
        desk.save(line_of(Edit { value, until: now + hours, then }))
      }
      :wait(hours) => now += hours
    }

    usual = history[newest_permanent(history)].value
    newest = newest_in_force(history, now)
    if history[newest].then != usual { history[newest].then = none }
    expect desk.at(now) == line_of(history[newest])
  }
}

fn line_of(it: Edit) -> Text {
  end = it.until else return "t = {it.value}"
  "t = {it.value} # expires {time.format(hour(end))}{it.then.map(usual => " then {usual}") else ""}"
}

fn newest_permanent(history: [Edit]) -> Int {
  history.find_last_where(each => each.until is none) else panic("the first is permanent")
}

fn newest_in_force(history: [Edit], now: Int) -> Int {
  history.find_last_where(each => each.until is none or (each.until is some(end) and now < end))
    else panic("the first is permanent")
}
