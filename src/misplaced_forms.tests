// Which values are taken to have an expiry that lacks its comment mark.
import ./attention
import ./desks { after_saves }

// Saves a line over an override, and returns whether that's reported. If so, it checks that the
// line is left alone and nothing under it is lost. Otherwise it checks that the line is permanent.
fn is_reported(text: Str) -> Bool {
  var desk = after_saves(["t = 21", "t = 23 # expires 02:00", "t = {text}"])
  has_problem =
    desk.memory.entries.any((_, entry) => attention.in_setting(entry, desk.now) is not none)
  expect desk.at(1) == "t = {text}"
  var later = copy desk
  expect later.at(99) == "t = {text}"

  desk.save("t = 25 # expires now")
  expect desk.at(1) == if has_problem { "t = 23 # expires 2027-01-08 02:00" } else { "t = {text}" }
  expect desk.at(2) == if has_problem { "t = 21" } else { "t = {text}" }
  has_problem
}

test "an expiry outside a comment is reported, however it's spelled" {
  lead = each(" ", "\t", "//", " // ", "(", " (", " // board meeting, ")
  word = each("expires", "Expire", "EXPIRY")
  gap = each(" ", ":", ": ", " :", " \t: ")
  expect is_reported("24{lead}{word}{gap}{each("22:00", "1", "in 2h", "In 2h", "now", "NOW)")}")
}

test "an expiry outside a comment is reported with a day before its digit" {
  day = each("at", "On", "tomorrow", "mon", "SUNDAY", "tomorrow at", "on fri  at")
  expect is_reported("24{each(" ", " // ", " (")}expires{each(" ", ": ")}{day} 06:00")
}

test "an expiry outside a comment is reported beside any value, unless a comment denies it" {
  value = each("24", `"a"`, "'a'", `12"`, "[1, 2]", `["a", 'b']`, "21°", "")
  note = each("", "Ann's party, ", `"the board" `, "it expires soon, ")
  text = "{value} // {note}expires 22:00{each("", ", Bo's idea")}".trim()
  expect is_reported("{text}{each("", " # Ann", " ; it expired")}")
  expect not is_reported("{text} {each("# no expiry", "; never expires")}")
}

test "a value is permanent if its expiry word is quoted, or doesn't lead to a time" {
  expect not is_reported(
    each(
      `"24 // expires 22:00"`,
      "'24 (expires 22:00)'",
      `"a \" expires 22:00"`,
      `"""Pass expires 22:00"""`,
      `say "Pass expires 22:00"`,
      `show('Pass expires 22:00')`,
      `{ sign="Pass expires 22:00" }`,
      `["a", "b expires now"]`,
      "http://bms/expires:1",
      "pass-expires 22:00",
      "24 unexpires 22:00",
      "24 expired 22:00",
      "24 expires22",
      "24 expires=1",
      "24 expires::1",
      "24 expires",
      "24 expires: # 1",
      "24 expires inside",
      "24 expires nowhere",
      "24 -expires 22:00",
      "24 -expires at 22:00",
      "24 expires on monday",
      "24 expires at level 3",
      "24 expires month 3",
    )
  )
}
