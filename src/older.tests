// Ledgers that an older lapse saved, through the real main.
import codec
import server/scenarios { move_clock, wait }
import ./site {
  at, expect_no_warning, expect_warning, log, logged, once, run_once, text, with_new_site, write,
  write_and_run,
}

// Begins with that ledger, which is in base64, and with `contents` in a.conf.
fn with_ledger(state: [Str], contents: Str, clock: Str = "03-01T09:00", scene: fn()) {
  with_new_site(contents, "a.conf", clock, () => {
    write(codec.from_base64(state.join("")) else panic("it's base64"), ".lapse/state")
    scene()
  })
}

test "a miswritten expiry that an older lapse took for permanent is reported" with scenarios {
  // This is what that lapse saved, after it had seen t = 21 and fan = 1, and then these lines.
  saved = "t = 24 // expires 22:00\nfan = 2 # expires 2027-03-01 12:00\n"
  state = [
    "g4QAd37+5WBiRmEuY29uZoNHdd6dV8OD9VntgqvtYFg7dCA9IDI0IC8vIGV4cGlyZXMgMjI6MDAKZmFuID0gMiAj",
    "IGV4cGlyZXMgMjAyNy0wMy0wMSAxMjowMApigt8wEfBDZmFuQIKuAcdKggSpBrPB/AGClJHY80ExQTGhBfErlJH6",
    "m3vx2PNYHDIgIyBleHBpcmVzIDIwMjctMDMtMDEgMTI6MDBBMh4A8MLBo2gGUDIwMjctMDMtMDEgMTI6MDBYHDIg",
    "IyBleHBpcmVzIDIwMjctMDMtMDEgMTI6MDDATE6EBQdWRXfe/PoaOUCYH/ROUgIgCPkYHosCX7qdZAYYO8DwRGA=",
  ]

  unmarked =
    "a.conf: t: the expiry isn't in a comment, so it won't be unwound. Put # or ; before it"
  with_ledger(state, saved, () => {
    expect_warning(unmarked)
    expect log().size == 1 and text("a.conf") == saved

    wait(3h)
    expect_warning(unmarked)
    expect text("a.conf") == "t = 24 // expires 22:00\nfan = 1\n"
  })
}

test "a then that an older lapse reported takes effect, with no new save" with scenarios {
  // This is what that lapse saved, after it had seen t = 21 # usual, an override of 23, and this.
  saved = "t = 24 # expires 2027-03-01 12:00 then 20\n"
  state = [
    "g4QAd37+5WFYmmEuY29uZjogdDogdGhlIGV4cGlyeSAiMjAyNy0wMy0wMSAxMjowMCB0aGVuIDIwIiBjYW4ndCBi",
    "ZSByZWFkLCBzbyBpdCB3b24ndCBiZSB1bndvdW5kLiBXcml0ZSAyMjowMCwgMjAyNy0wMS0wOCAyMjowMCBvciBp",
    "biAyaCwgb3IgbmV2ZXIgaWYgaXQncyBwZXJtYW5lbnRiRmEuY29uZoULb0d1EYLenVfDwIhFhRkF9Vntgtucq+0C",
    "YFgqdCA9IDI0ICMgZXhwaXJlcyAyMDI3LTAzLTAxIDEyOjAwIHRoZW4gMjAKgyw3s2hn/GBgYGKC3zAR8EF0QIKu",
    "AcdKggSpBrPB/AGClJHY80IyMUoyMSAjIHVzdWFsoQXxK5SR+pt78djzWB0yMyAjIGV4cGlyZXMgMjk5OS0wMS0w",
    "MSAwMDowMEIyMx4AIDcwPl1zUDI5OTktMDEtMDEgMDA6MDBYHTIzICMgZXhwaXJlcyAyOTk5LTAxLTAxIDAwOjAw",
    "wVTcWBgyMDI3LTAzLTAxIDEyOjAwIHRoZW4gMjDghAUHVkV33vz6GiJAmB/k3Kmu7w/5GB44hkm6n2QGGCrA8ERg",
  ]

  with_ledger(state, saved, () => {
    expect_no_warning()
    expect text("a.conf") == saved
    expect log().first() == "a.conf: t: permanent value changed from 21 to 20"

    wait(3h)
    run_once()
    expect text("a.conf") == "t = 23 # expires 2999-01-01 00:00\n"
    write_and_run("t = 23 # expires now\n", "a.conf")
    expect text("a.conf") == "t = 20 # usual\n"
  })
}

const override = "24 # expires 2027-03-01 12:00"

fn units(first: Str, second: Str, booking: Str) -> Text {
  "[AHU #1]\ntemp = {first}\nboost = off\n{booking}[Fan #1]\ntemp = {second}\nboost = off\n"
    + "[Fan #2]\ntemp = 17\n{booking}"
}

test "overrides and bookings stay in sections whose names were cut at a mark" with scenarios {
  // It had seen 21 and 18, then the overrides, and then [Fan #2] and the bookings.
  state = [
    "g4QAd37+5WFYWmEuY29uZjogW0ZhbiB0ZW1wOiBpcyBvbiBtb3JlIHRoYW4gb25lIGxpbmUsIHNvIGl0IHdvbid0",
    "IGJlIHVud291bmQgdW50aWwgb25seSBvbmUgaXMgbGVmdGJGYS5jb25mhQtvR3URgt6dV8PAiEWFGQX1We2C25yr",
    "7QNgWOFbQUhVICMxXQp0ZW1wID0gMjQgIyBleHBpcmVzIDIwMjctMDMtMDEgMTI6MDAKYm9vc3QgPSBvZmYKIyBi",
    "b29rIDIwMjctMDMtMDEgMTA6MDAgdG8gMTE6MDA6IGJvb3N0ID0gb24KW0ZhbiAjMV0KdGVtcCA9IDI0ICMgZXhw",
    "aXJlcyAyMDI3LTAzLTAxIDEyOjAwCmJvb3N0ID0gb2ZmCltGYW4gIzJdCnRlbXAgPSAxNwojIGJvb2sgMjAyNy0w",
    "My0wMSAxMDowMCB0byAxMTowMDogYm9vc3QgPSBvbgqDLDezaGf8ogZPNRg3zDv0YYSYjLzAIv+GJB/aI/RhlJGn",
    "nXmgRTExOjAwGCNQMjAyNy0wMy0wMSAxMDowMEJvbkCC3zAR8EVib29zdERbQUhVgiQf9GEYZxg6HgComxSiaAaG",
    "VAzxK5SR+pt78djz4Fgdb24gIyBleHBpcmVzIDIwMjctMDMtMDEgMTE6MDBCb24eAEwv66JoBlAyMDI3LTAzLTAx",
    "IDExOjAwWB1vbiAjIGV4cGlyZXMgMjAyNy0wMy0wMSAxMTowMODAIv+GJB/aI/RhlJGnnXmgRTExOjAwGCNQMjAy",
    "Ny0wMy0wMSAxMDowMEJvbkCC3zAR8EVib29zdERbRmFugiQf9GEY4Ri0HgComxSiaAaGVAzxK5SR+pt78djz4Fgd",
    "b24gIyBleHBpcmVzIDIwMjctMDMtMDEgMTE6MDBCb24eAEwv66JoBlAyMDI3LTAzLTAxIDExOjAwWB1vbiAjIGV4",
    "cGlyZXMgMjAyNy0wMy0wMSAxMTowMOBgYGSC3zAR8ER0ZW1wRFtBSFWCrgHHSoNtdgSpBrPgwfwBgpSR2PNCMjFC",
    "MjGhBlQM8SuUkfqbe/HY8+BYHTI0ICMgZXhwaXJlcyAyMDI3LTAzLTAxIDEyOjAwQjI0HgDwwsGjaAZQMjAyNy0w",
    "My0wMSAxMjowMFgdMjQgIyBleHBpcmVzIDIwMjctMDMtMDEgMTI6MDDATE6C3zAR8ER0ZW1wRFtGYW6CrgHHSoNt",
    "dgSpBrPgwfwBgpSR2PNCMThCMTihBlQM8SuUkfqbe/HY8+BYHTI0ICMgZXhwaXJlcyAyMDI3LTAzLTAxIDEyOjAw",
    "QjI0HgDwwsGjaAZQMjAyNy0wMy0wMSAxMjowMFgdMjQgIyBleHBpcmVzIDIwMjctMDMtMDEgMTI6MDDAECDghAUH",
    "VkV33vz6GlpAmB9R8NIbqxn5GB67qhc4omQGGOHA8ERg",
  ]

  saved = units(override, override, "# book 2027-03-01 10:00 to 11:00: boost = on\n")
  with_ledger(state, each(saved, "# saved since\n{saved}"), () => {
    top = if text("a.conf") == saved { "" } else { "# saved since\n" }
    expect once() == 1 and logged("\n") == 1
    expect logged("ATTENTION a.conf: [Fan #2] boost: the booking") == 1
    move_clock(1h)
    expect once() == 1 and logged("[AHU #1] boost: booking started") == 1 and logged("started") == 1
    move_clock(2h)
    expect once() == 0 and text("a.conf") == top + units("21", "18", "")
  })
}

test "a value of which only the first line was remembered is reported, and never written"
    with scenarios {
  // Under a, b and d it has [, x, \ and [. Under c it has three quote marks.
  state = [
    "g4QAd37+5WBiRmEuY29uZoULb0d1EYLenVfDwIhFhRkF9Vntgtucq+0DYFjWYSA9IDEgIyBleHBpcmVzIDIwMjct",
    "MDMtMDEgMTI6MDAKYiA9IDIgIyBleHBpcmVzIDIwMjctMDMtMDEgMTI6MDAKYyA9IDMgIyBleHBpcmVzIDIwMjct",
    "MDMtMDEgMTI6MDAKZCA9IFsgIyBleHBpcmVzIDIwMjctMDMtMDEgMTM6MDAKWzcsIDE5XSwKXQpkaXIgPSBEOlwg",
    "IyBleHBpcmVzIDIwMjctMDMtMDEgMTI6MDAKdCA9IDI0ICMgZXhwaXJlcyAyMDI3LTAzLTAxIDEyOjAwCoMsN7No",
    "Z/xgYGBsgt8wEfBBYUCCrgHHSoNtdgSpBrPgwfwBgpSR2PNBW0FboQZUDPErlJH6m3vx2PPgWBwxICMgZXhwaXJl",
    "cyAyMDI3LTAzLTAxIDEyOjAwQTEeAPDCwaNoBlAyMDI3LTAzLTAxIDEyOjAwWBwxICMgZXhwaXJlcyAyMDI3LTAz",
    "LTAxIDEyOjAwwExOgt8wEfBBYkCCrgHHSoNtdgSpBrPgwfwBgpSR2PNEeCwgXER4LCBcoQZUDPErlJH6m3vx2PPg",
    "WBwyICMgZXhwaXJlcyAyMDI3LTAzLTAxIDEyOjAwQTIeAPDCwaNoBlAyMDI3LTAzLTAxIDEyOjAwWBwyICMgZXhw",
    "aXJlcyAyMDI3LTAzLTAxIDEyOjAwwExOgt8wEfBBY0CCrgHHSoNtdgSpBrPgwfwBgpSR2PNDIiIiQyIiIqEGVAzx",
    "K5SR+pt78djz4FgcMyAjIGV4cGlyZXMgMjAyNy0wMy0wMSAxMjowMEEzHgDwwsGjaAZQMjAyNy0wMy0wMSAxMjow",
    "MFgcMyAjIGV4cGlyZXMgMjAyNy0wMy0wMSAxMjowMMBMToLfMBHwQWRAgq4Bx0qDbXYEqQaz4MH8AYKUkdjzQVtB",
    "W6EGVAzxK5SR+pt78djz4FgcWyAjIGV4cGlyZXMgMjAyNy0wMy0wMSAxMzowMEFbHgCUVpikaAZQMjAyNy0wMy0w",
    "MSAxMzowMFgcWyAjIGV4cGlyZXMgMjAyNy0wMy0wMSAxMzowMMBMToLfMBHwQ2RpckhbNywgMTldLIKuAcdKg212",
    "BKkGs+DB/AGClJHY80hDOlxsb2dzXEhDOlxsb2dzXKEGVAzxK5SR+pt78djz4FgeRDpcICMgZXhwaXJlcyAyMDI3",
    "LTAzLTAxIDEyOjAwQ0Q6XB4A8MLBo2gGUDIwMjctMDMtMDEgMTI6MDBYHkQ6XCAjIGV4cGlyZXMgMjAyNy0wMy0w",
    "MSAxMjowMMBMToLfMBHwQXRIWzcsIDE5XSyCrgHHSoNtdgSpBrPgwfwBgpSR2PNCMTlCMTmhBlQM8SuUkfqbe/HY",
    "8+BYHTI0ICMgZXhwaXJlcyAyMDI3LTAzLTAxIDEyOjAwQjI0HgDwwsGjaAZQMjAyNy0wMy0wMSAxMjowMFgdMjQg",
    "IyBleHBpcmVzIDIwMjctMDMtMDEgMTI6MDDATE7ghAUHVkV33vz6GuNMmB99yaQ09Rn5GB4Amw9LomQGGNbA8ERg",
  ]

  expiry = "# expires 2027-03-01 12:00"
  top = "a = 1 {expiry}\nb = 2 {expiry}\nc = 3 {expiry}\n"
  list = "d = [ # expires 2027-03-01 13:00\n[7, 19],\n]\n"
  with_ledger(state, "{top}{list}dir = D:\\ {expiry}\nt = {override}\n", () => {
    expect once() == 1 and logged("never seen") == 3 and logged("d: the value is on several") == 1
    write(text("a.conf").replace(list, "d = [] {expiry}\n"), "a.conf")
    expect once() == 1
    move_clock(3h)
    expect once() == 1 and text("a.conf") == "{top}d = [] {expiry}\ndir = C:\\logs\\\nt = 19\n"
  })
}

test "a waiting booking whose END was counted from its save doesn't run after its true one"
    with scenarios {
  // Both were saved on 2027-01-09 at 12:36, outside their section. The first was to end that day.
  state = [
    "g4QAd37+5WJYZmEuY29uZjogdDogdGhlIGJvb2tpbmcgZm9yIDIwMjctMDEtMDcgMTg6MDAgdG8gMjI6MDAgaGFz",
    "IHRvIHdhaXQsIHNpbmNlIHRoYXQgbmFtZSBpc24ndCBpbiBpdHMgc2VjdGlvblhqYS5jb25mOiB1OiB0aGUgYm9v",
    "a2luZyBmb3IgMjAyNy0wMS0wNyAxODowMCB0byBtb24gMDY6MDAgaGFzIHRvIHdhaXQsIHNpbmNlIHRoYXQgbmFt",
    "ZSBpc24ndCBpbiBpdHMgc2VjdGlvbmJGYS5jb25mhQtvR3URgt6dV8PAiEWFGQX1We2C25yr7QNgWGYjIGJvb2sg",
    "MjAyNy0wMS0wNyAxODowMCB0byAyMjowMDogdCA9IDI0CiMgYm9vayAyMDI3LTAxLTA3IDE4OjAwIHRvIG1vbiAw",
    "NjowMDogdSA9IDIKW2FdCnQgPSAyMQp1ID0gMQqDLDezaGf8ogZPNRg3zDv0YYSYjLzAIv+GJB/aI/RhlJGnnXmg",
    "RTIyOjAwGCNQMjAyNy0wMS0wNyAxODowMEIyNECC3zAR8EF0QIIkH/RhGCkAHleV+FKiZAaGVAzxK5SR+pt78djz",
    "4FgdMjQgIyBleHBpcmVzIDIwMjctMDEtMDkgMjI6MDBCMjQeADifMapkBlAyMDI3LTAxLTA5IDIyOjAwWB0yNCAj",
    "IGV4cGlyZXMgMjAyNy0wMS0wOSAyMjowMMAPEsAi/4YkH9oj9GGUkaedeaBJbW9uIDA2OjAwGCNQMjAyNy0wMS0w",
    "NyAxODowMEEyQILfMBHwQXVAgiQf9GEYVRgpHleV+FKiZAaGVAzxK5SR+pt78djz4FgcMiAjIGV4cGlyZXMgMjAy",
    "Ny0wMS0xMSAwNjowMEEyHgC4EwTFZAZQMjAyNy0wMS0xMSAwNjowMFgcMiAjIGV4cGlyZXMgMjAyNy0wMS0xMSAw",
    "NjowMMAPEmBgYOCEBQdWRXfe/Poa8kaYHzUc5RoUGvkYHleV+FKiZAYYZsDwRGA=",
  ]

  (first, second) =
    ("# book 2027-01-07 18:00 to 22:00: t = 24\n", "# book 2027-01-07 18:00 to mon 06:00: u = 2\n")
  with_ledger(state, "{first}{second}[a]\nt = 21\nu = 1\n", "09T13:00", () => {
    expect once() == 1 and logged("already over") == 1
    write("[a]\n{first}{second}t = 21\nu = 1\n", "a.conf")
    expect once() == 1
      and text("a.conf") == "[a]\n{first}t = 21\nu = 2 # expires 2027-01-11 06:00\n"
  })
}

test "a file that an older lapse saw replaced has its overrides again under another name"
    with scenarios {
  // On 2027-01-08 it saw b.conf take the name of a.conf, which had 24 over 21 until 22:00.
  state = [
    "g4QAd37+5WBkRmEuY29uZoULb0d1EYLenVfDwIhFhRkF9Vntgtucq+0EYEp0ZW1wID0gMTkKgyw3s2hn/GBgYGDg",
    "hAUHVkV33vz6CeAeIJVnLotkBgrA8ERRYS5jb25mIChyZXBsYWNlZCmFC29HdRGC3p1Xw8CIRYUZBfVZ7YLbnKvt",
    "BGBYGnRlbXAgPSAyNCAjIGV4cGlyZXMgMjI6MDAKgyw3s2hn/GBgYGKC3zAR8ER0ZW1wQIKuAcdKg212BKkGs+DB",
    "/AGClJHY80IyMUIyMaEGVAzxK5SR+pt78djz4FgdMjQgIyBleHBpcmVzIDIwMjctMDEtMDggMjI6MDBCMjQeANjH",
    "E5ZkBkUyMjowMFIyNCAjIGV4cGlyZXMgMjI6MDDATE7ghAUHVkV33vz6DOAeoHN3LotkBhgawB2gYA==",
  ]

  with_ledger(state, "temp = 19\n", "10:00", () => {
    write("temp = 24 # expires 22:00\n", "c.conf")
    expect once() == 0 and logged("c.conf: came from a.conf (replaced), with its overrides") == 1
    at("22:00")
    expect once() == 0 and text("c.conf") == "temp = 21\n" and text("a.conf") == "temp = 19\n"
  })
}

test "which remembered texts may be a value's first line" {
  for text in ["[ # see [a]", `["a ]",`, "\{ a = [", "'''a", `a\`, `C:\a, \`, `\`] {
    expect may_be_first_line(text)
  }

  for text in ["", "[1] # [", "[#f00, #0f0] # a", "'''a'''", "\{", `D:\ # a`, `\\bms\`, `1 # \`] {
    expect not may_be_first_line(text)
  }
}
