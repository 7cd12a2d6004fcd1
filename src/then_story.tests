// `then VALUE`, through the real main.
import server/scenarios { CommandResult, run_command, start_command, wait }
import ./site {
  at, entries, expect_values, logged, once, rename, save, save_temp, text, value, with_site,
  with_watcher,
}

const change = "permanent value changed from 21 to 20"

test "the permanent value changes under an override, through a save, a rename and a restart"
    with scenarios {
  with_watcher(watcher => {
    saved = "[floor3]\ntemp = 24 # expires 22:00 then 20, board meeting\n"
    save(saved)
    expect run_command("status site") == CommandResult {
      stdout: "hvac.conf: [floor3] temp = 24 until 2027-01-08 22:00\n  over 20\n",
    }

    at("12:00")
    save(saved)
    at("13:00")
    rename("hvac.conf", "east.conf")
    at("14:00")
    watcher.signal(:term)
    wait(1s)
    _restarted = start_command("watch site")
    at("21:59")
    expect text("east.conf") == saved
    at("22:00")
    expect text("east.conf") == "[floor3]\ntemp = 20\n"
    expect logged(change) == 1 and logged("permanent") == 1 and logged("expired") == 1
    expect entries().last() == "expired: 24 until 2027-01-08 22:00; back to 20"
  })
}

test "adding then doesn't restart an override, and the permanent value's comment stays"
    with scenarios {
  with_watcher(_ => {
    save_temp("21  # occupied setpoint")
    at("09:01")
    save_temp("24 # expires in 2h")
    at("10:00")
    save_temp("24 # expires in 2h THEN {each(19, 20)}")
    at("10:30")
    save_temp("24 # expires in 2h THEN 20")
    at("11:00")
    wait(55s)
    expect value() == "24"
    wait(10s)
    expect text() == "[floor3]\ntemp = 20  # occupied setpoint\n"
    expect logged("rescheduled") == 0
  })
}

test "deleting then doesn't take it back, but a later permanent edit does" with scenarios {
  with_watcher(_ => {
    save_temp("24 # expires 22:00 then 20")
    at("10:00")
    (line, last) = each(("24 # expires 22:00", 20), ("24 # expires 22:00 then 21", 21), ("18", 18))
    save_temp(line)
    expect_values([(22, last)])
    expect logged("permanent value changed from 20 to 21") == if last == 21 { 1 } else { 0 }
  })
}

test "then leaves the overrides under it in force" with scenarios {
  with_watcher(_ => {
    save_temp("23 # expires 23:00")
    at("10:00")
    save_temp("26 # expires 20:00 then 20")
    expect value() == "26"
    expect_values([(20, 23), (23, 20)])
  })
}

test "a line that's added with then stays" with scenarios {
  with_watcher(_ => {
    boost = "[floor3]\ntemp = 21\nboost = on # expires 10:00"
    if each(true, false) { save("{boost}\n") }
    save("{boost} then off\nmode = \"heat\" # expires 10:00 then \"auto, quiet\", filter test\n")
    at("10:00")
    expect text() == "[floor3]\ntemp = 21\nboost = off\nmode = \"auto, quiet\"\n"
    expect logged("boost: permanent value changed from (no line) to off") == 1
  })
}

test "then gives a value where none was known" with scenarios {
  with_site(() => {
    save("fan = 3 # expires 2027-01-08 08:00\n", "vent.conf")
    expect once() == 1 and text("vent.conf") == "fan = 3 # expires 2027-01-08 08:00\n"
    save("fan = 3 # expires 2027-01-08 08:00 then 1\n", "vent.conf")
    expect once() == 0 and text("vent.conf") == "fan = 1\n"
    expect logged("fan: permanent value changed from (unknown) to 1") == 1
  })
}

test "a line that can't be read is reported, and its then changes no value" with scenarios {
  with_watcher(_ => {
    line = each(
      "24 # expires 22:00 then",
      "24 # expires 22:00 then call security",
      "24 # expires in 2h then",
      "24 # expires 2027-01-08 22:00 then",
      "24 # expires tonight then 20",
      "24 # expires never then 20",
      "24 // expires 22:00 then 20",
      "24 # expires 22:00 then 20\ntemp = 22",
    )
    save_temp(line)
    wait(3s)
    expect run_command("status site").exit_code == 1
    at("22:00")
    expect text() == "[floor3]\ntemp = {line}\n"
    at("22:30")
    save_temp("24 # expires 23:00")
    expect_values([(23, 21)])
    expect logged("permanent value changed") == 0
  })
}

test "the log has no change if then is in the note, or gives the same value" with scenarios {
  with_watcher(_ => {
    save_temp(each("24 # expires 22:00, then 20", "24 # expires 22:00 then 21"))
    wait(3s)
    expect run_command("status site").exit_code == 0
    expect_values([(22, 21)])
    expect logged("permanent") == 0
  })
}

test "a booking's times can't have then" with scenarios {
  with_site(() => {
    times = each("18:00 to 22:00 then 20", "18:00 then 20 to 22:00", "now to in 2h then 20")
    save_temp("21\n# book {times}: temp = 24")
    expect once() == 1 and logged("this booking can't be read") == 1
  })
}

const booking = "# book 18:00 to 22:00: temp = 25"

test "a booking carries on through a then, before its START or while it runs" with scenarios {
  with_watcher(_ => {
    is_before = each(true, false)
    save_temp("23 # expires 23:00{if is_before { " then 20" } else { "" }}\n{booking}")
    expect_values([(18, 25)])
    if not is_before { save(text().replace("22:00", "22:00 then 20")) }
    expect_values([(22, 23), (23, 20)])
    expect logged(change) == 1 and logged("booking started") == 1 and logged("rescheduled") == 0
  })
}

test "a then that's saved after START, during downtime, neither ends nor hides the booking"
    with scenarios {
  with_site(() => {
    save_temp("23 # expires in 14h{each("", " then 19")}\n{booking}")
    expect once() == 0
    at("18:30")
    (line, first, changes): (Str, Str, List<(Int, Int)>) = each(
      ("23 # expires in 14h then 20", "25", [(22, 23)]),
      ("26 # expires 20:00 then 20", "26", [(20, 25), (22, 23)]),
      ("23 # expires in 14h then 20, Ann", "23", [(22, 23)]),
    )
    save_temp("{line}\n{booking}")
    at("19:00")
    _watcher = start_command("watch site")
    wait(1s)
    expect value() == first and logged("booking started") == 1
    expect_values(changes)
    at("23:01")
    expect text() == "[floor3]\ntemp = 20\n"
  })
}

test "a booking that waits for its line starts once a then has mended that" with scenarios {
  with_watcher(_ => {
    save("t = 23 # expires 23:00\n# book 18:00 to 22:00: t = 25\n", "new.conf")
    at("18:30")
    save("t = 23 # expires 23:00 then 20\n# book 18:00 to 22:00: t = 25\n", "new.conf")
    expect text("new.conf") == "t = 25 # expires 2027-01-08 22:00\n"
    at("23:00")
    expect text("new.conf") == "t = 20\n"
  })
}

test "a then in a draft keeps the overrides, values and comments of the file that it's renamed over"
    with scenarios {
  with_watcher(_ => {
    save("temp = 21 # usual\nfan = 1\n")
    save("temp = 23 # expires 23:00{each("", " then 19")}\nfan = 1\n")
    if each(true, false) { save("", "new.conf") }
    save("temp = 26 # expires 20:00 then 20\nfan = {each("1", "3 # expires 20:00")}\n", "new.conf")
    rename("new.conf", "hvac.conf")
    expect_values([(20, 23), (23, 20)])
    expect text() == "temp = 20 # usual\nfan = 1\n"
    expect text("shift.log")
        .lines()
        .count(line => line.contains("hvac.conf: temp: permanent") and line.ends_with("to 20"))
      == 1
  })
}

test "a then that's added to a draft, or deleted from it, costs no other line its value"
    with scenarios {
  with_watcher(_ => {
    (in_file, in_draft, last) = each(
      ("21", "21", "24 # expires 22:00 then 20"),
      ("24 # expires 22:00 then 20", "24 # expires 22:00 then 20", "24 # expires 22:00"),
    )
    save("temp = 21\nfan = 1\n")
    save("temp = {in_file}\nfan = 1\n")
    for line in [in_draft, last] { save("temp = {line}\nfan = 3 # expires 22:00\n", "new.conf") }
    rename("new.conf", "hvac.conf")
    at("22:00")
    expect text() == "temp = 20\nfan = 1\n"
  })
}

test "a file keeps what only it knows, when it's renamed over another after a then" with scenarios {
  with_watcher(_ => {
    save("temp = 21 # usual\n")
    save("temp = 23 # expires 23:00\n")
    (first, second, last) = each(
      ("18 # east", "26 # expires 20:00 then 20", "20 # east"),
      ("26 # expires 20:00 then 20", "26 # expires 20:00", "20"),
    )
    for line in [first, second] { save("temp = {line}\n", "east.conf") }
    rename("east.conf", "hvac.conf")
    at("20:00")
    expect text() == "temp = {last}\n"
  })
}
