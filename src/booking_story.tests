// Bookings, through the real main.
import io
import tasks
import server/scenarios { main_host, run_command, start_command, wait }
import ./site {
  at, entries, expect_values, log, logged, once, remove, rename, save, status, text, usual, value,
  with_site, with_watcher, write_and_run,
}

const booking = "# book 18:00 to 22:00: temp = 24 # board meeting\n"
const dates = "from 2027-01-08 18:00 until 2027-01-08 22:00, board meeting"

test "a booking is listed, and is logged when it's made, changed and cancelled" with scenarios {
  with_watcher(_ => {
    save(usual + booking)
    expect run_command("status site") == scenarios.CommandResult {
      stdout: "No overrides.\nhvac.conf: [floor3] temp: booked: 24 {dates}\n",
    }

    at("10:00")
    save(usual + booking.replace("24", "25"))
    at("12:00")
    save(usual)
    for clock in ["18:00", "22:00"] {
      at(clock)
      expect text() == usual
    }

    expect entries()
      == ["booked: 24 {dates}", "booking changed: 25 {dates}", "booking cancelled: 25 {dates}"]
  })
}

test "a booking's times only move if they or its name are changed" with scenarios {
  with_site(() => {
    (first, second) = ("# book in 1h to in 3h: temp = 24\n", "# book in 1h to in 3h: temp = 26\n")
    save(usual + first)
    expect once() == 0
    at("09:30")
    (later, start) = each(
      ("# new\n{usual}{first}", "10:00"),
      (usual + "; BOOK In 1h  to in 3h: temp=24 # Ann\n", "10:00"),
      (usual + second + first, "10:00"),
      (usual.replace("floor3", "east") + first, "10:00"),
      (usual + first.replace("3h", "4h"), "10:30"),
      ((usual + first).replace("temp", "heat"), "10:30"),
    )
    save(later)
    expect once() == 0
    expect run_command("status site").stdout.contains("booked: 24 from 2027-01-08 {start}")
    expect logged("cancelled") == if start == "10:00" { 0 } else { 1 }
  })
}

test "a booking with a problem is reported at once, and its file is left alone" with scenarios {
  with_site(() => {
    (rest, why) = each(
      ("# book 6pm to 10pm: temp = 24\n", "can't be read"),
      ("# book 18:00 to 22:00: temp 24\n", "can't be read"),
      ("# book 2027-01-08 22:00 to 2027-01-08 18:00: temp = 24\n", "END isn't after its START"),
      ("# book 2027-01-07 18:00 to 2027-01-07 22:00: temp = 24\n", "is already over"),
      ("# book now to now: temp = 24\n", "END isn't after its START"),
      ("# book 18:00 to 22:00: tmp = 24\n", "isn't in its section"),
      ("[floor4]\n# book now to 22:00: temp = 24\n", "isn't in its section"),
      ("[[zone]]\nt = 1\n[[zone]]\n# book now to 22:00: t = 24\n", "isn't in its section"),
      ("temp = 22\n# book now to 22:00: temp = 24\n", "is on more than one line"),
      ("t = 1 # expires soon\n# book now to 22:00: t = 24\n", "that line needs attention"),
    )
    save(usual + rest)
    for command in ["once site", "status site"] {
      result = run_command(command)
      expect result.exit_code == 1 and (result.stdout + result.stderr).contains(why)
      expect (result.stdout + result.stderr).contains("ATTENTION hvac.conf: ")
    }

    expect once() == 1 and text() == usual + rest and logged(why) == 1
  })
}

test "saving again doesn't mend a booking whose END isn't after its START" with scenarios {
  with_site(() => {
    for number, clock in ["09:00", "16:00"] {
      at(clock)
      save("{usual}# book 18:00 to in 3h: temp = 24\n# save {number}\n")
      expect once() == 1 and logged("booked") == 0
    }
  })
}

test "other comments about books are never reported or changed" with scenarios {
  with_watcher(_ => {
    saved = "{usual}# book the lift engineer\n# Book 2, page 14\n# booked by: reception\n"
    save(saved)
    at("22:00")
    expect run_command("status site").exit_code == 0 and text() == saved and entries().is_empty()
  })
}

const started = "[floor3]\ntemp = 24 # expires 2027-01-08 22:00, board meeting\n"

test "a booking starts and ends on time, through a save, a rename and a restart" with scenarios {
  with_watcher(watcher => {
    save(usual + booking)
    at("12:00")
    save(usual + booking)
    at("13:00")
    rename("hvac.conf", "east.conf")
    at("14:00")
    watcher.signal(:kill)
    _restarted = start_command("watch site")
    at("17:59")
    expect scenarios.consistently(57s, () => text("east.conf") == usual + booking)
    expect scenarios.becomes_true(1.5s, () => text("east.conf") == started)
    at("22:00")
    expect text("east.conf") == usual
    expect entries().filter(each => not each.contains("came from")) == [
      "booked: 24 {dates}",
      "booking started: 24 {dates}",
      "expired: 24 until 2027-01-08 22:00; back to 21",
    ]
    expect main_host().run_function(() => io.list_names("site/.lapse")) == ["state"]
  })
}

test "a permanent edit goes under a booking before its START, and ends it afterwards"
    with scenarios {
  with_watcher(_ => {
    save(usual + booking)
    if each(true, false) {
      at("12:00")
      save(usual.replace("21", "20") + booking)
      expect_values([(18, 24), (22, 20)])
    } else {
      expect_values([(18, 24)])
      at("19:00")
      save(usual.replace("21", "20"))
      expect_values([(22, 20), (23, 20)])
    }
  })
}

test "bookings stack on an override and on each other" with scenarios {
  with_watcher(_ => {
    others = "# book 19:00 to 20:00: temp = 26\n# book 23:00 to 06:00: temp = 16\n"
    save("[floor3]\ntemp = 23 # expires 23:00\n{booking}{others}")
    expect_values([(17, 23), (18, 24), (19, 26), (20, 24), (22, 23)])
    writes = scenarios.count_writes_containing("temp = 21")
    expect_values([(23, 16)])
    expect scenarios.count_writes_containing("temp = 21") == writes
    at("09T05:59")
    expect value() == "16"
    at("09T06:00")
    expect text() == usual
  })
}

test "the later end stands for the same value, and the later line for the same START"
    with scenarios {
  with_watcher(_ => {
    (line, below, changes): (Str, Str, List<(Int, Int)>) = each(
      ("24 # expires 23:00", "", [(18, 24), (22, 24), (23, 21)]),
      ("24 # expires 19:00", "", [(18, 24), (19, 24), (22, 21)]),
      ("21", "# book 18:00 to 20:00: temp = 26\n", [(18, 26), (20, 24), (22, 21)]),
    )
    save("[floor3]\ntemp = {line}\n{booking}{below}")
    expect_values(changes)
  })
}

test "after downtime, a booking starts late or is missed" with scenarios {
  with_watcher(watcher => {
    save(usual + booking)
    at("17:00")
    watcher.signal(:term)
    (clock, expected, fate) = each(("19:00", started, "started"), ("22:00", usual, "missed"))
    at(clock)
    status = run_command("status site")
    expect status.exit_code == 1 and status.stdout.contains("a booking is overdue")

    writes = scenarios.count_writes_containing("temp = 24 # expires")
    for _ in 0..2 { expect once() == 0 and text() == expected }
    expect entries() == ["booked: 24 {dates}", "booking {fate}: 24 {dates}"]
    expect run_command("status site").exit_code == 0
    if fate == "missed" {
      expect scenarios.count_writes_containing("temp = 24 # expires") == writes
    }
  })
}

test "an edit during downtime is later than the booking if it's dated after START" with scenarios {
  with_watcher(watcher => {
    save(usual + booking)
    at("17:00")
    watcher.signal(:term)
    (clock, line, first, changes): (Str, Str, Str, List<(Int, Int)>) = each(
      ("17:30", "20", "24", [(22, 20)]),
      ("18:30", "20", "20", [(22, 20)]),
      ("18:30", "26 # expires 20:00", "26", [(20, 24), (22, 21)]),
    )
    at(clock)
    save("[floor3]\ntemp = {line}\n{booking}")
    at("19:00")
    _restarted = start_command("watch site")
    wait(1s)
    expect value() == first and not text().contains("book")
    expect_values(changes)
    expect logged("booking ended by a later permanent edit") == if first == "20" { 1 } else { 0 }
  })
}

test "a booking or an expiry may name a day" with scenarios {
  with_watcher(_ => {
    (lines, start, end) = each(
      ("21\n; book sat 08:00 to 14:00: temp = 24", "09T08:00", "09T14:00"),
      ("21\n# BOOK Friday 08:00 to mon 06:00: temp = 16", "15T08:00", "18T06:00"),
      ("21\n# book sat 08:00 to tomorrow 09:00: temp = 24", "09T08:00", "09T09:00"),
      ("24 # expires tomorrow 06:00", "", "09T06:00"),
      ("24 # expires fri 22:00", "", "08T22:00"),
    )
    save("[floor3]\ntemp = {lines}\n")
    for clock in [start, end].filter(each => not each.is_empty()) {
      before = text()
      at(clock)
      expect text() != before
      if clock == start {
        expect text().ends_with("expires 2027-01-{end.replace("T", " ")}\n")
      }

      if clock == "09T08:00" and lines.contains(";") { expect text().contains("temp = 24 ; exp") }
    }

    expect text() == usual
  })
}

test "a length counts from the first save, even if the value is changed" with scenarios {
  with_watcher(_ => {
    save("{usual}# book in 1h to in 3h: temp = 24\n")
    at("09:30")
    changed = each(24, 25)
    save("{usual}# book in 1h to in 3h: temp = {changed}\n")
    at("09:59")
    expect value() == "21"
    at("10:00")
    wait(3s)
    expect value() == "{changed}"
    at("11:59")
    expect value() == "{changed}"
    at("12:00")
    wait(3s)
    expect text() == usual
  })
}

test "a booking for a name that isn't there adds no line, and is missed at its END" with scenarios {
  with_watcher(_ => {
    saved = "{usual}# book 18:00 to 22:00: tmp = 24\n"
    save(saved)
    for clock in ["18:00", "21:59"] {
      at(clock)
      expect text() == saved
    }

    at("22:00")
    expect text() == usual and logged("missed") == 1 and logged("ATTENTION") == 1
    expect run_command("status site").exit_code == 0
  })
}

test "a start waits for a file that's open for writing, and says so" with scenarios {
  with_watcher(_ => {
    save("{usual}# book in 5s to 22:00: temp = 24 # board meeting\n")
    main_host().run_function(() => {
      _file = io.open_to_write("site/hvac.conf")
      _ = tasks.sleep(10s)
    })

    expect scenarios.becomes_true(10s, () => text() == started)
    expect logged("a booking is due, but the file can't be changed: it's in use") == 1
  })
}

const soon = "# book in 1h to in 3h: temp = 24\n"

test "a booking keeps its times in a file that's renamed and saved during downtime" with scenarios {
  with_site(() => {
    save(usual + soon)
    expect once() == 0
    at("09:30")
    rename("hvac.conf", "east.conf")
    save(each(usual + soon, "{usual}fan = on\n{soon.replace("24", "25")}"), "east.conf")
    expect once() == 0
    at("10:01")
    expect once() == 0 and text("east.conf").contains("# expires 2027-01-08 12:00")
    expect logged("booked") == 1 and logged("started") == 1
  })
}

test "a copy's booking is logged and started too, and a draft's only once" with scenarios {
  with_watcher(_ => {
    save(usual + soon)
    at("09:30")
    save(usual + soon, "copy.conf")
    expect logged("copy.conf: [floor3] temp: booked: 24 from 2027-01-08 10:00") == 1
    is_draft = each(true, false)
    if is_draft { rename("copy.conf", "hvac.conf") }
    at("10:01")
    expect value() == "24" and logged("cancelled") == 0
    expect logged("started") == if is_draft { 1 } else { 2 }
  })
}

test "a file that's renamed over another cancels that one's bookings" with scenarios {
  with_watcher(_ => {
    save(usual + booking)
    save("temp = 18\n", "b.conf")
    rename("b.conf", "hvac.conf")
    expect_values([(18, 18), (22, 18)])
    expect entries()[1..] == ["booking cancelled: 24 {dates}; the file was replaced by b.conf"]
  })
}

test "a booking in a missing file is reported, and starts if the file comes back" with scenarios {
  with_watcher(_ => {
    save(usual + booking)
    rename("hvac.conf", "hvac.off")
    at("19:00")
    wait(3s)
    expect run_command("status site").exit_code == 1
    expect logged("ATTENTION hvac.conf: is missing, so its bookings won't start") == 1
    rename("hvac.off", "hvac.conf")
    expect text() == started and run_command("status site").exit_code == 0
  })
}

test "a booking whose file is missing at its END is logged as missed, once" with scenarios {
  with_site(() => {
    save(usual + booking)
    expect once() == 0
    remove("hvac.conf")
    at("22:00")
    for _ in 0..2 { expect once() == 0 }
    expect entries()[1..] == ["booking missed: 24 {dates}; the file is missing"]

    rest = each(booking, "")
    save(usual + rest)
    expect once() == 0 and text() == usual
    expect logged("missed") == 1 and logged("cancelled") == 0
    expect logged("removed the line") == if rest.is_empty() { 0 } else { 1 }
  })
}

test "an old copy with a dated booking doesn't run it again, over a permanent edit" with scenarios {
  with_watcher(_ => {
    dated = "# book 2027-01-08 18:00 to 22:00: temp = 24\n"
    edited = usual.replace("21", "20")
    save(usual + dated)
    expect_values([(18, 24)])
    is_after_end = each(true, false)
    if is_after_end { expect_values([(22, 21)]) }
    at(if is_after_end { "22:05" } else { "21:55" })
    save(edited + dated)
    if is_after_end {
      expect status() == 1 and text() == edited + dated and logged("is already over") == 1
      at("09T19:00")
      save("{edited}{dated}\n")
      expect status() == 1 and text() == "{edited}{dated}\n"
      save(edited)
    }

    expect status() == 0 and text() == edited
    expect logged("booking started") == 1 and logged("booked") == 1 and logged("cancelled") == 0
  })
}

test "an END with no date follows a dated START that's past" with scenarios {
  with_watcher(_ => {
    (times, end) = each(
      ("2026-01-15 18:00 to 22:00", ""),
      ("2027-01-08 08:00 to 22:00", "08T22:00"),
      ("2027-01-07 18:00 to mon 06:00", "11T06:00"),
    )
    saved = "{usual}# book {times}: temp = 24\n"
    save(saved)
    if end.is_empty() {
      for clock in ["18:00", "22:00"] {
        at(clock)
        expect status() == 1 and text() == saved
      }
    } else {
      expect text() == "[floor3]\ntemp = 24 # expires 2027-01-{end.replace("T", " ")}\n"
      at(end)
      expect status() == 0 and text() == usual
    }
  })
}

test "a booking that's made and over during downtime is left alone and reported" with scenarios {
  with_site(() => {
    save(usual + booking)
    at("22:00")
    for _ in 0..2 { expect once() == 1 and text() == usual + booking }
    expect entries() == ["the booking for 18:00 to 22:00 does nothing, since it is already over"]
  })
}

test "the log says if a late booking goes under a later override, or joins one" with scenarios {
  with_site(() => {
    bookings = "# book 18:00 to 22:00: temp = 24\n# book 18:00 to 22:00: fan = 2\n"
    write_and_run("temp = 21\nfan = 1\n", "a.conf")
    write_and_run("temp = 24 # expires 20:00\nfan = 1\n{bookings}", "a.conf")
    at("19:00")
    write_and_run("temp = 24 # expires 20:00\nfan = 3 # expires 20:00\n{bookings}", "a.conf")
    expect text("a.conf") == "temp = 24 # expires 2027-01-08 22:00\nfan = 3 # expires 20:00\n"
    expect log().last_items(2) == [
      "a.conf: fan: booking started, under a later override: 2 from 2027-01-08 18:00 until 2027-01-08 22:00",
      "a.conf: temp: booking started, and joined an override of the same value: 24 from 2027-01-08 18:00 until 2027-01-08 22:00",
    ]
  })
}
