// Bookings, through the real main. Each story begins on Friday 2027-01-08 at 09:00 UTC.
import io
import time
import server/scenarios {
  HostProcess, main_host, move_clock, read_file, run_command, start_command, wait, write_file,
}
import ./main

const usual = "[floor3]\ntemp = 21\n"
const booking = "# book 18:00 to 22:00: temp = 24 # board meeting\n"
const dates = "from 2027-01-08 18:00 until 2027-01-08 22:00, board meeting"

// Sets the clock to a time like "18:00" on the 8th, or "09T06:00", and gives a watcher time to act.
fn at(clock: Str) {
  day = if clock.contains("T") { "" } else { "08T" }
  moment = time.parse("2027-01-{day}{clock}:00Z") else panic("it's a time")
  move_clock(moment - main_host().run_function(() => Clock.now()))
  wait(2s)
}

fn save(text: Str, name: Str = "hvac.conf") {
  main_host().run_function(() => io.save("site/{name}", text))
  wait(1s)
}

fn with_site(scene: fn()) {
  scenarios.run(main.main, autostart: false, () => {
    at("09:00")
    write_file("site/hvac.conf", usual)
    expect once() == 0
    scene()
  })
}

fn with_watcher(scene: fn(HostProcess)) {
  with_site(() => {
    watcher = start_command("watch site")
    wait(1s)
    scene(watcher)
  })
}

fn once() -> Int { run_command("once site").exit_code }
fn text(name: Str = "hvac.conf") -> Text { read_file("site/{name}") else "" }
fn logged(words: Str) -> Int { text("shift.log").count(words) }

// The shift log's entries, without their times and the setting's name.
fn entries() -> List<Text> {
  text("shift.log").lines().map(line => copy line.cut_text("temp: ").1 else line)
}

test "a booking is listed, and is logged when it's made, changed and cancelled" with scenarios {
  with_watcher(_ => {
    save(usual + booking)
    expect run_command("status site") == scenarios.CommandResult {
      stdout: "No overrides.\nhvac.conf: [floor3] temp: booked: 24 {dates}\n",
    }

    at("10:00")
    save(usual + booking.replace("24", "25"))
    at("12:00")
    save(usual)
    for clock in ["18:00", "22:00"] {
      at(clock)
      expect text() == usual
    }

    expect entries()
      == ["booked: 24 {dates}", "booking changed: 25 {dates}", "booking cancelled: 25 {dates}"]
  })
}

test "a booking's times only move if they or its name are changed" with scenarios {
  with_site(() => {
    (first, second) = ("# book in 1h to in 3h: temp = 24\n", "# book in 1h to in 3h: temp = 26\n")
    save(usual + first)
    expect once() == 0
    at("09:30")
    (later, start) = each(
      ("# new\n{usual}{first}", "10:00"),
      (usual + "; BOOK In 1h  to in 3h: temp=24 # Ann\n", "10:00"),
      (usual + second + first, "10:00"),
      (usual.replace("floor3", "east") + first, "10:00"),
      (usual + first.replace("3h", "4h"), "10:30"),
      ((usual + first).replace("temp", "heat"), "10:30"),
    )
    save(later)
    expect once() == 0
    expect run_command("status site").stdout.contains("booked: 24 from 2027-01-08 {start}")
    expect logged("cancelled") == if start == "10:00" { 0 } else { 1 }
  })
}

test "a booking with a problem is reported at once, and its file is left alone" with scenarios {
  with_site(() => {
    (rest, why) = each(
      ("# book 6pm to 10pm: temp = 24\n", "can't be read"),
      ("# book 18:00 to 22:00: temp 24\n", "can't be read"),
      ("# book 2027-01-08 22:00 to 2027-01-08 18:00: temp = 24\n", "END isn't after its START"),
      ("# book 2027-01-07 18:00 to 2027-01-07 22:00: temp = 24\n", "END isn't after its START"),
      ("# book now to now: temp = 24\n", "END isn't after its START"),
      ("# book 18:00 to 22:00: tmp = 24\n", "isn't in its section"),
      ("[floor4]\n# book now to 22:00: temp = 24\n", "isn't in its section"),
      ("[[zone]]\nt = 1\n[[zone]]\n# book now to 22:00: t = 24\n", "isn't in its section"),
      ("temp = 22\n# book now to 22:00: temp = 24\n", "is on more than one line"),
      ("t = 1 # expires soon\n# book now to 22:00: t = 24\n", "that line needs attention"),
    )
    save(usual + rest)
    for command in ["once site", "status site"] {
      result = run_command(command)
      expect result.exit_code == 1 and (result.stdout + result.stderr).contains(why)
      expect (result.stdout + result.stderr).contains("ATTENTION hvac.conf: ")
    }

    expect once() == 1 and text() == usual + rest and logged(why) == 1
  })
}

test "saving again doesn't mend a booking whose END isn't after its START" with scenarios {
  with_site(() => {
    for number, clock in ["09:00", "16:00"] {
      at(clock)
      save("{usual}# book 18:00 to in 3h: temp = 24\n# save {number}\n")
      expect once() == 1 and logged("booked") == 0
    }
  })
}

test "other comments about books are never reported or changed" with scenarios {
  with_watcher(_ => {
    saved = "{usual}# book the lift engineer\n# Book 2, page 14\n# booked by: reception\n"
    save(saved)
    at("22:00")
    expect run_command("status site").exit_code == 0 and text() == saved and entries().is_empty()
  })
}
