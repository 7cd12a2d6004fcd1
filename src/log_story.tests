// The shift log, through the real main.
import file_details
import io
import server/scenarios { main_host, run_command, wait }
import ./site {
  log, once, remove, rename, run_once, save, status, status_text, text, with_site, write,
  write_and_run,
}

test "the shift log tells the story" with scenarios {
  with_site("t = 21\n", () => {
    write_and_run("t = 24 # expires 12:00, Ann\n")
    write_and_run("t = 24 # expires 13:00, Ann\n")
    write_and_run("t = 25 # expires 10:00\n")
    write_and_run("t = 26 # expires 10:30\n")
    wait(2h)
    run_once()
    write_and_run("t = 22\n")
    expect text("shift.log").starts_with("2027-01-08 09:00:")
    expect log() == [
      "hvac.conf: t: overridden: 24 until 2027-01-08 12:00, over 21  # expires 12:00, Ann",
      "hvac.conf: t: rescheduled: 24 until 2027-01-08 13:00, and no longer until 2027-01-08 12:00",
      "hvac.conf: t: overridden: 25 until 2027-01-08 10:00, over 24 until 2027-01-08 13:00  # expires 10:00",
      "hvac.conf: t: overridden: 26 until 2027-01-08 10:30, over 25 until 2027-01-08 10:00  # expires 10:30",
      "hvac.conf: t: expired under a newer override: 25 until 2027-01-08 10:00",
      "hvac.conf: t: expired: 26 until 2027-01-08 10:30; back to 24 until 2027-01-08 13:00",
      "hvac.conf: t: set permanently to 22, which ends 24 until 2027-01-08 13:00",
    ]
  })
}

test "a value can't put control characters in the log" with scenarios {
  with_site("t = 21\n", () => {
    write_and_run("t = \u{1b}[2J\r24 # expires 12:00\n")
    expect log() is [line] and line.chars.all(c => not c.is_unsafe_to_print())
  })
}

test "a log that can't be written holds up no expiry, and catches up" with scenarios {
  with_site("t = 21\n", () => {
    write_and_run("t = 24 # expires 10:00\n")
    main_host().edit_disk(disk => { disk.denied = ["site/shift.log"] })
    wait(2h)
    expect once() == 2 and text() == "t = 21\n"
    main_host().edit_disk(disk => { disk.denied = [] })
    run_once()
    expect log().count(line => line.contains("back to 21")) == 1
  })
}

test "the log isn't public, and may be rotated" with scenarios {
  with_site("t = 21\n", () => {
    write_and_run("t = 24 # expires 10:00\n")
    rename("shift.log", "shift.log.1")
    wait(2h)
    run_once()
    expect log() == ["hvac.conf: t: expired: 24 until 2027-01-08 10:00; back to 21"]
    expect main_host().run_function(() => file_details.metadata("site/shift.log", true)?.mode)
      == 0o640

    // It's no settings file, whatever the suffix.
    expect run_command("once site --suffix .conf --suffix .log").exit_code == 0
    write("t = 1 # expires now\n", "shift.log")
    expect run_command("once site --suffix .conf --suffix .log").exit_code == 0
    expect text("shift.log") == "t = 1 # expires now\n"
  })
}

test "status lists the entries that can't be logged yet, and they're then logged once"
    with scenarios {
  with_site(() => {
    write_and_run("temp = 21\n", "a.conf")
    main_host().run_function(() => io.make_folders("site/shift.log"))
    save("temp = 24 # expires 22:00\n", "a.conf")
    expect once() == 2 and status() == 0
    waiting = status_text().cut_text("\nNot in the shift log yet:\n").1?.cut('\n').0 else ""

    remove("shift.log")
    expect once() == 0 and "{waiting}\n" == "  {text("shift.log")}"
    expect log()
      == ["a.conf: temp: overridden: 24 until 2027-01-08 22:00, over 21  # expires 22:00"]
    expect not status_text().contains("shift log") and not status_text().contains("overridden")
  })
}
