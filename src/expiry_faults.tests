// Expiries that meet a crash, a power cut or a failing disk, through the real main.
import server/scenarios { move_clock, run_command }
import ./site { log, run_once, text, with_new_site, with_site, write, write_and_run }

test "whatever fails during an expiry, it's made and logged once" with scenarios {
  with_site("t = 21\n", () => {
    write_and_run("t = 24 # expires 12:00\n")
    write_and_run("t = 26 # expires 10:00\n")
    move_clock(2h)
    _ = simulate(() => run_command("once site"))
    run_once()
    expect text() == "t = 24 # expires 2027-01-08 12:00\n"
    move_clock(2h)
    run_once()
    expect text() == "t = 21\n"
    expect log().count(line => line.contains("overridden")) == 2
    expect log().count(line => line.ends_with("back to 24 until 2027-01-08 12:00")) == 1
    expect log().count(line => line.ends_with("back to 21")) == 1
  })
}

test "whatever fails as a then is first seen, it's kept and logged once" with scenarios {
  set_time_limit(120s)
  with_site("t = 21\n", () => {
    write_and_run("t = 23 # expires 12:00 then 19\n")
    write("t = 26 # expires 10:00 then 20\n")
    move_clock(2h)
    _ = simulate(() => run_command("once site"))
    run_once()
    expect text() == "t = 23 # expires 2027-01-08 12:00\n"
    move_clock(2h)
    run_once()
    expect text() == "t = 20\n"
    expect log().filter(line => line.contains("permanent")) == [
      "hvac.conf: t: permanent value changed from 21 to 19",
      "hvac.conf: t: permanent value changed from 19 to 20",
    ]
  })
}

test "an entry that a failing disk left unsynced in the log survives a power cut" with scenarios {
  with_site("t = 21\n", () => {
    write_and_run("t = 24 # expires 12:00\n")
    write_and_run("t = 26 # expires 10:00\n")
    move_clock(2h)

    // The log's sync fails, and so does cutting the entry off. The power goes after the next run.
    result = simulate(
      replay: "error(Disk.sync_yielding, 17, failed(other)), error(Disk.size, 3, failed(other)), late_power_loss(after_failed_sync, 1)",
      () => run_command("once site"),
    )
    expect result.exit_code == 2 and result.stderr.contains("shift.log")
    run_once()
    expect log().count(line => line.ends_with("back to 24 until 2027-01-08 12:00")) == 1
  })
}

test "whatever fails as two files' edits are first seen, each is unwound and logged once"
    with scenarios {
  set_time_limit(120s)
  with_new_site("t = 21\n", () => {
    write("t = 18\n", "vent.conf")
    run_once()
    write("t = 24 # expires now\nfan = 1\n")
    write("t = 25 # expires now\n", "vent.conf")
    move_clock(2h)
    _ = simulate(() => run_command("once site"))
    run_once()
    expect text() == "t = 21\nfan = 1\n" and text("vent.conf") == "t = 18\n"
    expect log().count(line => line.ends_with("back to 21")) == 1
    expect log().count(line => line.ends_with("back to 18")) == 1
  })
}
