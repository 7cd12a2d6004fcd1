// Files that are renamed, replaced or missing, through the real main.
import server/scenarios { run_command, wait }
import ./site {
  at, log, once, rename, run_once, status, status_text, text, warnings, with_new_site, with_site,
  write, write_and_run,
}

test "a file that's renamed over another ends that one's overrides, and the log says so"
    with scenarios {
  with_new_site("t = 21\n", () => {
    write("t = 18\n", "vent.conf")
    run_once()
    write_and_run("t = 24 # expires 10:00\n")
    rename("vent.conf", "hvac.conf")
    wait(2h)
    run_once()
    expect text() == "t = 18\n"
    expect log()[1..] == ["hvac.conf: replaced by vent.conf, which ends the overrides that it had"]
  })
}

test "a file with an override can be replaced by another, time after time" with scenarios {
  with_new_site("t = 21\n", () => {
    for value in [18, 19, 20] {
      write("t = {value}\n", "vent.conf")
      run_once()
      write_and_run("t = 24 # expires 10:00\n")
      rename("vent.conf", "hvac.conf")
      run_once()
    }

    expect log().count(line => line.starts_with("hvac.conf: replaced by vent.conf")) == 3
    write_and_run("t = 24 # expires now\n")
    expect text() == "t = 20\n"
  })
}

test "a missing file is reported, and unwound when it comes back" with scenarios {
  with_site("t = 21\n", () => {
    write_and_run("t = 24 # expires 10:00\n")
    rename("hvac.conf", "hvac.off")
    expect run_command("once site").stderr.contains("ATTENTION hvac.conf: is missing")
    wait(2h)
    run_once()
    rename("hvac.off", "vent.conf")
    run_once()
    expect text("vent.conf") == "t = 21\n"
  })
}

test "a missing file's overrides and bookings are reported until it comes back" with scenarios {
  with_site(() => {
    write_and_run("temp = 21\n", "a.conf")
    write_and_run("temp = 23 # expires 23:00\n# book 18:00 to 22:00: temp = 24\n", "a.conf")
    rename("a.conf", "a.off")
    expect once() == 1 and status() == 1
    expect warnings() == [
      "a.conf: is missing, so its overrides won't be unwound unless it comes back",
      "a.conf: is missing, so its bookings won't start unless it comes back",
    ]

    rename("a.off", "a.conf")
    expect once() == 0 and status() == 0
    expect status_text().lines()[..3] == [
      "a.conf: temp = 23 until 2027-01-08 23:00",
      "  over 21",
      "a.conf: temp: booked: 24 from 2027-01-08 18:00 until 2027-01-08 22:00",
    ]
  })
}

test "a file that was replaced has its overrides again, if it turns up under another name"
    with scenarios {
  with_site(() => {
    write_and_run("temp = 21\n", "a.conf")
    write_and_run("temp = 19\n", "b.conf")
    write_and_run("temp = 24 # expires 22:00\n", "a.conf")
    rename("a.conf", "a.off")
    rename("b.conf", "a.conf")
    expect once() == 0 and status_text().starts_with("No overrides.\n")
    expect log()[1..] == ["a.conf: replaced by b.conf, which ends the overrides that it had"]

    rename("a.off", "c.conf")
    expect once() == 0 and log()[2..] == ["c.conf: came from a.conf (replaced), with its overrides"]
    at("22:00")
    expect once() == 0 and text("c.conf") == "temp = 21\n" and text("a.conf") == "temp = 19\n"
  })
}
